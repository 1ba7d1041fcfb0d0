# lineup

Two recorders watched the same events, but their clocks differ by an unknown offset, a drift and occasional jumps, and each missed a few. This Stet package pairs the events, and converts times from either clock to the other.

Add it to your project with `stet add PATH/TO/lineup clocks/lineup`.

```stet
import clocks/lineup { Event }

fn main() {
  camera = [1s, 4s, 9s, 11s, 20s].map(time => Event { time })
  logger = [61s, 69s, 71s, 75s, 80s].map(time => Event { time })

  found = lineup.align(camera, logger, 10ms)
  if found.is_ambiguous() {
    Console.print("another offset fits nearly as well")
    return
  }

  Console.print("{found.pairs.size} pairs")  // 4 pairs
  Console.print("{found.to_right(4s)}")      // 64s
  Console.print("{found.to_left(75s)}")      // 15s
}
```

demo/main.stet is a longer example, with kinds, a drift and a jump.

## Calling it

`align(left, right, tolerance, max_drift: 0.01)` returns an `Alignment`. It fails with `NoMatch` if a list is empty, if it finds no agreement between them, or if the clocks drift too much for most of the events.

- An `Event` has a `time`, which is a Duration since its own clock's zero, and may have a `kind`, such as `"flash"`. For a Moment, pass `moment - Moment.epoch()`.
- Give each list **in the order that it was recorded**. Don't sort it, since its clock may have been set back. Pairs never cross, so put events that happen at one instant in the same order in both lists, such as by kind. In opposite orders only one of each group is paired, and groups of three give `NoMatch`.
- `tolerance` should cover both recorders' timing errors together, and be under about a third of the usual gap between events of one kind.
- `max_drift` is how much faster either clock may run. The default of 0.01 means 1%, and the most is 0.5. Raise it if your clocks may drift further apart than that.

| On an `Alignment` | What it is |
|-|-|
| `pairs` | Each has the positions of its `left` event, its `right` event and its `segment`. |
| `unmatched_left`, `unmatched_right` | The positions of the other events. |
| `segments` | The stretches between jumps. Each has a `left` and a `right` span, `pair_count`, `offset()`, `drift()`, and its own `to_right` and `to_left`. |
| `to_right(time)`, `to_left(time)` | Convert by the segment that covers the time, or else by the nearest. If the time could be on either side of a jump, they fail with `RepeatedTime`, which lists the segments to choose from. |
| `merged(left, right)` | One list of every pair and unmatched event. See "One list of everything". |
| `tolerance` | The one that `align` was given. |
| `is_ambiguous()`, `rivals` | Whether other offsets fit nearly as well, and which. **Check this before you trust the result.** |

A conversion is only as good as the pairs around it, and these can be wrong without a mark or a failure:

- **A few times beside a set-back,** as "Times beside a jump" says.
- **A time far beyond the pairs.** It's extrapolated with the segment's drift, which a short clip can't measure. See "Drift in a short clip".
- **A time in a long silence.** A jump there is taken for drift if one line fits the events on both sides.

## One list of everything

`merged` takes the two lists again, and fills in what each recorder missed. It fails with `WrongLengths` if either isn't as long as the one that was lined up.

```stet
import clocks/lineup { Event, Reading }

fn describe(reading: Reading) -> Text {
  match reading {
    :recorded(position, time) => "{time} (#{position})"
    :worked_out(time) => "[{time}]"
    :in_doubt(before_jump, after_jump) => "[{before_jump} or {after_jump}]"
  }
}

fn main() {
  camera = [1s, 4s, 9s, 11s, 20s].map(time => Event { time, kind: "clap" })
  logger = [61s, 69s, 71s, 75s, 80s].map(time => Event { time, kind: "clap" })

  found = lineup.align(camera, logger, 10ms)
  if found.is_ambiguous() { Console.print("this list is only a guess") }
  for entry in found.merged(camera, logger) {
    Console.print("{entry.kind}: {describe(entry.left)} / {describe(entry.right)}")
  }
}
```

```
clap: 1s (#0) / 61s (#0)
clap: 4s (#1) / [64s]
clap: 9s (#2) / 69s (#1)
clap: 11s (#3) / 71s (#2)
clap: [15s] / 75s (#3)
clap: 20s (#4) / 80s (#4)
```

There's one `Entry` for each pair, and one for each unmatched event. It has the `kind`, and a `left` and a `right` `Reading`:

| A `Reading` | What it means | `position()` | `time()` |
|-|-|-|-|
| `:recorded(position, time)` | This recorder saw it. | Its position in that list | Exactly as recorded |
| `:worked_out(time)` | This recorder missed it. | none | Converted from the other's |
| `:in_doubt(before_jump, after_jump)` | This recorder missed it, and it could be on either side of a jump. These are each side's answers. | none | none |

- **A missed time goes by the event's place in its list,** and not by its time, so it's worked out even where a set-back makes `to_right` or `to_left` fail. It's converted by the segment of the pairs around it. Before the first pair that's the first segment, and after the last pair it's the last.
- **Between one segment's last pair and the next one's first,** that place doesn't say which side of the jump an event was on. It gets the earlier segment's answer if the two agree within the tolerance, and is otherwise `:in_doubt`.
- **Each list keeps its order.** Where both have unmatched events between the same two pairs, or at the same end, the next entry is whichever list's next one is earlier on the left clock. On a tie it's the left list's.

These are the limits:

- **The list is only as good as the pairs.** An ambiguous result gives one too. Two events that are paired by chance beside a jump can put the unmatched ones next to them on the wrong side of it, with no mark. A jump that starts no segment isn't known, so the few events beyond one are listed twice, and events can be out of order where both clocks were set back together. The limits on drift and on stretches that are left out apply here too.
- **Where an event is in doubt, so is its order among the other list's unmatched events.** A right event only goes first if both of its answers are earlier.
- **Only the lists' lengths are checked.** If they're equally long, swapping them isn't noticed.

## Saying what you already know

Evenly spaced pulses fit many offsets, so `align` marks them ambiguous. `align_with` takes the same arguments, and also a range of `offsets`, some `known_pairs`, or both.

```stet
import clocks/lineup { Event, KnownPair, OffsetRange }

fn main() {
  // The logger's clock is 100 s ahead, and it started and stopped three pulses later.
  camera = List.filled_by(100, n => Event { time: n * 1s })
  logger = List.filled_by(100, n => Event { time: 103s + n * 1s })

  guess = lineup.align(camera, logger, 10ms)
  Console.print("{guess.to_right(0s)} {guess.is_ambiguous()}")  // 103s true

  roughly = OffsetRange { least: 99.7s, most: 100.3s }
  by_range = lineup.align_with(camera, logger, 10ms, offsets: roughly)
  Console.print("{by_range.to_right(0s)} {by_range.is_ambiguous()}")  // 100s false

  same = KnownPair { left: 3, right: 0 }
  by_pair = lineup.align_with(camera, logger, 10ms, known_pairs: [same])
  Console.print("{by_pair.to_right(0s)} {by_pair.is_ambiguous()}")  // 100s false
}
```

**A range** is the least and the most that the right clock is ahead, and either may be negative. A pair is in range if its right time minus its left time is within the tolerance of it. No other pair is made or counted toward a rival, and the call fails with `NoMatch` if there's no match in range.

**A known pair** gives the positions of a left event and a right one, counted from 0. They may come in any order, and a repeat counts once. Each is in the result, and the events around it are lined up from it. One that no neighboring segment fits gets a segment of its own, even inside a stretch that's left out. With a known pair, `NoMatch` can only mean too much drift.

| Failure | When |
|-|-|
| `BadRange` | The least offset is over the most. |
| `BadKnownPair` | It has the first bad `pair`, its position `at` in your list, and its `flaw`. That's `:outside_list`, `:kinds_differ` or `:out_of_range`, or else `:crosses(other)` or `:shares_event(other)` with one given before it. |

A rival no longer counts if it doesn't fit a known pair among the pairs that it competes with. The result is still marked in these cases:

- **There's a rival in range beyond a jump.** Give a known pair on each side of every jump. A change of drift that starts a segment counts as a jump. So does any place where one kind's times go back by more than the tolerance, whatever other kinds come in between.
- **The place of a jump between two known pairs is a guess,** since four or more paired events next to it would pair nearly as well at the other side's offset.
- **Another drift fits too.** Over a long silence, it can move a short train of pulses by whole ones. Give a known pair in the first train and the last.
- **A known pair may be your slip.** Without your known pairs the result would be unmarked, and would have a pair that crosses one or takes its event, at an offset over twice the tolerance from its own. Yours still wins, and the overruled offset is a rival.

These are the limits:

- **A range has to cover all drift and jumps.** Events whose true offset is outside it are left unmatched, or among pulses may be paired whole pulses off with no mark.
- **A range only settles pulses if it leaves out the offsets a pulse away.** If the clocks drift by a pulse or more, use a known pair.
- **A wrong hint among pulses isn't noticed,** since nothing contradicts it. Nor is a known pair between unrelated lists, so distrust a result that pairs few events.
- **A jump of a whole number of pulses can look just like missed ones,** if no other events show it. With a known pair on one side only, the other side is then off by that jump, with no mark. That includes a leap second, where a time is repeated but doesn't go back. A known pair at each end shows it.
- **A known pair may not settle pulses of which many were missed.** In trials none were marked where each recorder missed 10%, but 4% were at 20%, a fifth at 30% and most at half. A range settled all of those.
- **Known pairs can take twice as long,** since the lists are also lined up without them, to look for a slip.

## Times beside a jump

The pairs only show that a jump came somewhere between two segments, so a conversion doesn't guess the side:

- A segment may hold the times in its span. It may also hold those past its end, or before its start, by less than the gap to its neighbor on that side.
- That gap runs from the end of the earlier segment's span to the start of the later one's, on the clock being converted from. If it's negative, it's measured on the other clock. If both are negative, it's zero.
- The nearest segment, which would convert a time, may always hold it. Of two that are equally near, that's the earlier.
- If any two segments that may hold a time convert it to answers more than the tolerance apart, the conversion fails with `RepeatedTime`, even if no clock really showed the time twice. Its `segments` are all those that may hold the time, in order. If you know the side, convert by that one, as in `found.segments[at].to_right(time)`.
- Otherwise it only fails if several spans cover the time, and then it names those.

The rule has these limits, where a time can be off by a whole jump with no failure:

- **The first and last segments hold nothing beyond the ends of the pairs,** unless they're the nearest. So if a clock showed a time twice, once before the first pair or after the last, it may be converted for the wrong side.
- **A set-back that's shorter than the gap between the pairs around it** looks just like a jump forward of the other clock. A time just beside it can land in the other side's span, and be converted for that side.
- **A jump that starts no segment isn't known,** as when too few events come after it.

## Drift in a short clip

A drift that noise could explain is left out:

- Take how far a segment's fitted drift moves each pair: the drift, times the pair's distance from the pairs' mean left time.
- If the squares of those add up to no more than the square of the tolerance, the segment's drift is zero, and its offset is the mean of its pairs' offsets.
- The drift stays if dropping it would put one of the segment's pairs outside the tolerance. It also stays in the rare case that the line would then fit all of a neighboring segment's pairs.

The rule has these limits:

- **A short clip can hide a real drift.** Four claps in three seconds don't show one of 20 parts in a million, so a time an hour later is 72 ms off. Under a tolerance of 10 ms they don't show one of 0.4% either, and that costs 14 s. A looser tolerance hides more, so put a marker at each end of what you'll convert.
- **Noise can still pass for a drift** if the timing errors are nearly as large as the tolerance. Pass `max_drift: 0.0` to fit none.

## Timing errors near the tolerance

A line is usually fitted by least squares. If that splits the events into segments or loses pairs, and one line down the middle of the errors does as well or better, that one is used. So events that are 9 ms early or late are one segment under a tolerance of 10 ms.

- **A jump of up to twice the tolerance can pass for timing errors.** Times among the pairs still convert to within the tolerance.
- **A few stray times may stay unmatched,** though one line would fit them. A line isn't moved to gain what chance could, or by over a quarter of the tolerance to gain under one pair in a hundred.
- **Such errors can still leave extra segments** if the clock also jumps by a few tolerances, or wanders. Among pulses they did in a fifth of trials, always with a mark. Among noise, a tenth of trials lost pairs, and some had no mark.

## Markers among pulses or noise

**A jump of whole pulses is found from the other events,** if they'd show it by themselves. They needn't have a kind of their own.

- **The result is usually marked,** since the old offset still fits the pulses.
- **The pulses next to the jump may go either way,** from the last other event before it to the first after it. If there's only one other event to a hundred pulses, and some pulses were missed, the jump may be further off or only be marked.
- **With too few other events, only a set-back shows,** by the order of the times. The result is then marked, unless a range rules out the other offsets.

**A kind that's each recorder's own noise doesn't prevent a match,** even if both call it the same. Where the events don't match as a whole, each kind is tried alone, and the rarest are tried together. Noise that happens to agree is paired too.

- **It takes at least five markers, of other kinds than the noise.** Among noise of their own kind, they have to be about 40% of the events.
- **Chance pairs of noise count like any others.** If there are about as many of them as of markers, the result is marked. They can also outweigh a marker next to a jump.
- **Evenly spaced markers match at many offsets.** So unrelated recordings that each have a heartbeat of the same kind and period match, with a mark unless a hint settles it.

## Dropped frames and too much drift

The events can't always tell a burst of small jumps, such as dropped frames, from a short spell of too much drift. So one rule covers both:

- A stretch that seems to drift beyond `max_drift` costs only its own events, which may be left unmatched. The rest is lined up as usual.
- A steady drift beyond the limit isn't passed off as a row of jumps.
- Too much drift means `NoMatch` only when such stretches together hold more than half of the events that would otherwise pair.

The rule has these limits:

- **A stretch's edges are only as sharp as the tolerance,** so events beside it can go with it. In trials of one burst, that happened in under 1%, and nearly always within 30 events of an end of the recording, where it cost up to 13. If the rest drifts almost as much as the stretch, it can cost dozens, and tip a stretch of nearly half into `NoMatch`.
- **Times inside a stretch that's left out have no sure answer.** Between two segments that disagree, they fail as beside any jump. Elsewhere, as at an end of the recording, they convert by the nearest segment, and can be off by all that the clock gained or lost there.
- **Not every such stretch is left out.** If one line within the limit covers it, or jumps suit it better than a drift does, it's paired in segments of its own, and doesn't count toward the half. A burst's short segments often get the result marked ambiguous. If a burst loses as much time as the gap between two events, it can pair some of its own events wrongly.
- **A steep drift is only looked for next to a segment's ends.** Elsewhere, as when the clock is then put right and one segment spans the stretch, its events don't count toward the half, and a few may be paired by chance.
- **Frames that are dropped all the way through can look like a steady drift,** and be refused, if they lose more than `max_drift` overall. That happens where a frame is under about two and a half times the tolerance, or only a handful of events come between two drops.

## What's proved

The proofs show that a result is consistent, but not that it's the true one. Finding the right pairs and jumps, and marking a guess as ambiguous, are only tested. If a jump is missed, times beyond it convert wrongly. If a pair is missed, its event is in the merged list twice, once for each recorder.

Whenever `align` or `align_with` returns, for any input:

- No event is paired twice, and pairs are in the order of both lists.
- An event is only paired with one of its own kind.
- Every pair agrees within the tolerance, in both directions, when its segment converts it. The same goes for the alignment's own conversions, whenever they give an answer.
- The unmatched events are exactly those that are in no pair.
- The result has every known pair, and no pair out of range. Known pairs keep the rules above.
- Leaving out a drift that noise could explain never costs a pair.

When you give a range or known pairs:

- A range is refused exactly when its least is over its most.
- Known pairs are refused exactly when one is bad, and the failure names the first. The reason that it gives is only tested, and so is accepting a pair that's outside the range by no more than the tolerance.

When you convert a time:

- The alignment's conversions fail exactly when several segments cover the time, or two that may hold it disagree by more than the tolerance. If they disagree, the failure names all that may hold it, in order. Working out which segments may hold a time, by the rule in "Times beside a jump", is only tested, apart from the next point.
- A time between two neighboring segments only converts if the two agree on it within the tolerance. The same goes for a time that the clock could have shown on either side of a set-back between them.
- An answer comes from the segment that covers the time, or else from a nearest one.
- `Segment.to_right` and `Segment.to_left` never reverse two times. Going there and back is off by at most a microsecond, unless it reaches the end of a Duration's range of 36,000 years.

`merged` refuses exactly those lists whose lengths aren't the ones that were lined up. Given the lists that were lined up, whenever it returns:

- Every event of each list is in exactly one entry, with its own kind and recorded time. Two events share an entry exactly when they're a pair.
- The entries keep the order of both recordings.
- A missed time is worked out by the segment of the pair before the event in its list, or of the first pair if there's none. It's in doubt instead exactly when the next pair's segment disagrees by more than the tolerance.

`align`, `align_with`, `merged` and the conversions always end, for any input, though the proofs don't say how soon, or rule out a panic. `stet add` still counts one loop that may not terminate, because it doesn't run the proofs. `stet prove deps` does.

## What's only tested

The search is a heuristic. It's tested on made-up recordings whose answers are known, and hasn't been tried on real ones.

- **Finding the true pairs, drift and jumps,** and refusing unrelated lists.
- **The ambiguity mark, and matching short lists.** Both are compared with a slow count of every offset. With up to 100 events of all kinds on each side, `align` tries every offset itself before it leaves a result unmarked or refuses the lists, though it may undercount where over 17 events crowd within the tolerance. Longer ones are sampled: a rival with four fifths as many pairs was always marked, but one just over three quarters can be missed.
- **Finding the best match in range, lining up the events around a known pair, and the marks that hints settle or raise.** Short lists are compared with a slow count. In long ones, a match of a few events can be missed under a range that's over about 60 events wide.
- **That a segment only starts at a jump or a change of drift,** including with a drift just over `max_drift`, and that its spans end at its pairs.
- **Finding a stretch after which the clock is put right, a jump of whole pulses, and markers among noise,** on drawn recordings. So are the mark beyond a set-back, and getting one segment where one line fits every pair.
- **That a segment holds just the times that the rule gives it,** against a plain model, and that missed events beside drawn jumps don't convert wrongly, outside the rule's limits.
- **How the merged list orders one list's unmatched events among the other's,** against a plain model, and that the times it works out among true pairs are the true ones.
- **Which drifts are left out,** and that the offset is then the mean.
- **Lining up bursts of events across long silences,** with drift, and with jumps in the silences.
- **The rule on dropped frames and too much drift,** on bursts and spells of drawn places, lengths and sizes.
- **Not panicking.** Indexes and arithmetic that aren't proved safe are checked at run time, and tested on generated and extreme input.

Trials showed these limits:

- Where events fall on a regular beat and each recorder misses many of them, there can be extra segments, and there usually are if it misses half of a full beat. Nearly all such results are marked ambiguous, but up to one trial in 300 had one with no mark. In short lists, under 1% had the wrong offset and no mark.
- A steady drift over `max_drift` isn't always refused. If it's slight or the lists are short, so that one line within the limit pairs most of the events, the result can be that one segment, with the others unmatched.
- Where events fall on a beat, a stretch of about a dozen at another offset can be too short to tell from chance. With an event on a fifth of the beats, up to 1% of such stretches were missed, with no mark.
- A jump of about the tolerance, or a slight change of drift, can leave a few events unmatched. That was nearly always under 10, and at worst 15. Lists of 40 events lost up to nine pairs at a jump, with no mark.
- A drift that wanders smoothly can leave long runs unmatched, with no mark, and the merged list then has those events twice. With half a second of wander in a day, a sixth of trials lost a run of over 15 events, and the longest was about 70.
- Long recordings that barely overlap can be refused, or paired wrongly with a mark, if their events come in like groups, such as "on" and "off". With 200 of 5,000 events shared, about a quarter were. Passing just one of the kinds avoids it.
- Nearly regular events can be refused. That happened in 2% of trials of a job that ran each minute, up to 0.1 s late and with 10% missed. A lower `max_drift` helps.
- Kinds that only one list has still count toward its length. So a thousand such events can turn a short, scattered match into `NoMatch`, or take the mark off one.
- A `max_drift` of 0.5 got under 1% of heartbeats refused, and as few chirps paired wrongly with no mark.
- Very long lists with a jump every ten events can be refused. That happened with 400,000 events, though 50,000 were lined up.
- A burst with only two or three events in common, beyond a silence at either end of the recording, can be left unmatched or paired wrongly, with no mark.
- Unrelated lists of up to about 20 events can match by chance, and longer ones under a loose tolerance. So did about 1% of long ones whose events came in bursts of five or six, and most that had a crowded spell or fell on a common beat, and half of those whose events came as "on" and "off". Most such results are marked ambiguous, but not all, so distrust one that pairs few of the events.

With a million events on each side, it took 5 seconds with no jumps, 11 with nine jumps, 25 with nine set-backs, 16 for evenly spaced events and 23 to refuse unrelated ones, within 1.5 GB. A million pulses took 1 second with a narrow range, and 11 with known pairs. It took 14 to find a jump of one pulse, 29 to find markers among noise, and about 45 with a wandering drift, or with known pairs in lists that were unrelated or drifted too much. The slowest that was tried took 148, with a clock that was corrected 20,000 times. Timing errors near the tolerance took up to 12 seconds for 200,000 events. Merging a million events on each side took 0.04 seconds.

## The code

search/ votes on offsets, follows the likely ones, and searches again in what the winner leaves over. search/strays.stet takes out the chance pairs that would hide a stretch. search/second_looks.stet searches again without the noise that search/markers.stet finds, or the pulses that search/beat.stet does. search/split.stet looks for slight jumps inside each segment, and search/overdrift.stet then finds the stretches that drift too much, which are set aside. pairing/ turns that sketch into the final pairs, pairing/centering.stet merges the segments that timing errors made, and pairing/leveling.stet leaves out the drifts that noise could explain. search/recount.stet checks for what the search overlooked. mapping/ fits and applies a line, alignment.stet holds the result, and its part merging.stet makes the merged list.

known.stet checks the caller's known pairs, and hints.stet says which pairs those and the range allow. search/ranged.stet and search/pivot.stet vote within a range and around a known pair. pairing/pinning.stet puts each known pair in the result, and search/doubts.stet works out which doubts they settle or raise.
