# lineup

Two recorders watched the same events, but their clocks disagree, and each missed a few. This Stet package works out which events are the same, and converts times from either clock to the other. The clocks may differ by any offset, run at slightly different rates (a *drift*), and now and then jump.

## Lining up two lists

Add the package to your project with `stet add PATH/TO/lineup clocks/lineup`. Then give `align` both lists of events, each in the order that it was recorded, and a tolerance that covers the recorders' timing errors.

```stet
import clocks/lineup { Event }

fn main() {
  camera = [1s, 4s, 9s, 11s, 20s].map(time => Event { time })
  logger = [61s, 69s, 71s, 75s, 80s].map(time => Event { time })

  found = lineup.align(camera, logger, 10ms)
  if found.is_ambiguous() {
    Console.print("another offset fits nearly as well")
    return
  }

  Console.print("both saw {found.pairs.size} events")
  Console.print("4s on the camera is {found.to_right(4s)} on the logger")
  Console.print("75s on the logger is {found.to_left(75s)} on the camera")
}
```

```
both saw 4 events
4s on the camera is 64s on the logger
75s on the logger is 15s on the camera
```

The first list is called *left*, and the second *right*. An event that both recorders saw is a *pair*, and a stretch between jumps is a *segment*, which has its own offset and drift.

**Check `is_ambiguous()` before you trust a result.** It's true if another offset, called a *rival*, fits nearly as well, as happens with evenly spaced events. This page calls such a result *marked*.

If the lists don't match, `align` fails with `NoMatch`. If a time could be on either side of a jump, converting it fails with `RepeatedTime`. demo/main.stet is a longer example, with kinds of events, a drift and a jump.

## What's proved

The proofs show that a result is consistent, but not that it's the true one. These hold for any input, whenever a call returns:

- **The pairs are sound.** No event is paired twice, pairs are in the order of both lists, and an event is only paired with one of its own kind. The unmatched events are exactly those that are in no pair.
- **Every pair agrees within the tolerance,** in both directions, when its segment converts it. The same goes for `to_right` and `to_left`, whenever they give an answer. Leaving out a drift that noise could explain never costs a pair.
- **A conversion doesn't choose between segments that disagree.** It fails exactly when several segments cover the time, or two that may hold it disagree by more than the tolerance. If they disagree, the failure names all that may hold it, in order. A time between two neighboring segments, or one that the clock could have shown on either side of a set-back between them, only converts if the two agree on it within the tolerance. An answer comes from the segment that covers the time, or else from a nearest one.
- **A segment never reverses two times.** Converting there and back by it is off by at most a microsecond, unless that reaches the end of a Duration's range of 36,000 years.
- **What you already know is never overruled.** If you give known pairs or a range of offsets, the result has every known pair, and no pair out of range. A range is refused exactly when its least is over its most. Known pairs are refused exactly when one is bad, and the failure names the first.
- **The merged list loses nothing.** Given the lists that were lined up, it keeps the order of both, and has each of their events in exactly one entry, with its own kind and recorded time. Two events share an entry exactly when they're a pair. A missed time is worked out by the segment of the pair before it, or of the first pair if there's none, and is in doubt instead exactly when the next pair's segment disagrees by more than the tolerance. Lists are refused exactly when their lengths aren't the ones that were lined up.

It's also proved that lining up, merging and converting always end, though the proofs don't say how soon. `stet add` still counts loops that may not terminate, because it doesn't run the proofs. `stet prove deps` does.

## What's only tested

The search for pairs is a heuristic. It's tested on made-up recordings whose answers are known, and hasn't been tried on real ones. "Limits", below, says where it falls short.

- **Finding the true pairs, drift and jumps is only tested,** and so is refusing unrelated lists. The tests include long silences, clocks that are later put right, pulses, noise, dropped frames, too much drift, ranges and known pairs.
- **Marking a guess as ambiguous is only tested,** including the marks that a range, a known pair or a set-back settles or raises. Marks, and matches of short lists, are compared with a slow count of every offset.
- **The choice of segments is only tested.** That covers starting one only at a jump or a change of drift, ending its spans at its pairs, and which drifts are left out in favor of the mean offset.
- **Two rules are tested against plain models.** One says exactly which segments may hold a time, and the other how the merged list orders one list's unmatched events among the other's. Drawn recordings test that converted and worked-out times are the true ones.
- **The reason given for a bad known pair is only tested,** and so is accepting one that's outside the range by no more than the tolerance.
- **The proofs don't rule out a panic.** Indexes and arithmetic that aren't proved safe are checked at run time, and tested on generated and extreme input.

## Calling it

`align(left, right, tolerance, max_drift: 0.01)` returns an `Alignment`. `NoMatch` means that a list is empty, that no agreement was found, or that the clocks drift too much for most of the events.

- An `Event` has a `time`, which is a Duration since its own clock's zero, and may have a `kind`, such as `"flash"`. For a Moment, pass `moment - Moment.epoch()`.
- Don't sort a list, since its clock may have been set back. Put events that happen at one instant in the same order in both lists, such as by kind.
- `tolerance` should cover both recorders' timing errors together, and be under about a third of the usual gap between events of one kind.
- `max_drift` is how much faster either clock may run. The default of 0.01 means 1%, and the most is 0.5.

| On an `Alignment` | What it is |
|-|-|
| `pairs` | Each has the positions of its `left` event, its `right` event and its `segment`. |
| `unmatched_left`, `unmatched_right` | These are the positions of the other events. |
| `segments` | Each has a `left` and a `right` span, `pair_count`, `offset()`, `drift()`, and its own `to_right` and `to_left`. |
| `to_right(time)`, `to_left(time)` | These convert a time. A `RepeatedTime` lists the `segments` to choose from. If you know which is right, convert by that one, as in `found.segments[at].to_right(time)`. |
| `is_ambiguous()`, `rivals` | These say whether other offsets fit nearly as well, and which. |
| `merged(left, right)` | This makes one list of everything. |
| `tolerance` | This is the one that `align` was given. |

### One list of everything

`merged` takes the two lists again, and fills in what each recorder missed. It fails with `WrongLengths` if either isn't as long as the one that was lined up.

```stet
import clocks/lineup { Event, Reading }

fn describe(reading: Reading) -> Text {
  match reading {
    :recorded(position, time) => "{time} (#{position})"
    :worked_out(time) => "[{time}]"
    :in_doubt(before_jump, after_jump) => "[{before_jump} or {after_jump}]"
  }
}

fn main() {
  camera = [1s, 4s, 9s, 11s, 20s].map(time => Event { time, kind: "clap" })
  logger = [61s, 69s, 71s, 75s, 80s].map(time => Event { time, kind: "clap" })

  found = lineup.align(camera, logger, 10ms)
  if found.is_ambiguous() { Console.print("this list is only a guess") }
  for entry in found.merged(camera, logger) {
    Console.print("{entry.kind}: {describe(entry.left)} / {describe(entry.right)}")
  }
}
```

```
clap: 1s (#0) / 61s (#0)
clap: 4s (#1) / [64s]
clap: 9s (#2) / 69s (#1)
clap: 11s (#3) / 71s (#2)
clap: [15s] / 75s (#3)
clap: 20s (#4) / 80s (#4)
```

There's one `Entry` for each pair, and one for each unmatched event. It has the `kind`, and a `left` and a `right` `Reading`:

| A `Reading` | What it means | `position()` | `time()` |
|-|-|-|-|
| `:recorded(position, time)` | This recorder saw it. | Its position in that list | Exactly as recorded |
| `:worked_out(time)` | This recorder missed it. | none | Converted from the other's |
| `:in_doubt(before_jump, after_jump)` | This recorder missed it, and it could be on either side of a jump. These are each side's answers. | none | none |

### Saying what you already know

Evenly spaced events, or *pulses*, fit many offsets. To settle them, call `align_with`. It takes the same arguments as `align`, and also a range of `offsets`, some `known_pairs`, or both.

```stet
import clocks/lineup { Event, KnownPair, OffsetRange }

fn main() {
  // The logger's clock is 100 s ahead, and it started and stopped three pulses later.
  camera = List.filled_by(100, n => Event { time: n * 1s })
  logger = List.filled_by(100, n => Event { time: 103s + n * 1s })

  guess = lineup.align(camera, logger, 10ms)
  Console.print("{guess.to_right(0s)} {guess.is_ambiguous()}")  // 103s true

  roughly = OffsetRange { least: 99.7s, most: 100.3s }
  by_range = lineup.align_with(camera, logger, 10ms, offsets: roughly)
  Console.print("{by_range.to_right(0s)} {by_range.is_ambiguous()}")  // 100s false

  same = KnownPair { left: 3, right: 0 }
  by_pair = lineup.align_with(camera, logger, 10ms, known_pairs: [same])
  Console.print("{by_pair.to_right(0s)} {by_pair.is_ambiguous()}")  // 100s false
}
```

**A range** is the least and the most that the right clock is ahead, and either may be negative. A pair is in range if its right time minus its left time is within the tolerance of it. No other pair is made or counted toward a rival, and the call fails with `NoMatch` if there's no match in range.

**A known pair** gives the positions of a left event and a right one, counted from 0. They may come in any order, and a repeat counts once. The events around each are lined up from it. With a known pair, `NoMatch` can only mean too much drift.

| Failure | When |
|-|-|
| `BadRange` | The least offset is over the most. |
| `BadKnownPair` | It has the first bad `pair`, its position `at` in your list, and its `flaw`. That's `:outside_list`, `:kinds_differ` or `:out_of_range`, or else `:crosses(other)` or `:shares_event(other)` with one given before it. |

## Finer rules

NOTES.md has the rules that must always hold, and some details that aren't here.

### Times beside a jump

The pairs only show that a jump came somewhere between two segments, so more than one segment may hold a time:

- A segment may hold the times in its span. It may also hold those past its end, or before its start, by less than the gap to its neighbor on that side.
- That gap runs from the end of the earlier segment's span to the start of the later one's, on the clock being converted from. If it's negative, it's measured on the other clock. If both are negative, it's zero.
- The nearest segment may always hold a time. Of two that are equally near, that's the earlier.
- If any two of those disagree by more than the tolerance, the conversion fails with `RepeatedTime`, even if no clock really showed the time twice. If they agree but several spans cover the time, the failure names just those.

### The merged list

- A missed time goes by the event's place in its list, and not by its time, so it's worked out even where a set-back makes `to_right` or `to_left` fail. It can only be in doubt between one segment's last pair and the next one's first.
- Where both lists have unmatched events between the same two pairs, or at the same end, the next entry is whichever list's next one is earlier on the left clock. On a tie it's the left list's. A right event that's in doubt only goes first if both of its answers are earlier.

### What known pairs settle

A known pair that no neighboring segment fits gets a segment of its own, even inside a stretch that's left out. A rival no longer counts if it doesn't fit a known pair among the pairs that it competes with. The result is still marked in these cases:

- **There's a rival in range beyond a jump.** Give a known pair on each side of every jump. A change of drift that starts a segment counts as a jump. So does any place where one kind's times go back by more than the tolerance, whatever other kinds come in between.
- **The place of a jump between two known pairs is a guess,** since four or more paired events next to it would pair nearly as well at the other side's offset.
- **Another drift fits too.** Over a long silence, it can move a short train of pulses by whole ones. Give a known pair in the first train and the last.
- **A known pair may be your slip.** Without your known pairs the result would be unmarked, and would have a pair that crosses one or takes its event, at an offset over twice the tolerance from its own. Yours still wins, and the overruled offset is a rival.

### A segment's offset and drift

These make a line, which is usually fitted by least squares. If that splits the events into segments or loses pairs, and one line down the middle of the errors does as well or better, that one is used. So events that are 9 ms early or late are one segment under a tolerance of 10 ms.

A drift that noise could explain is then left out:

- The fitted drift moves each pair by the drift times the pair's distance from the pairs' mean left time. If the squares of those moves add up to no more than the square of the tolerance, the segment's drift is zero, and its offset is the mean of its pairs' offsets.
- The drift stays if dropping it would put one of the segment's pairs outside the tolerance. It also stays in the rare case that the line would then fit all of a neighboring segment's pairs.

### Dropped frames and too much drift

The events can't always tell a burst of small jumps, such as dropped frames, from a short spell of too much drift. So one rule covers both:

- A stretch that seems to drift beyond `max_drift` costs only its own events, which may be left unmatched. A steady drift beyond the limit isn't passed off as a row of jumps.
- Too much drift means `NoMatch` only when such stretches together hold more than half of the events that would otherwise pair.

### Markers among pulses or noise

- A jump of whole pulses is found from the other events, if they'd show it by themselves. They needn't have a kind of their own. The result is usually marked, since the old offset still fits the pulses.
- A kind that's each recorder's own noise doesn't prevent a match, even if both call it the same. Where the events don't match as a whole, each kind is tried alone, and the rarest are tried together. Evenly spaced markers match too, with a mark.
- Two unrelated events that happen to agree are paired like any others, and count toward a rival.

## Limits

The figures come from trials on made-up recordings.

### Lists that should match can be refused

- If simultaneous events are in opposite orders in the two lists, only one of each group is paired, and groups of three give `NoMatch`.
- Among noise, it takes at least five markers of other kinds. Among noise of their own kind, they have to be about 40% of the events.
- Long recordings that barely overlap can be refused, or paired wrongly with a mark, if their events come in like groups, such as "on" and "off". With 200 of 5,000 events shared, about a quarter were. Passing just one of the kinds avoids it.
- Nearly regular events can be refused. That happened in 2% of trials of a job that ran each minute, up to 0.1 s late and with 10% missed. A lower `max_drift` helps.
- A `max_drift` of 0.5 got under 1% of heartbeats refused, and as few chirps paired wrongly with no mark.
- Very long lists with a jump every ten events can be refused. That happened with 400,000 events, though 50,000 were lined up.

### Unrelated lists can match

Most such results are marked, but not all, so distrust one that pairs few of the events.

- Lists of up to about 20 events can match by chance, and so can longer ones under a loose tolerance.
- Of long ones, about 1% matched if their events came in bursts of five or six, half if they came as "on" and "off", and most if they had a crowded spell or fell on a common beat.
- Recordings that each have a heartbeat of the same kind and period match, with a mark unless a range or a known pair settles it.
- A known pair between unrelated lists isn't noticed.

### The mark can be missing or needless

- With up to 100 events on each side, every offset is tried before a result is left unmarked or the lists are refused, though that may undercount where over 17 events crowd within the tolerance. Longer lists are sampled. A rival with four fifths as many pairs was always marked, but one just over three quarters can be missed.
- Kinds that only one list has count toward those 100. So a thousand such events can take the mark off a short, scattered match, or turn it into `NoMatch`.
- Where events fall on a beat and each recorder misses many, there can be extra segments, and there usually are if it misses half of a full beat. Up to one trial in 300 had one with no mark. In short lists, under 1% had the wrong offset and no mark.
- If noise makes about as many chance pairs as there are markers, the result is marked.

### Jumps can be missed or misplaced

If a jump starts no segment, the times beyond it convert wrongly, with no failure.

- A jump isn't found if too few events come after it.
- A jump in a long silence is taken for drift if one line fits the events on both sides, so times in the silence can be wrong.
- A jump of up to twice the tolerance can pass for timing errors. Times among the pairs still convert to within the tolerance, but those beyond them needn't. A clean jump of 15 ms, halfway through 400 s of events, was fitted as a drift, and a time an hour in converted 0.24 s off.
- Where events fall on a beat, a stretch of about a dozen at another offset can be too short to tell from chance. With an event on a fifth of the beats, up to 1% of such stretches were missed, with no mark.
- A jump of whole pulses looks just like missed ones, if too few other events show it. With a known pair on one side only, the other side is then off by that jump, with no mark. A known pair at each end shows it. A set-back also shows by the order of the times, and gets the result marked unless a range rules out the other offsets. A leap second doesn't, since a time is repeated but doesn't go back.
- Where other events do show such a jump, the pulses between the last of them before it and the first after it may go either way. If there's only one other event to a hundred pulses, and some pulses were missed, the jump may be further off or only be marked.

### Some pairs can be lost

- A jump of about the tolerance, or a slight change of drift, can leave a few events unmatched. That was nearly always under 10, and at worst 15. Lists of 40 events lost up to nine pairs at a jump, with no mark. Chance pairs of noise can also outweigh a marker next to a jump.
- A drift that wanders smoothly can leave long runs unmatched, with no mark. With half a second of wander in a day, a sixth of trials lost a run of over 15 events, and the longest was about 70.
- A burst with only two or three events in common, beyond a silence at either end of the recording, can be left unmatched or paired wrongly, with no mark.
- A few stray times may stay unmatched, though one line would fit them. A line isn't moved to gain what chance could, or by over a quarter of the tolerance to gain under one pair in a hundred.
- Timing errors near the tolerance can leave extra segments if the clock also jumps by a few tolerances, or wanders. Among pulses they did in a fifth of trials, always with a mark. Among noise, a tenth of trials lost pairs, and some had no mark.

### Conversions can be off without a failure

- A time far beyond the pairs is extrapolated with the segment's drift, and a short clip can hide a real one. Four claps in three seconds don't show 20 parts in a million, so a time an hour later is 72 ms off. Under a tolerance of 10 ms they don't show 0.4% either, and that costs 14 s. A looser tolerance hides more, so put a marker at each end of what you'll convert.
- Timing errors that are nearly as large as the tolerance can pass for a drift. Pass `max_drift: 0.0` to fit none.
- The first and last segments hold nothing beyond the ends of the pairs, unless they're the nearest. So if a clock showed a time twice, once before the first pair or after the last, it may be converted for the wrong side.
- A set-back that's shorter than the gap between the pairs around it looks just like a jump forward of the other clock. A time just beside it can land in the other side's span, and be converted for that side.

### Too much drift is judged roughly

- A stretch's edges are only as sharp as the tolerance, so events beside it can be left out with it. In trials of one burst, that happened in under 1%, and nearly always within 30 events of an end of the recording, where it cost up to 13. If the rest drifts almost as much as the stretch, it can cost dozens, and tip a stretch of nearly half into `NoMatch`.
- Times inside a stretch that's left out have no sure answer. Between two segments that disagree, they fail as beside any jump. Elsewhere, as at an end of the recording, they convert by the nearest segment, and can be off by all that the clock gained or lost there.
- Not every such stretch is left out. If one line within the limit covers it, or jumps suit it as well as a drift does, it's paired in segments of its own, and doesn't count toward the half. A burst's short segments often get the result marked. If a burst loses as much time as the gap between two events, it can pair some of its own events wrongly.
- A steady drift over `max_drift` isn't always refused. If it's slight or the lists are short, so that one line within the limit pairs most of the events, the result can be that one segment, with the others unmatched.
- A steep drift is only looked for next to a segment's ends. Elsewhere, as when the clock is then put right and one segment spans the stretch, its events don't count toward the half, and a few may be paired by chance.
- Frames that are dropped all the way through can look like a steady drift, and be refused, if they lose more than `max_drift` overall. That happens where a frame is under about two and a half times the tolerance, or only a handful of events come between two drops.

### Ranges and known pairs don't settle everything

- A range has to cover all drift and jumps. Events whose true offset is outside it are left unmatched, or among pulses may be paired whole pulses off with no mark.
- A range only settles pulses if it leaves out the offsets a pulse away. If the clocks drift by a pulse or more, use a known pair.
- In long lists, a match of a few events can be missed under a range that's over about 60 events wide.
- A wrong range or known pair among pulses isn't noticed, since nothing contradicts it.
- A known pair may not settle pulses of which many were missed. None were marked where each recorder missed 10%, but 4% were at 20%, a fifth at 30% and most at half. A range settled all of those.

### The merged list is only as good as the pairs

- A marked result gives one too. If a pair was missed, its event is listed twice, once for each recorder.
- Two events that are paired by chance beside a jump can put the unmatched ones next to them on the wrong side of it, with no mark.
- Where an event is in doubt, so is its order among the other list's unmatched events. Events can also be out of order where both clocks were set back together.
- Only the lists' lengths are checked. If they're equally long, swapping them isn't noticed.

### Long lists take time

These are for a million events on each side. The first five needed at most 1.5 GB.

| Recording | Seconds |
|-|-|
| No jumps | 5 |
| Nine jumps | 11 |
| Nine set-backs | 25 |
| Pulses | 16 |
| Unrelated lists | 23 |
| Pulses with a narrow range | 1 |
| Pulses with known pairs | 11 |
| A jump of one pulse | 14 |
| Markers among noise | 29 |
| A wandering drift, or known pairs in lists that are unrelated or drift too much | 45 |
| A clock that's corrected 20,000 times | 148 |
| Timing errors near the tolerance, which is the slowest that was tried | 210 |
| Merging | 0.04 |

Such timing errors cost more than in proportion to the length, since 200,000 events took at most 12 seconds. Known pairs can double the time, since the lists are also lined up without them, to look for a slip.

## The code

lineup.stet is what callers import. Start reading at stages.stet, which calls the rest in order.

| Where | What it does |
|-|-|
| events.stet, lists.stet | They define the values that every stage shares. |
| hints.stet, known.stet | They check the caller's range and known pairs, and say which pairs those allow. |
| search/ | It votes on offsets and follows the likely ones, to sketch where the segments are. It looks again without noise or pulses, sets aside what drifts too much, and recounts for what it overlooked. |
| pairing/ | It turns the sketch into the final pairs and lines, and keeps the proved rules whatever the sketch says. |
| doubts/ | It finds the rivals. doubts.stet lists everything that gets a result marked. |
| mapping/ | It fits a line, and applies one. |
| alignment.stet | It defines the result. Its parts are assembling.stet, converting.stet and merging.stet. |
| proved.stet | It has the laws that span several calls. |
| tests/, test/ | The first has the tests of the whole package, with their helpers and slow models. The second has scripts that line up long recordings. |
