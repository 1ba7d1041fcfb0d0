// Lines up two recordings of the same events, whose clocks differ by an unknown offset, a drift and
// occasional jumps.
//
//     found = lineup.align(camera, logger, 20ms)
//     if found.is_ambiguous() { fail CannotTell {} }
//     on_logger = found.to_right(90s)

pub module

must terminate

import ./alignment
import ./doubts/doubts
import ./doubts/movable_jumps
import ./doubts/sketched
import ./doubts/slips
import ./events
import ./hints as hinted { Hints }
import ./known { Checker }
import ./lists { Lists }
import ./mapping/fit
import ./pairing/centering { centered }
import ./pairing/leveling { leveled }
import ./pairing/pairing { Pairing, is_in_order, settle }
import ./pairing/pinning { pinned }
import ./search/odds { free_pairs }
import ./search/recount
import ./search/search

pub type Rival = alignment.Rival

pub type Event = events.Event
pub type Pair = events.Pair
pub type Tolerance = events.Tolerance
pub type MaxDrift = fit.MaxDrift
pub type Alignment = alignment.Alignment
pub type Segment = alignment.Segment
pub type Span = alignment.Span
pub type RepeatedTime = alignment.RepeatedTime
pub type Entry = alignment.Entry
pub type Reading = alignment.Reading
pub type WrongLengths = alignment.WrongLengths
pub type OffsetRange = hinted.OffsetRange
pub type BadRange = hinted.BadRange
pub type KnownPair = known.KnownPair
pub type BadKnownPair = known.BadKnownPair
pub type Flaw = known.Flaw

// A list is empty, the two share no kind, they agree no more than unrelated ones would, or most of
// their pairs are in stretches that drift beyond the limit. With a range of offsets only the pairs
// in range count, and with a known pair it can only mean too much drift.
pub data NoMatch {}

NoMatch is Shown {
  fn text(self) -> Text {
    "the recordings don't match within the tolerance and max_drift"
  }
}

// Pairs the events, and works out how to convert between the clocks. Give each list in the order
// in which it was recorded, even if its clock was set back on the way.
//
// `tolerance` should cover both recorders' timing errors, and be well under the usual gap between
// events of one kind. A `max_drift` of 0.01 lets either clock run 1% faster than the other. The
// events of a stretch that seems to drift by more may be left unmatched.
pub fn align(
  left: [Event],
  right: [Event],
  tolerance: Tolerance,
  max_drift: MaxDrift = 0.01,
) -> Alignment fails NoMatch {
  claim if succeeds { is_sound(result, left, right, tolerance) }

  lists = Lists { left, right, tolerance }
  found = line_up(lists, max_drift, Hints {})
  alignment.assemble(lists, found.pairing, found.rivals)
}

// Does what `align` does, and keeps to what you already know.
//
// Only pairs whose offset is within the tolerance of `offsets` are made, or counted toward a rival.
// So that range has to cover all the drift and jumps.
//
// Each of `known_pairs` is in the result, and the events around it are lined up from it. They may
// come in any order. One settles nothing beyond a jump.
pub fn align_with(
  left: [Event],
  right: [Event],
  tolerance: Tolerance,
  max_drift: MaxDrift = 0.01,
  offsets: OffsetRange? = none,
  known_pairs: [KnownPair] = [],
) -> Alignment fails NoMatch | BadRange | BadKnownPair {
  claim if succeeds { is_sound(result, left, right, tolerance) }

  // What the caller says is never overruled.
  claim if succeeds {
    every given in known_pairs {
      any pair in result.pairs { pair.left == given.left and pair.right == given.right }
    }
  }

  claim if succeeds and offsets is some(range) {
    every pair in result.pairs {
      range.least.micros() - tolerance.micros()
        <= right[pair.right].time.micros() - left[pair.left].time.micros()
        <= range.most.micros() + tolerance.micros()
    }
  }

  claim (fails BadRange { .. }) == (offsets is some(range) and range.least > range.most)

  lists = Lists { left, right, tolerance }
  ranged = Hints.new(tolerance, offsets)
  hints = Hints { ..ranged, known: Checker { lists, hints: ranged }.checked(known_pairs) }
  found = if hints.known.is_empty() {
    line_up(lists, max_drift, hints)
  } else {
    line_up_and_compare(lists, max_drift, hints)
  }

  alignment.assemble(lists, found.pairing, found.rivals)
}

// The rules that every alignment keeps.
spec fn is_sound(found: Alignment, left: [Event], right: [Event], tolerance: Tolerance) -> Bool {
  not found.pairs.is_empty()
    and is_in_order(found.pairs)
    and found.accounts_for(left.size, right.size)
    and found.lengths() == (left.size, right.size)
    and found.tolerance == tolerance
    and every pair in found.pairs {
      pair.left < left.size
        and pair.right < right.size
        and pair.segment < found.segments.size
        and left[pair.left].kind == right[pair.right].kind
        and found.segments[pair.segment].joins(
          left[pair.left].time,
          right[pair.right].time,
          tolerance,
        )
    }
}

// The final pairs and lines, and the pairs of each rival.
data Finding { pairing: Pairing, rivals: List<List<Pair>> }

spec fn Finding.is_valid(self, lists: Lists, hints: Hints) -> Bool {
  not @pairing.pairs.is_empty() and @pairing.is_sound(lists) and @pairing.keeps_to(lists, hints)
}

// A known pair may be a slip, so this also looks at what would be found without any.
fn line_up_and_compare(lists: Lists, max_drift: MaxDrift, hints: Hints) -> Finding fails NoMatch {
  proved require hints.are_valid(lists)

  claim if succeeds { result.is_valid(lists, hints) }

  ranged = Hints { ..hints, known: [] }
  unaided: Finding? = line_up(lists, max_drift, ranged) catch _ { none }
  certain = if unaided is some(it) and it.rivals.is_empty() { unaided } else { none }

  // Known pairs that only confirm a result change nothing, unless it's so thin that they may add to
  // it.
  var found = if certain is some(it)
      and hints.known.all(pair => pair.is_among(it.pairing.pairs))
      and 2 * it.pairing.pairs.size >= min(lists.left.size, lists.right.size) {
    it
  } else {
    line_up(lists, max_drift, hints)
  }

  if certain is some(it) {
    overruled = slips.rivals_from(it.pairing.pairs, lists, hints.known)
    found.rivals = overruled + found.rivals
  }

  found.rivals.append(movable_jumps.rivals_to(found.pairing, lists, hints))
  found
}

fn line_up(lists: Lists, max_drift: MaxDrift, hints: Hints) -> Finding fails NoMatch {
  proved require hints.are_valid(lists)

  claim if succeeds { result.is_valid(lists, hints) }

  var sketch = search.sketch(lists, max_drift, hints)
  var settled = settle(lists, sketch.segments, max_drift, sketch.set_aside, hints)
  if centered(settled, lists, max_drift, sketch.set_aside, hints) is some(better) {
    settled = better
    sketch.rivals = sketched.still_near(sketch.rivals, settled, lists, hints)
    sketch.witnesses = sketched.still_near(sketch.witnesses, settled, lists, hints)
  }

  // The other edge of the timing errors can pass for a rival, and then be paired after all.
  var rivals = sketched.unsettled(sketch.rivals, settled.pairs, hints.known) + sketch.witnesses
  rivals.retain(rival => 2 * rival.count(pair => pair.is_among(settled.pairs)) <= rival.size)

  // Known pairs win back parts of a stretch, but don't turn too much drift into a row of jumps.
  outside = hints.known.filter(pair => not pair.is_among(sketch.set_aside))
  drifts_too_much = if outside.size == hints.known.size {
    sketch.loses_more_than(settled.pairs)
  } else {
    fewer = Hints { ..hints, known: outside }
    rest = settle(lists, sketch.segments, max_drift, sketch.set_aside, fewer)
    sketch.loses_more_than(rest.pairs)
  }

  if settled.pairs.is_empty() or drifts_too_much {
    overlooked = recount.overlooked_match(lists, hints) else fail NoMatch {}
    settled = pinned(overlooked, lists, hints)
    rivals.clear()

    // A drift alone could gain a pair or two by chance.
    if centered(settled, lists, max_drift, [], hints) is some(better)
        and better.pairs.size > settled.pairs.size + free_pairs {
      settled = better
    }
  }

  // A drift that's left out may still be real, so a rival counts with it or without it.
  final = leveled(settled, lists)
  if rivals.is_empty() { rivals = recount.rivals_to(settled, lists, hints) }

  if rivals.is_empty() and final.lines != settled.lines {
    rivals = recount.rivals_to(final, lists, hints)
  }

  if rivals.is_empty() {
    rivals = doubts.within_segments(final, lists, max_drift, hints)
  }

  Finding { pairing: final, rivals }
}
