// Lines up two recordings of the same events, whose clocks differ by an unknown offset, a drift and
// occasional jumps.
//
//     found = lineup.align(camera, logger, 20ms)
//     if found.is_ambiguous() { fail CannotTell {} }
//     on_logger = found.to_right(90s)

pub module

must terminate

import ./alignment
import ./events
import ./hints as hinted { Hints }
import ./known { Checker }
import ./lists { Lists }
import ./mapping/fit
import ./pairing/pairing { is_in_order }
import ./stages

pub type Rival = alignment.Rival

pub type Event = events.Event
pub type Pair = events.Pair
pub type Tolerance = events.Tolerance
pub type MaxDrift = fit.MaxDrift
pub type Alignment = alignment.Alignment
pub type Segment = alignment.Segment
pub type Span = alignment.Span
pub type RepeatedTime = alignment.RepeatedTime
pub type Entry = alignment.Entry
pub type Reading = alignment.Reading
pub type WrongLengths = alignment.WrongLengths
pub type OffsetRange = hinted.OffsetRange
pub type BadRange = hinted.BadRange
pub type KnownPair = known.KnownPair
pub type BadKnownPair = known.BadKnownPair
pub type Flaw = known.Flaw

// A list is empty, the two share no kind, they agree no more than unrelated ones would, or most of
// their pairs are in stretches that drift beyond the limit. With a range of offsets only the pairs
// in range count, and with a known pair it can only mean too much drift.
pub data NoMatch {}

NoMatch is Shown {
  fn text(self) -> Text {
    "the recordings don't match within the tolerance and max_drift"
  }
}

// Pairs the events, and works out how to convert between the clocks. Give each list in the order
// in which it was recorded, even if its clock was set back on the way.
//
// `tolerance` should cover both recorders' timing errors, and be well under the usual gap between
// events of one kind. A `max_drift` of 0.01 lets either clock run 1% faster than the other. The
// events of a stretch that seems to drift by more may be left unmatched.
pub fn align(
  left: [Event],
  right: [Event],
  tolerance: Tolerance,
  max_drift: MaxDrift = 0.01,
) -> Alignment fails NoMatch {
  claim if succeeds { is_sound(result, left, right, tolerance) }

  lists = Lists { left, right, tolerance }
  found = stages.line_up(lists, max_drift, Hints {}) else fail NoMatch {}
  alignment.assemble(lists, found.pairing, found.rivals)
}

// Does what `align` does, and keeps to what you already know.
//
// Only pairs whose offset is within the tolerance of `offsets` are made, or counted toward a rival.
// So that range has to cover all the drift and jumps.
//
// Each of `known_pairs` is in the result, and the events around it are lined up from it. They may
// come in any order. One settles nothing beyond a jump.
pub fn align_with(
  left: [Event],
  right: [Event],
  tolerance: Tolerance,
  max_drift: MaxDrift = 0.01,
  offsets: OffsetRange? = none,
  known_pairs: [KnownPair] = [],
) -> Alignment fails NoMatch | BadRange | BadKnownPair {
  claim if succeeds { is_sound(result, left, right, tolerance) }

  // What the caller says is never overruled.
  claim if succeeds {
    every given in known_pairs {
      any pair in result.pairs { pair.left == given.left and pair.right == given.right }
    }
  }

  claim if succeeds and offsets is some(range) {
    every pair in result.pairs {
      range.least.micros() - tolerance.micros()
        <= right[pair.right].time.micros() - left[pair.left].time.micros()
        <= range.most.micros() + tolerance.micros()
    }
  }

  claim (fails BadRange { .. }) == (offsets is some(range) and range.least > range.most)

  lists = Lists { left, right, tolerance }
  ranged = Hints.new(tolerance, offsets)
  hints = Hints { ..ranged, known: Checker { lists, hints: ranged }.checked(known_pairs) }
  found = stages.line_up_and_compare(lists, max_drift, hints) else fail NoMatch {}
  alignment.assemble(lists, found.pairing, found.rivals)
}

// The rules that every alignment keeps.
spec fn is_sound(found: Alignment, left: [Event], right: [Event], tolerance: Tolerance) -> Bool {
  not found.pairs.is_empty()
    and is_in_order(found.pairs)
    and found.accounts_for(left.size, right.size)
    and found.lengths() == (left.size, right.size)
    and found.tolerance == tolerance
    and every pair in found.pairs {
      pair.left < left.size
        and pair.right < right.size
        and pair.segment < found.segments.size
        and left[pair.left].kind == right[pair.right].kind
        and found.segments[pair.segment].joins(
          left[pair.left].time,
          right[pair.right].time,
          tolerance,
        )
    }
}
