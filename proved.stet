// Laws that span several calls. This file is only here for its proofs.

import ./alignment { is_within }
import ./lineup {
  Alignment, Entry, Event, KnownPair, MaxDrift, OffsetRange, Span, Tolerance, WrongLengths, align,
  align_with,
}

// Whichever pair is picked, the alignment's own conversion takes one of its times to the other.
pub fn pairs_agree_on_the_right_clock(
  left: [Event],
  right: [Event],
  tolerance: Tolerance,
  max_drift: MaxDrift,
  pick: Size,
) -> ProofOnly<Bool> {
  claim if succeeds { result }

  found = align(left, right, tolerance, max_drift)
  pair = found.pairs.get(pick) else return proof_only(true)
  converted = found.to_right(left[pair.left].time)
  proof_only(is_within(converted, right[pair.right].time, tolerance))
}

pub fn pairs_agree_on_the_left_clock(
  left: [Event],
  right: [Event],
  tolerance: Tolerance,
  max_drift: MaxDrift,
  pick: Size,
) -> ProofOnly<Bool> {
  claim if succeeds { result }

  found = align(left, right, tolerance, max_drift)
  pair = found.pairs.get(pick) else return proof_only(true)
  converted = found.to_left(right[pair.right].time)
  proof_only(is_within(converted, left[pair.left].time, tolerance))
}

// So it does whatever the caller says, and that includes the known pairs.
pub fn pairs_agree_with_any_hints(
  left: [Event],
  right: [Event],
  tolerance: Tolerance,
  max_drift: MaxDrift,
  offsets: OffsetRange?,
  known_pairs: [KnownPair],
  pick: Size,
  is_to_right: Bool,
) -> ProofOnly<Bool> {
  claim if succeeds { result }

  found = align_with(left, right, tolerance, max_drift, offsets, known_pairs)
  pair = found.pairs.get(pick) else return proof_only(true)
  (on_left, on_right) = (left[pair.left].time, right[pair.right].time)
  converted = if is_to_right { found.to_right(on_left) } else { found.to_left(on_right) }
  proof_only(is_within(converted, if is_to_right { on_right } else { on_left }, tolerance))
}

// The lists that were lined up are never refused, and a pair's entry has the kind of both events.
pub fn merging_keeps_both_kinds(
  left: [Event],
  right: [Event],
  tolerance: Tolerance,
  max_drift: MaxDrift,
  offsets: OffsetRange?,
  known_pairs: [KnownPair],
  has_hints: Bool,
) -> List<Entry> {
  claim never (fails WrongLengths { .. })
  claim if succeeds {
    every entry in result {
      (if entry.left is :recorded(at, time) { left.get(at) == Event { time, kind: entry.kind } })
        and (if entry.right is :recorded(at, time) {
          right.get(at) == Event { time, kind: entry.kind }
        })
    }
  }

  found = if has_hints {
    align_with(left, right, tolerance, max_drift, offsets, known_pairs)
  } else {
    align(left, right, tolerance, max_drift)
  }

  found.merged(left, right)
}

// A time near a jump only gets an answer if it doesn't matter which side it was on.
pub proof fn the_side_of_a_jump_is_never_guessed(found: Alignment, at: Size, time: Duration) {
  require at + 1 < found.segments.size

  spec earlier = found.segments[at]
  spec later = found.segments[at + 1]
  spec left_gap = later.left.first.micros() - earlier.left.last.micros()
  spec right_gap = later.right.first.micros() - earlier.right.last.micros()

  claim if could_be_in_either(earlier.left, later.left, right_gap, time) {
    if found.to_right(time) succeeds {
      is_within(earlier.to_right(time), later.to_right(time), found.tolerance)
    }
  }

  claim if could_be_in_either(earlier.right, later.right, left_gap, time) {
    if found.to_left(time) succeeds {
      is_within(earlier.to_left(time), later.to_left(time), found.tolerance)
    }
  }
}

// The time is between the spans. Or the clock was set back, and it could have shown the time on
// either side of that, given the microseconds that `passed` between the spans on the other clock.
spec fn could_be_in_either(earlier: Span, later: Span, passed: Int, time: Duration) -> Bool {
  earlier.last < time < later.first
    or (later.first < earlier.last
      and earlier.first.micros() <= time.micros() < earlier.last.micros() + passed
      and later.first.micros() - passed < time.micros() <= later.last.micros())
}
