// What the caller already knows about the clocks, and which pairs that still allows.

import ./events { Pair, Tolerance }
import ./lists { Lists }
import ./pairing/pairing { is_in_order }

// No two times are this many microseconds apart.
const beyond_any_offset = 1 << 62

// The least and the most that the right clock is ahead of the left one, over the whole recording.
pub data OffsetRange { least: Duration, most: Duration }

// The range's least is over its most.
pub data BadRange { offsets: OffsetRange }

BadRange is Shown {
  fn text(self) -> Text {
    "the least offset, {@offsets.least}, is over the most, {@offsets.most}"
  }
}

pub data Hints {
  // The offsets that a pair may have, in microseconds. They include the tolerance.
  least_offset: Int = -beyond_any_offset,
  most_offset: Int = beyond_any_offset,
  // The known pairs, in order.
  known: List<Pair> = [],
}

pub fn Hints.new(tolerance: Tolerance, offsets: OffsetRange?) -> Hints fails BadRange {
  range = offsets else return Hints {}
  if range.least > range.most { fail BadRange { offsets: range } }
  Hints {
    least_offset: range.least.micros() - tolerance.micros(),
    most_offset: range.most.micros() + tolerance.micros(),
  }
}

pub fn Hints.has_range(self) -> Bool { @most_offset < beyond_any_offset }

pub fn Hints.is_empty(self) -> Bool { not @has_range() and @known.is_empty() }

pub fn Hints.is_in_range(self, left: Duration, right: Duration) -> Bool {
  @least_offset <= right.micros() - left.micros() <= @most_offset
}

pub spec fn Hints.are_in_range(self, lists: Lists, pairs: [Pair]) -> Bool {
  every pair in pairs {
    pair.left < lists.left.size
      and pair.right < lists.right.size
      and @is_in_range(lists.left[pair.left].time, lists.right[pair.right].time)
  }
}

// The known pairs keep the rules of all pairs.
pub spec fn Hints.are_valid(self, lists: Lists) -> Bool {
  is_in_order(@known)
    and @are_in_range(lists, @known)
    and every pair in @known { lists.left[pair.left].kind == lists.right[pair.right].kind }
}

// Whether a pair whose events have these times may be made.
pub fn Hints.allows(self, pair: Pair, left: Duration, right: Duration) -> Bool {
  @is_in_range(left, right) and pair.goes_with(@known)
}

// The same hints for other lists, given where each pair is in those.
pub fn Hints.moved(self, move: fn(Pair) -> Pair) -> Hints {
  Hints { ..self, known: @known.map(move).sorted_by(pair => pair.left) }
}

// Offsets change sign if the lists are swapped, or their times are reversed.
pub fn Hints.negated(take self) -> Hints {
  Hints { ..self, least_offset: -@most_offset, most_offset: -@least_offset }
}
