// The values that every stage shares. The two recorders are called left and right.

// Something that a recorder saw, at a time on its own clock. No kind at all counts as one kind.
pub data Event { time: Duration, kind: Text = "" }

// One event as both recorders saw it: its position in each list, and its segment's position.
pub data Pair { left: Size, right: Size, segment: Size = 0 }

// How far apart a pair's times may be, once they're on the same clock.
pub type Tolerance = Duration where it >= 0s

// A part of each list. The ends aren't included.
pub data Region { left_start: Size, left_end: Size, right_start: Size, right_end: Size }

pub fn Pair.precedes(self, later: Pair) -> Bool { @left < later.left and @right < later.right }

// Whether some pairs that are in order include this one, in whichever segment.
pub fn Pair.is_among(self, pairs: [Pair]) -> Bool {
  at = pairs.partition_point(pair => pair.left < @left)
  pairs.get(at) is some(pair) and pair.left == @left and pair.right == @right
}

// Whether this could be added to some pairs that are in order, and leave them in order.
pub fn Pair.fits_between(self, pairs: [Pair]) -> Bool {
  at = pairs.partition_point(pair => pair.left < @left)
  (at == 0 or pairs[at - 1].precedes(self)) and (at == pairs.size or @precedes(pairs[at]))
}

// Whether this neither crosses any of some pairs that are in order, nor takes an event from one.
pub fn Pair.goes_with(self, pairs: [Pair]) -> Bool { @fits_between(pairs) or @is_among(pairs) }

// Those of some pairs in order that are neither before `first` nor after `last`.
pub fn in_the_way(pairs: [Pair], first: Pair, last: Pair) -> [Pair] {
  start = pairs.partition_point(pair => pair.precedes(first))
  pairs[start..pairs.partition_point(pair => not last.precedes(pair))]
}

pub fn Region.whole(left_size: Size, right_size: Size) -> Region {
  Region { left_start: 0, left_end: left_size, right_start: 0, right_end: right_size }
}

// The part from the first of some pairs to the last, with both included.
pub fn Region.spanning(pairs: [Pair]) -> Region {
  (first, last) = (pairs[0], pairs[pairs.size - 1])
  Region {
    left_start: first.left,
    left_end: last.left + 1,
    right_start: first.right,
    right_end: last.right + 1,
  }
}

pub fn Region.before(self, pair: Pair) -> Region {
  Region { ..self, left_end: pair.left, right_end: pair.right }
}

pub fn Region.after(self, pair: Pair) -> Region {
  Region { ..self, left_start: pair.left + 1, right_start: pair.right + 1 }
}

// The part that's after one pair and before another. With no pair on a side, that end stays.
pub fn Region.between(self, earlier: Pair?, later: Pair?) -> Region {
  var region = self
  if earlier is some(pair) { region = region.after(pair) }
  if later is some(pair) { region = region.before(pair) }
  region
}

// The part beyond one pair, on the side where another is.
pub fn Region.beyond(self, near: Pair, toward: Pair) -> Region {
  if near.precedes(toward) { @after(near) } else { @before(near) }
}

// A segment's room is the part between its neighbors' pairs.
pub fn Region.room_of(self, segments: [List<Pair>], at: Size) -> Region {
  @between(segments.get(at - 1)?.last(), segments.get(at + 1)?.first())
}

// The part that's within so many events of a pair.
pub fn Region.around(self, pair: Pair, reach: Size) -> Region {
  Region {
    left_start: max(@left_start, pair.left - reach),
    left_end: min(@left_end, pair.left + reach),
    right_start: max(@right_start, pair.right - reach),
    right_end: min(@right_end, pair.right + reach),
  }
}

pub fn Region.has(self, pair: Pair) -> Bool {
  @left_start <= pair.left < @left_end and @right_start <= pair.right < @right_end
}

pub fn Region.left_size(self) -> Int { @left_end - @left_start }
pub fn Region.right_size(self) -> Int { @right_end - @right_start }
pub fn Region.most_pairs(self) -> Int { min(@left_size(), @right_size()) }
