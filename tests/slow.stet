// Slow, plain models to compare the package with. They're written from NOTES.md and README.md, and
// share no code with it.

import lineup { Event, Span }

// The most pairs in order that can be made of events of one kind, where `agree` allows their times.
pub fn most_pairs(left: [Event], right: [Event], agree: fn(Duration, Duration) -> Bool) -> Int {
  // `most[end]` is the answer for the left events so far and the first `end` right ones.
  var most = List.filled(right.size + 1, 0)
  for on_left in left {
    before = copy most
    for at, on_right in right {
      most[at + 1] = max(most[at], before[at + 1])
      if on_left.kind == on_right.kind and agree(on_left.time, on_right.time) {
        most[at + 1] = max(most[at + 1], before[at] + 1)
      }
    }
  }

  most[right.size]
}

// The most pairs that any one offset makes, apart from those that `is_taken` rules out. An offset
// can be raised until one of its pairs is at the edge of the tolerance, so only those are tried.
pub fn most_at_one_offset(
  left: [Event],
  right: [Event],
  tolerance: Duration,
  is_taken: fn(Duration, Duration) -> Bool,
) -> Int {
  var offsets = Set<Duration>(), most = 0
  for on_left in left {
    for on_right in right { offsets.add(on_right.time - on_left.time + tolerance) }
  }

  for offset in offsets {
    count = most_pairs(left, right, (from, to) => {
      (to - from - offset).abs() <= tolerance and not is_taken(from, to)
    })

    most = max(most, count)
  }

  most
}

// Three quarters as many pairs, or just one fewer.
pub fn is_nearly_as_many(rival: Int, chosen: Int) -> Bool {
  rival > 0 and (4 * rival >= 3 * chosen or rival >= chosen - 1)
}

// How many pairs each offset makes, for exact times that are all different within a list.
pub fn pairs_by_offset(left: [Event], right: [Event]) -> Map<Duration, Int> {
  var counts = Map<Duration, Int>()
  for on_left in left {
    for on_right in right {
      if on_left.kind == on_right.kind { counts.increment(on_right.time - on_left.time) }
    }
  }

  counts
}

// The times that each segment may hold, given the segments' spans on this clock and on the other.
pub fn held_spans(spans: [Span], other: [Span]) -> List<Span> {
  var held = copy spans
  for at in 1..spans.size {
    gaps = [spans, other].map(clock => clock[at].first.micros() - clock[at - 1].last.micros())
    gap = gaps.first_where(it => it >= 0) else 0
    if gap > 0 {
      held[at - 1].last = (spans[at - 1].last.micros() + gap - 1) * 1us
      held[at].first = (spans[at].first.micros() - gap + 1) * 1us
    }
  }

  held
}
