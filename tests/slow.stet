// Slow, plain models to compare the package with. They're written from NOTES.md and README.md, and
// share no code with it.

import lineup { Alignment, Entry, Event, Pair, Reading, Span }

// The most pairs in order that can be made of events of one kind, where `agree` allows their times.
pub fn most_pairs(left: [Event], right: [Event], agree: fn(Duration, Duration) -> Bool) -> Int {
  // `most[end]` is the answer for the left events so far and the first `end` right ones.
  var most = List.filled(right.size + 1, 0)
  for on_left in left {
    before = copy most
    for at, on_right in right {
      most[at + 1] = max(most[at], before[at + 1])
      if on_left.kind == on_right.kind and agree(on_left.time, on_right.time) {
        most[at + 1] = max(most[at + 1], before[at] + 1)
      }
    }
  }

  most[right.size]
}

// The most pairs that any one offset makes, apart from those that `is_taken` rules out. An offset
// can be raised until one of its pairs is at the edge of the tolerance, so only those are tried.
pub fn most_at_one_offset(
  left: [Event],
  right: [Event],
  tolerance: Duration,
  is_taken: fn(Duration, Duration) -> Bool,
) -> Int {
  var offsets = Set<Duration>(), most = 0
  for on_left in left {
    for on_right in right { offsets.add(on_right.time - on_left.time + tolerance) }
  }

  for offset in offsets {
    count = most_pairs(left, right, (from, to) => {
      (to - from - offset).abs() <= tolerance and not is_taken(from, to)
    })

    most = max(most, count)
  }

  most
}

// Three quarters as many pairs, or just one fewer.
pub fn is_nearly_as_many(rival: Int, chosen: Int) -> Bool {
  rival > 0 and (4 * rival >= 3 * chosen or rival >= chosen - 1)
}

// How many pairs each offset makes, for exact times that are all different within a list.
pub fn pairs_by_offset(left: [Event], right: [Event]) -> Map<Duration, Int> {
  var counts = Map<Duration, Int>()
  for on_left in left {
    for on_right in right {
      if on_left.kind == on_right.kind { counts.increment(on_right.time - on_left.time) }
    }
  }

  counts
}

// The times that each segment may hold, given the segments' spans on this clock and on the other.
pub fn held_spans(spans: [Span], other: [Span]) -> List<Span> {
  var held = copy spans
  for at in 1..spans.size {
    gaps = [spans, other].map(clock => clock[at].first.micros() - clock[at - 1].last.micros())
    gap = gaps.first_where(it => it >= 0) else 0
    if gap > 0 {
      held[at - 1].last = (spans[at - 1].last.micros() + gap - 1) * 1us
      held[at].first = (spans[at].first.micros() - gap + 1) * 1us
    }
  }

  held
}

// The merged list. Each recording's own entries are written out, and then the two are zipped.
pub fn merged(found: Alignment, left: [Event], right: [Event]) -> List<Entry> {
  var lefts = List.filled_by(left.size, at => Entry {
    kind: left[at].kind,
    left: :recorded(at, left[at].time),
    right: on_other_clock(found, at, left[at].time, right, is_left: true),
  })

  var rights = List.filled_by(right.size, at => Entry {
    kind: right[at].kind,
    left: on_other_clock(found, at, right[at].time, left, is_left: false),
    right: :recorded(at, right[at].time),
  })

  var entries = List<Entry>()
  while not lefts.is_empty() and not rights.is_empty() {
    next = if goes_ahead(rights[0], lefts[0]) { rights[0] } else { lefts[0] }
    if lefts[0] == next { _ = lefts.remove(0) }
    if rights[0] == next { _ = rights.remove(0) }
    entries.push(next)
  }

  entries + lefts + rights
}

// Whether the right recording's next entry goes ahead of the left one's.
fn goes_ahead(right: Entry, left: Entry) -> Bool {
  if left.right is :recorded(_, _) { return true }
  :recorded(_, time) = left.left else panic("the left recorder saw its own events")
  match right.left {
    :recorded(_, _) => false
    :worked_out(answer) => answer < time
    :in_doubt(one, other) => max(one, other) < time
  }
}

// What the other recorder's clock says of the event that has this position and time.
fn on_other_clock(
  found: Alignment,
  position: Size,
  time: Duration,
  others: [Event],
  is_left: Bool,
) -> Reading {
  before = found.pairs.last_where(pair => position_in(pair, is_left) <= position)
  after = found.pairs.first_where(pair => position_in(pair, is_left) >= position)
  if before is some(pair) and before == after {
    partner = position_in(pair, not is_left)
    return :recorded(partner, others[partner].time)
  }

  answers = [before?.segment else 0, after?.segment else (found.segments.size - 1)].map(at => {
    if is_left { found.segments[at].to_right(time) } else { found.segments[at].to_left(time) }
  })

  if (answers[0].micros() - answers[1].micros()).abs() <= found.tolerance.micros() {
    :worked_out(answers[0])
  } else {
    :in_doubt(answers[0], answers[1])
  }
}

fn position_in(pair: Pair, is_left: Bool) -> Size {
  if is_left { pair.left } else { pair.right }
}
