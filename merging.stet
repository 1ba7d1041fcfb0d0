// One list of everything that either recorder saw.

part of alignment

// A pair, or an unmatched event.
pub data Entry { kind: Text, left: Reading, right: Reading }

// When an event happened on one recorder's clock.
pub type Reading =
  // This recorder saw it. These are its position in the list, and its time exactly as recorded.
  | recorded(Size, Duration)
  // This recorder missed it, so the other one's time was converted.
  | worked_out(Duration)
  // This recorder missed it, and it could be on either side of a jump. These are the answers of the
  // segments before and after the jump, which are over the tolerance apart.
  | in_doubt(Duration, Duration)

// The event's position in this recorder's list, or none if this recorder missed it.
pub fn Reading.position(self) -> Size? {
  if self is :recorded(position, _) { position } else { none }
}

// The time that was recorded or worked out, or none if it's in doubt.
pub fn Reading.time(self) -> Duration? {
  match self {
    :recorded(_, time) | :worked_out(time) => time
    :in_doubt(_, _) => none
  }
}

// The lists aren't as long as those that were lined up. Each field has the left length first.
pub data WrongLengths { expected: (Int, Int), given: (Int, Int) }

WrongLengths is Shown {
  fn text(self) -> Text {
    "the lists have {@given.0} and {@given.1} events, "
      + "but those that were lined up had {@expected.0} and {@expected.1}"
  }
}

// Lists each pair and each unmatched event, in the order of both recordings. Pass the two lists
// that were lined up.
//
// A time that a recorder missed is worked out by the segment of the pairs around the event in its
// own list. If those are in two segments that disagree, it's left in doubt.
pub fn Alignment.merged(self, left: [Event], right: [Event]) -> List<Entry> fails WrongLengths {
  expected = (@pairs.size + @unmatched_left.size, @pairs.size + @unmatched_right.size)
  given = (left.size, right.size)
  if given != expected { fail WrongLengths { expected, given } }

  var entries = List<Entry>(), rest = Region.whole(left.size, right.size)
  for at, pair in @pairs {
    Gap.before_pair(self, at).add_unmatched(edit entries, left, right, rest.before(pair))
    entries.push(Entry {
      kind: left[pair.left].kind,
      left: :recorded(pair.left, left[pair.left].time),
      right: :recorded(pair.right, right[pair.right].time),
    })

    rest = rest.after(pair)
  }

  Gap.before_pair(self, @pairs.size).add_unmatched(edit entries, left, right, rest)
  entries
}

// The place between two neighboring pairs, with their segments, which only differ at a jump.
data Gap { earlier: Segment, later: Segment, tolerance: Tolerance }

// At either end of the recordings, the one pair beside the gap stands for both.
fn Gap.before_pair(found: Alignment, at: Size) -> Gap {
  Gap {
    earlier: found.segments[found.pairs[max(at - 1, 0)].segment],
    later: found.segments[found.pairs[min(at, found.pairs.size - 1)].segment],
    tolerance: found.tolerance,
  }
}

fn Gap.add_unmatched(
  self,
  edit entries: List<Entry>,
  left: [Event],
  right: [Event],
  region: Region,
) {
  var on_left = region.left_start, on_right = region.right_start
  while on_left < region.left_end or on_right < region.right_end {
    decreases (region.left_end - on_left) + (region.right_end - on_right)

    is_right_next = on_left == region.left_end
      or (on_right < region.right_end
        and @to_left(right[on_right].time).is_surely_before(left[on_left].time))
    if is_right_next {
      Event { time, kind } = right[on_right]
      entries.push(Entry { kind, left: @to_left(time), right: :recorded(on_right, time) })
      on_right += 1
    } else {
      Event { time, kind } = left[on_left]
      entries.push(Entry { kind, left: :recorded(on_left, time), right: @to_right(time) })
      on_left += 1
    }
  }
}

fn Gap.to_right(self, time: Duration) -> Reading {
  Reading.of_answers(@earlier.to_right(time), @later.to_right(time), @tolerance)
}

fn Gap.to_left(self, time: Duration) -> Reading {
  Reading.of_answers(@earlier.to_left(time), @later.to_left(time), @tolerance)
}

fn Reading.of_answers(earlier: Duration, later: Duration, tolerance: Tolerance) -> Reading {
  if distance(earlier, later) > tolerance.micros() { return :in_doubt(earlier, later) }
  :worked_out(earlier)
}

fn Reading.is_surely_before(self, other: Duration) -> Bool {
  match self {
    :recorded(_, time) | :worked_out(time) => time < other
    :in_doubt(earlier, later) => earlier < other and later < other
  }
}
