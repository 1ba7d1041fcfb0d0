// One list of everything that either recorder saw.

part of alignment

// A pair, or an unmatched event.
pub data Entry { kind: Text, left: Reading, right: Reading }

// When an event happened on one recorder's clock.
pub type Reading =
  // This recorder saw it. These are its position in the list, and its time exactly as recorded.
  | recorded(Size, Duration)
  // This recorder missed it, so the other one's time was converted.
  | worked_out(Duration)
  // This recorder missed it, and it could be on either side of a jump. These are the answers of the
  // segments before and after the jump, which are over the tolerance apart.
  | in_doubt(Duration, Duration)

// The event's position in this recorder's list, or none if this recorder missed it.
pub fn Reading.position(self) -> Size? {
  if self is :recorded(position, _) { position } else { none }
}

// The time that was recorded or worked out, or none if it's in doubt.
pub fn Reading.time(self) -> Duration? {
  match self {
    :recorded(_, time) | :worked_out(time) => time
    :in_doubt(_, _) => none
  }
}

// The lists aren't as long as those that were lined up. Each field has the left length first.
pub data WrongLengths { expected: (Int, Int), given: (Int, Int) }

WrongLengths is Shown {
  fn text(self) -> Text {
    "the lists have {@given.0} and {@given.1} events, "
      + "but those that were lined up had {@expected.0} and {@expected.1}"
  }
}

// Lists each pair and each unmatched event, in the order of both recordings. Pass the two lists
// that were lined up.
//
// A time that a recorder missed is worked out by the segment of the pairs around the event in its
// own list. If those are in two segments that disagree, it's left in doubt.
pub fn Alignment.merged(self, left: [Event], right: [Event]) -> List<Entry> fails WrongLengths {
  claim fails == (@lengths() != (left.size, right.size))

  // Each event is in exactly one entry, in the order of its recording.
  claim if succeeds { lists_up_to(result, left.size, right.size) }
  claim if succeeds {
    every entry in result { @explains(entry, left, right) }
  }

  expected = @lengths()
  given = (left.size, right.size)
  if given != expected { fail WrongLengths { expected, given } }

  var entries = List<Entry>(), rest = Region.whole(left.size, right.size)
  for at, pair in @pairs {
    @add_unmatched(edit entries, left, right, at, rest.before(pair))
    entries.push(Entry {
      kind: left[pair.left].kind,
      left: :recorded(pair.left, left[pair.left].time),
      right: :recorded(pair.right, right[pair.right].time),
    })

    rest = rest.after(pair)
  }

  @add_unmatched(edit entries, left, right, @pairs.size, rest)
  entries
}

// The lengths of the left and right lists that were lined up.
internal fn Alignment.lengths(self) -> (Int, Int) {
  (@pairs.size + @unmatched_left.size, @pairs.size + @unmatched_right.size)
}

// Adds the events of a region, which lies just before the pair at `next`, or after the last one.
fn Alignment.add_unmatched(
  self,
  edit entries: List<Entry>,
  left: [Event],
  right: [Event],
  next: Size,
  region: Region,
) {
  proved require @starts_after_previous(next, region)
  proved require region.left_start <= region.left_end and region.right_start <= region.right_end
  proved require if @pairs.get(next) is some(pair) {
    region.left_end == pair.left and region.right_end == pair.right
  }

  proved require lists_up_to(entries, region.left_start, region.right_start)
  proved require every entry in entries { @explains(entry, left, right) }

  claim lists_up_to(entries, region.left_end, region.right_end)
  claim every entry in entries { @explains(entry, left, right) }

  around = Neighbors.before_pair(self, next)
  var on_left = region.left_start, on_right = region.right_start
  while on_left < region.left_end or on_right < region.right_end {
    invariant region.left_start <= on_left <= region.left_end
    invariant region.right_start <= on_right <= region.right_end
    invariant lists_up_to(entries, on_left, on_right)
    invariant every entry in entries { @explains(entry, left, right) }
    decreases (region.left_end - on_left) + (region.right_end - on_right)

    is_right_next = on_left == region.left_end
      or (on_right < region.right_end
        and around.to_left(right[on_right].time).is_surely_before(left[on_left].time))
    if is_right_next {
      Event { time, kind } = right[on_right]
      prove @fills_in(around.to_left(time), :right, on_right, time, next)
      entries.push(Entry { kind, left: around.to_left(time), right: :recorded(on_right, time) })
      on_right += 1
    } else {
      Event { time, kind } = left[on_left]
      prove @fills_in(around.to_right(time), :left, on_left, time, next)
      entries.push(Entry { kind, left: :recorded(on_left, time), right: around.to_right(time) })
      on_left += 1
    }
  }
}

// The segments of the pairs on either side of some unmatched events. They only differ at a jump.
data Neighbors { earlier: Segment, later: Segment, tolerance: Tolerance }

// At either end of the recordings, the one pair beside the events stands for both.
fn Neighbors.before_pair(found: Alignment, at: Size) -> Neighbors {
  Neighbors {
    earlier: found.segments[found.pairs[max(at - 1, 0)].segment],
    later: found.segments[found.pairs[min(at, found.pairs.size - 1)].segment],
    tolerance: found.tolerance,
  }
}

fn Neighbors.to_right(self, time: Duration) -> Reading {
  Reading.of_answers(@earlier.to_right(time), @later.to_right(time), @tolerance)
}

fn Neighbors.to_left(self, time: Duration) -> Reading {
  Reading.of_answers(@earlier.to_left(time), @later.to_left(time), @tolerance)
}

fn Reading.of_answers(earlier: Duration, later: Duration, tolerance: Tolerance) -> Reading {
  if distance(earlier, later) > tolerance.micros() { return :in_doubt(earlier, later) }
  :worked_out(earlier)
}

fn Reading.is_surely_before(self, other: Duration) -> Bool {
  match self {
    :recorded(_, time) | :worked_out(time) => time < other
    :in_doubt(earlier, later) => earlier < other and later < other
  }
}

// On each side, the entries' positions are 0, 1, 2 and so on, up to just before these ends.
spec fn lists_up_to(entries: [Entry], left_end: Int, right_end: Int) -> Bool {
  counts_up_to(entries.filter_map(entry => entry.left.position()), left_end)
    and counts_up_to(entries.filter_map(entry => entry.right.position()), right_end)
}

spec fn counts_up_to(positions: [Size], end: Int) -> Bool {
  positions.size == end and every at, position in positions { position == at }
}

// The entry is one of the pairs or an unmatched event, with the kind and times that it should have.
spec fn Alignment.explains(self, entry: Entry, left: [Event], right: [Event]) -> Bool {
  if entry.left is :recorded(at, time) {
    at < left.size
      and left[at].time == time
      and left[at].kind == entry.kind
      and if entry.right is :recorded(partner, its_time) {
        partner < right.size
          and right[partner].time == its_time
          and any pair in @pairs { pair.left == at and pair.right == partner }
      } else {
        any next in 0..=@pairs.size { @fills_in(entry.right, :left, at, time, next) }
      }
  } else {
    entry.right is :recorded(at, time)
      and at < right.size
      and right[at].time == time
      and right[at].kind == entry.kind
      and any next in 0..=@pairs.size { @fills_in(entry.left, :right, at, time, next) }
  }
}

// The event at this position lies between the pair at `next` and the one before it, and the reading
// is what their segments make of its time. It's only a time if the side of a jump doesn't matter.
spec fn Alignment.fills_in(
  self,
  reading: Reading,
  from: Side,
  position: Int,
  time: Duration,
  next: Int,
) -> Bool {
  before = @pairs.get(if next == 0 { 0 } else { next - 1 }) else return false
  after = @pairs.get(if next == @pairs.size { next - 1 } else { next }) else return false
  earlier = @segments.get(before.segment) else return false
  later = @segments.get(after.segment) else return false
  (one, other) = (earlier.convert(from, time), later.convert(from, time))
  (next == 0 or position_on(from, before) < position)
    and (next == @pairs.size or position < position_on(from, after))
    and if is_within(one, other, @tolerance) {
      reading == :worked_out(one)
    } else {
      reading == :in_doubt(one, other)
    }
}

spec fn position_on(side: Side, pair: Pair) -> Int {
  if side is :left { pair.left } else { pair.right }
}

// The region starts just after the pair before `next`, or with the lists if there's none.
spec fn Alignment.starts_after_previous(self, next: Int, region: Region) -> Bool {
  if @pairs.get(next - 1) is some(pair) {
    region.left_start == pair.left + 1 and region.right_start == pair.right + 1
  } else {
    next == 0 and region.left_start == 0 and region.right_start == 0
  }
}
