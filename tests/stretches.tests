// Bad stretches: bursts of small jumps, and spells of too much drift. Each right event is the twin
// of the left one at its position, and is 100 s later until its clock goes wrong.

import lineup { Alignment, Event, NoMatch, align }

// Events that are 100 to 299 ms apart, or a multiple of that.
fn uneven(count: Size, scale: Int = 1) -> List<Event> {
  var time = 0s
  List.filled_by(count, at => {
    if at > 0 { time += (100 + at * at * at % 10007 % 200) * scale * 1ms }
    Event { time }
  })
}

// The twins on a clock that loses a frame just before each of some events.
fn dropping(left: [Event], frame: Duration, drops: [Int]) -> List<Event> {
  List.filled_by(left.size, at => Event {
    time: left[at].time + 100s - drops.count(drop => drop <= at) * frame,
  })
}

// The twins on a clock that runs 1.2% fast from one event to another, and keeps what it gained.
fn hurrying(left: [Event], first: Size, last: Size) -> List<Event> {
  (start, end) = (left[first].time, left[last].time)
  left.map(event => Event {
    time: event.time + 100s + (event.time.clamp(start, end) - start) * 12 / 1000,
  })
}

fn pairs_only_twins(found: Alignment) -> Bool { found.pairs.all(pair => pair.left == pair.right) }

fn only_misses_within(found: Alignment, start: Int, end: Int) -> Bool {
  (found.unmatched_left + found.unmatched_right).all(position => start <= position < end)
}

fn is_near(time: Duration, wanted: Duration) -> Bool { (time - wanted).abs() <= 1ms }

test "three dropped frames don't lose the recording" {
  left = uneven(each(1000, 20_000))
  found = align(left, dropping(left, 33ms, [500, 506, 512]), 17ms)
  expect pairs_only_twins(found) and only_misses_within(found, 500, 512)
  expect is_near(found.to_right(19.772s), 119.772s) and is_near(found.to_right(181.248s), 281.149s)
}

test "nor do five short ones" {
  left = uneven(1000)
  found = align(left, dropping(left, 17ms, [500, 504, 508, 512, 516]), 10ms)
  expect pairs_only_twins(found) and only_misses_within(found, 500, 516)
  expect is_near(found.to_right(181.248s), 281.163s)
}

test "a spell of too much drift costs only its own events, and isn't a row of jumps" {
  left = uneven(1000, scale: 5)
  found = align(left, hurrying(left, 450, 550), 10ms)
  expect pairs_only_twins(found) and only_misses_within(found, 451, 550)
  expect found.segments.size == 2 and not found.is_ambiguous()
  expect is_near(found.to_right(98.86s), 198.86s) and is_near(found.to_right(906.24s), 1007.469s)
}

test "too much drift in most of the recording is refused" {
  left = uneven(1000, scale: 5)
  expect align(left, hurrying(left, each(0, 100), 999), 10ms) fails NoMatch {}
}

test "a higher limit takes that drift in" {
  left = uneven(1000, scale: 5)
  found = align(left, hurrying(left, 0, 999), 10ms, max_drift: 0.02)
  expect found.segments.size == 1 and found.pairs.size == 1000 and pairs_only_twins(found)
}
