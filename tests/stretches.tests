// Bad stretches: bursts of small jumps, and spells of too much drift. Each right event is the twin
// of the left one at its position, and is 100 s later until its clock goes wrong.

import lineup { Alignment, Event, NoMatch, RepeatedTime, align }
import random
import ./trial { given, uneven }

// A drift in thousandths that's beyond the default limit, whichever clock is the faster.
type Excess = Int where 11 <= it <= 100

// Some of 400 events, which are either well under half of them or well over.
type Few = Int where 2 <= it <= 190
type Most = Int where 210 <= it <= 400

// The twins on a clock that loses a frame just before each of some events.
fn dropping(left: [Event], frame: Duration, drops: [Int]) -> List<Event> {
  List.filled_by(left.size, at => Event {
    time: left[at].time + 100s - drops.count(drop => drop <= at) * frame,
  })
}

// The twins on a clock that runs 1.2% fast from one event to another, and keeps what it gained.
fn hurrying(left: [Event], first: Size, last: Size) -> List<Event> {
  (start, end) = (left[first].time, left[last].time)
  left.map(event => Event {
    time: event.time + 100s + (event.time.clamp(start, end) - start) * 12 / 1000,
  })
}

// Some events in a row, from `first` to `last`.
data Stretch { first: Int, last: Int }

// Puts a stretch anywhere among 400 events. What it leaves at either end is nothing, or else enough
// to show a segment.
fn Stretch.drawn(seed: Int, size: Int) -> Stretch {
  var rng = random.stream(seed, 0), first = rng.below(401 - size)
  if first < 8 { first = 0 } else if first + size > 392 { first = 400 - size }
  Stretch { first, last: first + size - 1 }
}

// Returns 400 events and their twins. In each gap of the stretch, the right clock gains what the
// closure gives for the gap's place in the stretch and its length.
fn twins(
  seed: Int,
  scale: Int,
  bad: Stretch,
  gain: fn(Int, Duration) -> Duration,
) -> (List<Event>, List<Event>) {
  var rng = random.stream(seed, 1), time = 0s, offset = 100s
  var left = List<Event>(), right = List<Event>()
  for at in 0..400 {
    gap = rng.between(100, 299) * scale * 1ms
    time += gap
    if bad.first < at <= bad.last { offset += gain(at - bad.first - 1, gap) }
    left.push(Event { time })
    right.push(Event { time: time + offset })
  }

  (left, right)
}

// How many events aren't paired with their twins, of those over `margin` events from the stretch.
fn lost_outside(found: Alignment, bad: Stretch, margin: Int = 0) -> Int {
  lost = found.unmatched_left
    + found.pairs.filter(pair => pair.left != pair.right).map(pair => pair.left)
  lost.count(position => position < bad.first - margin or position > bad.last + margin)
}

fn pairs_only_twins(found: Alignment) -> Bool { found.pairs.all(pair => pair.left == pair.right) }

fn only_misses_within(found: Alignment, start: Int, end: Int) -> Bool {
  (found.unmatched_left + found.unmatched_right).all(position => start <= position < end)
}

fn is_near(time: Duration, wanted: Duration) -> Bool { (time - wanted).abs() <= 1ms }

test "three dropped frames don't lose the recording" {
  left = uneven(each(1000, 20_000))
  found = align(left, dropping(left, 33ms, [500, 506, 512]), 17ms)
  expect pairs_only_twins(found) and only_misses_within(found, 500, 512)
  expect is_near(found.to_right(19.772s), 119.772s) and is_near(found.to_right(181.248s), 281.149s)
}

test "five short dropped frames don't lose the recording" {
  left = uneven(1000)
  found = align(left, dropping(left, 17ms, [500, 504, 508, 512, 516]), 10ms)
  expect pairs_only_twins(found) and only_misses_within(found, 500, 516)
  expect is_near(found.to_right(181.248s), 281.163s)
}

test "a spell of too much drift costs only its own events, and isn't a row of jumps" {
  left = uneven(1000, scale: 5)
  found = align(left, hurrying(left, 450, 550), 10ms)
  expect pairs_only_twins(found) and only_misses_within(found, 451, 550)
  expect found.segments.size == 2 and not found.is_ambiguous()
  expect is_near(found.to_right(98.86s), 198.86s) and is_near(found.to_right(906.24s), 1007.469s)
}

test "a time inside a spell that was left out isn't converted" {
  left = uneven(1000, scale: 5)
  right = hurrying(left, 450, 550)
  found = align(left, right, 10ms)
  expect found.to_right(left[500].time) fails RepeatedTime { segments: [0, 1], .. }
  for at in [100, 900] {
    expect is_near(found.to_right(left[at].time), right[at].time)
  }
}

test "every time converts across a change of drift, since the two segments agree there" {
  left = uneven(1000, scale: 5)
  turn = left[500].time
  right = left.map(event => Event { time: event.time + 100s + max(event.time - turn, 0s) / 1000 })
  found = align(left, right, 10ms)
  expect found.pairs.size == 1000 and found.segments.size == 2 and not found.is_ambiguous()
  for step in 0..2000 {
    time = step * 500ms
    expect (found.to_right(time) - (time + 100s + max(time - turn, 0s) / 1000)).abs() <= 10ms
  }
}

test "too much drift in most of the recording is refused" {
  left = uneven(1000, scale: 5)
  expect align(left, hurrying(left, each(0, 100), 999), 10ms) fails NoMatch {}
}

test "just under half of the events may drift too much, but not just over half" {
  left = uneven(1000, scale: 5)
  expect only_misses_within(align(left, hurrying(left, 250, 745), 10ms), 251, 745)
  expect align(left, hurrying(left, 250, 755), 10ms) fails NoMatch {}
}

test "stretches count together, and only against the events that both recorders saw" {
  left = uneven(1000, scale: 5)
  first = hurrying(left, 100, 400)
  found = align(left, hurrying(first, 600, 750), 10ms)
  expect found.segments.size == 3 and pairs_only_twins(found) and found.pairs.size >= 550
  expect align(left, hurrying(first, 600, 850), 10ms) fails NoMatch {}
  expect align(left, first[..500], 10ms) fails NoMatch {}
  expect align(first[..500], left, 10ms) fails NoMatch {}
}

test "a spell of too much drift isn't a row of jumps where the rest drifts only a little less" {
  bad = Stretch { first: 100, last: 260 }
  (left, right) = twins(each(0..30), 5, bad, (_, gap) => gap * 4 / 10_000)
  found = align(left, right, 10ms, max_drift: 0.0001)
  expect found.segments.size <= 3 and lost_outside(found, bad) == 0
}

test "frames that are dropped throughout are jumps, if that suits the events better than a drift" {
  left = uneven(1000)
  right = dropping(left, 33ms, List.filled_by(99, drop => 10 + drop * 10))
  found = align(left, right, each(5ms, 12ms))
  expect found.pairs.size >= 990 and pairs_only_twins(found)
}

test "a drift beyond the limit is let be if one line within the limit pairs it all" {
  (left, right) = twins(1, 5, Stretch { first: 0, last: 399 }, (_, gap) => gap * 4 / 100_000)
  found = align(left, right, 10ms, max_drift: 0.0)
  expect found.segments.size == 1 and found.pairs.size == 400
}

test "a drift of 1.2% throughout is one segment under a limit of 2%" {
  left = uneven(1000, scale: 5)
  found = align(left, hurrying(left, 0, 999), 10ms, max_drift: 0.02)
  expect found.segments.size == 1 and found.pairs.size == 1000 and pairs_only_twins(found)
}

test "whatever a clock does for a short stretch, the rest is lined up" (
  seed: u16,
  size: Few,
  drift: i8,
  jumps: List<(u8, i8)>,
  is_slow: Bool,
) {
  bad = Stretch.drawn(seed, size)
  (left, right) = twins(seed, if is_slow { 5 } else { 1 }, bad, (place, gap) => {
    jumped = jumps.sum(((at, by)) => if at % size == place { Int(by) } else { 0 })
    gap * drift / 4000 + jumped * 1ms
  })

  // A line that crosses a slight change within the limit can leave out the events at its far end.
  expect lost_outside(align(left, right, 10ms), bad) <= 25
}

test "a burst of dropped frames, anywhere, leaves the rest paired" (seed: u16) {
  var rng = random.new(seed)
  (frame, tolerance) = each((33ms, 17ms), (17ms, 10ms), (40ms, 20ms))
  (drops, spacing) = (rng.between(2, 8), rng.between(1, 8))
  bad = Stretch.drawn(seed, (drops - 1) * spacing + 2)
  (left, right) = twins(seed, 1, bad, (place, _) => if place % spacing == 0 { -frame } else { 0s })

  // A few events at the end of the recording can't be told from one more step of the burst.
  expect lost_outside(align(left, right, tolerance), bad, margin: 15) == 0
}

test "the end of a burst doesn't tilt the line after it so far that it loses pairs" {
  bad = Stretch { first: 306, last: 349 }
  (left, right) = twins(334, 1, bad, (place, _) => if place % 6 == 0 { -33ms } else { 0s })
  expect lost_outside(align(left, right, 17ms), bad) == 0
}

test "too much drift in under half of the events costs only those" (
  seed: u16,
  size: Few,
  drift: Excess,
) {
  bad = Stretch.drawn(seed, size)
  sign = each(1, -1)
  (left, right) = twins(seed, 5, bad, (_, gap) => gap * sign * drift / 1000)
  found = align(left, right, 10ms)
  expect lost_outside(found, bad) == 0

  // A spell may be so short that one line within the limit covers it.
  expect found.segments.size <= 3 or found.is_ambiguous()
}

test "too much drift in over half of the events is refused" (seed: u16, size: Most, drift: Excess) {
  sign = each(1, -1)
  (left, right) = twins(seed, 5, Stretch.drawn(seed, size), (_, gap) => gap * sign * drift / 1000)
  expect align(left, right, 10ms) fails NoMatch {}
}

test "a known pair inside a stretch that's left out gets a segment, with the events that agree" {
  left = uneven(1000)
  right = hurrying(left, 400, 600)
  expect align(left, right, 10ms).unmatched_left.has(500)

  found = given(left, right, [(500, 500)])
  expect found.segments is [_, own, _]
    and own.left.covers(left[498].time)
    and own.left.covers(left[502].time)
  expect only_misses_within(found, 401, 600) and not found.is_ambiguous()
  expect pairs_only_twins(found)
}

test "a known pair that contradicts a stretch that's left out still takes the events that agree" {
  left = uneven(1000)
  var right = hurrying(left, 400, 600)
  for at in 500..503 {
    right[at + 1].time = right[501].time + left[at].time - left[500].time
  }

  found = given(left, right, [(500, 501)])
  expect found.pairs.any(pair => pair.left == 502 and pair.right == 503)
}

test "too much drift is no match, however many pairs are known" {
  left = uneven(400)
  step = each(400, 5, 1)
  positions = List.filled_by(400 / step, at => (at * step, at * step))
  expect given(left, hurrying(left, each(0, 100), 399), positions) fails NoMatch {}
}
