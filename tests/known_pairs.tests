// Which pairs are made, given some that the caller knows.

import lineup { Alignment, BadKnownPair, Event, OffsetRange, Pair, RepeatedTime, align, align_with }
import ./trial {
  Recorder, Trial, at_times, delayed, eight, given, jumping, known, random_events, ticks, uneven,
}

// Two events beyond a jump are too few to show it.
fn ten() -> List<Event> { eight() + at_times([80s, 89s]) }
fn ten_with_jump() -> List<Event> { jumping(ten(), 80s, 1h) }

fn sizes(found: Alignment) -> List<Size> { found.segments.map(segment => segment.pair_count) }
fn offsets_of(found: Alignment) -> List<Duration> { found.segments.map(it => it.offset()) }

test "a known pair is evidence enough of a jump, and takes the events that agree with it" {
  expect align(ten(), ten_with_jump(), 10ms).pairs.size == 8
  expect given(ten(), ten_with_jump(), []).pairs.size == 8

  found = given(ten(), ten_with_jump(), [(9, 9)])
  expect sizes(found) == [8, 2] and not found.is_ambiguous()
  expect found.to_right(85s) == 3785s
  expect found.to_right(75s) fails RepeatedTime { segments: [0, 1], .. }
}

test "a known pair that no line fits has a segment to itself" {
  found = given(uneven(1000, 5), delayed(uneven(1000, 5), 100s), [(500, 501)])
  expect sizes(found) == [500, 1, 498]
    and found.pairs[500] == Pair { left: 500, right: 501, segment: 1 }
  expect found.unmatched_left == [501] and found.unmatched_right == [500]
}

test "a known pair that's only a little off the line doesn't start a segment" {
  (late, rate) = (each(11ms, -11ms), each(995, 1000, 1005))
  var right = uneven(200, 5).map(event => Event { time: event.time * rate / 1000 })
  right[70].time += late
  expect sizes(given(uneven(200, 5), right, [(70, 70)])) == [200]

  right[70].time += late
  expect sizes(given(uneven(200, 5), right, [(70, 70)])) == [70, 1, 129]
}

test "a known pair wins even if it rules out every other" {
  found = given(uneven(1000, 5), delayed(uneven(1000, 5), 100s), [(0, 999)])
  expect found.pairs == [Pair { left: 0, right: 999 }]
}

test "pulses are lined up from a known pair, however few it leaves" {
  right = delayed(ticks(100), 103s)
  found = given(ticks(100), right, [(3, 0)])
  expect sizes(found) == [97] and offsets_of(found) == [100s]
  expect found.unmatched_left == [0, 1, 2] and found.unmatched_right == [97, 98, 99]

  count = each(10, 3, 2, 1)
  few = given(ticks(100), right, [(100 - count, 0)])
  expect sizes(few) == [count] and offsets_of(few) == [3s + count * 1s]
}

test "a known pair's positions count the kinds that only one list has" {
  noted = [Event { time: 0s, kind: "note" }] + ticks(each(20, 40))
  expect offsets_of(given(noted, ticks(30), [(6, 0)])) == [-5s]
  expect offsets_of(given(ticks(30), noted, [(0, 6)])) == [5s]
}

test "a drift is followed from a known pair, though it gains whole pulses" {
  seconds = List.filled_by(19_997, at => at + 3).filter(second => second % 17 != 0)
  right = at_times(seconds.map(second => 100s + second * 1.0001s))
  found = given(ticks(20_000), right, [(3, 0)])
  expect sizes(found) == [18_821] and (found.segments[0].drift() * 1e6).round() == 100.0
  expect (found.to_right(10_000s) - 10_101s).abs() <= 1ms and not found.is_ambiguous()
}

test "the drift of a few events is followed from a known pair" {
  right = delayed(eight(), 100s) + at_times([5000s, 5100.5s, 5301.5s])
  found = given(eight() + at_times([100s, 200s, 400s]), right, [each((8, 8), (9, 9), (10, 10))])
  expect sizes(found) == [8, 3]
}

test "a drift is followed from a known pair through events that are scattered among others" {
  left = at_times([0s, 13s, 41s, 100s, 122s, 171s, 200s])
  right = at_times([0s, 27s, 64s, 100.5s, 147s, 155s, 201s])
  expect given(left, right, [(0, 0)]).pairs.map(pair => pair.left) == [0, 3, 6]

  seed = each(0..10)
  sparse = Recorder { miss_rate: 0.75 }
  trial = Trial.new(seed, random_events(seed, 1000), sparse, Recorder { ..sparse, drift: 0.002 })
  expect trial.accuracy(trial.align_knowing([300])) >= 0.85
}

test "a known pair adds to a thin result that already has it" {
  left = Recorder { miss_rate: 0.7, pauses: [(0, 13)] }
  right = Recorder { miss_rate: 0.7, pauses: [(980, 1000)], drift: -0.002 }
  trial = Trial.new(63, random_events(63, 1000), left, right)
  expect trial.accuracy(trial.align_knowing([300])) >= 0.9
}

test "pulses that start long after a known pair are lined up by their own drift" {
  exact = Recorder { miss_rate: 0.0 }
  right = Recorder { ..exact, drift: each(0.0, 0.0007), pauses: [(1, 3)] }
  trial = Trial.new(1, ticks(1) + delayed(ticks(200), 1000s), exact, right)
  found = trial.align_knowing([0])
  expect trial.accuracy(found) == 1.0 and not found.is_ambiguous()
}

test "a known pair's line goes on beyond a long pause, though a jump there would pair more" {
  left = Recorder { pauses: [(20, 200)] }
  right = Recorder { drift: each(0.0, 0.001), pauses: [(each(700, 950), 1000)] }
  trial = Trial.new(each(0..3), ticks(1000), left, right)
  found = trial.align_knowing([3])
  expect trial.accuracy(found) == 1.0 and found.segments.size == 1 and not found.is_ambiguous()
}

test "each side of a jump is lined up from its own known pair" {
  right = jumping(ticks(100), 50s, 0.4s)
  expect given(ticks(100), right, [(0, 0)]).segments[0].offset() == 100s

  found = given(ticks(100), right, [(99, 99), (0, 0)])
  expect sizes(found) == [50, 50] and offsets_of(found) == [100s, 100.4s]
}

test "two known pairs show a jump of whole pulses" {
  found = given(ticks(100), delayed(ticks(100), 100s), [(0, 0), (90, 93)])
  expect offsets_of(found) == [100s, 103s]
  expect found.pairs.has(Pair { left: 0, right: 0 })
  expect found.pairs.has(Pair { left: 90, right: 93, segment: 1 })
}

test "with a known pair, even unrelated lists match" {
  seed = each(0..10)
  found = given(random_events(seed, 300), random_events(seed + 99, 300), [(100, 200)])
  expect found.pairs.any(pair => pair.left == 100 and pair.right == 200)
}

test "the first bad known pair fails the call" {
  (left, right) = (ten(), ten_with_jump())
  expect given(left, right, [(0, 0), (10, 3)]) fails BadKnownPair { at: 1, flaw: :outside_list, .. }
  expect given(left, right, [(2, 2), (1, 3), (10, 3)]) fails BadKnownPair {
    at: 1,
    flaw: :crosses(_),
    ..,
  }

  expect given(left, right, [(2, 2), (2, 3)]) fails BadKnownPair {
    at: 1,
    flaw: :shares_event(_),
    ..,
  }

  expect given([], right, [(0, 0)]) fails BadKnownPair { at: 0, flaw: :outside_list, .. }
  expect given(left, right, [(2, 2), (2, 2)]).pairs.size == 8

  offsets = OffsetRange { least: 0s, most: 200s }
  expect align_with(left, right, 10ms, offsets: offsets, known_pairs: known([
    (9, 9),
  ])) fails BadKnownPair { flaw: :out_of_range, .. }

  beeping = right[..9] + [Event { time: 3789s, kind: "beep" }]
  expect given(left, beeping, [(9, 9)]) fails BadKnownPair { flaw: :kinds_differ, .. }
}

// Lines up the eight at an offset of 100 s, with one known pair and this range.
fn known_within(least: Duration, most: Duration) -> Alignment {
  offsets = OffsetRange { least, most }
  align_with(eight(), delayed(eight(), 100s), 10ms, offsets: offsets, known_pairs: known([(3, 3)]))
}

test "a known pair may be outside the range by as much as the tolerance" {
  (least, most) = each((100.01s, 101s), (99s, 99.99s))
  found = known_within(least, most)
  expect sizes(found) == [8] and not found.is_ambiguous()
}

test "a known pair is refused if it's outside the range by more than the tolerance" {
  (least, most) = each((100.010001s, 101s), (99s, 99.989999s))
  expect known_within(least, most) fails BadKnownPair { at: 0, flaw: :out_of_range, .. }
}
