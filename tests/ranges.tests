// A range of offsets.

import lineup { Alignment, BadRange, Event, NoMatch, OffsetRange, align, align_with }
import ./trial { Jump, Recorder, Trial, at_times, delayed, jumping, random_events, ticks }

fn in_range(left: [Event], right: [Event], least: Duration, most: Duration) -> Alignment {
  align_with(left, right, 10ms, offsets: OffsetRange { least, most })
}

test "a range settles pulses, and reaches as far as the tolerance" {
  (least, most) = each((99.7s, 100.3s), (100.01s, 100.5s), (99.5s, 99.99s), (100s, 100s))
  found = in_range(ticks(100), delayed(ticks(100), 103s), least, most)
  expect found.pairs.size == 97 and not found.is_ambiguous()
  expect found.segments is [only] and only.offset() == 100s
  expect found.unmatched_left == [0, 1, 2] and found.unmatched_right == [97, 98, 99]
}

test "a range may be negative, whichever list is longer" {
  found = in_range(delayed(ticks(each(90, 110)), 103s), ticks(100), -100.3s, -99.7s)
  expect found.segments is [only] and only.offset() == -100s and not found.is_ambiguous()
}

test "a rival in range still marks the result" {
  found = in_range(ticks(100), delayed(ticks(100), 103s), 99.7s, 101.3s)
  expect found.rivals is [rival] and [found.to_right(0s), rival.offset].sorted() == [100s, 101s]
}

test "there's no match if there's none in range" {
  (least, most) = each((100.011s, 100.5s), (99.5s, 99.989s), (1h, 2h))
  expect in_range(ticks(100), delayed(ticks(100), 103s), least, most) fails NoMatch {}

  events = random_events(1, 300)
  expect in_range(events, delayed(events, 103s), least, most) fails NoMatch {}
}

test "a range doesn't make unrelated lists match" {
  (seed, reach) = (each(0..10), each(0s, 300ms, 20s))
  (left, right) = (random_events(seed, 300), random_events(seed + 99, 300))
  expect in_range(left, right, -reach, reach) fails NoMatch {}
}

test "a range whose least is over its most is refused" {
  offsets = OffsetRange { least: 5s, most: 4s }
  expect align_with(ticks(each(0, 9)), ticks(9), 1s, offsets: offsets) fails BadRange { .. }
  expect BadRange { offsets }.text() == "the least offset, 5s, is over the most, 4s"
}

test "a range that covers a jump settles both sides of it" {
  right = jumping(ticks(100), 50s, 0.4s)
  found = in_range(ticks(100), right, 99.9s, 100.5s)
  expect found.pairs.size == 100 and not found.is_ambiguous()
  expect found.segments.map(segment => segment.offset()) == [100s, 100.4s]
}

test "the pairs end where the drift leaves the range" {
  right = ticks(800).map(event => Event { time: event.time * 1001 / 1000 })
  found = in_range(ticks(800), right, 0s, 0.5s)
  expect found.pairs.size == 511 and found.segments.size == 1
}

test "a short match in range is found, though one outside pairs every event" {
  left = random_events(each(0..3), 3000)
  offset = each(500s, 2h)
  both = delayed(left, 100s) + delayed(left[1234..1246], offset)
  found = in_range(left, both.sorted_by(event => event.time), offset - 5s, offset + 5s)
  expect (found.to_right(left[1240].time) - left[1240].time - offset).abs() < 10ms
}

test "a scattered match in range is found in short lists, though one outside pairs every event" {
  left = at_times([0s, 4s, 6s, 9s, 10s, 13s])
  right = at_times([100s, 101s, 109s, 111s, 113s]) + delayed(left, 1h)
  found = in_range(left, right, 99.5s, 100.5s)
  expect found.pairs.size == 3 and found.to_right(0s) == 100s and not found.is_ambiguous()
}

test "of a crowd within the tolerance, the partners in range are found" {
  left = List.filled(40, Event { time: 0s })
  found = in_range(left, delayed(left, 60s) + delayed(left, 60.005s), 60.012s, 61s)
  expect found.pairs.size == 40 and found.pairs[0].right == 40
}

test "a range settles an hour of noisy pulses, with drift and misses" {
  seed = each(0..5)
  left = Recorder { pauses: [(0, 7 * seed), (3590, 3600)] }
  right = Recorder { offset: 100s, drift: 0.00005, pauses: [(0, 11)] }
  trial = Trial.new(seed, ticks(3600), left, right)
  found = in_range(trial.left.events, trial.right.events, 99.7s, 100.4s)
  expect trial.accuracy(found) == 1.0 and found.segments.size == 1 and not found.is_ambiguous()
}

test "a range that rules nothing out leaves the pairs as they were" {
  seed = each(0..10)
  right = Recorder { drift: 0.001, jumps: [Jump { at: 70, by: -9s }] }
  trial = Trial.new(seed, random_events(seed, 150, 2), Recorder {}, right)
  found = in_range(trial.left.events, trial.right.events, -1h, 1h)
  expect found.pairs == trial.align().pairs and not found.is_ambiguous()
}
