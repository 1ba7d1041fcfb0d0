import lineup { Event, align }
import ./trial { Jump, Recorder, Trial, delayed, random_events, ticks }

test "evenly spaced events are ambiguous, and the offset that pairs the most is chosen" {
  count = each(2, 3, 4, 10, 1000)
  found = align(ticks(count), delayed(ticks(count), 1m), 10ms)
  expect found.is_ambiguous() and found.pairs.size == count and found.to_right(0s) == 1m
  expect found.rivals is [rival]
    and (rival.offset - 1m).abs() == 1s
    and rival.pair_count == count - 1
}

test "evenly spaced events with misses are ambiguous, and the misses aren't taken for jumps" {
  right = Recorder { offset: 5s, drift: 0.001 }
  found = Trial.new(each(0..5), ticks(each(20, 1000)), Recorder {}, right).align()
  expect found.is_ambiguous() and found.segments.size == 1
}

test "a jump among evenly spaced events is found" {
  right = Recorder { jumps: [Jump { at: 60, by: 10.4s }], miss_rate: 0.0 }
  trial = Trial.new(1, ticks(200), Recorder { miss_rate: 0.0 }, right)
  found = trial.align()
  expect found.is_ambiguous() and found.segments.size == 2 and trial.accuracy(found) == 1.0
}

test "uneven events aren't ambiguous, and nor is the offset after a jump a rival" {
  seed = each(0..5)
  right = Recorder { jumps: [Jump { at: 50, by: 3s }] }
  expect not Trial.new(seed, random_events(seed, 100), Recorder {}, right).align().is_ambiguous()
}

test "kinds tell evenly spaced events apart" {
  kinds = random_events(1, 100, 4)
  events = List.filled_by(100, at => Event { time: at * 1s, kind: kinds[at].kind })
  trial = Trial.new(1, events, Recorder { pauses: [(0, 30)] }, Recorder {})
  found = trial.align()
  expect not found.is_ambiguous() and trial.accuracy(found) == 1.0
}

test "a clip that occurs twice in a long recording names both places" {
  clip = random_events(1, 30)
  long = clip + delayed(random_events(2, 1000), 100s) + delayed(clip, 1h)
  found = align(clip, long, 10ms)
  expect found.rivals is [rival] and [found.to_right(0s), rival.offset].sorted() == [0s, 1h]
}

test "a tolerance so loose that any offset fits is ambiguous" {
  events = random_events(each(0..5), 300)
  found = align(events, delayed(events, 1m), each(1s, 5s))
  expect found.is_ambiguous() and found.to_right(0s) == 1m
}

test "one marker among ticks decides the offset, though the others remain rivals" {
  var events = ticks(600)
  events[431].kind = "marker"
  late_starter = Recorder { pauses: [(0, 20)], miss_rate: 0.0 }
  trial = Trial.new(1, events, late_starter, Recorder { pauses: [(570, 600)], miss_rate: 0.0 })
  found = trial.align()
  expect found.is_ambiguous() and trial.accuracy(found) == 1.0
}

test "in a short recording, a jump that's possible but not evident is a rival" {
  left = [0s, 3s, 10s, 12s, 21s, 26s, 39s, 50s].map(time => Event { time })
  found = align(left, left[..5] + delayed(left[5..], 1m), 10ms)
  expect found.segments.size == 1 and found.unmatched_left == [5, 6, 7]
  expect found.rivals is [rival]
    and rival.offset == 1m
    and rival.left.first == 26s
    and rival.left.last == 50s
}
