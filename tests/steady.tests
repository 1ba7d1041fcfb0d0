// Clocks that differ by an offset and a drift, and don't jump.

import lineup { Event, NoMatch, Pair, align }
import random
import ./trial { Recorder, Trial, at_times, delayed, eight, random_events, ticks, uneven }

test "each recorder missed an event" {
  found = align(at_times([1s, 4s, 9s, 11s, 20s]), at_times([61s, 69s, 71s, 75s, 80s]), 10ms)
  expect found.pairs.map(pair => (pair.left, pair.right)) == [(0, 0), (2, 1), (3, 2), (4, 4)]
  expect found.unmatched_left == [1] and found.unmatched_right == [3]
  expect found.to_right(4s) == 64s and found.to_left(75s) == 15s
}

test "the offset and drift are recovered from noisy times" {
  seed = each(0..5)
  drift = each(0.0, 0.00005, -0.001, 0.009)
  right = Recorder { offset: 1_800_000_000s, drift }
  trial = Trial.new(seed, random_events(seed, 500, each(1, 4)), Recorder {}, right)
  found = trial.align()
  expect found.segments.size == 1 and trial.accuracy(found) >= 0.99
  expect (found.segments[0].drift() - drift).abs() < 0.000005
  expect ((found.to_right(200s) - right.offset).float_seconds() - 200.0 * (1.0 + drift)).abs()
    < 0.001
}

test "one event on each side gives an offset" {
  found = align(at_times([5s]), at_times([7s]), 0s)
  expect found.pairs == [Pair { left: 0, right: 0 }] and found.to_right(0s) == 2s
}

test "recordings that only overlap by a few events are lined up" {
  seed = each(0..5)
  left = Recorder { pauses: [(2010, 4000)] }
  trial = Trial.new(seed, random_events(seed, 4000), left, Recorder { pauses: [(0, 1990)] })
  expect trial.accuracy(trial.align()) == 1.0
}

test "so are a dozen shared events that are followed by unrelated ones" {
  seed = each(0..5)
  common = random_events(seed, 12)
  lists = [50, 99].map(stream => {
    common + random_events(seed + stream, 228)
      .map(event => Event { ..event, time: event.time + common[11].time })
  })

  found = align(lists[0], lists[1], 10ms)
  expect found.pairs.first_items(12) == List.filled_by(12, at => Pair { left: at, right: at })
}

test "an empty list, or one with other kinds, matches nothing" {
  beeps = [Event { time: 1s, kind: "beep" }]
  expect align([], [], 1s) fails NoMatch {}
  expect align(beeps, [], 1s) fails NoMatch {}
  expect align([], beeps, 1s) fails NoMatch {}
  expect align(beeps, at_times([1s]), 1s) fails NoMatch {}
}

test "unrelated recordings don't match" {
  seed = each(0..10)
  count = each(20, 1000)
  expect align(random_events(seed, count), random_events(seed + 99, count), 10ms) fails NoMatch {}
}

test "a drift beyond the limit is only found once the limit is raised" {
  trial = Trial.new(1, random_events(1, 300), Recorder {}, Recorder { drift: 0.0884 })
  expect trial.align() fails NoMatch {}
  expect trial.accuracy(align(trial.left.events, trial.right.events, 10ms, max_drift: 0.1)) >= 0.99
}

test "a drift just beyond the limit is refused, and isn't taken for jumps" {
  seed = each(0..5)
  (limit, drift) = each((0.01, 0.0101), (0.01, 0.012), (0.01, -0.012), (0.0, 0.0005), (0.1, 0.102))
  trial = Trial.new(seed, random_events(seed, 300), Recorder {}, Recorder { drift })
  (left, right) = (trial.left.events, trial.right.events)
  expect align(left, right, 10ms, max_drift: limit) fails NoMatch {}

  found = align(left, right, 10ms, max_drift: limit + 0.005)
  expect found.segments.size == 1 and trial.accuracy(found) >= 0.99
}

test "a drift at the limit, or too slightly beyond it to lose a pair, gives one segment" {
  seed = each(0..5)
  drift = each(0.01, -0.0099, 0.01001)
  trial = Trial.new(seed, random_events(seed, 300), Recorder {}, Recorder { drift })
  found = trial.align()
  expect found.segments.size == 1 and trial.accuracy(found) >= 0.99
}

test "a drift beyond the limit is refused where only one short stretch keeps to the limit" {
  burst = [0s, 0.3s, 0.4s, 1.1s, 1.3s, 1.8s, 2.4s, 2.7s]
  left = at_times(burst + List.filled_by(20, at => 7s + at * 4s + at * at * 90ms))
  right = left.map(event => Event { time: event.time + event.time * 15 / 1000 })
  expect align(left, right, 10ms) fails NoMatch {}
}

test "whatever the drift, steady clocks are never said for certain to have jumped" {
  drift = F64(each(-30..=30)) / 1000.0
  seed = each(0..3)
  trial = Trial.new(seed, random_events(seed, each(30, 300)), Recorder {}, Recorder { drift })
  found = trial.align() catch _ {
    expect drift.abs() >= 0.01
    return
  }

  expect found.segments.size == 1 or (drift.abs() > 0.01 and found.is_ambiguous())
}

test "nor are they where a beat lets a wrong offset pair a few events in a row" {
  set_time_limit(120s)

  seed = each(0..400)
  var rng = random.new(seed)
  events = ticks(200).filter(_ => rng.chance(0.5))
  missing = Recorder { miss_rate: 0.35 }
  found = Trial.new(seed, events, missing, missing).align() catch _ { return }
  expect found.segments.size == 1 or found.is_ambiguous()
}

test "either recorder may have seen only a short clip, or only a tenth of the events" {
  seed = each(0..3)
  partial = each(Recorder { pauses: [(0, 820), (840, 2000)] }, Recorder { miss_rate: 0.9 })
  full = Recorder { offset: 1h, drift: 0.001 }
  (left, right) = each((partial, full), (full, partial))
  trial = Trial.new(seed, random_events(seed, 2000), left, right)
  expect trial.accuracy(trial.align()) >= 0.98
}

test "kinds that only one recorder watches don't get in the way" {
  left = random_events(1, 400, 20)
    .map(event => Event { ..event, kind: if event.kind == "0" { "0" } else { "left" } })
  right = left.map(event => Event { ..event, kind: event.kind.replace("left", "right") })
  found = align(left, right, 10ms)
  expect found.pairs.size == left.count(event => event.kind == "0") and not found.is_ambiguous()
  expect found.pairs.all(pair => pair.left == pair.right)
}

test "events that are all at one instant match, even with no tolerance" {
  events = [Event { time: 0s, kind: "start" }] + at_times([0s, 0s, 0s])
  expect align(events, events, 0s).pairs.size == 4
}

test "events that come several at once don't make the rest look crowded" {
  lone = random_events(1, 100)
  bounced = lone.flat_map(event => List.filled(6, event))
  events = each(bounced, List.filled(2, Event { time: 0s, kind: "start" }) + lone)
  found = align(events, events, 10ms)
  expect found.pairs.size == events.size and not found.is_ambiguous()
}

// An event of each kind, in this order, at each of a hundred times.
fn simultaneous(kinds: [Str]) -> List<Event> {
  uneven(100, scale: 5).flat_map(event => kinds.map(kind => Event { time: event.time, kind }))
}

test "simultaneous kinds all pair in the same order, and one of each two in opposite orders" {
  (kinds, count) = each((["a", "b"], 200), (["b", "a"], 100))
  found = align(simultaneous(["a", "b"]), delayed(simultaneous(kinds), 100s), 10ms)
  expect found.pairs.size == count and found.segments.size == 1 and not found.is_ambiguous()
}

test "three simultaneous kinds in opposite orders don't match" {
  right = delayed(simultaneous(["c", "b", "a"]), 100s)
  expect align(simultaneous(["a", "b", "c"]), right, 10ms) fails NoMatch {}
}

test "times and offsets may be negative" {
  found = align(delayed(eight(), -30s), delayed(eight(), -1000s), 10ms)
  expect found.pairs.size == 8 and not found.is_ambiguous()
  expect found.segments is [only] and only.offset() == -970s
  expect found.to_right(0s) == -970s and found.to_left(0s) == 970s
}
