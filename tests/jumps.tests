// Clocks that jump, and things that only look like a jump.

import lineup { Event, RepeatedTime, Span, align }
import random
import ./trial {
  Jump, Recorder, Trial, bursts, delayed, eight, random_events, seven_after_set_back, ticks,
}

test "a jump of either clock, in either direction, starts a segment" {
  seed = each(0..3)
  jumping = Recorder { jumps: [Jump { at: 120, by: each(40ms, -40ms, 7s, -7s, 1h, -1h) }] }
  steady = Recorder { offset: 99s, drift: 0.0002 }
  (left, right) = each((jumping, steady), (steady, jumping))
  trial = Trial.new(seed, random_events(seed, 300), left, right)
  found = trial.align()
  expect found.segments.size == 2 and trial.accuracy(found) >= 0.99
}

test "four events on each side of a jump are enough" {
  left = [0s, 3s, 10s, 12s, 21s, 26s, 39s, 50s].map(time => Event { time })
  right = [5s, 8s, 15s, 17s, 126s, 131s, 144s, 155s].map(time => Event { time })
  found = align(left, right, 10ms)
  expect found.segments.map(segment => (segment.offset(), segment.pair_count))
    == [(5s, 4), (105s, 4)]
}

test "many jumps on both clocks are all found" {
  seed = each(0..3)
  left = Recorder { jumps: List.filled_by(10, n => Jump { at: 50 + 100 * n, by: 3s - n * 700ms }) }
  right = Recorder { jumps: List.filled_by(10, n => Jump { at: 80 + 100 * n, by: 1m }) }
  trial = Trial.new(seed, random_events(seed, 1000), left, right)
  found = trial.align()
  expect found.segments.size == 21 and trial.accuracy(found) >= 0.99
}

test "a clock that's wrong for ten events and is then put right has three segments" {
  right = Recorder { jumps: [Jump { at: 100, by: 2s }, Jump { at: 110, by: -2s }] }
  trial = Trial.new(1, random_events(1, 200), Recorder {}, right)
  found = trial.align()
  expect found.segments.size == 3 and trial.accuracy(found) >= 0.99
}

test "a clock that restarts from zero is followed, and its repeated times aren't guessed at" {
  events = random_events(1, 200)
  right = Recorder { jumps: [Jump { at: 100, by: -events[100].time }] }
  trial = Trial.new(1, events, Recorder {}, right)
  found = trial.align()
  expect trial.accuracy(found) >= 0.99
  expect (found.to_right(events[100].time + 30s) - 30s).abs() < 2ms
  expect found.to_left(30s) fails RepeatedTime { segments: [0, 1], .. }
}

test "clocks that are set back together stay in one segment, and their times convert" {
  left = eight() + seven_after_set_back()
  found = align(left, delayed(left, 100s), 10ms)
  expect found.pairs.size == 15 and not found.is_ambiguous()
  expect found.segments is [only] and only.left == Span { first: 0s, last: 72s }
  expect found.to_right(30s) == 130s and found.to_left(130s) == 30s
}

test "a long pause in either recorder isn't a jump" {
  seed = each(0..3)
  paused = Recorder { pauses: [(40, 440)], drift: 0.001 }
  (left, right) = each((paused, Recorder {}), (Recorder {}, paused), (paused, paused))
  trial = Trial.new(seed, random_events(seed, 500), left, right)
  found = trial.align()
  expect found.segments.size == 1 and trial.accuracy(found) >= 0.99
}

test "a long stretch in which the recorders took turns, and saw nothing in common, isn't a jump" {
  seed = each(0..3)
  left = Recorder { pauses: [(100, 500)] }
  right = Recorder { pauses: [(500, 900)], drift: 0.001 }
  trial = Trial.new(seed, random_events(seed, 1000), left, right)
  found = trial.align()
  expect found.segments.size == 1 and trial.accuracy(found) >= 0.99
}

test "a jump of twice the tolerance is found, in the middle or near either end" {
  seed = each(0..3)
  jump = Jump { at: each(12, 500, 988), by: each(20ms, -20ms) }
  trial = Trial.new(seed, random_events(seed, 1000), Recorder {}, Recorder { jumps: [jump] })
  found = trial.align()
  expect found.segments.size == 2 and trial.accuracy(found) >= 0.99
}

test "a jump of 15 ms starts a segment where errors of 6 ms keep one line from fitting both sides" {
  left = List.filled_by(400, at => Event { time: at * 1s + at * at * at % 10007 % 900 * 1ms })
  right = List.filled_by(400, at => Event {
    time: left[at].time + (at * at % 13 - 6) * 1ms - if at < 160 { 0s } else { 15ms },
  })

  found = align(left, right, 10ms)
  expect found.pairs.size == 400 and found.segments.size == 2
}

test "a slight jump or change of drift, anywhere, costs no more than a few events" (seed: u16) {
  var rng = random.new(seed)
  events = bursts(seed, 1, 1000, 0s)
  at = rng.between(20, 980)
  sign = if rng.chance(0.5) { 1 } else { -1 }
  (jump, per_million) = each((rng.between(5, 20) * 1ms, 0), (0s, rng.between(50, 500)))
  jumps = List.filled_by(1000 - at, step => {
    gap = events[at + step].time - events[at + step - 1].time
    Jump { at: at + step, by: sign * if step == 0 { jump } else { gap * per_million / 1_000_000 } }
  })

  trial = Trial.new(seed, events, Recorder { miss_rate: 0.0 }, Recorder { miss_rate: 0.0, jumps })
  found = trial.align()
  expect found.unmatched_left.size <= 10 and found.segments.size <= 3
}

test "a small jump doesn't leave a needless segment beside it" {
  right = Recorder { jumps: [Jump { at: 9, by: 22ms }, Jump { at: 72, by: 21ms }] }
  trial = Trial.new(1, random_events(1, 120, 2), Recorder {}, right)
  found = trial.align()
  expect found.segments.size == 3 and trial.accuracy(found) >= 0.99
}

test "a drift that changes starts a segment, and each segment has its own" {
  left = random_events(each(0..3), 400)
  turn = left[200].time
  right = left.map(event => {
    Event { ..event, time: event.time + event.time / 500 - max(event.time - turn, 0s) / 200 }
  })

  found = align(left, right, 10ms)
  expect found.pairs.size == 400
  expect found.segments.map(segment => segment.drift().to_fixed(4)) == ["0.0020", "-0.0030"]
}

test "a jump isn't taken for too much drift, even if the drift is at the limit" {
  seed = each(0..3)
  drift = each(0.0, 0.01)
  right = Recorder { drift, jumps: [Jump { at: 120, by: each(40ms, -40ms, 7s) }] }
  trial = Trial.new(seed, random_events(seed, 300), Recorder {}, right)
  found = align(trial.left.events, trial.right.events, 10ms, max_drift: drift)
  expect found.segments.size == 2 and trial.accuracy(found) >= 0.99
}

test "a jump of about the tolerance isn't taken for too much drift, which would nearly hide it" {
  seed = each(0..40)
  (count, by) = each((30, 16ms), (300, 12ms))
  right = Recorder { drift: 0.01, jumps: [Jump { at: 3 + seed * (count - 6) / 40, by }] }
  trial = Trial.new(seed, random_events(seed, count), Recorder {}, right)
  expect trial.align().segments.size <= 2
}

test "a spell of too much drift is left out among noisy times, misses and kinds" {
  seed = each(0..10)
  events = random_events(seed, 600, each(1, 3))
  drift = each(12, -15, 50)
  jumps = List.filled_by(150, step => Jump {
    at: 201 + step,
    by: (events[201 + step].time - events[200 + step].time) * drift / 1000,
  })

  (left, right) = each((Recorder { jumps }, Recorder {}), (Recorder {}, Recorder { jumps }))
  trial = Trial.new(seed, events, left, right)
  found = trial.align()
  expect found.segments.size == 2 and not found.is_ambiguous()

  // The other three quarters.
  expect trial.accuracy(found) >= 0.73
}

test "a jump between two short bursts is found, though a drift of 1.2% would join them" {
  burst = [0ms, 52ms, 124ms, 280ms, 312ms, 412ms, 596ms, 640ms]
  events = (burst + burst.map(time => 100s + time * 3 / 2)).map(time => Event { time })
  right = Recorder { drift: 0.009, miss_rate: 0.0, jumps: [Jump { at: 8, by: 0.3s }] }
  trial = Trial.new(each(0..20), events, Recorder { miss_rate: 0.0 }, right)
  found = trial.align()
  expect found.segments.size == 2 and trial.accuracy(found) == 1.0
}

test "three late events at the end of a long recording aren't a jump, or a rival" {
  left = random_events(1, 20)
  right = left.map(event => Event {
    ..event,
    time: event.time + if event.time < left[17].time { 0s } else { 1m },
  })

  found = align(left, right, 10ms)
  expect found.unmatched_right == [17, 18, 19] and not found.is_ambiguous()
}

test "two late events aren't a jump" {
  left = random_events(1, 50)
  right = List.filled_by(50, at => Event {
    ..left[at],
    time: left[at].time + if at < 48 { 0s } else { 1m },
  })

  found = align(left, right, 10ms)
  expect found.segments.size == 1 and found.unmatched_right == [48, 49]
}

test "a jump of whole seconds is found among events that fall on whole seconds" {
  seed = each(0..5)
  share = each(0.2, 0.5)
  var rng = random.new(seed)
  events = ticks(1000).filter(_ => rng.chance(share))
  trial = Trial.new(seed, events, Recorder {}, Recorder { jumps: [Jump { at: 120, by: 5s }] })
  found = trial.align()
  expect found.segments.size == 2 and trial.accuracy(found) >= 0.99
}

test "a few pairs that agree closely show a jump, even under a generous tolerance" {
  left = [0s, 0.4s, 1.7s, 2.5s, 4.1s, 5s, 5.6s, 7.5s, 8s, 9.2s].map(time => Event { time })
  right = left.map(event => Event { time: event.time + if event.time < 5s { 1m } else { 2m } })
  expect align(left, right, 50ms).segments.map(segment => segment.offset()) == [1m, 2m]
}
