// Events that come in bursts, between silences so long that a slight drift moves a whole burst.

import lineup { Event, align }
import ./trial { Jump, Recorder, Trial, bursts }

type BurstSize = Int where 2 <= it <= 12

test "a few events a day are lined up, though one clock loses two seconds a day" {
  left = List.filled_by(120, at => Event {
    time: at / 4 * 24h + at % 4 * 500ms + at * at * at % 10007 % 400 * 1ms,
  })

  right = left.map(event => Event { time: event.time + 100s - event.time / 50_000 })
  found = align(left, right, 10ms)
  expect found.pairs.size == 120 and found.segments.size == 1 and not found.is_ambiguous()
  expect (found.to_right(50_000s) - 50_099s).abs() <= 1ms
}

test "steady clocks are lined up across silences, whichever is the faster" (
  seed: u16,
  size: BurstSize,
  drift: i8,
) {
  events = bursts(seed, 20, size, each(1m, 1h, 24h))
  right = Recorder { drift: F64(drift) * each(0.000_001, 0.000_07) }
  trial = Trial.new(seed, events, Recorder {}, right)
  found = trial.align()
  expect trial.accuracy(found) == 1.0 and found.segments.size == 1 and not found.is_ambiguous()
}

test "the bursts on both sides of a jump are paired" {
  right = Recorder { drift: -0.0001, jumps: [Jump { at: 24, by: 7s }] }
  trial = Trial.new(33, bursts(33, 12, 4, 24h), Recorder {}, right)
  found = trial.align()
  expect trial.accuracy(found) == 1.0 and found.segments.size == 2 and not found.is_ambiguous()
}

test "whichever silence a clock jumps in, every burst is paired" (seed: u16, drift: i8) {
  set_time_limit(120s)

  size = each(4, 5, 8)
  jump = Jump { at: each(4..=8) * size, by: each(7s, -1m) }
  right = Recorder { drift: F64(drift) / 1e6, jumps: [jump] }
  trial = Trial.new(seed, bursts(seed, 12, size, 24h), Recorder {}, right)
  found = trial.align()
  expect trial.accuracy(found) == 1.0 and not found.is_ambiguous()
}

test "a clock that's set forward one night isn't said to have jumped on the other two" {
  left = bursts(1, 4, 30, 24h)
  right = List.filled_by(120, at => Event {
    time: left[at].time - left[at].time / 10_000 + if at < 60 { 0s } else { 7s },
  })

  found = align(left, right, 10ms)
  expect found.segments.map(segment => segment.pair_count) == [60, 60]
}

test "there's a segment for each jump, and none for a silence" (seed: u16, drift: i8) {
  (size, days_apart, jump_count) = each((30, 2, 1), (30, 3, 1), (60, 2, 1), (30, 3, 2), (100, 2, 0))
  jumps = List.filled_by(jump_count, n => Jump { at: (n + 1) * days_apart * size, by: 7s + n * 1s })
  right = Recorder { drift: F64(drift) / 1e6, jumps }
  events = bursts(seed, (jump_count + 1) * days_apart, size, 24h)
  trial = Trial.new(seed, events, Recorder {}, right)
  found = trial.align()
  expect found.segments.size == jump_count + 1 and trial.accuracy(found) == 1.0
}
