// When a segment's drift is left out, and when it stays.

import lineup { Alignment, Event, MaxDrift, align }
import ./trial { Jump, Recorder, Trial, at_times, bursts, delayed, eight, uneven }

type Claps = Int where 4 <= it <= 20

fn per_million(found: Alignment) -> List<Text> {
  found.segments.map(segment => (segment.drift() * 1e6).to_fixed(0))
}

fn head_and_tail(right_tail: Duration, max_drift: MaxDrift = 0.01) -> Alignment {
  left = [Event { time: 0s, kind: "head" }, Event { time: 3600s, kind: "tail" }]
  right = [Event { time: 100s, kind: "head" }, Event { time: right_tail, kind: "tail" }]
  align(left, right, 10ms, max_drift)
}

test "four claps in three seconds show no drift" {
  right = at_times([99.998s, 100.799s, 102.101s, 103.002s])
  found = align(at_times([0s, 0.8s, 2.1s, 3s]), right, 10ms)
  expect found.pairs.size == 4 and not found.is_ambiguous()
  expect found.to_right(3600s) == 3700s and found.to_left(3700s) == 3600s
  expect found.segments is [only] and only.drift() == 0.0 and only.offset() == 100s
}

test "a gain of 14 ms between two markers isn't a drift" {
  found = head_and_tail(3700.014s)
  expect found.pairs.size == 2 and not found.is_ambiguous()
  expect found.segments is [only] and only.drift() == 0.0 and only.offset() == 100.007s
}

test "a gain of 15 ms between two markers is a drift" {
  found = head_and_tail(3700.015s)
  expect found.pairs.size == 2 and not found.is_ambiguous()
  expect (found.to_right(0s) - 100s).abs() <= 2us
  expect (found.to_right(3600s) - 3700.015s).abs() <= 2us
}

test "a gain of 16 ms between two markers is a drift, unless none is allowed" {
  expect (head_and_tail(3700.016s).to_right(3600s) - 3700.016s).abs() <= 2us

  found = head_and_tail(3700.016s, max_drift: 0.0)
  expect found.pairs.size == 2 and not found.is_ambiguous()
  expect found.segments is [only] and only.drift() == 0.0 and found.to_right(3600s) == 3700.008s
}

test "squares that add up to exactly the tolerance's show no drift, and a microsecond more does" {
  span = each(3s, 7s, 10s, 1h, 24h)
  gain = each(10ms, -10ms, 10_001us, -10_001us)
  left = List.filled_by(4, at => Event { time: at / 2 * span, kind: "{at}" })
  right = List.filled_by(4, at => Event { time: at / 2 * (span + gain), kind: "{at}" })
  found = align(left, right, 10ms)
  expect found.segments is [only] and (only.drift() == 0.0) == (gain.abs() == 10ms)
}

test "the offset is the mean of the pairs' offsets, to the nearest microsecond" {
  sign = each(1, -1)
  found = align(at_times([0s, 1s, 3s]), at_times([0s, 1s + sign * 5ms, 3s]), 10ms)
  expect found.segments is [only] and only.offset() == sign * 1667us
}

test "many pairs show a drift, even one that gains less than the tolerance in all" {
  left = uneven(1000, scale: 5)
  right = left.map(event => Event { time: event.time + 100s + event.time / 200_000 })
  found = align(left, right, 10ms)
  expect found.pairs.size == 1000 and per_million(found) == ["5"] and not found.is_ambiguous()
}

test "a slight drift stays if no offset alone would pair every event" {
  var right = delayed(eight(), 100s)
  right[1].time -= 11ms
  right[6].time += 11ms
  found = align(eight(), right, 10ms)
  expect found.pairs.size == 8 and per_million(found) == ["121"] and not found.is_ambiguous()
}

// With no drift fitted, an hour costs the real drift's 72 ms, and a little noise.
test "a short clip is never far off an hour later, alone or beside a jump" (
  seed: u16,
  claps: Claps,
) {
  (clips, size) = each((1, claps), (2, max(claps, 8)))
  left = Recorder { noise: 1ms, miss_rate: 0.0 }
  right = Recorder { ..left, drift: 0.00002, jumps: [Jump { at: size, by: 1m }] }
  found = Trial.new(seed, bursts(seed, clips, size, 10s), left, right).align()
  expect found.pairs.size == clips * size and found.segments.size == clips
  for at, segment in found.segments {
    expect (segment.to_right(1h) - (1h + 72ms + at * 1m)).abs() <= 75ms
  }
}
