// Times that could be on either side of a jump.

import lineup { Alignment, RepeatedTime, align }
import random
import ./trial {
  Jump, Recorder, Trial, at_times, bursts, delayed, eight, jumping, seven_after_set_back,
}

// Converts from the first list's clock, which is the right one if the lists were swapped.
fn convert(found: Alignment, time: Duration, is_swapped: Bool) -> Duration {
  if is_swapped { found.to_left(time) } else { found.to_right(time) }
}

test "a time that a clock may have shown twice fails, even beyond the pairs of one side" {
  after = at_times([20s, 29s, 32s, 46s, 51s, 67s, 77s, 89s])
  set_back = eight() + at_times([73s, 18s]) + after
  steady = delayed(eight(), 100s) + delayed(after, 160s)
  is_swapped = each(false, true)
  found = if is_swapped { align(steady, set_back, 10ms) } else { align(set_back, steady, 10ms) }
  expect found.pairs.size == 16 and found.segments.size == 2 and not found.is_ambiguous()

  for time in [73s, 10.001s, 18s, 40s, 79.999s] {
    expect convert(found, time, is_swapped) fails RepeatedTime { segments: [0, 1], .. }
  }

  expect convert(found, 10s, is_swapped) == 110s and convert(found, 80s, is_swapped) == 240s
  expect convert(found, 175s, not is_swapped) fails RepeatedTime { segments: [0, 1], .. }
  expect convert(found, 170s, not is_swapped) == 70s and convert(found, 180s, not is_swapped) == 20s
}

test "a time between the two sides of a jump forward fails" {
  left = eight() + at_times([80s, 89s, 92s, 106s, 111s, 127s, 137s, 149s])
  found = align(left, jumping(left, 80s, 1h), 10ms)
  expect not found.is_ambiguous()
  expect found.to_right(75s) fails RepeatedTime { segments: [0, 1], .. }
  expect found.to_left(1000s) fails RepeatedTime { segments: [0, 1], .. }
  expect [-5s, 69s, 70s, 80s, 81s, 500s].map(time => found.to_right(time))
    == [95s, 169s, 170s, 3780s, 3781s, 4200s]
}

test "the nearest segment counts among those that may hold a time" {
  set_back = eight() + seven_after_set_back()
  steady = delayed(eight(), 100s) + delayed(seven_after_set_back(), 160s)
  is_swapped = each(false, true)
  found = if is_swapped { align(steady, set_back, 10ms) } else { align(set_back, steady, 10ms) }
  expect found.pairs.size == 15 and found.segments.size == 2
  expect convert(found, each(73s, 79.999s), is_swapped) fails RepeatedTime { segments: [0, 1], .. }
  expect convert(found, 10s, is_swapped) == 110s and convert(found, 80s, is_swapped) == 240s
}

test "no event is converted to the wrong time, whoever missed it and wherever a clock jumped" (
  seed: u16,
) {
  var rng = random.new(seed)
  events = bursts(seed, 1, 200, 0s)

  // A set-back that's shorter than the gap between two pairs would look just like a jump forward of
  // the other clock, so those aren't drawn.
  jumps = List.filled_by(rng.between(1, 3), n => Jump {
    at: 50 * n + rng.between(40, 60),
    by: if rng.chance(0.5) { rng.between(50, 60_000) * 1ms } else { rng.between(8, 60) * -1s },
  })

  exact = Recorder { noise: 0s, miss_rate: 0.0 }
  missing = Recorder { ..exact, miss_rate: 0.15 }
  truth = Trial.new(seed, events, Recorder { ..exact, jumps }, exact)
  trial = Trial.new(seed, events, Recorder { ..missing, jumps }, missing)
  found = trial.align()
  is_swapped = each(false, true)
  (from, to) = if is_swapped { (truth.right, truth.left) } else { (truth.left, truth.right) }
  first = trial.left.sources[found.pairs[0].left]
  last = trial.left.sources[found.pairs[found.pairs.size - 1].left]
  for source in first..=last {
    converted = convert(found, from.events[source].time, is_swapped) catch _ { continue }
    expect (converted - to.events[source].time).abs() <= 10ms
  }
}
