import random

test "a line fits all the pairs but the strays, if any does" (seed: u16, per_million: i8) {
  var rng = random.new(seed)
  strays = List.filled_by(rng.below(4), _ => rng.between(10, 90))
  times = List.filled_by(100, at => {
    error = if strays.has(at) { rng.between(12, 30) * 1ms } else { 9ms }
    (at * 1s, 1h + at * 1s + at * per_million * 1us + if at % 5 == 0 { error } else { -error })
  })

  line = middle_line(times, 10_000.0, 0.01)
  for at, (left, right) in times { expect (line.error(left, right) > 10_000) == strays.has(at) }
}

test "the drift keeps to the limit" {
  expect middle_line([(0s, 0s), (10s, 10.015s)], 10_000.0, 0.0) == Line { left: 0s, right: 7500us }
}
