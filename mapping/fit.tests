fn fit_of(times: [(Duration, Duration)]) -> Fit {
  var fit = Fit.new(0.01)
  for (left, right) in times { fit.add(left, right) }
  fit
}

test "an exact offset and drift are recovered, even from times since 1970" {
  start = each(0s, 1_800_000_000s)
  line = fit_of([(start, 7s), (start + 1000s, 1008s), (start + 3000s, 3010s)]).line()
  expect line == Line { left: start, right: 7s, rate: even_rate + even_rate / 1000 }
}

test "noise is averaged away" {
  line = fit_of([(0s, 5.01s), (10s, 14.99s), (20s, 24.99s), (30s, 35.01s)]).line()
  expect line == Line { left: 0s, right: 5s }
}

test "pairs at one instant give an offset and no drift" {
  expect fit_of([(1s, 5s), (1s, 7s)]).line() == Line { left: 1s, right: 6s }
}

test "the drift stops at its limit" {
  expect fit_of([(0s, 0s), (1s, 2s)]).drift() == 0.01
  expect fit_of([(0s, 0s), (1s, 0s)]).drift() == 1.0 / 1.01 - 1.0
}

test "a prediction allows for any drift at first, and narrows as pairs come in" {
  expect fit_of([(0s, 5s)]).predict(100s, 1000.0) == (105s, 1_001_000.0)
  (time, error) = fit_of([(0s, 5s), (50s, 55.1s), (90s, 95.18s)]).predict(100s, 1000.0)
  expect time == 105.2s and error < 3000.0
}
