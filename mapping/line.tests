const gaining = Line { left: 10s, right: 70s, rate: even_rate + even_rate / 1000 }

test "a line applies its offset and drift in both directions" {
  expect gaining.drift() == 0.001
  expect gaining.to_right(1010s) == 1071s and gaining.to_left(1071s) == 1010s
  expect gaining.to_right(-990s) == -931s and gaining.to_left(-931s) == -990s
}

test "a conversion is rounded to the nearest microsecond" {
  expect gaining.to_right(10s + 499us) == 70s + 499us
  expect gaining.to_right(10s + 501us) == 70s + 502us
  expect gaining.to_right(10s - 501us) == 70s - 502us
}

test "the error is measured on whichever clock makes it larger" {
  expect Line { left: 0s, right: 0s, rate: even_rate / 2 }.error(10s, 5s + 3us) == 6
  expect Line { left: 0s, right: 0s, rate: even_rate * 3 / 2 }.error(10s, 15s - 3us) == 3
}
