import ../events { Event }

fn each_second(tolerance: Tolerance) -> Odds {
  events = List.filled_by(100, at => Event { time: at * 1s })
  Odds.new(View.new(events, events), tolerance)
}

fn step(left: Size, right: Size) -> F64 {
  each_second(1ms).step_support(Pair { left: 0, right: 0 }, Pair { left, right })
}

test "skipped events cost support, but a long pause costs no more than a short one" {
  expect step(1, 1) == 1.0 and step(1, 1) > step(2, 1) > step(2, 2) > 0.0 > step(3, 3)
  expect step(1, 20) == step(1, 90) and step(90, 90) < step(1, 90)
}

test "a larger region or a looser tolerance needs more support" {
  small = each_second(1ms).evident_support(Region.whole(4, 4))
  expect 3.0 < small < 4.0
  expect each_second(1ms).evident_support(Region.whole(100, 100)) > small
  expect each_second(100ms).evident_support(Region.whole(4, 4)) > small
  expect each_second(5s).evident_support(Region.whole(4, 4)) == F64.infinity()
}
