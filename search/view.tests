fn view_of(times: [Duration]) -> View {
  events = times.map(time => Event { time })
  View.new(events, events)
}

test "the nearest event is the first of any that tie, and comes after the given one" {
  view = view_of([0s, 1s, 4s, 4s, 4s, 9s])
  expect view.nearest_right(0, each(3s, 4s, 5s), 0)?.position == 2
  expect view.nearest_right(0, 1s, 2)?.position == 3
  expect view.nearest_right(0, 99s, 0)?.position == 5
  expect view.nearest_right(0, 9s, 5) is none
}

test "other kinds are passed over" {
  events = [
    Event { time: 0s, kind: "a" },
    Event { time: 1s, kind: "a" },
    Event { time: 5s, kind: "b" },
  ]
  expect View.new(events, events).nearest_right(1, 1s, 0)?.position == 2
}

test "a time that the clock shows twice is found on the near side of the jump" {
  view = view_of([0s, 1s, 2s, 3s, 0s, 1s, 2s, 3s])
  expect view.nearest_right(0, 2s, 0)?.position == 2
  expect view.nearest_right(0, 2s, 4)?.position == 6
}

test "a mirrored view has the same events, with time running backward" {
  view = view_of([0s, 1s, 4s])
  expect view.mirrored().times(view.mirror_pair(Pair { left: 1, right: 2 })) == (-1s, -4s)
  expect view.mirrored().mirrored() == view
}

test "a view of some events is the one that they'd have alone" {
  events = List.filled_by(6, at => Event { time: at * 1s, kind: "{at % 4}" })
  part = View.new(events, events).only(Selection { left: [3, 5], right: [1, 2] }, [])
  expect part == View.new([events[3], events[5]], events[1..3])
}
