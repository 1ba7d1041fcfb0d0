import ../events { Event }

fn at_seconds(seconds: [Int]) -> List<Event> { seconds.map(second => Event { time: second * 1s }) }

fn diagonal(start: Size, end: Size, segment: Size = 0) -> List<Pair> {
  List.filled_by(end - start, at => Pair { left: start + at, right: start + at, segment })
}

fn settled(left: [Event], right: [Event], rough: [List<Pair>], set_aside: [Pair] = []) -> Pairing {
  settle(Lists { left, right, tolerance: 10ms }, rough, 0.01, set_aside)
}

test "a few rough pairs are enough to pair every event, on the correct side of a jump" {
  left = at_seconds([0, 3, 7, 12, 20, 26, 35, 46])
  right = at_seconds([100, 103, 107, 112, 520, 526, 535, 546])
  pairing = settled(left, right, [diagonal(1, 2), diagonal(6, 8)])
  expect pairing.pairs == diagonal(0, 4) + diagonal(4, 8, 1)
  expect pairing.lines == [Line { left: 0s, right: 100s }, Line { left: 20s, right: 520s }]
}

test "a segment that its neighbor explains as well is dropped" {
  left = at_seconds([0, 3, 7, 12, 20, 26, 35, 46])
  pairing = settled(left, left, [diagonal(0, 4), diagonal(4, 8)])
  expect pairing.pairs == diagonal(0, 8) and pairing.lines.size == 1
}

test "two bursts are joined if one line suits both, though neither's own line reaches the other" {
  left = at_seconds([0, 1, 2, 3600, 3601, 3602])
  right = List.filled_by(6, at => Event { time: left[at].time + at % 3 * 1ms })
  pairing = settled(left, right, [diagonal(0, 3), diagonal(3, 6)])
  expect pairing.pairs == diagonal(0, 6)
}

test "a line may make a pair that was set aside, but none that such pairs rule out" {
  left = at_seconds([0, 3, 7, 12, 20, 26, 35])
  right = at_seconds([0, 3, 7, 12, 23, 35, 50])
  by_chance = Pair { left: 6, right: 5 }
  expect settled(left, right, [diagonal(0, 3)]).pairs == diagonal(0, 4) + [by_chance]
  expect settled(left, right, [diagonal(0, 3)], diagonal(3, 7)).pairs == diagonal(0, 4)
}
