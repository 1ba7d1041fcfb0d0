import ./events { Event }

type Position = Int where -1 <= it <= 8

// Eight events on each side, a second apart. The last right one is a beep.
fn check(positions: [(Int, Int)]) -> List<Pair> {
  left = List.filled_by(8, at => Event { time: at * 1s })
  right = left[..7] + [Event { time: 7s, kind: "beep" }]
  hints = Hints { most_offset: 4_000_000 }
  lists = Lists { left, right, tolerance: 0s }
  Checker { lists, hints }.checked(positions.map(it => KnownPair { left: it.0, right: it.1 }))
}

fn complaint(positions: [(Int, Int)]) -> Text {
  _ = check(positions) catch bad { return bad.text() }
  "none"
}

test "pairs come in any order, and a repeat counts once" {
  expect check([(5, 6), (0, 1), (5, 6)]) == [Pair { left: 0, right: 1 }, Pair { left: 5, right: 6 }]
}

test "a failure says which pair is the first bad one, and why" {
  expect complaint([(0, 0), (8, 3)]) == "the known pair (8, 3), at position 1, is outside a list"
  expect complaint([(0, -1)]) == "the known pair (0, -1), at position 0, is outside a list"
  expect complaint([(7, 7)]).ends_with("has events of different kinds")
  expect complaint([(0, 4), (1, 6)]).ends_with("1, is out of the range of offsets")
  expect complaint([(2, 2), (1, 3), (9, 9)]).ends_with("(1, 3), at position 1, crosses (2, 2)")
  expect complaint([(2, 2), each((2, 3), (3, 2))]).ends_with("1, shares an event with (2, 2)")
}

test "the first bad pair is the one that comparing each with those before it finds" (
  drawn: List<(Position, Position)>,
) {
  given: List<(Int, Int)> = drawn.map(it => (it.0, it.1))
  for at, (left, right) in given {
    is_good = 0 <= left < 8
      and 0 <= right < min(7, left + 5)
      and given[..at].all(other => (other.0 - left).sign() == (other.1 - right).sign())
    if not is_good {
      expect check(given) fails BadKnownPair { at: named, .. } and named == at
      return
    }
  }

  expect check(given).map(pair => (Int(pair.left), Int(pair.right)))
    == Set.of(given).keys().sorted()
}
