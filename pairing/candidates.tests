import ./chain { best_chain }

const minute_ahead = Line { left: 0s, right: 60s }

fn offered(left: [Event], right: [Event]) -> List<Candidate> {
  lists = Lists { left, right, tolerance: 10ms }
  along(lists, lists.whole(), minute_ahead, 0, Hints {})
}

test "a partner has to be of the same kind, and within the tolerance" {
  right = [
    Event { time: 60.99s - 1us, kind: "flash" },
    Event { time: 60.99s, kind: "flash" },
    Event { time: 61s, kind: "beep" },
    Event { time: 61.01s, kind: "flash" },
    Event { time: 61.01s + 1us, kind: "flash" },
  ]

  found = offered([Event { time: 1s, kind: "flash" }], right)
  expect found.map(candidate => candidate.pair.right) == [1, 3]
}

test "of two events that could have one partner, the nearer gets it" {
  chain =
    best_chain(offered([Event { time: 1s }, Event { time: 1.005s }], [Event { time: 61.004s }]))
  expect chain.map(candidate => candidate.pair) == [Pair { left: 1, right: 0 }]
}

test "an exact pair scores twice as much as one at the edge of the tolerance" {
  [exact, edge] = offered([Event { time: 1s }], [Event { time: 61s }, Event { time: 61.01s }])
    else panic("both are allowed")
  expect (F64(exact.score) / F64(edge.score) - 2.0).abs() < 0.001
}

test "a crowd at one instant is all paired, without offering every pair" {
  found = offered(List.filled(500, Event { time: 0s }), List.filled(500, Event { time: 60s }))
  expect found.size <= 500 * 17 and best_chain(found).size == 500
}
