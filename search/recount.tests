import ../events { Event }

// Twenty events whose gaps all differ, so that no shifted copy pairs many of them by chance.
fn clip(start: Duration = 0s, drift_per_mille: Int = 0) -> List<Event> {
  List.filled_by(20, at => {
    time = at * 1s + at * at * 37ms
    Event { time: start + time + time * drift_per_mille / 1000 }
  })
}

fn diagonal(start: Size, end: Size, segment: Size = 0) -> List<Pair> {
  List.filled_by(end - start, at => Pair { left: start + at, right: start + at, segment })
}

fn rival_sizes(pairing: Pairing, left: [Event], right: [Event]) -> List<Int> {
  rivals_to(pairing, Lists { left, right, tolerance: 10ms }, Hints {}).map(pairs => pairs.size)
}

const level = Line { left: 0s, right: 0s }

test "fifteen pairs are a rival to twenty, and fourteen aren't" {
  pairing = Pairing { lines: [level], pairs: diagonal(0, 20) }
  expect rival_sizes(pairing, clip(), clip() + clip(1h)[..15]) == [15]
  expect rival_sizes(pairing, clip(), clip() + clip(1h)[..14]) == []
}

test "a rival may have the chosen drift, or none" {
  pairing = Pairing {
    lines: [Line { ..level, rate: even_rate / 1000 * 1005 }],
    pairs: diagonal(0, 20),
  }

  expect rival_sizes(pairing, clip(), clip(0s, 5) + clip(1h, each(0, 5))) == [20]
}

test "with a hundred events on each side, a rival is found however far off it is" {
  left = clip() + List.filled(80, Event { time: 1m, kind: "left" })
  right = clip() + List.filled(60, Event { time: 1m, kind: "right" }) + clip(1h)
  expect rival_sizes(Pairing { lines: [level], pairs: diagonal(0, 20) }, left, right) == [20]
}

test "a rival may compete with just one segment" {
  right = clip()[..15] + clip(1h)[15..] + clip(2h)[16..]
  pairing = Pairing {
    lines: [level, Line { ..level, right: 1h }],
    pairs: diagonal(0, 15) + diagonal(15, 20, 1),
  }

  expect rival_sizes(pairing, clip(), right) == [4]
}
