// The right clock starts 100s ahead, and is then set back by 25s. Each side has one extra event.
fn set_back() -> Alignment {
  left = [0s, 10s, 20s, 30s, 40s].map(time => Event { time })
  right = [99s, 100s, 110s, 105s, 115s].map(time => Event { time })
  pairing = Pairing {
    lines: [Line { left: 0s, right: 100s }, Line { left: 0s, right: 75s }],
    pairs: [
      Pair { left: 0, right: 1 },
      Pair { left: 1, right: 2 },
      Pair { left: 3, right: 3, segment: 1 },
      Pair { left: 4, right: 4, segment: 1 },
    ],
  }

  assemble(left, right, pairing, [])
}

test "an alignment lists its segments and its unmatched events" {
  found = set_back()
  expect found.unmatched_left == [2] and found.unmatched_right == [0]
  expect found.segments.map(segment => segment.offset()) == [100s, 75s]
  expect found.segments[1].left == Span { first: 30s, last: 40s }
  expect found.segments[1].right == Span { first: 105s, last: 115s }
  expect found.segments[1].pair_count == 2
}

test "a time outside every segment is converted by the nearest" {
  found = set_back()
  expect found.to_right(-5s) == 95s and found.to_right(20s) == 120s
  expect found.to_right(21s) == 96s and found.to_right(99s) == 174s
  expect found.to_left(0s) == -100s and found.to_left(200s) == 125s
}

test "a time that a clock showed twice is only converted by a chosen segment" {
  found = set_back()
  expect found.to_left(104s) == 4s and found.to_left(111s) == 36s
  expect found.to_left(107s) fails RepeatedTime { segments: [0, 1], .. }
  expect found.segments.map(segment => segment.to_left(107s)) == [7s, 32s]
}
