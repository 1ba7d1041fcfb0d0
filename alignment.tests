// The right clock starts 100s ahead, and is then set back by 25s. Each side has one extra event.
fn set_back() -> Alignment {
  left = [0s, 10s, 20s, 30s, 40s].map(time => Event { time })
  right = [99s, 100s, 110s, 105s, 115s].map(time => Event { time })
  pairing = Pairing {
    lines: [Line { left: 0s, right: 100s }, Line { left: 0s, right: 75s }],
    pairs: [
      Pair { left: 0, right: 1 },
      Pair { left: 1, right: 2 },
      Pair { left: 3, right: 3, segment: 1 },
      Pair { left: 4, right: 4, segment: 1 },
    ],
  }

  assemble(Lists { left, right, tolerance: 10ms }, pairing, [])
}

test "an alignment lists its segments and its unmatched events" {
  found = set_back()
  expect found.unmatched_left == [2] and found.unmatched_right == [0]
  expect found.segments.map(segment => segment.offset()) == [100s, 75s]
  expect found.segments[1].left == Span { first: 30s, last: 40s }
  expect found.segments[1].right == Span { first: 105s, last: 115s }
  expect found.segments[1].pair_count == 2
}

test "a time beyond every segment is converted by the nearest" {
  found = set_back()
  expect found.to_right(-5s) == 95s and found.to_right(99s) == 174s
  expect found.to_left(0s) == -100s and found.to_left(200s) == 125s
}

test "a time that a clock showed twice is only converted by a chosen segment" {
  found = set_back()
  expect found.to_left(each(104s, 107s, 111s)) fails RepeatedTime { segments: [0, 1], .. }
  expect found.segments.map(segment => segment.to_left(107s)) == [7s, 32s]
}

test "a time between two segments fails, and isn't said to have been shown twice" {
  expect set_back().to_right(each(20s, 21s)) fails RepeatedTime { segments: [0, 1], .. }
  expect RepeatedTime { time: 20s, segments: [0, 1] }.text()
    == "the time 20s could be in any of the segments [0, 1]"
}

// Segments with no drift. Each is given by its first and last left times, and its offset.
fn with_segments(stretches: [(Duration, Duration, Duration)]) -> Alignment {
  segments = stretches.map(((first, last, offset)) => Segment {
    left: Span { first, last },
    right: Span { first: first + offset, last: last + offset },
    pair_count: 2,
    line: Line { left: 0s, right: offset },
  })

  Alignment { ..set_back(), segments }
}

test "answers may be as far apart as the tolerance, and then the nearest segment's is given" {
  found = with_segments([(0s, 10s, 0s), (20s, 30s, 10ms)])
  expect found.to_right(15s) == 15s and found.to_right(16s) == 16.01s
  expect with_segments([(0s, 10s, 0s), (20s, 30s, 10_001us)]).to_right(15s) fails RepeatedTime {
    ..,
  }
}

test "a time in two spans fails even if their answers agree" {
  found = with_segments([(0s, 10s, 0s), (5s, 30s, 1ms)])
  expect found.to_right(7s) fails RepeatedTime { segments: [0, 1], .. }
}

test "if both clocks were set back, segments only hold their own spans" {
  found = with_segments([(0s, 70s, 0s), (20s, 90s, 5s)])
  expect found.to_right(70s + 1us) == 75s + 1us and found.to_right(20s - 1us) == 20s - 1us
}

test "a failure names every segment that may hold the time, whether or not they're neighbors" {
  found = with_segments([(0s, 10s, 0s), (20s, 30s, 1s), (40s, 50s, 2s), (0s, 60s, 1m)])
  expect found.to_right(15s) fails RepeatedTime { time: 15s, segments: [0, 1, 3] }
}

// Each list has one unmatched event between two segments, whose offsets are 0 and `jump`.
fn merged_across(jump: Duration) -> List<Entry> {
  left = [0s, 10s, 20s].map(time => Event { time })
  right = [0s, 19s, 20s + jump].map(time => Event { time })
  pairing = Pairing {
    lines: [Line { left: 0s, right: 0s }, Line { left: 0s, right: jump }],
    pairs: [Pair { left: 0, right: 0 }, Pair { left: 2, right: 2, segment: 1 }],
  }

  assemble(Lists { left, right, tolerance: 10ms }, pairing, []).merged(left, right)
}

test "the merged list gives the earlier segment's answer if the next is within the tolerance" {
  entries = merged_across(each(10ms, -10ms))
  expect entries[1].right == :worked_out(10s) and entries[2].left == :worked_out(19s)
}

test "the merged list leaves a time in doubt if the answers are any further apart" {
  jump = each(10_001us, -10_001us)
  entries = merged_across(jump)
  expect entries[1].right == :in_doubt(10s, 10s + jump)
  expect entries[2].left == :in_doubt(19s, 19s - jump)
}
