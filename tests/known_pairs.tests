// Which pairs are made, given some that the caller knows.

import lineup { Alignment, BadKnownPair, Event, OffsetRange, Pair, RepeatedTime, align, align_with }
import ./trial { at_times, delayed, given, known, uneven }

fn eight() -> List<Event> { at_times([0s, 7s, 11s, 24s, 30s, 45s, 53s, 70s]) }

// Two events beyond a jump are too few to show it.
fn ten() -> List<Event> { eight() + at_times([80s, 89s]) }
fn ten_with_jump() -> List<Event> { delayed(eight(), 100s) + at_times([3780s, 3789s]) }

fn sizes(found: Alignment) -> List<Size> { found.segments.map(segment => segment.pair_count) }

test "a known pair is evidence enough of a jump, and takes the events that agree with it" {
  expect align(ten(), ten_with_jump(), 10ms).pairs.size == 8
  expect given(ten(), ten_with_jump(), []).pairs.size == 8

  found = given(ten(), ten_with_jump(), [(9, 9)])
  expect sizes(found) == [8, 2] and not found.is_ambiguous()
  expect found.to_right(85s) == 3785s
  expect found.to_right(75s) fails RepeatedTime { segments: [0, 1], .. }
}

test "a known pair that no line fits has a segment to itself" {
  found = given(uneven(1000, 5), delayed(uneven(1000, 5), 100s), [(500, 501)])
  expect sizes(found) == [500, 1, 498]
    and found.pairs[500] == Pair { left: 500, right: 501, segment: 1 }
  expect found.unmatched_left == [501] and found.unmatched_right == [500]
}

test "the first bad known pair fails the call" {
  (left, right) = (ten(), ten_with_jump())
  expect given(left, right, [(0, 0), (10, 3)]) fails BadKnownPair { at: 1, flaw: :outside_list, .. }
  expect given(left, right, [(2, 2), (1, 3), (10, 3)]) fails BadKnownPair {
    at: 1,
    flaw: :crosses(_),
    ..,
  }

  expect given(left, right, [(2, 2), (2, 3)]) fails BadKnownPair {
    at: 1,
    flaw: :shares_event(_),
    ..,
  }

  expect given([], right, [(0, 0)]) fails BadKnownPair { at: 0, flaw: :outside_list, .. }
  expect given(left, right, [(2, 2), (2, 2)]).pairs.size == 8

  offsets = OffsetRange { least: 0s, most: 200s }
  expect align_with(left, right, 10ms, offsets: offsets, known_pairs: known([
    (9, 9),
  ])) fails BadKnownPair { flaw: :out_of_range, .. }

  beeping = right[..9] + [Event { time: 3789s, kind: "beep" }]
  expect given(left, beeping, [(9, 9)]) fails BadKnownPair { flaw: :kinds_differ, .. }
}
