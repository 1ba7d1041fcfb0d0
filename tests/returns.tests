// A clock that jumps, and is later put right.

import lineup { Event, align }
import ./trial { delayed, uneven }

// The twins on a clock that's 100 s ahead, apart from some events in a row.
fn wrong_for_a_while(left: [Event], start: Size, end: Size, offset: Duration) -> List<Event> {
  delayed(left[..start], 100s) + delayed(left[start..end], offset) + delayed(left[end..], 100s)
}

test "a stretch gets its own segment, though the old offset pairs one of its events by chance" {
  (start, end, offset) = each((60, 130, 165s), (60, 130, 164s), (80, 100, 41s))
  left = uneven(200, scale: 5)
  right = wrong_for_a_while(left, start, end, offset)
  found = align(left, right, 10ms)
  expect found.segments.map(segment => segment.offset()) == [100s, offset, 100s]
  expect found.pairs.size == 200 and not found.is_ambiguous()
  expect found.to_right(88.865s) == 88.865s + offset and found.merged(left, right).size == 200
}

test "a day's log is lined up, though its clock was an hour ahead for an hour" {
  left = uneven(2880, scale: 150)
  found = align(left, wrong_for_a_while(left, 500, 620, 3700s), 1s)
  expect found.pairs.size == 2880 and found.segments.size == 3 and not found.is_ambiguous()
  expect found.to_right(17_080.05s) == 20_780.05s
}
