// A clock that jumps, and is later put right.

import lineup { Event, align, align_with }
import random
import ./trial { bursts, delayed, known, ticks, uneven }

// The twins on a clock that's 100 s ahead, apart from some events in a row.
fn wrong_for_a_while(left: [Event], start: Size, end: Size, offset: Duration) -> List<Event> {
  delayed(left[..start], 100s) + delayed(left[start..end], offset) + delayed(left[end..], 100s)
}

test "a stretch gets its own segment, though the old offset pairs one of its events by chance" {
  (start, end, offset) = each((60, 130, 165s), (60, 130, 164s), (80, 100, 41s))
  left = uneven(200, scale: 5)
  right = wrong_for_a_while(left, start, end, offset)
  found = align(left, right, 10ms)
  expect found.segments.map(segment => segment.offset()) == [100s, offset, 100s]
  expect found.pairs.size == 200 and not found.is_ambiguous()
  expect found.to_right(88.865s) == 88.865s + offset and found.merged(left, right).size == 200
}

test "a day's log is lined up, though its clock was an hour ahead for an hour" {
  left = uneven(2880, scale: 150)
  found = align(left, wrong_for_a_while(left, 500, 620, 3700s), 1s)
  expect found.pairs.size == 2880 and found.segments.size == 3 and not found.is_ambiguous()
  expect found.to_right(17_080.05s) == 20_780.05s
}

// Chance pairs a tenth or more of these events at a wrong offset.
test "every evident stretch gets a segment, whichever offsets the clock moves among" (seed: u16) {
  var rng = random.new(seed)
  (events, tolerance) =
    each((bursts(seed, 1, 400, 0s), 15ms), (ticks(4000).filter(_ => rng.chance(0.1)), 10ms))
  choices = [100s, 100s + rng.between(1, 30) * 1s, 100s - rng.between(1, 30) * 1s]

  var right = List<Event>(), offsets = List<Duration>(), choice = 0
  for _ in 0..rng.between(3, 5) {
    right.append(delayed(events[right.size..][..rng.between(20, 60)], choices[choice]))
    offsets.push(choices[choice])
    choice = (choice + rng.between(1, 2)) % 3
  }

  known_pairs = known(if rng.chance(0.3) { [(0, 0)] } else { [] })
  found = align_with(events[..right.size], right, tolerance, known_pairs: known_pairs)
  expect found.segments.size == offsets.size
  for at, segment in found.segments { expect (segment.offset() - offsets[at]).abs() <= tolerance }
}
