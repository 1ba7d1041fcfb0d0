// Jumps of whole pulses, which only other events show.

import lineup { Event }
import ./trial { delayed, given, in_order, jumping, of_kind, ticks, uneven }

fn pulses_and_claps() -> List<Event> {
  in_order(of_kind(ticks(3600), "pulse") + of_kind(delayed(uneven(500, 35), 0.502s), "clap"))
}

test "claps show a jump of one pulse" {
  left = pulses_and_claps()
  found = given(left, jumping(left, 1800s, 1s), [(0, 0)])
  expect found.segments.map(segment => segment.offset()) == [100s, 101s]
  expect found.pairs.count(pair => left[pair.left].kind == "clap" and pair.left == pair.right)
    == 500
  expect found.to_right(1000s) == 1100s and found.to_right(3000s) == 3101s
}

test "with no jump, a known pair settles pulses and claps" {
  left = pulses_and_claps()
  found = given(left, delayed(left, 100s), [(0, 0)])
  expect found.pairs.size == 4100 and found.segments.size == 1 and not found.is_ambiguous()
}
