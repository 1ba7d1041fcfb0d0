// Events that come in bursts, between silences so long that a slight drift moves a whole burst.

import lineup { Event, align }

test "a few events a day are lined up, though one clock loses two seconds a day" {
  left = List.filled_by(120, at => Event {
    time: at / 4 * 24h + at % 4 * 500ms + at * at * at % 10007 % 400 * 1ms,
  })

  right = left.map(event => Event { time: event.time + 100s - event.time / 50_000 })
  found = align(left, right, 10ms)
  expect found.pairs.size == 120 and found.segments.size == 1 and not found.is_ambiguous()
  expect (found.to_right(50_000s) - 50_099s).abs() <= 1ms
}
