// Timing errors that are nearly as large as the tolerance.

import lineup { Event, align }
import ./trial { delayed, uneven }

test "events that are 9 ms early or late are one segment" {
  left = uneven(100, scale: 5)
  right = List.filled_by(100, at => Event {
    time: left[at].time + if at * at * at % 10007 % 2 == 1 { 100.009s } else { 99.991s },
  })

  found = align(left, right, 10ms)
  expect found.pairs.size == 100 and found.segments.size == 1 and not found.is_ambiguous()
  expect (found.to_right(3600s) - 3700s).abs() <= 10ms
}

test "a jump of 30 ms still starts a segment" {
  left = uneven(100, scale: 5)
  found = align(left, delayed(left[..50], 100s) + delayed(left[50..], 100.03s), 10ms)
  expect found.pairs.size == 100 and found.segments.size == 2 and not found.is_ambiguous()
}
