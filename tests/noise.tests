// Markers that both recorders saw, among noise that each has of its own.

import lineup { Alignment, Event, NoMatch, OffsetRange, align, align_with }
import ./trial { delayed, in_order, of_kind, uneven }

fn flashes() -> List<Event> { of_kind(uneven(100, scale: 50), "flash") }

// A thousand events, which start just after zero.
fn noise(after: Size) -> List<Event> {
  events = uneven(after + 1001, scale: 5)
  of_kind(delayed(events[after + 1..], -events[after].time), "noise")
}

fn paired_flashes(found: Alignment, left: [Event]) -> Int {
  found.pairs.count(pair => left[pair.left].kind.starts_with("flash"))
}

test "flashes pair, though both recorders call their noise the same" {
  (left, right) = (in_order(flashes() + noise(2000)), in_order(flashes() + noise(6000)))
  offsets: OffsetRange? = each(none, OffsetRange { least: 100s, most: 100s })
  found = align_with(left, delayed(right, 100s), 10ms, offsets: offsets)
  expect paired_flashes(found, left) == 100
  expect found.segments.size == 1 and not found.is_ambiguous()
  expect (found.to_right(500s) - 600s).abs() <= 10ms
}

test "the noise alone doesn't match" {
  expect align(noise(2000), delayed(noise(6000), 100s), 10ms) fails NoMatch {}
}
