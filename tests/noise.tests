// Markers that both recorders saw, among noise that each has of its own.

import lineup { Alignment, Event, NoMatch, OffsetRange, align, align_with }
import random
import ./trial { delayed, in_order, jumping, known, of_kind, random_events, ticks, uneven }

fn flashes() -> List<Event> { of_kind(uneven(100, scale: 50), "flash") }

// A thousand events, which start just after zero.
fn noise(after: Size) -> List<Event> {
  events = uneven(after + 1001, scale: 5)
  of_kind(delayed(events[after + 1..], -events[after].time), "noise")
}

fn paired_flashes(found: Alignment, left: [Event]) -> Int {
  found.pairs.count(pair => left[pair.left].kind.starts_with("flash"))
}

test "flashes pair, though both recorders call their noise the same" {
  (left, right) = (in_order(flashes() + noise(2000)), in_order(flashes() + noise(6000)))
  offsets: OffsetRange? = each(none, OffsetRange { least: 100s, most: 100s })
  found = align_with(left, delayed(right, 100s), 10ms, offsets: offsets)
  expect paired_flashes(found, left) == 100
  expect found.segments.size == 1 and not found.is_ambiguous()
  expect (found.to_right(500s) - 600s).abs() <= 10ms
}

test "two recorders' own noise doesn't match without markers" {
  expect align(noise(2000), delayed(noise(6000), 100s), 10ms) fails NoMatch {}
}

test "markers pair as they would with no noise, however the kinds are named" (seed: u16) {
  var rng = random.new(seed)
  (marker_kinds, noise_kinds) = ([1, 3, 60][rng.below(3)], [1, 4, 100][rng.below(3)])
  var markers = uneven(60, scale: 25)
  for at in 0..60 { markers[at].kind = "flash {at % marker_kinds}" }

  jump = [0s, 30s, -30s][rng.below(3)]
  left = in_order(markers + random_events(seed, 300, noise_kinds))
  right = jumping(in_order(markers + random_events(-1 - Int(seed), 300, noise_kinds)), 150s, jump)
  known_pairs = known(if rng.chance(0.3) { [(0, 0)] } else { [] })
  found = align_with(left, right, 10ms, known_pairs: known_pairs)
  jumps = if jump == 0s { 0 } else { 1 }
  expect found.segments.size == 1 + jumps and not found.is_ambiguous()

  // Noise that agrees by chance is paired too, and can outweigh the marker next to a jump.
  expect paired_flashes(found, left) >= 60 - jumps
}

test "markers pair among noise that matches by chance, since it falls on whole seconds" {
  var rng = random.new(each(0..5))
  lists = List.filled_by(2, _ => {
    in_order(flashes()[..50] + of_kind(ticks(1000).filter(_ => rng.chance(0.25)), "noise"))
  })

  found = align(lists[0], lists[1], 10ms)
  expect paired_flashes(found, lists[0]) == 50 and found.segments.size == 1
}

test "evenly spaced markers among noise are ambiguous, unless a range settles them" {
  even = List.filled_by(100, at => Event { time: at * 10s, kind: "flash" })
  (left, right) = (in_order(even + noise(2000)), in_order(even + noise(6000)))
  expect align(left, right, 10ms).is_ambiguous()

  found = align_with(left, right, 10ms, offsets: OffsetRange { least: -1s, most: 1s })
  expect paired_flashes(found, left) == 100 and not found.is_ambiguous()
}

test "markers that drift too much are refused among noise too" {
  fast = flashes().map(event => Event { ..event, time: event.time * 10_103 / 10_000 })
  expect align(
    in_order(flashes() + noise(2000)),
    in_order(fast + noise(6000)),
    10ms,
  ) fails NoMatch {}
}

test "unrelated recordings don't match, however many kinds chance can pick from" {
  (seed, count, kinds) = (each(0..10), each(60, 400), each(2, 5, 30))
  (left, right) = (random_events(seed, count, kinds), random_events(seed + 99, count, kinds))
  expect align(left, right, 10ms) fails NoMatch {}
}

test "evenly spaced markers carry a line through a spell of noise" {
  even = List.filled_by(130, at => Event { time: at * 10s - 199.998s, kind: "flash" })
  before = delayed(uneven(190, scale: 5), -200s)
  left = in_order(before + even[..110] + noise(2000))
  found = align(left, in_order(before + even + noise(6000)), 10ms)
  expect paired_flashes(found, left) == 110
  expect found.segments.size == 1 and not found.is_ambiguous()
}

test "a few markers aren't given up for a line that pairs more noise" {
  seed = each(0..40)
  few = of_kind(uneven(6, scale: 800), "flash")
  left = in_order(few + random_events(seed, 1000))
  found = align(left, in_order(few + random_events(seed + 99, 1000)), 10ms)
  expect paired_flashes(found, left) == 6
}
