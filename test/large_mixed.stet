// Aligns long recordings that need a second look, and prints what each took.

import lineup { Alignment, Event }
import ../tests/trial { in_order, jumping, random_events, ticks }

const count = 200_000

data WrongAnswer { shape: Text }

fn try_shape(shape: Str, left: [Event], right: [Event], is_correct: fn(Alignment) -> Bool) {
  start = Clock.monotonic()
  found = lineup.align(left, right, 10ms)
  Console.print("{shape}: {Clock.monotonic() - start}")
  if not is_correct(found) { fail WrongAnswer { shape } }
}

fn pairs_nearly_every_clap(found: Alignment, left: [Event]) -> Bool {
  found.unmatched_left.count(position => left[position].kind == "clap") <= 10
}

fn main() {
  events = random_events(1, count)
  claps = events[..count / 10].map(event => Event { time: event.time * 9, kind: "clap" })
  pulses = in_order(ticks(count * 9 / 10) + claps)
  try_shape("a jump of one pulse", pulses, jumping(pulses, count / 2 * 1s, 1s), found => {
    found.segments.size == 2 and pairs_nearly_every_clap(found, pulses)
  })

  noisy = [2, 3].map(seed => in_order(random_events(seed, count * 9 / 10) + copy claps))
  try_shape("markers among noise", noisy[0], noisy[1], found => {
    found.segments.size == 1 and pairs_nearly_every_clap(found, noisy[0])
  })

  noted = List.filled_by(count, at => Event {
    ..events[at],
    time: events[at].time + if at * at * at % 10007 % 3 == 0 { 9ms } else { -9ms },
  })

  // Of two events within 18 ms, one can fit the other's twin better than its own.
  try_shape("errors of 9 ms", events, noted, found => {
    found.segments.size == 1 and found.unmatched_left.size <= 10 and not found.is_ambiguous()
  })
}
