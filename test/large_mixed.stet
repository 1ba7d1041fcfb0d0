// Aligns long recordings that need a second look, and prints what each took.

import lineup { Alignment, Event }
import ../tests/shapes { Input, try_shape }
import ../tests/trial { in_order, jumping, random_events, ticks }

const count = 200_000

fn pairs_nearly_every_clap(found: Alignment, left: [Event]) -> Bool {
  found.unmatched_left.count(position => left[position].kind == "clap") <= 10
}

fn main() {
  events = random_events(1, count)
  claps = events[..count / 10].map(event => Event { time: event.time * 9, kind: "clap" })
  pulses = in_order(ticks(count * 9 / 10) + claps)
  jumped = jumping(pulses, count / 2 * 1s, 1s)
  try_shape("a jump of one pulse", Input { left: pulses, right: jumped }, found => {
    found is some(it) and it.segments.size == 2 and pairs_nearly_every_clap(it, pulses)
  })

  noisy = [2, 3].map(seed => in_order(random_events(seed, count * 9 / 10) + copy claps))
  try_shape("markers among noise", Input { left: noisy[0], right: noisy[1] }, found => {
    found is some(it) and it.segments.size == 1 and pairs_nearly_every_clap(it, noisy[0])
  })

  noted = List.filled_by(count, at => Event {
    ..events[at],
    time: events[at].time + if at * at * at % 10007 % 3 == 0 { 9ms } else { -9ms },
  })

  // Of two events within 18 ms, one can fit the other's twin better than its own.
  try_shape("errors of 9 ms", Input { left: events, right: noted }, found => {
    found is some(it)
      and it.segments.size == 1
      and it.unmatched_left.size <= 10
      and not it.is_ambiguous()
  })
}
