// Aligns long recordings of the shapes that are hardest on the search, and prints what each took.

import lineup { Alignment, Event, KnownPair, OffsetRange, align_with }
import ../tests/trial { Jump, Recorder, Trial, bursts, random_events, ticks }

const count = 200_000
const near_zero = OffsetRange { least: -300ms, most: 300ms }

data WrongAnswer { shape: Text }

fn try_shape(
  shape: Str,
  trial: Trial,
  is_correct: fn(Trial, Alignment?) -> Bool,
  offsets: OffsetRange? = none,
  known_pairs: [KnownPair] = [],
) {
  start = Clock.monotonic()
  (left, right) = (trial.left.events[..], trial.right.events[..])
  found: Alignment? = align_with(left, right, 10ms, 0.01, offsets, known_pairs) catch _ { none }
  Console.print("{shape}: {Clock.monotonic() - start}")
  if not is_correct(trial, found) { fail WrongAnswer { shape } }
}

fn main() {
  events = random_events(1, count)
  plain = Recorder {}
  for segments in [1, 1000] {
    jumps = List.filled_by(segments - 1, n => Jump {
      at: (n + 1) * count / segments,
      by: 9s - n % 7 * 2s,
    })

    right = Recorder { offset: 1h, drift: 0.0001, jumps }
    try_shape(
      segments.with_noun("segment", "segments"),
      Trial.new(1, events, plain, right),
      (trial, found) => {
        found is some(it) and it.segments.size == segments and trial.accuracy(it) >= 0.99
      },
    )
  }

  try_shape("evenly spaced", Trial.new(1, ticks(count), plain, plain), (_, found) => {
    found is some(it) and it.is_ambiguous()
  })

  hourly = Trial.new(1, bursts(1, count / 4, 4, 1h), plain, Recorder { drift: -0.001 })
  try_shape("bursts between silences", hourly, (trial, found) => {
    found is some(it) and it.segments.size == 1 and trial.accuracy(it) >= 0.99
  })

  exact = Recorder { noise: 0s, miss_rate: 0.0 }
  crowd = Trial.new(1, List.filled(count, Event { time: 0s }), exact, exact)
  try_shape("all at one instant", crowd, (_, found) => found?.pairs.size == count)

  too_fast = Trial.new(1, events, plain, Recorder { drift: 0.0101 })
  try_shape("just too much drift", too_fast, (_, found) => found is none)

  // Five frames are dropped in a row, once in each thousand events.
  drops = List.filled_by(count / 200, n => Jump { at: 500 + n / 5 * 1000 + n % 5, by: -17ms })
  dropping = Trial.new(1, events, plain, Recorder { jumps: drops })
  try_shape(
    "dropped frames",
    dropping,
    (trial, found) => found is some(it) and trial.accuracy(it) >= 0.98,
  )

  (start, end) = (events[count / 2].time, events[count * 6 / 10].time)
  hurried = events.map(event => {
    Event { ..event, time: event.time + (event.time.clamp(start, end) - start) * 12 / 1000 }
  })

  spell = Trial { ..too_fast, right: Trial.new(1, hurried, plain, plain).right }
  try_shape("a spell of too much drift", spell, (trial, found) => {
    found is some(it) and it.segments.size == 2 and trial.accuracy(it) >= 0.89
  })

  other = Trial.new(2, random_events(2, count), plain, plain)
  unrelated = Trial { ..Trial.new(1, events, plain, plain), right: other.right }
  try_shape("unrelated", unrelated, (_, found) => found is none)
  try_shape("unrelated, with a range", unrelated, (_, found) => found is none, near_zero)
  try_hints(events, crowd)
}

fn is_settled(trial: Trial, found: Alignment?) -> Bool {
  found is some(it) and not it.is_ambiguous() and trial.accuracy(it) == 1.0
}

fn try_hints(events: [Event], crowd: Trial) {
  complete = Recorder { miss_rate: 0.0 }
  pulses = Trial.new(1, ticks(count), complete, Recorder { ..complete, drift: 0.000001 })
  all = List.filled_by(count, at => KnownPair { left: at, right: at }).reversed()
  try_shape("pulses with a range", pulses, is_settled, near_zero)
  try_shape("pulses with one known pair", pulses, is_settled, none, all[..1])
  try_shape("pulses with every pair known", pulses, is_settled, none, all)

  slips = List.filled_by(count / 100, n => KnownPair { left: n * 100 + 50, right: n * 100 + 51 })
  try_shape("many slips", Trial.new(1, events, complete, complete), (trial, found) => {
    found is some(it) and it.is_ambiguous() and trial.accuracy(it) >= 0.97
  }, none, slips)

  across = List.filled_by(count / 2, at => KnownPair { left: at, right: count / 2 + at })
  try_shape(
    "known pairs across a crowd",
    crowd,
    (_, found) => found?.pairs.size == count / 2,
    none,
    across,
  )
}
