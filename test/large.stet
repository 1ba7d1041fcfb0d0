// Aligns long recordings of the shapes that are hardest on the search, and prints what each took.

import lineup { Event }
import ../tests/shapes { Input, try_shape }
import ../tests/trial { Jump, Recorder, Trial, bursts, random_events, ticks }

const count = 200_000

fn main() {
  events = random_events(1, count)
  plain = Recorder {}
  for segments in [1, 1000] {
    jumps = List.filled_by(segments - 1, n => Jump {
      at: (n + 1) * count / segments,
      by: 9s - n % 7 * 2s,
    })

    right = Recorder { offset: 1h, drift: 0.0001, jumps }
    trial = Trial.new(1, events, plain, right)
    try_shape(segments.with_noun("segment", "segments"), Input.of(trial), found => {
      found is some(it) and it.segments.size == segments and trial.accuracy(it) >= 0.99
    })
  }

  even = Trial.new(1, ticks(count), plain, plain)
  try_shape("evenly spaced", Input.of(even), found => found is some(it) and it.is_ambiguous())

  hourly = Trial.new(1, bursts(1, count / 4, 4, 1h), plain, Recorder { drift: -0.001 })
  try_shape("bursts between silences", Input.of(hourly), found => {
    found is some(it) and it.segments.size == 1 and hourly.accuracy(it) >= 0.99
  })

  exact = Recorder { noise: 0s, miss_rate: 0.0 }
  crowd = Trial.new(1, List.filled(count, Event { time: 0s }), exact, exact)
  try_shape("all at one instant", Input.of(crowd), found => found?.pairs.size == count)

  too_fast = Trial.new(1, events, plain, Recorder { drift: 0.0101 })
  try_shape("just too much drift", Input.of(too_fast), found => found is none)

  // Five frames are dropped in a row, once in each thousand events.
  drops = List.filled_by(count / 200, n => Jump { at: 500 + n / 5 * 1000 + n % 5, by: -17ms })
  dropping = Trial.new(1, events, plain, Recorder { jumps: drops })
  try_shape("dropped frames", Input.of(dropping), found => {
    found is some(it) and dropping.accuracy(it) >= 0.98
  })

  (start, end) = (events[count / 2].time, events[count * 6 / 10].time)
  hurried = events.map(event => {
    Event { ..event, time: event.time + (event.time.clamp(start, end) - start) * 12 / 1000 }
  })

  spell = Trial { ..too_fast, right: Trial.new(1, hurried, plain, plain).right }
  try_shape("a spell of too much drift", Input.of(spell), found => {
    found is some(it) and it.segments.size == 2 and spell.accuracy(it) >= 0.89
  })

  other = Trial.new(2, random_events(2, count), plain, plain)
  unrelated = Trial { ..Trial.new(1, events, plain, plain), right: other.right }
  try_shape("unrelated", Input.of(unrelated), found => found is none)
}
