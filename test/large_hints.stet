// Aligns long recordings with ranges and known pairs, and prints what each took.

import lineup { Alignment, Event, KnownPair, OffsetRange }
import ../tests/shapes { Input, try_shape }
import ../tests/trial { Recorder, Trial, random_events, ticks }

const count = 200_000
const near_zero = OffsetRange { least: -300ms, most: 300ms }

fn is_settled(trial: Trial, found: Alignment?) -> Bool {
  found is some(it) and not it.is_ambiguous() and trial.accuracy(it) == 1.0
}

fn main() {
  complete = Recorder { miss_rate: 0.0 }
  pulses = Trial.new(1, ticks(count), complete, Recorder { ..complete, drift: 0.000001 })
  all = List.filled_by(count, at => KnownPair { left: at, right: at }).reversed()
  try_shape("pulses with a range", Input.of(pulses, near_zero), found => {
    is_settled(pulses, found)
  })

  try_shape("pulses with one known pair", Input.of(pulses, none, all[..1]), found => {
    is_settled(pulses, found)
  })

  try_shape("pulses with every pair known", Input.of(pulses, none, all), found => {
    is_settled(pulses, found)
  })

  uneven = Trial.new(1, random_events(1, count), complete, complete)
  slips = List.filled_by(count / 100, n => KnownPair { left: n * 100 + 50, right: n * 100 + 51 })
  try_shape("many slips", Input.of(uneven, none, slips), found => {
    found is some(it) and it.is_ambiguous() and uneven.accuracy(it) >= 0.97
  })

  other = Trial.new(2, random_events(2, count), complete, complete)
  unrelated = Trial { ..uneven, right: other.right }
  try_shape("unrelated, with a range", Input.of(unrelated, near_zero), found => found is none)

  exact = Recorder { ..complete, noise: 0s }
  crowd = Trial.new(1, List.filled(count, Event { time: 0s }), exact, exact)
  across = List.filled_by(count / 2, at => KnownPair { left: at, right: count / 2 + at })
  try_shape("across a crowd", Input.of(crowd, none, across), found => {
    found?.pairs.size == count / 2
  })
}
