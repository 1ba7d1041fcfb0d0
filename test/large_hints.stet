// Aligns long recordings with ranges and known pairs, and prints what each took.

import lineup { Alignment, Event, KnownPair, OffsetRange, align_with }
import ../tests/trial { Recorder, Trial, random_events, ticks }

const count = 200_000
const near_zero = OffsetRange { least: -300ms, most: 300ms }

data WrongAnswer { shape: Text }

fn try_shape(
  shape: Str,
  trial: Trial,
  offsets: OffsetRange?,
  known_pairs: [KnownPair],
  is_correct: fn(Trial, Alignment?) -> Bool,
) {
  start = Clock.monotonic()
  (left, right) = (trial.left.events[..], trial.right.events[..])
  found: Alignment? = align_with(left, right, 10ms, 0.01, offsets, known_pairs) catch _ { none }
  Console.print("{shape}: {Clock.monotonic() - start}")
  if not is_correct(trial, found) { fail WrongAnswer { shape } }
}

fn is_settled(trial: Trial, found: Alignment?) -> Bool {
  found is some(it) and not it.is_ambiguous() and trial.accuracy(it) == 1.0
}

fn main() {
  complete = Recorder { miss_rate: 0.0 }
  pulses = Trial.new(1, ticks(count), complete, Recorder { ..complete, drift: 0.000001 })
  all = List.filled_by(count, at => KnownPair { left: at, right: at }).reversed()
  try_shape("pulses with a range", pulses, near_zero, [], is_settled)
  try_shape("pulses with one known pair", pulses, none, all[..1], is_settled)
  try_shape("pulses with every pair known", pulses, none, all, is_settled)

  uneven = Trial.new(1, random_events(1, count), complete, complete)
  slips = List.filled_by(count / 100, n => KnownPair { left: n * 100 + 50, right: n * 100 + 51 })
  try_shape("many slips", uneven, none, slips, (trial, found) => {
    found is some(it) and it.is_ambiguous() and trial.accuracy(it) >= 0.97
  })

  other = Trial.new(2, random_events(2, count), complete, complete)
  unrelated = Trial { ..uneven, right: other.right }
  try_shape("unrelated, with a range", unrelated, near_zero, [], (_, found) => found is none)

  exact = Recorder { ..complete, noise: 0s }
  crowd = Trial.new(1, List.filled(count, Event { time: 0s }), exact, exact)
  across = List.filled_by(count / 2, at => KnownPair { left: at, right: count / 2 + at })
  try_shape("across a crowd", crowd, none, across, (_, found) => found?.pairs.size == count / 2)
}
