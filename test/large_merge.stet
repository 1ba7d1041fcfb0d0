// Merges two long recordings with many set-backs, and prints what that took.

import ../tests/trial { Jump, Recorder, Trial, random_events }

const count = 200_000

type WrongAnswer = events_lost | slower_than_aligning

fn main() {
  jumps = List.filled_by(count / 1000 - 1, n => Jump { at: (n + 1) * 1000, by: -1m - n % 7 * 1s })
  trial = Trial.new(1, random_events(1, count), Recorder { jumps }, Recorder { offset: 1h })
  (left, right) = (trial.left.events[..], trial.right.events[..])

  start = Clock.monotonic()
  found = trial.align()
  aligned = Clock.monotonic()
  entries = found.merged(left, right)
  took = Clock.monotonic() - aligned

  in_doubt = entries.count(entry => entry.left.time() is none or entry.right.time() is none)
  Console.print("{entries.size} entries, {in_doubt} in doubt: {took}")
  if entries.size != left.size + right.size - found.pairs.size { fail WrongAnswer.events_lost }
  if took > aligned - start { fail WrongAnswer.slower_than_aligning }
}
