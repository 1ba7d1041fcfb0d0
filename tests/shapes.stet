// What the scripts in test/ share.

import lineup { Alignment, Event, KnownPair, OffsetRange, align, align_with }
import ./trial { Trial }

pub data Input {
  left: [Event],
  right: [Event],
  offsets: OffsetRange? = none,
  known_pairs: [KnownPair] = [],
}

pub data WrongAnswer { shape: Text }

pub fn Input.of(
  trial: Trial,
  offsets: OffsetRange? = none,
  known_pairs: [KnownPair] = [],
) -> Input {
  Input { left: trial.left.events, right: trial.right.events, offsets, known_pairs }
}

// Lines up one shape of recording, and prints what that took. A refusal is judged as none.
pub fn try_shape(shape: Str, input: Input, is_correct: fn(Alignment?) -> Bool) {
  start = Clock.monotonic()
  found: Alignment? = input.line_up() catch _ { none }
  Console.print("{shape}: {Clock.monotonic() - start}")
  if not is_correct(found) { fail WrongAnswer { shape } }
}

fn Input.line_up(self) -> Alignment {
  if @offsets is none and @known_pairs.is_empty() { return align(@left, @right, 10ms) }
  align_with(@left, @right, 10ms, offsets: @offsets, known_pairs: @known_pairs)
}
