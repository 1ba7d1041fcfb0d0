// Jumps of whole pulses, which only other events show.

import lineup { Event }
import random
import ./trial { Jump, Recorder, Trial, delayed, given, in_order, jumping, of_kind, ticks, uneven }

fn pulses_and_claps() -> List<Event> {
  in_order(of_kind(ticks(3600), "pulse") + of_kind(delayed(uneven(500, 35), 0.502s), "clap"))
}

test "claps show a jump of one pulse" {
  left = pulses_and_claps()
  found = given(left, jumping(left, 1800s, 1s), [(0, 0)])
  expect found.segments.map(segment => segment.offset()) == [100s, 101s]
  expect found.pairs.count(pair => left[pair.left].kind == "clap" and pair.left == pair.right)
    == 500
  expect found.to_right(1000s) == 1100s and found.to_right(3000s) == 3101s
}

test "with no jump, a known pair settles pulses and claps" {
  left = pulses_and_claps()
  found = given(left, delayed(left, 100s), [(0, 0)])
  expect found.pairs.size == 4100 and found.segments.size == 1 and not found.is_ambiguous()
}

test "adding pulses doesn't hide a jump that the other events show" (seed: u16) {
  var rng = random.new(seed)
  claps = List.filled_by(40, at => Event {
    time: (at * 10 + rng.below(8)) * 1s + rng.between(100, 900) * 1ms,
    kind: if seed % 2 == 0 { "clap" } else { "" },
  })

  events = in_order(ticks(400) + claps)
  (at, by) = (rng.between(100, 200), [1s, -1s, 3s, -20s][rng.below(4)])
  jumps =
    [Jump { at, by }, Jump { at: at + 120, by: -by }].first_items(rng.between(1, 2)).map(it => it)
  plain = Recorder { miss_rate: 0.0, noise: 2ms }
  trial = Trial.new(seed, events, plain, Recorder { ..plain, jumps, drift: 0.0001 })
  found = trial.align_knowing(if rng.chance(0.7) { [0] } else { [] })
  expect found.segments.size == 1 + jumps.size
  expect found.pairs.count(pair => claps.has(events[pair.left]) and pair.left == pair.right) == 40
}

test "where many are missed, the jump is at least marked" {
  seed = each(0..20)
  events = in_order(ticks(600) + of_kind(delayed(uneven(30, 100), 0.502s), "clap"))
  right = Recorder { miss_rate: 0.1, jumps: [Jump { at: 300, by: 1s }] }
  expect Trial.new(seed, events, Recorder { miss_rate: 0.1 }, right)
    .align_knowing([0])
    .is_ambiguous()
}

test "a slower pulse shows a jump of a faster one" {
  minutes = List.filled_by(20, at => Event { time: at * 1m + 0.5s, kind: "minute" })
  left = in_order(ticks(1200) + minutes)
  found = given(left, jumping(left, 600s, 1s), [(0, 0)])
  expect found.to_right(500s) == 600s and found.to_right(700s) == 801s
}

test "claps that one recorder always notes late aren't a jump" {
  claps = of_kind(delayed(uneven(50, 35), 0.502s), "clap")
  (left, right) = (in_order(ticks(400) + claps), in_order(ticks(400) + delayed(claps, 50ms)))
  found = given(left, right, [(0, 0)])
  expect found.pairs.size == 400 and found.segments.size == 1 and not found.is_ambiguous()
}
