// Timing errors that are nearly as large as the tolerance.

import lineup { Event, align }
import random
import ./trial { bursts, delayed, given, uneven }

test "events that are 9 ms early or late are one segment" {
  left = uneven(100, scale: 5)
  right = List.filled_by(100, at => Event {
    time: left[at].time + if at * at * at % 10007 % 2 == 1 { 100.009s } else { 99.991s },
  })

  found = align(left, right, 10ms)
  expect found.pairs.size == 100 and found.segments.size == 1 and not found.is_ambiguous()
  expect (found.to_right(3600s) - 3700s).abs() <= 10ms
}

test "a jump of 30 ms starts a segment, and doesn't pass for timing errors" {
  left = uneven(100, scale: 5)
  found = align(left, delayed(left[..50], 100s) + delayed(left[50..], 100.03s), 10ms)
  expect found.pairs.size == 100 and found.segments.size == 2 and not found.is_ambiguous()
}

type Errors = scattered | two_valued | one_step | in_blocks | sawtooth | wave

// Each is within 9.5 ms of zero.
fn Errors.drawn(self, seed: Int, count: Size) -> List<Duration> {
  var rng = random.stream(seed, 1)
  (most, length, share) = (rng.between(6000, 9500), rng.between(2, count - 2), rng.float())
  List.filled_by(count, at => {
    micros = match self {
      :scattered => rng.between(-most, most)
      :two_valued => if rng.chance(share) { most } else { -most }
      :one_step => if at < length { most } else { -most }
      :in_blocks => if at / (1 + length / 4) % 2 == 0 { -most } else { most }
      :sawtooth => at % length * 2 * most / length - most
      :wave => (at % length * 4 * most / length - 2 * most).abs() - most
    }

    micros * 1us
  })
}

test "where one line fits every event, there's one segment with every pair" (seed: u16) {
  var rng = random.new(seed)
  (count, per_million) = (rng.between(20, 199), rng.between(-5000, 5000))
  (left, errors) = (bursts(seed, 1, count, 0s), each(Errors.all).drawn(seed, count))
  right = List.filled_by(count, at => Event {
    time: left[at].time + 100s + left[at].time * per_million / 1_000_000 + errors[at],
  })

  known = rng.below(count)
  found = given(left, right, if rng.chance(0.3) { [(known, known)] } else { [] })
  expect found.segments.size == 1 and found.pairs.size == count and not found.is_ambiguous()
}

test "each side of a real jump is one segment, despite errors near the tolerance" {
  (left, errors) = (uneven(200, scale: 5), Errors.two_valued.drawn(each(0..20), 200))
  right = List.filled_by(200, at => Event { time: left[at].time + at / 100 * 7s + errors[at] })
  expect align(left, right, 10ms).segments.map(segment => segment.pair_count) == [100, 100]
}

test "a clip that occurs twice is ambiguous, despite errors near the tolerance" {
  (clip, errors) = (uneven(100, scale: 5), Errors.two_valued.drawn(each(0..20), 100))
  noted = List.filled_by(100, at => Event { time: clip[at].time + errors[at] })
  long = clip + delayed(bursts(1, 1, 500, 0s), 200s) + delayed(clip, 1h)
  expect align(noted, long, 10ms).is_ambiguous()
}

test "one stray time doesn't move the line of a long recording" {
  left = uneven(1000, scale: 5)
  var right = delayed(left, 100s)
  right[400].time += 18ms
  found = align(left, right, 10ms)
  expect found.unmatched_right == [400] and found.to_right(1h) == 1h + 100s
}
