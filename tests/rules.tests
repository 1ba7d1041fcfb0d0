// The rules in NOTES.md, as a caller sees them, on input of any shape.

import lineup {
  Alignment, Event, KnownPair, MaxDrift, NoMatch, OffsetRange, Span, Tolerance, align, align_with,
}
import random
import ./slow { held_spans }
import ./trial { Jump, Recorder, Trial, at_times, random_events }

type Small = Int where 0 <= it <= 40

// Recordings needn't match, but nothing may panic, and any alignment has to keep the rules.
fn expect_rules(left: [Event], right: [Event], tolerance: Tolerance, max_drift: MaxDrift = 0.01) {
  found = align(left, right, tolerance, max_drift) catch _ { return }
  expect_rules_of(found, left, right, tolerance, max_drift)
}

// Draws a range, known pairs or both, which are valid but needn't be true.
fn expect_rules_with_hints(
  seed: Int,
  left: [Event],
  right: [Event],
  tolerance: Tolerance,
  max_drift: MaxDrift = 0.01,
) {
  if left.is_empty() or right.is_empty() { return }

  var rng = random.stream(seed, 9)
  drawn = List.filled_by(2 + rng.below(8), _ => {
    at = rng.below(left.size)
    near = (at + rng.between(-2, 2)).clamp(0, right.size - 1)
    KnownPair { left: at, right: if rng.chance(0.7) { near } else { rng.below(right.size) } }
  })

  ends = drawn[..2].map(pair => right[pair.right].time - left[pair.left].time).sorted()
  offsets: OffsetRange? = if rng.chance(0.5) {
    OffsetRange { least: ends[0], most: ends[1] }
  } else {
    none
  }

  var known = List<KnownPair>()
  for pair in drawn[2..] {
    if left[pair.left].kind == right[pair.right].kind
        and is_in_range(left[pair.left], right[pair.right], offsets, tolerance)
        and known.all(
          other => (other.left - pair.left).sign() == (other.right - pair.right).sign()
        ) {
      known.push(pair)
    }
  }

  found = align_with(left, right, tolerance, max_drift, offsets, known) catch NoMatch(_) {
    // No drift is too much at the widest limit.
    expect known.is_empty()
      or align_with(left, right, tolerance, 0.5, offsets, known).pairs.size > 0
    return
  }

  expect_rules_of(found, left, right, tolerance, max_drift)
  expect known.all(it => found.pairs.any(pair => pair.left == it.left and pair.right == it.right))
  expect found.pairs.all(
    pair => is_in_range(left[pair.left], right[pair.right], offsets, tolerance)
  )
  if offsets is some(range) {
    expect found.rivals.all(it => range.least - tolerance <= it.offset <= range.most + tolerance)
  }
}

fn is_in_range(left: Event, right: Event, offsets: OffsetRange?, tolerance: Tolerance) -> Bool {
  range = offsets else return true
  offset = right.time.micros() - left.time.micros()
  (offset - offset.clamp(range.least.micros(), range.most.micros())).abs() <= tolerance.micros()
}

fn expect_rules_of(
  found: Alignment,
  left: [Event],
  right: [Event],
  tolerance: Tolerance,
  max_drift: MaxDrift,
) {
  for at, pair in found.pairs {
    if found.pairs.get(at + 1) is some(next) {
      expect pair.left < next.left and pair.right < next.right and pair.segment <= next.segment
    }

    (on_left, on_right) = (left[pair.left], right[pair.right])
    segment = found.segments[pair.segment]
    expect on_left.kind == on_right.kind
    expect (segment.to_right(on_left.time) - on_right.time).abs() <= tolerance
    expect (segment.to_left(on_right.time) - on_left.time).abs() <= tolerance
    if in_doubt(found, on_left.time, tolerance, is_left: true).is_empty() {
      expect (found.to_right(on_left.time) - on_right.time).abs() <= tolerance
    }

    if in_doubt(found, on_right.time, tolerance, is_left: false).is_empty() {
      expect (found.to_left(on_right.time) - on_left.time).abs() <= tolerance
    }
  }

  expect_failures_where_in_doubt(found, tolerance)
  for at, segment in found.segments {
    pairs = found.pairs.filter(pair => pair.segment == at)
    expect segment.pair_count == pairs.size
    expect is_span_of(segment.left, pairs.map(pair => left[pair.left].time))
    expect is_span_of(segment.right, pairs.map(pair => right[pair.right].time))
    for neighbor in [at - 1, at + 1].filter_map(position => found.segments.get(position)) {
      // Rule 7: there's no call for a segment whose pairs would all fit the line next to it.
      expect pairs.any(pair => {
        (on_left, on_right) = (left[pair.left].time, right[pair.right].time)
        (neighbor.to_right(on_left).micros() - on_right.micros()).abs() > tolerance.micros()
          or (neighbor.to_left(on_right).micros() - on_left.micros()).abs() > tolerance.micros()
      })
    }

    expect segment.drift().abs() <= max_drift + 1e-15
    expect segment.drift() == 0.0 or calls_for_drift(found, at, left, right)
  }

  expect is_each_once(found.pairs.map(pair => pair.left) + found.unmatched_left, left.size)
  expect is_each_once(found.pairs.map(pair => pair.right) + found.unmatched_right, right.size)
  expect found.merged(left, right) == slow.merged(found, left, right)
}

// Tries the first and last times that each segment may hold, and those just beyond them.
fn expect_failures_where_in_doubt(found: Alignment, tolerance: Tolerance) {
  for is_left in [true, false] {
    for span in held_spans(spans_of(found, is_left), spans_of(found, not is_left)) {
      for time in [span.first - 1us, span.first, span.last, span.last + 1us] {
        expect named_by_failure(found, time, is_left) == in_doubt(found, time, tolerance, is_left)
      }
    }
  }
}

fn named_by_failure(found: Alignment, time: Duration, is_left: Bool) -> List<Size> {
  _ = (if is_left { found.to_right(time) } else { found.to_left(time) }) catch failure {
    return failure.segments
  }

  []
}

// The segments that converting a time should fail with, or none if it should succeed.
fn in_doubt(found: Alignment, time: Duration, tolerance: Tolerance, is_left: Bool) -> List<Size> {
  spans = spans_of(found, is_left)
  held = held_spans(spans, spans_of(found, not is_left))
  all: List<Size> = List.filled_by(spans.size, at => at)
  gaps = spans.map(span => (time.micros() - time.clamp(span.first, span.last).micros()).abs())
  nearest = all.first_where(at => gaps.all(gap => gaps[at] <= gap))
  holders = all.filter(at => held[at].covers(time) or nearest == at)
  answers = holders.map(at => {
    if is_left { found.segments[at].to_right(time) } else { found.segments[at].to_left(time) }
  })

  if answers.any(one => answers.any(other => one.micros() - other.micros() > tolerance.micros())) {
    return holders
  }

  covering = all.filter(at => spans[at].covers(time))
  if covering.size > 1 { covering } else { [] }
}

fn spans_of(found: Alignment, is_left: Bool) -> List<Span> {
  found.segments.map(segment => if is_left { segment.left } else { segment.right })
}

// Whether a segment's drift moves its pairs by more than noise could, or else its mean offset would
// lose one of them, or would leave no call for a neighbor.
fn calls_for_drift(found: Alignment, at: Size, left: [Event], right: [Event]) -> Bool {
  segments = found.pairs.chunks_by(pair => pair.segment)
  limit = found.tolerance.micros()
  distances = from_mean(segments[at].map(pair => left[pair.left].time.micros()))
  squares = distances.sum(distance => (found.segments[at].drift() * distance).powi(2))
  if squares > F64(limit).powi(2) { return true }

  offsets = segments.map(pairs => {
    pairs.map(pair => right[pair.right].time.micros() - left[pair.left].time.micros())
  })

  count = offsets[at].size
  mean = (2 * offsets[at].sum(offset => i128(offset)) + count).floor_div(2 * count)
  fits = offsets.map(own => own.all(offset => (offset - mean).abs() <= limit))
  not fits[at] or fits.get(at - 1) == true or fits.get(at + 1) == true
}

fn from_mean(numbers: [Int]) -> List<F64> {
  total = numbers.sum(number => i128(number))
  numbers.map(number => F64(i128(number) * numbers.size - total) / F64(numbers.size))
}

// A span that was too wide would keep every proof, and make conversions fail for no reason.
fn is_span_of(span: Span, times: [Duration]) -> Bool {
  times.min() == span.first and times.max() == span.last
}

fn is_each_once(positions: [Size], size: Size) -> Bool {
  all: List<Size> = List.filled_by(size, position => position)
  positions.sorted() == all
}

test "the rules hold for any events" (
  left: List<Event>,
  right: List<Event>,
  tolerance: Tolerance,
  max_drift: MaxDrift,
  seed: u16,
) {
  expect_rules(left, right, tolerance, max_drift)
  expect_rules_with_hints(seed, left, right, tolerance, max_drift)
}

test "the rules hold for crowded, tied and unsorted times" (
  left: List<(Small, Bool)>,
  right: List<(Small, Bool)>,
  tolerance: Small,
  seed: u16,
) {
  lists = [left, right].map(drawn => drawn.map(((time, kind)) => Event {
    time: time * 4us,
    kind: "{kind}",
  }))

  expect_rules(lists[0], lists[1], tolerance * 1us)
  expect_rules_with_hints(seed, lists[0], lists[1], tolerance * 1us)
}

test "the rules hold wherever a clock jumps" (seed: u16, jumps: List<(Small, i16)>) {
  right = Recorder { jumps: jumps.map(((at, by)) => Jump { at: at * 3, by: by * 1ms }) }
  trial = Trial.new(seed, random_events(seed, 120, 2), Recorder {}, right)
  expect_rules(trial.left.events, trial.right.events, 10ms)
  expect_rules_with_hints(seed, trial.left.events, trial.right.events, 10ms)
}

test "the rules hold for times at the ends of a Duration's range" {
  longest = (1 << 60) * 1us
  times = [-longest, 1us - longest, 0s, 1us, longest - 1us, longest]
  var rng = random.new(1)
  for seed in 0..300 {
    left = List.filled_by(1 + rng.below(8), _ => Event { time: times[rng.below(6)] })
    right = List.filled_by(1 + rng.below(8), _ => Event { time: times[rng.below(6)] })
    tolerance = times[2 + rng.below(4)]
    expect_rules(left, right, tolerance, 0.5)
    expect_rules_with_hints(seed, left, right, tolerance, 0.5)
  }
}

test "the rules hold for a mean offset that a float can't hold exactly" {
  left = at_times([-979_983_278_915_751_761 * 1us, (1 << 60) * 1us])
  right = at_times([-172_938_225_690_959_314 * 1us, 0s])
  expect_rules(left, right, 979_983_278_915_819_712 * 1us, 0.1)
}

test "a delayed copy is paired event for event" (
  gaps: List<(u16, Bool)>,
  delay: i32,
  tolerance: Small,
) {
  var left: List<Event> = [Event { time: 0s }], time = 0s
  for (gap, kind) in gaps {
    time += gap * 1ms
    left.push(Event { time, kind: "{kind}" })
  }

  found = align(
    left,
    left.map(event => Event { ..event, time: event.time + delay * 1ms }),
    tolerance * 1ms,
  )
  expect found.pairs.size == left.size and found.segments.size == 1
  expect found.to_right(time) == time + delay * 1ms
}
