// Known pairs only remove the doubt that they settle (rule 12), and a slip is marked (rule 13).

import lineup { Alignment, Event, OffsetRange, align_with }
import random
import ./trial {
  Jump, Recorder, Trial, at_times, delayed, given, in_order, jumping, known, of_kind, random_events,
  ticks, uneven,
}

test "a known pair settles pulses" {
  expect not given(ticks(100), delayed(ticks(100), 103s), [(each(3, 90, 99), 0)]).is_ambiguous()
}

test "a known pair settles an hour of noisy pulses, with drift and misses" {
  seed = each(0..5)
  left = Recorder { pauses: [(0, 7 * seed), (3590, 3600)] }
  right = Recorder { offset: 100s, drift: 0.0005, pauses: [(0, 11)] }
  trial = Trial.new(seed, ticks(3600), left, right)
  found = trial.align_knowing([seed * 890])
  expect trial.accuracy(found) == 1.0 and found.segments.size == 1 and not found.is_ambiguous()
}

test "a known pair settles nothing beyond a jump, unless there's another or a range" {
  right = jumping(ticks(100), 50s, 0.4s)
  expect given(ticks(100), right, [each((0, 0), (99, 99))]).is_ambiguous()
  expect not given(ticks(100), right, [(99, 99), (0, 0)]).is_ambiguous()

  offsets = OffsetRange { least: 99.9s, most: 100.5s }
  found = align_with(ticks(100), right, 10ms, offsets: offsets, known_pairs: known([(0, 0)]))
  expect found.pairs.size == 100 and not found.is_ambiguous()
  expect found.segments.map(segment => segment.offset()) == [100s, 100.4s]
}

test "a jump of whole pulses that's too large to be a pause stays in doubt" {
  found = given(ticks(100), jumping(ticks(100), 50s, each(1h, -1h)), [(0, 0)])
  expect found.pairs.size == 100 and found.is_ambiguous()
}

test "a known pair doesn't settle a set-back of whole pulses, though one line fits both sides" {
  (right, end) = (jumping(ticks(100), 50s, each(-2s, -10s, -30s)), each(0, 99))
  expect given(ticks(100), right, [(end, end)]).is_ambiguous()
  expect given(right, ticks(100), [(end, end)]).is_ambiguous()
}

test "a known pair doesn't settle a set-back among pulses of two kinds" {
  lamp = in_order(of_kind(ticks(100), "on") + of_kind(delayed(ticks(100), 0.2s), "off"))
  expect given(lamp, jumping(lamp, 50s, -5s), [(0, 0)]).is_ambiguous()

  steady = given(lamp, delayed(lamp, 100s), [(0, 0)])
  expect steady.pairs.size == 200 and steady.segments.size == 1 and not steady.is_ambiguous()
}

test "a known pair doesn't settle a set-back that has an event of another kind in between" {
  left = of_kind(ticks(100), "on")
  var right = jumping(left, 50s, -5s)
  right.insert(50, Event { time: 144.5s, kind: "set" })
  expect given(left, right, [(0, 0)]).is_ambiguous()
}

test "no known pair settles the pulses beyond a set-back, whatever else was recorded" (seed: u16) {
  var rng = random.new(seed)
  trains = List.filled_by(rng.between(1, 3), kind => {
    of_kind(delayed(ticks(100), rng.below(10) * 100ms), "{kind}")
  })

  steady = in_order(trains.flat_map(train => train))
  (at, by, last) = (rng.between(20_000, 40_000) * 1ms, rng.between(2, 6) * 1s, steady.size - 1)
  var other = jumping(steady, at, -by)

  // A clock that's put right again fits a known pair at each end.
  (ends, is_put_right) = each(([0, 0], false), ([last, last], false), ([0, last], true))
  if is_put_right {
    for position in last * 3 / 4..=last { other[position].time += by }
  }

  // The other list has no notes, and each has the time of the event before it or after it.
  noted = other.flat_map(event => {
    note = Event { time: event.time, kind: "note at {event.time} by {rng.below(1000)}" }
    [note, event, note]
  })

  expect given(steady, noted, ends.map(end => (end, 3 * end + 1))).is_ambiguous()
  expect given(noted, steady, ends.map(end => (3 * end + 1, end))).is_ambiguous()
}

test "uneven events don't settle the pulses beyond a set-back, even after a stray time" {
  left = uneven(300, 5) + delayed(ticks(100), 400s)
  var right = jumping(left, 450s, -5s)
  right[20].time -= each(0s, 3s)
  expect given(left, right, [(0, 0)]).is_ambiguous() and given(left, right, []).is_ambiguous()
}

test "times that go back by just the tolerance aren't a set-back, but a microsecond more is" {
  var right = delayed(ticks(49), 100s) + at_times([149.005s, 148.995s]) + delayed(ticks(49), 150s)
  found = given(ticks(100), right, [(0, 0)])
  expect found.pairs.size == 99 and found.segments.size == 1 and not found.is_ambiguous()

  right[50].time = 148.994999s
  expect given(ticks(100), right, [(0, 0)]).is_ambiguous()
}

test "if both clocks are set back together, a known pair on each side settles the pulses" {
  left = jumping(ticks(100), 50s, -5.5s)
  expect not given(left, delayed(left, 1m), [(0, 0), (99, 99)]).is_ambiguous()
}

test "a known pair doesn't settle a jump that's possible but not evident" {
  left = at_times([0s, 3s, 10s, 12s, 21s, 26s, 39s, 50s])
  right = left[..5] + delayed(left[5..], 1m)
  expect given(left, right, [(1, 1)]).rivals is [rival] and rival.offset == 1m
  expect not given(left, right, [(6, 6)]).is_ambiguous()
}

test "a clip that occurs twice is settled by a known pair in it, but not by one beyond a jump" {
  (intro, clip) = (random_events(1, 200), delayed(random_events(2, 200), 5m))
  right = intro + delayed(clip, 1h) + delayed(clip, 2h)
  expect given(intro + clip, right, [(0, 0)]).is_ambiguous()

  found = given(intro + clip, right, [(210, 410)])
  expect found.pairs.size == 400 and found.segments[1].offset() == 2h and not found.is_ambiguous()
}

test "pulses beyond a silence stay in doubt if another drift fits them and the known pair" {
  count = each(6, 30, 200)
  events = ticks(count) + delayed(ticks(count), 24h)
  last = (2 * count - 1, 2 * count - 1)
  expect given(events, events, [each((0, 0), last)]).is_ambiguous()
  expect not given(events, events, [(0, 0), last]).is_ambiguous()
}

test "a known pair settles pulses beyond a silence if one train is long enough to show the drift" {
  (before, after) = each((200, 6), (6, 200))
  events = ticks(before) + delayed(ticks(after), 20m)
  expect not given(events, events, [(0, 0)]).is_ambiguous()
}

test "a jump of whole pulses could be anywhere between two known pairs" {
  second = each((90, 93), (93, 90), (96, 99))
  found = given(ticks(100), delayed(ticks(100), 100s), [(0, 0), second])
  expect found.rivals is [rival] and found.segments.any(it => it.offset() == rival.offset)
}

test "a jump's place is only a guess if four paired events lie between the known pairs" {
  between = each(0..6)
  found = given(ticks(100), delayed(ticks(100), 100s), [(49 - between, 49 - between), (50, 53)])
  expect found.pairs.size == 97 and found.is_ambiguous() == (between >= 4)
}

test "a few pulses beside a jump make its place a guess, however long the segments are" {
  count = each(0, 8)
  before = uneven(100, 5) + delayed(ticks(count), 200s)
  after = delayed(uneven(100, 7), 300s)
  found = given(before + after, before + delayed(after, 1s), [(5, 5), (190, 190)])
  expect found.segments.size == 2 and found.is_ambiguous() == (count == 8)
}

test "a slip is marked, with the overruled offset as a rival" {
  (left, right) = (uneven(1000, 5), delayed(uneven(1000, 5), 100s))
  confirmed = given(left, right, [(500, 500)])
  expect confirmed.pairs.size == 1000 and confirmed.segments.size == 1
  expect not confirmed.is_ambiguous()

  slip = each((500, 501), (501, 500), (0, 999), (999, 0))
  expect given(left, right, [slip]).rivals is [rival] and rival.offset == 100s
}

test "a known pair that takes another's event is only a slip beyond twice the tolerance" {
  (left, late) = (uneven(50, 5), each(5ms, 20ms, 20ms + 1us))
  var right = delayed(left, 100s)
  right.insert(21, Event { time: right[20].time + late })
  found = given(left, right, [(20, 21)])
  expect found.unmatched_right == [20] and found.is_ambiguous() == (late > 20ms)
}

test "a slip is judged against what the range alone would give" {
  var right = delayed(ticks(100), 100s)
  right.push(Event { time: 199.2s })
  offsets = OffsetRange { least: 99.7s, most: 100.3s }
  slip = known([(0, 0), (99, 100)])
  found = align_with(ticks(100), right, 10ms, offsets: offsets, known_pairs: slip)
  expect found.rivals is [rival] and rival.offset == 100s
}

test "known pairs that an unmarked result already has change nothing" {
  seed = each(0..5)
  right = Recorder { drift: 0.001, jumps: [Jump { at: 70, by: -9s }] }
  trial = Trial.new(seed, random_events(seed, 150, 2), Recorder {}, right)
  (found, unaided) = (trial.align_knowing([9, 60, 140]), trial.align())
  expect found.pairs == unaided.pairs and not found.is_ambiguous()
  expect found.to_right(1h) == unaided.to_right(1h)
}
