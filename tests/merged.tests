// The merged list. rules.tests also compares it with a plain model, on input of any shape.

import lineup { Alignment, Entry, Event, OffsetRange, Reading, WrongLengths, align, align_with }
import random
import ./trial {
  Jump, Recorder, Trial, at_times, bursts, delayed, eight, given, in_order, random_events,
  seven_after_set_back, ticks,
}

fn merged(left: [Event], right: [Event]) -> List<Entry> {
  align(left, right, 10ms).merged(left, right)
}

// Each entry as left seconds / right seconds, with a time that was worked out in brackets.
fn written(entries: [Entry]) -> Text {
  entries.map(entry => "{text_of(entry.left)}/{text_of(entry.right)}").join(" ")
}

fn text_of(reading: Reading) -> Text {
  match reading {
    :recorded(_, time) => "{time.float_seconds()}"
    :worked_out(time) => "[{time.float_seconds()}]"
    :in_doubt(earlier, later) => "[{earlier.float_seconds()} or {later.float_seconds()}]"
  }
}

fn eight_and(extra: [Event], delay: Duration = 0s) -> List<Event> {
  in_order(delayed(eight(), delay) + extra)
}

fn eight_without(time: Duration) -> List<Event> { eight().filter(event => event.time != time) }

test "there's an entry for each pair and each unmatched event, which says who saw it" {
  entries = merged(at_times([1s, 4s, 9s, 11s, 20s]), at_times([61s, 69s, 71s, 75s, 80s]))
  expect written(entries) == "1/61 4/[64] 9/69 11/71 [15]/75 20/80"
  expect entries.map(entry => entry.left.position()) == [0, 1, 2, 3, none, 4]
  expect entries.map(entry => entry.right.position()) == [0, none, 1, 2, 3, 4]
  expect entries[1].left.time() == 4s and entries[1].right.time() == 64s
}

test "unmatched events take turns by the left clock, between pairs and at the ends" {
  left = eight_and(at_times([-5s, 15s, 20s]))
  right = eight_and(at_times([92s, 117s, 190s]), 100s)
  expect written(merged(left, right))
    == "[-8]/92 -5/[95] 0/100 7/107 11/111 15/[115] [17]/117 20/[120] 24/124 "
      + "30/130 45/145 53/153 70/170 [90]/190"
}

test "on a tie the left event goes first in the merged list" {
  left = eight_and([Event { time: 15s, kind: "flash" }])
  entries = merged(left, eight_and([Event { time: 115s, kind: "beep" }], 100s))
  expect entries.size == 10 and written(entries[3..5]) == "15/[115] [15]/115"
  expect entries[3].kind == "flash" and entries[4].kind == "beep"
}

test "a pair has both of its own times" {
  var right = delayed(eight(), 100s)
  right[3].time += 4ms
  entries = merged(eight(), right)
  expect entries.size == 8
  expect entries[3] == Entry { kind: "", left: :recorded(3, 24s), right: :recorded(3, 124.004s) }
}

test "a missed time is worked out with the drift" {
  left = eight_without(53s)
  right = eight_without(30s).map(event => Event { time: 100s + event.time * 1005 / 1000 })
  entries = merged(left, right)
  expect entries.size == 8
  expect entries[4].left == :recorded(4, 30s) and entries[6].right == :recorded(5, 153.265s)
  expect entries[4].right is :worked_out(on_right) and (on_right - 130.15s).abs() <= 1ms
  expect entries[6].left is :worked_out(on_left) and (on_left - 53s).abs() <= 1ms
}

test "a time that a clock showed twice is worked out by the event's place in its list" {
  left = eight() + at_times([20s, 29s, 32s, 40s, 46s, 51s, 67s, 72s])
  right =
    delayed(eight_without(30s), 100s) + at_times([180s, 189s, 192s, 206s, 211s, 220s, 227s, 232s])
  found = align(left, right, 10ms)
  expect written(found.merged(left, right))
    == "0/100 7/107 11/111 24/124 30/[130] 45/145 53/153 70/170 "
      + "20/180 29/189 32/192 40/[200] 46/206 51/211 [60]/220 67/227 72/232"
  expect found.to_right(each(30s, 40s)) fails lineup.RepeatedTime { segments: [0, 1], .. }
}

test "pulses are merged as a known pair or a range settles them" {
  (left, right) = (ticks(100), delayed(ticks(100), 103s))
  by_range = align_with(left, right, 10ms, offsets: OffsetRange { least: 99.7s, most: 100.3s })
  entries = given(left, right, [(3, 0)]).merged(left, right)
  expect entries.size == 103
  expect written([entries[0], entries[3], entries[102]]) == "0/[100] 3/103 [102]/202"
  expect by_range.merged(left, right) == entries
}

test "an ambiguous result is merged by the pairs that it has" {
  (left, right) = (ticks(100), delayed(ticks(100), 103s))
  found = align(left, right, 10ms)
  entries = found.merged(left, right)
  expect found.is_ambiguous() and entries.size == 100 and written(entries[..1]) == "0/103"
}

test "lists of another length are refused" {
  found = align(ticks(5), ticks(6), 10ms)
  (left, right) = each((4, 6), (6, 6), (5, 5), (5, 7), (6, 5), (0, 0))
  expect found.merged(ticks(left), ticks(right)) fails WrongLengths { expected: (5, 6), .. }
}

test "a refusal to merge gives all four lengths" {
  found = align(ticks(5), ticks(6), 10ms)
  expect found.merged(ticks(3), ticks(4)) fails WrongLengths { expected: (5, 6), given: (3, 4) }
  expect WrongLengths { expected: (5, 6), given: (3, 4) }.text()
    == "the lists have 3 and 4 events, but those that were lined up had 5 and 6"
}

// The left clock is set back by a minute, somewhere between the pairs 70/170 and 20/180.
fn around_set_back(on_left: [Duration], on_right: [Duration]) -> (List<Event>, List<Event>) {
  (before, after) = (eight(), seven_after_set_back())
  right = delayed(before, 100s) + at_times(on_right) + delayed(after, 160s)
  (before + at_times(on_left) + after, right)
}

test "the ends go by the first and last segments, whatever their times" {
  (paired, right) = around_set_back([], [])
  left = at_times([71s]) + paired + at_times([5s])
  entries = merged(left, right)
  expect entries.size == 17 and written([entries[0], entries[16]]) == "71/[171] 5/[165]"
}

test "an event between two segments gets both of their answers, and no time" {
  (left, right) = around_set_back([73s], [175s])
  entries = merged(left, right)
  expect written(entries[7..11]) == "70/170 73/[173 or 233] [75 or 15]/175 20/180"
  expect entries[8].right.time() is none and entries[8].right.position() is none
}

test "a right event that's in doubt only goes first if it's earlier by both answers" {
  (left, right) = around_set_back([73s, 18s], [171s, 175s])
  expect written(merged(left, right)[8..12])
    == "[71 or 11]/171 73/[173 or 233] 18/[118 or 178] [75 or 15]/175"
  (set_back, steady) = around_set_back([18s], [175s, 179s])
  expect written(merged(steady, set_back)[8..11]) == "175/[75 or 15] [118 or 178]/18 179/[79 or 19]"
}

// An event that's in doubt has to have its true time as one of its answers.
fn is_true_to(reading: Reading, truth: Duration) -> Bool {
  match reading {
    :recorded(_, time) => time == truth
    :worked_out(time) => (time - truth).abs() <= 10ms
    :in_doubt(earlier, later) => min((earlier - truth).abs(), (later - truth).abs()) <= 10ms
  }
}

test "no entry among true pairs has a wrong time, wherever a clock jumped" (seed: u16) {
  var rng = random.new(seed)
  events = bursts(seed, 1, 200, 0s)
  jumps = List.filled_by(rng.between(1, 3), n => Jump {
    at: 50 * n + rng.between(40, 60),
    by: rng.between(50, 600) * [1ms, -1ms, 100ms, -100ms][rng.below(4)],
  })

  exact = Recorder { noise: 0s, miss_rate: 0.0 }
  (left, right) = each((Recorder { ..exact, jumps }, exact), (exact, Recorder { ..exact, jumps }))
  truth = Trial.new(seed, events, left, right)
  trial = Trial.new(
    seed,
    events,
    Recorder { ..left, miss_rate: 0.15 },
    Recorder { ..right, miss_rate: 0.15 },
  )
  found = trial.align()
  are_true =
    found.pairs.map(pair => trial.left.sources[pair.left] == trial.right.sources[pair.right])
  var passed = 0
  for entry in found.merged(trial.left.events, trial.right.events) {
    // Two unrelated events beside a jump can happen to agree, and are then paired like any others.
    // The unmatched ones next to that pair take its side of the jump.
    is_pair = entry.left.position() is not none and entry.right.position() is not none
    rests_on: List<Int> = if is_pair { [passed] } else { [passed - 1, passed] }
    if is_pair { passed += 1 }
    if rests_on.any(at => are_true.get(at) == false) { continue }

    if entry.left.position() is some(at) {
      expect is_true_to(entry.right, truth.right.events[trial.left.sources[at]].time)
    }

    if entry.right.position() is some(at) {
      expect is_true_to(entry.left, truth.left.events[trial.right.sources[at]].time)
    }
  }
}

fn converts(found: Alignment, time: Duration) -> Bool {
  _ = found.to_right(time) catch _ { return false }
  true
}

test "in an hour with a set-back of a minute, nearly all that won't convert get a time" {
  set_back = Recorder { drift: 0.0001, jumps: [Jump { at: 1800, by: -1m }] }
  trial = Trial.new(1, random_events(1, 3600), set_back, Recorder { offset: 100s })
  found = trial.align()
  entries = found.merged(trial.left.events, trial.right.events)
  expect trial.left.events.count(event => not converts(found, event.time)) > 100
  expect entries.count(entry => entry.left.time() is none or entry.right.time() is none) <= 2
}
