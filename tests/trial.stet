// Makes up two recordings whose true pairs are known, and marks an alignment against them.

import lineup { Alignment, Event, KnownPair }
import random

// From this event on, a clock reads this much later.
pub data Jump { at: Size, by: Duration }

pub data Recorder {
  offset: Duration = 0s,
  drift: F64 = 0.0,
  jumps: List<Jump> = [],
  // The most that a time is off by.
  noise: Duration = 3ms,
  miss_rate: F64 = 0.05,
  // The ranges of events for which it was switched off.
  pauses: List<(Size, Size)> = [],
}

// `sources` says which real event each recorded one was.
pub data Recording { events: List<Event> = [], sources: List<Size> = [] }

pub data Trial { left: Recording, right: Recording }

pub fn at_times(times: [Duration]) -> List<Event> { times.map(time => Event { time }) }

// A few events whose gaps only fit one offset.
pub fn eight() -> List<Event> { at_times([0s, 7s, 11s, 24s, 30s, 45s, 53s, 70s]) }

// The events that follow those on a clock that's set back by a minute.
pub fn seven_after_set_back() -> List<Event> { at_times([20s, 29s, 32s, 46s, 51s, 67s, 72s]) }

// Events at random times, one a second on average.
pub fn random_events(seed: Int, count: Size, kinds: Int = 1) -> List<Event> {
  var rng = random.stream(seed, 0), time = 0s
  List.filled_by(count, _ => {
    time += seconds(-(1.0 - rng.float()).ln())
    Event { time, kind: "{rng.below(kinds)}" }
  })
}

// Bursts of events that are 50 to 500 ms apart, with about `silence` between the bursts.
pub fn bursts(seed: Int, count: Size, size: Size, silence: Duration) -> List<Event> {
  var rng = random.stream(seed, 0), time = 0s
  List.filled_by(count * size, at => {
    if at % size == 0 { time += silence * rng.between(500, 1500) / 1000 }
    time += rng.between(50_000, 500_000) * 1us
    Event { time }
  })
}

// Events that are 100 to 299 ms apart, or a multiple of that.
pub fn uneven(count: Size, scale: Int = 1) -> List<Event> {
  var time = 0s
  List.filled_by(count, at => {
    if at > 0 { time += (100 + at * at * at % 10007 % 200) * scale * 1ms }
    Event { time }
  })
}

// One event each second.
pub fn ticks(count: Size) -> List<Event> { List.filled_by(count, at => Event { time: at * 1s }) }

pub fn delayed(events: [Event], delay: Duration) -> List<Event> {
  events.map(event => Event { ..event, time: event.time + delay })
}

pub fn of_kind(events: [Event], kind: Str) -> List<Event> {
  events.map(event => Event { time: event.time, kind })
}

pub fn in_order(events: [Event]) -> List<Event> { events.sorted_by(event => event.time) }

// The twins on a clock that's 100 s ahead, until it jumps at a time on the other clock.
pub fn jumping(events: [Event], from: Duration, by: Duration) -> List<Event> {
  events.map(event => {
    Event { ..event, time: event.time + 100s + if event.time < from { 0s } else { by } }
  })
}

pub fn known(positions: [(Int, Int)]) -> List<KnownPair> {
  positions.map(((left, right)) => KnownPair { left, right })
}

pub fn given(left: [Event], right: [Event], positions: [(Int, Int)]) -> Alignment {
  lineup.align_with(left, right, 10ms, known_pairs: known(positions))
}

pub fn Trial.new(seed: Int, events: [Event], left: Recorder, right: Recorder) -> Trial {
  Trial { left: left.record(events, seed, 1), right: right.record(events, seed, 2) }
}

pub fn Trial.align(self) -> Alignment { lineup.align(@left.events, @right.events, 10ms) }

// The first event that both recorders saw, from this one on.
pub fn Trial.true_pair(self, from: Size) -> (Int, Int) {
  for left, source in @left.sources {
    if source >= from and @right.sources.find(source) is some(right) { return (left, right) }
  }

  panic("a trial has an event in common after that")
}

// Aligns with a true pair at or after each of these events.
pub fn Trial.align_knowing(self, sources: [Size]) -> Alignment {
  given(@left.events, @right.events, sources.map(source => @true_pair(source)))
}

// The correct pairs, as a share of the true ones or of those found, whichever are more. It can't
// always be 1, since two events that are within the noise of each other can't be told apart.
pub fn Trial.accuracy(self, found: Alignment) -> F64 {
  correct = found.pairs.count(pair => @left.sources[pair.left] == @right.sources[pair.right])
  seen_on_right = Set.of(@right.sources)
  seen_by_both = @left.sources.count(source => seen_on_right.has(source))
  F64(correct) / F64(max(seen_by_both, found.pairs.size))
}

fn Recorder.record(self, events: [Event], seed: Int, stream: Int) -> Recording {
  var rng = random.stream(seed, stream), recording = Recording {}, offset = @offset
  for source, event in events {
    for jump in @jumps {
      if jump.at == source { offset += jump.by }
    }

    if rng.chance(@miss_rate) or @pauses.any(((start, end)) => start <= source < end) { continue }
    error = rng.between(-@noise.micros(), @noise.micros()) * 1us
    time = event.time + offset + seconds(event.time.float_seconds() * @drift) + error
    recording.events.push(Event { time, kind: event.kind })
    recording.sources.push(source)
  }

  recording
}

pub fn seconds(count: F64) -> Duration {
  Duration.from_float_seconds(count) else panic("a trial's times are in range")
}
