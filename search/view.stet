// Two recordings, indexed for walking forward through them. To walk backward, use the view of the
// mirrored recordings, in which both the order and the times are reversed.

import ../events { Event, Pair, Region }
import ../hints { Hints }
import ../mapping/fit { Fit }
import ../mapping/line { distance }
import ./selection { Selection }

// An event whose kind has been numbered. `rank` is its position among its recording's of that kind.
pub data Mark { time: Duration, kind: Size, rank: Size }

pub data Sighting { position: Size, time: Duration }

// Each list in `by_kind` is in recorded order.
pub data Recording { marks: List<Mark>, by_kind: List<List<Sighting>> }

pub data View { left: Recording, right: Recording, hints: Hints }

pub fn View.new(left: [Event], right: [Event], hints: Hints = Hints {}) -> View {
  var kinds = Map<Text, Size>()
  for event in left { _ = kinds.get_or_insert(event.kind, kinds.size) }
  for event in right { _ = kinds.get_or_insert(event.kind, kinds.size) }
  View { left: Recording.of(left, kinds), right: Recording.of(right, kinds), hints }
}

// A view of just some events, whose known pairs are the given ones.
pub fn View.only(self, selection: Selection, known: [Pair]) -> View {
  hints = Hints {
    least_offset: @hints.least_offset,
    most_offset: @hints.most_offset,
    known: known.map(pair => selection.inward(pair)),
  }

  // The kinds are numbered afresh, so that a view of a few doesn't pay for thousands of others.
  var kinds = Map<Size, Size>()
  for at in selection.left { _ = kinds.get_or_insert(@left.marks[at].kind, kinds.size) }
  for at in selection.right { _ = kinds.get_or_insert(@right.marks[at].kind, kinds.size) }
  View {
    left: @left.only(selection.left, kinds),
    right: @right.only(selection.right, kinds),
    hints,
  }
}

pub fn View.mirrored(self) -> View {
  hints = @hints.moved(pair => @mirror_pair(pair)).negated()
  View { left: @left.mirrored(), right: @right.mirrored(), hints }
}

// Where a pair of this view is in the mirrored one.
pub fn View.mirror_pair(self, pair: Pair) -> Pair {
  Pair { left: @left.marks.size - 1 - pair.left, right: @right.marks.size - 1 - pair.right }
}

pub fn View.mirror_region(self, region: Region) -> Region {
  Region {
    left_start: @left.marks.size - region.left_end,
    left_end: @left.marks.size - region.left_start,
    right_start: @right.marks.size - region.right_end,
    right_end: @right.marks.size - region.right_start,
  }
}

pub fn View.times(self, pair: Pair) -> (Duration, Duration) {
  (@left.marks[pair.left].time, @right.marks[pair.right].time)
}

// Whether the caller's hints allow a pair.
pub inline fn View.allows(self, pair: Pair) -> Bool {
  if @hints.is_empty() { return true }

  (left, right) = @times(pair)
  @hints.allows(pair, left, right)
}

// The right events that are of a left event's kind.
pub fn View.partners_of(self, left: Size) -> [Sighting] { @right.by_kind[@left.marks[left].kind] }

pub fn View.partners_in(self, region: Region, left: Size) -> [Sighting] {
  partners = @partners_of(left)
  start = partners.partition_point(seen => seen.position < region.right_start)
  end = partners.partition_point(seen => seen.position < region.right_end)
  partners[start..end]
}

pub fn View.extend_fit(self, take fit: Fit, pairs: [Pair]) -> Fit {
  for pair in pairs {
    (left, right) = @times(pair)
    fit.add(left, right)
  }

  fit
}

pub fn View.nearest_right(self, kind: Size, time: Duration, after: Size) -> Sighting? {
  @right.nearest(kind, time, after)
}

// The position of an event of the same kind that comes so much later.
pub fn Recording.echo_of(self, position: Size, delay: Duration, tolerance: F64) -> Size? {
  mark = @marks[position]
  seen = try @nearest(mark.kind, mark.time + delay, position)
  if F64(distance(seen.time, mark.time + delay)) <= tolerance { seen.position } else { none }
}

// The event of this kind that's nearest to a time, among those after a position. It searches
// outward from that position, so it isn't misled by a clock that shows the time again much later.
fn Recording.nearest(self, kind: Size, time: Duration, after: Size) -> Sighting? {
  all = @by_kind[kind]
  last = @marks[after]
  start = if last.kind == kind {
    last.rank + 1
  } else {
    all.partition_point(seen => seen.position <= after)
  }

  rest = all[start..]

  reached = first_reaching(rest, time)
  if reached == 0 { return rest.first() }
  earlier = rest[reached - 1].time
  if rest.get(reached) is some(later) and later.time - time < time - earlier { return later }

  // Taking the first of several at one time leaves the others for the events that follow.
  rest[first_reaching(rest[..reached - 1], earlier)]
}

// Where the sightings reach a time, or their size if they don't, by a galloping search.
fn first_reaching(sightings: [Sighting], time: Duration) -> Int {
  var start = 0, probe = 0
  while probe < sightings.size and sightings[probe].time < time {
    start = probe + 1
    probe = probe * 2 + 1
  }

  start + sightings[start..min(probe, sightings.size)].partition_point(seen => seen.time < time)
}

fn Recording.empty(kind_count: Size) -> Recording {
  Recording { marks: [], by_kind: List.filled(kind_count, List<Sighting>()) }
}

fn Recording.of(events: [Event], kinds: Map<Text, Size>) -> Recording {
  var recording = Recording.empty(kinds.size)
  for event in events {
    recording.add(event.time, kinds.get(event.kind) else panic("every kind was numbered"))
  }

  recording
}

// `kinds` has the new number of each kind.
fn Recording.only(self, positions: [Size], kinds: Map<Size, Size>) -> Recording {
  var recording = Recording.empty(kinds.size)
  for at in positions {
    mark = @marks[at]
    recording.add(mark.time, kinds.get(mark.kind) else panic("every kind was numbered"))
  }

  recording
}

fn Recording.mirrored(self) -> Recording {
  var recording = Recording.empty(@by_kind.size)
  for mark in reverse @marks { recording.add(-mark.time, mark.kind) }
  recording
}

fn Recording.add(edit self, time: Duration, kind: Size) {
  rank = @by_kind[kind].size
  @by_kind[kind].push(Sighting { position: @marks.size, time })
  @marks.push(Mark { time, kind, rank })
}
