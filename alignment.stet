// The result of lining up two recordings, and the conversions that it offers.

part merging

import ./events { Event, Pair, Region, Tolerance }
import ./mapping/line { Line, distance, is_inside_range, round_trip_is_within_a_microsecond }
import ./pairing/pairing { Pairing, is_in_order }

// Which recorder's clock a time is on.
type Side = left | right

// A stretch of time on one clock. Both ends are included.
pub data Span { first: Duration, last: Duration }

// A stretch in which neither clock jumped. Its spans run from its earliest pair to its latest.
pub type Segment {
  pub readonly left: Span,
  pub readonly right: Span,
  pub readonly pair_count: Size,
  line: Line,
}
  claim @left.first <= @left.last and @right.first <= @right.last

// Another offset that fits nearly as well as a chosen one. `left` and `pair_count` say how far it
// was followed.
pub data Rival { left: Span, offset: Duration, pair_count: Size }

// Pairs and segments are in the order of the recordings. The unmatched lists hold positions.
pub type Alignment {
  pub readonly pairs: List<Pair>,
  pub readonly unmatched_left: List<Size>,
  pub readonly unmatched_right: List<Size>,
  pub readonly segments: List<Segment>,
  pub readonly rivals: List<Rival>,
  pub readonly tolerance: Tolerance,
} where not segments.is_empty()
  claim is_in_order(@pairs)

// This time could be on either side of a jump, whether or not a clock really showed it twice. Each
// of these segments can convert it.
pub data RepeatedTime { time: Duration, segments: List<Size> }

RepeatedTime is Shown {
  fn text(self) -> Text {
    "the time {@time} could be in any of the segments {@segments}"
  }
}

pub fn Span.covers(self, time: Duration) -> Bool { @first <= time <= @last }

// The microseconds from a time to the span's nearer end, or 0 if the span covers it.
spec fn Span.gap_to(self, time: Duration) -> Int {
  if @covers(time) { return 0 }
  min((@first.micros() - time.micros()).abs(), (@last.micros() - time.micros()).abs())
}

fn Span.distance_to(self, time: Duration) -> Int { distance(time, time.clamp(@first, @last)) }

fn Span.at(time: Duration) -> Span { Span { first: time, last: time } }

fn Span.including(self, time: Duration) -> Span {
  Span { first: min(@first, time), last: max(@last, time) }
}

// How far the right clock is ahead of the left one at the segment's start.
pub fn Segment.offset(self) -> Duration { @to_right(@left.first) - @left.first }

// The seconds that the right clock gains in each second of the left one. A drift that noise could
// explain is left out.
pub fn Segment.drift(self) -> F64 { @line.drift() }

// These two convert any time as though it were in this segment.
pub fn Segment.to_right(self, time: Duration) -> Duration { @line.to_right(time) }
pub fn Segment.to_left(self, time: Duration) -> Duration { @line.to_left(time) }

fn Segment.convert(self, from: Side, time: Duration) -> Duration {
  if from is :left { @to_right(time) } else { @to_left(time) }
}

fn Segment.span(self, side: Side) -> Span {
  if side is :left { @left } else { @right }
}

pub proof fn a_segment_keeps_times_in_order(segment: Segment, earlier: Duration, later: Duration) {
  require earlier <= later

  claim segment.to_right(earlier) <= segment.to_right(later)
  claim segment.to_left(earlier) <= segment.to_left(later)
}

pub proof fn a_segment_converts_there_and_back(segment: Segment, time: Duration) {
  claim if is_inside_range(segment.to_right(time)) {
    is_within(segment.to_left(segment.to_right(time)), time, 1us)
  }

  claim if is_inside_range(segment.to_left(time)) {
    is_within(segment.to_right(segment.to_left(time)), time, 1us)
  }

  // The prover can find this by itself, but only after a long search.
  round_trip_is_within_a_microsecond(segment.line, time)
}

// Whether a rival offset fits nearly as well, so that the pairs and conversions may be wrong.
pub fn Alignment.is_ambiguous(self) -> Bool { not @rivals.is_empty() }

// Converts a time on the left clock, by the segment that covers it or else by the nearest one.
// It fails if the time could be on either side of a jump.
pub fn Alignment.to_right(self, time: Duration) -> Duration fails RepeatedTime {
  claim fails
    == (@is_disputed(:left, time) or @segments.count(segment => segment.left.covers(time)) > 1)
  claim if @is_disputed(:left, time) {
    fails RepeatedTime { segments: named, .. } and @are_holders(named, :left, time)
  }

  claim if succeeds {
    any segment in @segments {
      result == segment.to_right(time)
        and every other in @segments { segment.left.gap_to(time) <= other.left.gap_to(time) }
    }
  }

  @segments[@segment_for(:left, time)].to_right(time)
}

// Converts a time on the right clock, by the segment that covers it or else by the nearest one.
// It fails if the time could be on either side of a jump.
pub fn Alignment.to_left(self, time: Duration) -> Duration fails RepeatedTime {
  claim fails
    == (@is_disputed(:right, time) or @segments.count(segment => segment.right.covers(time)) > 1)
  claim if @is_disputed(:right, time) {
    fails RepeatedTime { segments: named, .. } and @are_holders(named, :right, time)
  }

  claim if succeeds {
    any segment in @segments {
      result == segment.to_left(time)
        and every other in @segments { segment.right.gap_to(time) <= other.right.gap_to(time) }
    }
  }

  @segments[@segment_for(:right, time)].to_left(time)
}

// Two segments that may hold the time convert it to answers that are over the tolerance apart.
spec fn Alignment.is_disputed(self, from: Side, time: Duration) -> Bool {
  any one in 0..@segments.size {
    any other in 0..@segments.size {
      @may_hold(one, from, time)
        and @may_hold(other, from, time)
        and not @agree_on(one, other, from, time)
    }
  }
}

// These are the positions of all the segments that may hold the time, in order.
spec fn Alignment.are_holders(self, positions: [Size], side: Side, time: Duration) -> Bool {
  (every at in 1..positions.size { positions[at - 1] < positions[at] })
    and (every at: Size {
      positions.has(at) == (at < @segments.size and @may_hold(at, side, time))
    })
}

spec fn Alignment.may_hold(self, at: Int, side: Side, time: Duration) -> Bool {
  @reaches(at, side, time) or @is_nearest(at, side, time)
}

// Of segments that are equally near, it's the first.
spec fn Alignment.is_nearest(self, at: Int, side: Side, time: Duration) -> Bool {
  0 <= at < @segments.size and every other in 0..@segments.size {
    gap = @segments[at].span(side).gap_to(time)
    other_gap = @segments[other].span(side).gap_to(time)
    gap < other_gap or (gap == other_gap and at <= other)
  }
}

fn Alignment.nearest_to(self, side: Side, time: Duration) -> Size {
  claim @is_nearest(result, side, time)

  @segments.find_min_by(segment => segment.span(side).distance_to(time))
    else panic("an alignment has a segment")
}

fn Alignment.refuse_if_disputed(self, from: Side, time: Duration, nearest: Size)
    fails RepeatedTime {
  proved require @is_nearest(nearest, from, time)

  claim fails == @is_disputed(from, time)
  claim if fails RepeatedTime { segments: named, .. } { @are_holders(named, from, time) }

  holders = @holders_of(from, time, nearest)
  if holders.size < 2 { return }

  earliest = holders.min_by(at => @segments[at].convert(from, time)) else panic("there are holders")
  latest = holders.max_by(at => @segments[at].convert(from, time)) else panic("there are holders")
  prove every at in 0..@segments.size {
    if @may_hold(at, from, time) {
      @segments[earliest].convert(from, time)
        <= @segments[at].convert(from, time)
        <= @segments[latest].convert(from, time)
    }
  }

  if not @agree_on(earliest, latest, from, time) { fail RepeatedTime { time, segments: holders } }
}

fn Alignment.agree_on(self, one: Int, other: Int, from: Side, time: Duration) -> Bool {
  apart = distance(@segments[one].convert(from, time), @segments[other].convert(from, time))
  apart <= @tolerance.micros()
}

fn Alignment.holders_of(self, side: Side, time: Duration, nearest: Size) -> List<Size> {
  proved require @is_nearest(nearest, side, time)

  claim @are_holders(result, side, time)

  var holders = List<Size>()
  for at in 0..@segments.size {
    if at == nearest or @reaches(at, side, time) { holders.push(at) }
  }

  holders
}

// The pairs only show that a jump came somewhere in the gap between two segments, so either one may
// have lasted for nearly all of that gap.
fn Alignment.reaches(self, at: Int, side: Side, time: Duration) -> Bool {
  segment = @segments[at]
  span = segment.span(side)
  if time < span.first {
    at > 0 and distance(time, span.first) < @segments[at - 1].gap_before(segment, side)
  } else if time > span.last {
    at + 1 < @segments.size
      and distance(time, span.last) < segment.gap_before(@segments[at + 1], side)
  } else {
    true
  }
}

// The microseconds from this segment's end to the next one's start. If that's negative the clock
// was set back, and the other one has to say how long it was.
fn Segment.gap_before(self, next: Segment, side: Side) -> Int {
  on_left = next.left.first.micros() - @left.last.micros()
  on_right = next.right.first.micros() - @right.last.micros()
  (own, other) = if side is :left { (on_left, on_right) } else { (on_right, on_left) }
  if own >= 0 { own } else { max(other, 0) }
}

fn Alignment.segment_for(self, side: Side, time: Duration) -> Size fails RepeatedTime {
  claim if succeeds { @is_nearest(result, side, time) }

  covering = segments_covering(@segments, time, segment => segment.span(side))
  nearest = covering.first() else @nearest_to(side, time)
  @refuse_if_disputed(side, time, nearest)
  if covering.size > 1 { fail RepeatedTime { time, segments: covering } }
  nearest
}

fn segments_covering(
  segments: [Segment],
  time: Duration,
  span_of: pure fn(Segment) -> Span,
) -> List<Size> {
  claim result.size == segments.count(segment => span_of(segment).covers(time))
  claim every at in result {
    at < segments.size and span_of(segments[at]).covers(time) and result[0] <= at
  }

  claim every at, segment in segments {
    if span_of(segment).covers(time) { result.has(at) }
  }

  var covering = List<Size>()
  for at, segment in segments {
    if span_of(segment).covers(time) { covering.push(at) }
  }

  covering
}

pub fn assemble(
  left: [Event],
  right: [Event],
  pairing: Pairing,
  rivals: [List<Pair>],
  tolerance: Tolerance,
) -> Alignment {
  require not pairing.pairs.is_empty()
  proved require is_in_order(pairing.pairs)

  claim result.pairs == pairing.pairs and result.accounts_for(left.size, right.size)
  claim result.lengths() == (left.size, right.size)
  claim every pair in pairing.pairs { is_placed(left, right, pairing.lines, result.segments, pair) }

  Alignment {
    pairs: pairing.pairs,
    unmatched_left: positions_except(left.size, pairing.pairs.map(pair => pair.left)),
    unmatched_right: positions_except(right.size, pairing.pairs.map(pair => pair.right)),
    segments: segments_of(left, right, pairing),
    rivals: rivals.map(pairs => rival_of(left, right, pairs)),
    tolerance,
  }
}

fn rival_of(left: [Event], right: [Event], pairs: [Pair]) -> Rival {
  start = left[pairs[0].left].time
  Rival {
    left: Span.at(start).including(left[pairs[pairs.size - 1].left].time),
    offset: right[pairs[0].right].time - start,
    pair_count: pairs.size,
  }
}

fn segments_of(left: [Event], right: [Event], pairing: Pairing) -> List<Segment> {
  claim every pair in pairing.pairs { is_placed(left, right, pairing.lines, result, pair) }

  var segments = List<Segment>()
  for pair in pairing.pairs {
    invariant every index, segment in segments { pairing.lines.get(index) == segment.line }

    left_time = left[pair.left].time
    right_time = right[pair.right].time
    if pair.segment == segments.size {
      line = pairing.lines[pair.segment]
      segments.push(Segment {
        left: Span.at(left_time),
        right: Span.at(right_time),
        pair_count: 0,
        line,
      })
    }

    segments[pair.segment].add_pair(left_time, right_time)
  }

  segments
}

fn Segment.add_pair(edit self, left: Duration, right: Duration) {
  @left = @left.including(left)
  @right = @right.including(right)
  @pair_count += 1
}

fn positions_except(size: Size, taken: [Size]) -> List<Size> {
  proved require every later in 0..taken.size {
    every earlier in 0..later { taken[earlier] != taken[later] }
  }

  claim every position: Size {
    result.has(position) == (position < size and not taken.has(position))
  }

  claim result.size == size - taken.size

  var is_taken = List.filled(size, false), positions = List<Size>()
  for at, position in taken {
    invariant every other in 0..size { is_taken[other] == taken[..at].has(other) }
    invariant is_taken.count(it => not it) == size - at

    is_taken[position] = true
  }

  for position in 0..size {
    invariant positions.size == is_taken[..position].count(it => not it)

    if not is_taken[position] { positions.push(position) }
  }

  positions
}

// The segment covers both times, and converts each to within the tolerance of the other.
pub spec fn Segment.joins(self, left: Duration, right: Duration, tolerance: Tolerance) -> Bool {
  @left.covers(left)
    and @right.covers(right)
    and is_within(@to_right(left), right, tolerance)
    and is_within(@to_left(right), left, tolerance)
}

pub spec fn is_within(a: Duration, b: Duration, tolerance: Tolerance) -> Bool {
  (a.micros() - b.micros()).abs() <= tolerance.micros()
}

// The unmatched events are exactly those that are in no pair.
pub spec fn Alignment.accounts_for(self, left_size: Int, right_size: Int) -> Bool {
  (every position: Size {
    @unmatched_left.has(position)
      == (position < left_size and every pair in @pairs { pair.left != position })
  })
    and (every position: Size {
      @unmatched_right.has(position)
        == (position < right_size and every pair in @pairs { pair.right != position })
    })
}

// The pair's segment has the pair's line, and covers its times.
spec fn is_placed(
  left: [Event],
  right: [Event],
  lines: [Line],
  segments: [Segment],
  pair: Pair,
) -> Bool {
  pair.left < left.size
    and pair.right < right.size
    and pair.segment < min(lines.size, segments.size)
    and segments[pair.segment].line == lines[pair.segment]
    and segments[pair.segment].left.covers(left[pair.left].time)
    and segments[pair.segment].right.covers(right[pair.right].time)
}
