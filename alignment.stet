// The result of lining up two recordings. Its parts put one together, convert times by it and
// make the merged list.

part assembling, converting, merging

import ./events { Event, Pair, Region, Tolerance }
import ./lists { Lists }
import ./mapping/line { Line, distance, is_inside_range, round_trip_is_within_a_microsecond }
import ./pairing/pairing { Pairing, is_in_order }

// Which recorder's clock a time is on.
type Side = left | right

// A stretch of time on one clock. Both ends are included.
pub data Span { first: Duration, last: Duration }

// A stretch in which neither clock jumped. Its spans run from its earliest pair to its latest.
pub type Segment {
  pub readonly left: Span,
  pub readonly right: Span,
  pub readonly pair_count: Size,
  line: Line,
}
  claim @left.first <= @left.last and @right.first <= @right.last

// Another offset that fits nearly as well as a chosen one. `left` and `pair_count` say how far it
// was followed.
pub data Rival { left: Span, offset: Duration, pair_count: Size }

// Pairs and segments are in the order of the recordings. The unmatched lists hold positions.
pub type Alignment {
  pub readonly pairs: List<Pair>,
  pub readonly unmatched_left: List<Size>,
  pub readonly unmatched_right: List<Size>,
  pub readonly segments: List<Segment>,
  pub readonly rivals: List<Rival>,
  pub readonly tolerance: Tolerance,
} where not segments.is_empty()
  claim is_in_order(@pairs)

// This time could be on either side of a jump, whether or not a clock really showed it twice. Each
// of these segments can convert it.
pub data RepeatedTime { time: Duration, segments: List<Size> }

RepeatedTime is Shown {
  fn text(self) -> Text {
    "the time {@time} could be in any of the segments {@segments}"
  }
}

pub fn Span.covers(self, time: Duration) -> Bool { @first <= time <= @last }

// How far the right clock is ahead of the left one at the segment's start.
pub fn Segment.offset(self) -> Duration { @to_right(@left.first) - @left.first }

// The seconds that the right clock gains in each second of the left one. A drift that noise could
// explain is left out.
pub fn Segment.drift(self) -> F64 { @line.drift() }

// These two convert any time as though it were in this segment.
pub fn Segment.to_right(self, time: Duration) -> Duration { @line.to_right(time) }
pub fn Segment.to_left(self, time: Duration) -> Duration { @line.to_left(time) }

fn Segment.convert(self, from: Side, time: Duration) -> Duration {
  if from is :left { @to_right(time) } else { @to_left(time) }
}

fn Segment.span(self, side: Side) -> Span {
  if side is :left { @left } else { @right }
}

pub proof fn a_segment_keeps_times_in_order(segment: Segment, earlier: Duration, later: Duration) {
  require earlier <= later

  claim segment.to_right(earlier) <= segment.to_right(later)
  claim segment.to_left(earlier) <= segment.to_left(later)
}

pub proof fn a_segment_converts_there_and_back(segment: Segment, time: Duration) {
  claim if is_inside_range(segment.to_right(time)) {
    is_within(segment.to_left(segment.to_right(time)), time, 1us)
  }

  claim if is_inside_range(segment.to_left(time)) {
    is_within(segment.to_right(segment.to_left(time)), time, 1us)
  }

  // The prover can find this by itself, but only after a long search.
  round_trip_is_within_a_microsecond(segment.line, time)
}

// Whether a rival offset fits nearly as well, so that the pairs and conversions may be wrong.
pub fn Alignment.is_ambiguous(self) -> Bool { not @rivals.is_empty() }

// The segment covers both times, and converts each to within the tolerance of the other.
pub spec fn Segment.joins(self, left: Duration, right: Duration, tolerance: Tolerance) -> Bool {
  @left.covers(left)
    and @right.covers(right)
    and is_within(@to_right(left), right, tolerance)
    and is_within(@to_left(right), left, tolerance)
}

pub spec fn is_within(a: Duration, b: Duration, tolerance: Tolerance) -> Bool {
  (a.micros() - b.micros()).abs() <= tolerance.micros()
}

// The unmatched events are exactly those that are in no pair.
pub spec fn Alignment.accounts_for(self, left_size: Int, right_size: Int) -> Bool {
  (every position: Size {
    @unmatched_left.has(position)
      == (position < left_size and every pair in @pairs { pair.left != position })
  })
    and (every position: Size {
      @unmatched_right.has(position)
        == (position < right_size and every pair in @pairs { pair.right != position })
    })
}
