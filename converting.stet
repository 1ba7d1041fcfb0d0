// Converts a time by the segment that it belongs to, or refuses it if that would be a guess.

part of alignment

// Converts a time on the left clock, by the segment that covers it or else by the nearest one.
// It fails if the time could be on either side of a jump.
pub fn Alignment.to_right(self, time: Duration) -> Duration fails RepeatedTime {
  claim fails
    == (@is_disputed(:left, time) or @segments.count(segment => segment.left.covers(time)) > 1)
  claim if @is_disputed(:left, time) {
    fails RepeatedTime { segments: named, .. } and @are_holders(named, :left, time)
  }

  claim if succeeds {
    any segment in @segments {
      result == segment.to_right(time) and every other in @segments {
        segment.left.micros_from(time) <= other.left.micros_from(time)
      }
    }
  }

  @segments[@segment_for(:left, time)].to_right(time)
}

// Converts a time on the right clock, by the segment that covers it or else by the nearest one.
// It fails if the time could be on either side of a jump.
pub fn Alignment.to_left(self, time: Duration) -> Duration fails RepeatedTime {
  claim fails
    == (@is_disputed(:right, time) or @segments.count(segment => segment.right.covers(time)) > 1)
  claim if @is_disputed(:right, time) {
    fails RepeatedTime { segments: named, .. } and @are_holders(named, :right, time)
  }

  claim if succeeds {
    any segment in @segments {
      result == segment.to_left(time) and every other in @segments {
        segment.right.micros_from(time) <= other.right.micros_from(time)
      }
    }
  }

  @segments[@segment_for(:right, time)].to_left(time)
}

// The whole rule for refusing a time. It's refused if the segments that may hold it disagree on it,
// or else if several cover it. Otherwise the nearest segment converts it.
fn Alignment.segment_for(self, side: Side, time: Duration) -> Size fails RepeatedTime {
  claim fails == (@is_disputed(side, time) or @cover_count(side, time) > 1)
  claim if @is_disputed(side, time) {
    fails RepeatedTime { segments: named, .. } and @are_holders(named, side, time)
  }

  claim if succeeds { @is_nearest(result, side, time) }

  covering = @covering(side, time)
  nearest = covering.first() else @nearest_to(side, time)
  holders = @holders_of(side, time, nearest)
  if @disagree_on(holders, side, time) { fail RepeatedTime { time, segments: holders } }
  if covering.size > 1 { fail RepeatedTime { time, segments: covering } }
  nearest
}

fn Alignment.covering(self, side: Side, time: Duration) -> List<Size> {
  claim result.size == @cover_count(side, time)
  claim every at in result {
    at < @segments.size and @segments[at].span(side).covers(time) and result[0] <= at
  }

  claim every at, segment in @segments {
    if segment.span(side).covers(time) { result.has(at) }
  }

  var positions = List<Size>()
  for at, segment in @segments {
    if segment.span(side).covers(time) { positions.push(at) }
  }

  positions
}

fn Alignment.nearest_to(self, side: Side, time: Duration) -> Size {
  claim @is_nearest(result, side, time)

  @segments.find_min_by(segment => segment.span(side).distance_to(time))
    else panic("an alignment has a segment")
}

fn Span.distance_to(self, time: Duration) -> Int { distance(time, time.clamp(@first, @last)) }

fn Alignment.holders_of(self, side: Side, time: Duration, nearest: Size) -> List<Size> {
  proved require @is_nearest(nearest, side, time)

  claim @are_holders(result, side, time)

  var holders = List<Size>()
  for at in 0..@segments.size {
    if at == nearest or @reaches(at, side, time) { holders.push(at) }
  }

  holders
}

// The pairs only show that a jump came somewhere in the gap between two segments, so either one may
// have lasted for nearly all of that gap.
fn Alignment.reaches(self, at: Int, side: Side, time: Duration) -> Bool {
  segment = @segments[at]
  span = segment.span(side)
  if time < span.first {
    at > 0 and distance(time, span.first) < @segments[at - 1].gap_before(segment, side)
  } else if time > span.last {
    at + 1 < @segments.size
      and distance(time, span.last) < segment.gap_before(@segments[at + 1], side)
  } else {
    true
  }
}

// The microseconds from this segment's end to the next one's start. If that's negative the clock
// was set back, and the other one has to say how long it was.
fn Segment.gap_before(self, next: Segment, side: Side) -> Int {
  on_left = next.left.first.micros() - @left.last.micros()
  on_right = next.right.first.micros() - @right.last.micros()
  (own, other) = if side is :left { (on_left, on_right) } else { (on_right, on_left) }
  if own >= 0 { own } else { max(other, 0) }
}

fn Alignment.disagree_on(self, holders: [Size], from: Side, time: Duration) -> Bool {
  proved require @are_holders(holders, from, time)

  claim result == @is_disputed(from, time)

  if holders.size < 2 { return false }

  earliest = holders.min_by(at => @segments[at].convert(from, time)) else panic("there are holders")
  latest = holders.max_by(at => @segments[at].convert(from, time)) else panic("there are holders")
  prove every at in 0..@segments.size {
    if @may_hold(at, from, time) {
      @segments[earliest].convert(from, time)
        <= @segments[at].convert(from, time)
        <= @segments[latest].convert(from, time)
    }
  }

  not @agree_on(earliest, latest, from, time)
}

fn Alignment.agree_on(self, one: Int, other: Int, from: Side, time: Duration) -> Bool {
  apart = distance(@segments[one].convert(from, time), @segments[other].convert(from, time))
  apart <= @tolerance.micros()
}

spec fn Alignment.cover_count(self, side: Side, time: Duration) -> Int {
  match side {
    :left => @segments.count(segment => segment.left.covers(time))
    :right => @segments.count(segment => segment.right.covers(time))
  }
}

// Two segments that may hold the time convert it to answers that are over the tolerance apart.
spec fn Alignment.is_disputed(self, from: Side, time: Duration) -> Bool {
  any one in 0..@segments.size {
    any other in 0..@segments.size {
      @may_hold(one, from, time)
        and @may_hold(other, from, time)
        and not @agree_on(one, other, from, time)
    }
  }
}

// These are the positions of all the segments that may hold the time, in order.
spec fn Alignment.are_holders(self, positions: [Size], side: Side, time: Duration) -> Bool {
  (every at in 1..positions.size { positions[at - 1] < positions[at] })
    and (every at: Size {
      positions.has(at) == (at < @segments.size and @may_hold(at, side, time))
    })
}

spec fn Alignment.may_hold(self, at: Int, side: Side, time: Duration) -> Bool {
  @reaches(at, side, time) or @is_nearest(at, side, time)
}

// Of segments that are equally near, it's the first.
spec fn Alignment.is_nearest(self, at: Int, side: Side, time: Duration) -> Bool {
  0 <= at < @segments.size and every other in 0..@segments.size {
    own = @segments[at].span(side).micros_from(time)
    others = @segments[other].span(side).micros_from(time)
    own < others or (own == others and at <= other)
  }
}

// The microseconds from a time to the span's nearer end, or 0 if the span covers it.
spec fn Span.micros_from(self, time: Duration) -> Int {
  if @covers(time) { return 0 }
  min((@first.micros() - time.micros()).abs(), (@last.micros() - time.micros()).abs())
}
