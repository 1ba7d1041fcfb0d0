// Lists the pairs that a line allows.

import ../events { Event, Pair, Region, Tolerance }
import ../hints { Hints }
import ../lists { Lists }
import ../mapping/line { Line }
import ./chain { Candidate }

// If a crowd of events is within the tolerance, only this many on each side of the one whose turn
// it is are offered. Any of them would do, and offering them all would take quadratic memory.
const crowd_reach = 8

// A pair at the edge of the tolerance scores this, and an exact one scores twice as much.
const base_score = 1_000_000.0

// The right events of one kind, by time. `turn` is where pairing them one by one has got to.
type Partners { events: List<Partner> = [], turn: Size = 0 }
type Partner { position: Size, time: Duration }

pub spec fn is_allowed(lists: Lists, line: Line, pair: Pair) -> Bool {
  pair.left < lists.left.size
    and pair.right < lists.right.size
    and lists.left[pair.left].kind == lists.right[pair.right].kind
    and line.error(lists.left[pair.left].time, lists.right[pair.right].time)
      <= lists.tolerance.micros()
}

// Returns the region's possible pairs in order of their left events, each marked with `segment`.
pub fn along(
  lists: Lists,
  region: Region,
  line: Line,
  segment: Size,
  hints: Hints,
) -> List<Candidate> {
  claim every found in result {
    found.pair.segment == segment
      and is_allowed(lists, line, found.pair)
      and hints.is_in_range(lists.left[found.pair.left].time, lists.right[found.pair.right].time)
  }

  var partners_by_kind = partners_in(lists.right, region), candidates = List<Candidate>()
  for position in region.left_start..region.left_end {
    event = lists.left[position]
    edit partners = partners_by_kind.get(event.kind) else continue
    (start, end) = partners.offer(event.time, line, lists.tolerance, hints)
    for partner in partners.events[start..end] {
      other = lists.right[partner.position]
      error = line.error(event.time, other.time)
      pair = Pair { left: position, right: partner.position, segment }
      if other.kind == event.kind
          and error <= lists.tolerance.micros()
          and hints.allows(pair, event.time, other.time) {
        candidates.push(Candidate { pair, score: score(error, lists.tolerance) })
      }
    }
  }

  candidates
}

fn partners_in(right: [Event], region: Region) -> Map<Text, Partners> {
  var by_kind = Map<Text, Partners>()
  for position in region.right_start..region.right_end {
    event = right[position]
    by_kind.get_or_insert(event.kind, Partners {}).events
      .push(Partner { position, time: event.time })
  }

  for _, edit partners in by_kind {
    partners.events.sort_by_int(partner => partner.time.micros())
  }

  by_kind
}

// Returns the range of `events` to offer to a left event at this time.
fn Partners.offer(
  edit self,
  time: Duration,
  line: Line,
  tolerance: Tolerance,
  hints: Hints,
) -> (Int, Int) {
  expected = line.to_right(time).micros()
  earliest = max(expected - tolerance.micros(), time.micros() + hints.least_offset)
  latest = min(expected + tolerance.micros(), time.micros() + hints.most_offset)
  start = @events.partition_point(partner => partner.time.micros() < earliest)
  end = @events.partition_point(partner => partner.time.micros() <= latest)
  if start >= end { return (start, start) }

  middle = @turn.clamp(start, end - 1)
  @turn = middle + 1
  (max(start, middle - crowd_reach), min(end, middle + crowd_reach + 1))
}

fn score(error: Int, tolerance: Tolerance) -> u32 {
  share = F64(error) / F64(tolerance.micros() + 1)
  u32((base_score * (2.0 - share * share)).to_int() else panic("the share is from 0 to 1"))
}
