// Notices a drift beyond the caller's limit. A line that's held to the limit slips away from such
// events, so the search would take each slip for a jump, or pair just one short stretch.

import ../events { Event, Pair, Region, Tolerance }
import ../mapping/fit { MaxDrift, widest_drift }
import ../mapping/line { Line, distance }
import ../pairing/pairing { Pairing, line_through }
import ./odds { free_pairs }
import ./tally { Tally }

// A difference is clear once it's this many standard deviations of the noise.
const clear_deviations = 3.0

// A line is tried on this many events beyond each end of a segment, or as many as it has pairs.
const least_reach = 12

// To beat chance, a line has to gain this many pairs there, and this share of the events besides.
const least_gain = 3.0
const least_gain_share = 0.1

// Whether some segment only ends where it does because of the limit.
pub fn cuts_short(
  pairing: Pairing,
  left: [Event],
  right: [Event],
  tolerance: Tolerance,
  max_drift: MaxDrift,
) -> Bool {
  tally = Tally { left, right, tolerance, taken: [] }
  segments = pairing.pairs.chunks_by(pair => pair.segment)
  for at, pairs in segments {
    if segments.get(at + 1) is some(next) and are_one_segment(tally, pairs, next, max_drift) {
      return true
    }

    held = line_through(left, right, pairs, max_drift)
    free = line_through(left, right, pairs, widest_drift)
    if are_apart(tally, held, free, pairs) and goes_further(tally, free, held, pairs) {
      return true
    }
  }

  false
}

// Whether one line with no limit suits two neighbors better than their own two lines do. Some line
// joins any two short bursts, however the clock jumped between them, so it has to be clearly
// better.
fn are_one_segment(tally: Tally, first: [Pair], second: [Pair], max_drift: MaxDrift) -> Bool {
  apart = squared_errors(tally, first, max_drift) + squared_errors(tally, second, max_drift)
  together = squared_errors(tally, first + second, widest_drift)

  // The times are rounded to a microsecond, so there's always that much noise.
  variance = 1.0 + together / F64(first.size + second.size - free_pairs)
  apart - together > clear_deviations * clear_deviations * variance
}

// How badly the best line within a limit fits some pairs, in square microseconds.
fn squared_errors(tally: Tally, pairs: [Pair], max_drift: MaxDrift) -> F64 {
  line = line_through(tally.left, tally.right, pairs, max_drift)
  var total = 0.0
  for pair in pairs {
    total += F64(distance(line.to_right(tally.left[pair.left].time), tally.right[pair.right].time))
      .powi(2)
  }

  total
}

// Lines that stay within half of the tolerance may only differ by the noise in their pairs.
fn are_apart(tally: Tally, held: Line, free: Line, pairs: [Pair]) -> Bool {
  [pairs[0], pairs[pairs.size - 1]].any(end => {
    time = tally.left[end.left].time
    distance(held.to_right(time), free.to_right(time)) > tally.tolerance.micros() / 2
  })
}

fn goes_further(tally: Tally, free: Line, held: Line, pairs: [Pair]) -> Bool {
  whole = Region.whole(tally.left.size, tally.right.size)
  (first, last) = (pairs[0], pairs[pairs.size - 1])
  reach = max(least_reach, pairs.size)
  var gain = 0, events = 0
  for beyond in [whole.around(first, reach).before(first), whole.around(last, reach).after(last)] {
    gain += tally.pairs_along(free, beyond).size - tally.pairs_along(held, beyond).size
    events += beyond.most_pairs()
  }

  F64(gain) >= least_gain + least_gain_share * F64(events)
}
