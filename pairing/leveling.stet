// Leaves out the drifts that noise could explain, since a false one grows into a large error far
// from the pairs. That's done once the pairs are final, so that it has no say in which are made.

import ../events { Event, Pair, Tolerance }
import ../mapping/line { Line }
import ./candidates { is_allowed }
import ./joining { Joiner, fit_through }
import ./pairing { Pairing }

// A segment keeps its fitted line if the one that's proposed would lose any of its pairs.
pub fn leveled(pairing: Pairing, left: [Event], right: [Event], tolerance: Tolerance) -> Pairing {
  claim result.pairs == pairing.pairs
  claim if pairing.is_sound(left, right, tolerance) { result.is_sound(left, right, tolerance) }

  var lines = proposed_lines(pairing, left, right, tolerance)
  for at, pair in pairing.pairs {
    invariant if pairing.is_sound(left, right, tolerance) {
      every done in pairing.pairs[..at] {
        is_allowed(left, right, lines[done.segment], tolerance, done)
      }
    }

    error = lines[pair.segment].error(left[pair.left].time, right[pair.right].time)
    if error > tolerance.micros() { lines[pair.segment] = pairing.lines[pair.segment] }
  }

  Pairing { ..pairing, lines }
}

fn proposed_lines(
  pairing: Pairing,
  left: [Event],
  right: [Event],
  tolerance: Tolerance,
) -> List<Line> {
  claim result.size == pairing.lines.size

  joiner = Joiner { left, right, tolerance, max_drift: 0.0 }
  segments = pairing.pairs.chunks_by(pair => pair.segment)
  var lines = copy pairing.lines
  for at, pairs in segments {
    edit line = lines[pairs[0].segment]
    fit = fit_through(left, right, pairs, max_drift: 0.0)
    if not fit.could_be_noise(line.drift(), F64(tolerance.micros())) { continue }

    // If this line allowed all of a neighbor's pairs, there'd be no call for that segment.
    level = Line.of_offset(mean_offset(left, right, pairs))
    neighbors = [at - 1, at + 1].filter_map(position => segments.get(position))
    if not neighbors.any(neighbor => joiner.allows(level, neighbor)) { line = level }
  }

  lines
}

// This is to the nearest microsecond.
fn mean_offset(left: [Event], right: [Event], pairs: [Pair]) -> Int {
  total = pairs.sum(pair => i128(right[pair.right].time.micros() - left[pair.left].time.micros()))
  Int((total + pairs.size / 2).floor_div(pairs.size))
}
