// Leaves out the drifts that noise could explain, since a false one grows into a large error far
// from the pairs. That's done once the pairs are final, so that it has no say in which are made.

import ../events { Pair }
import ../lists { Lists }
import ../mapping/line { Line }
import ./candidates { is_allowed }
import ./pairing { Pairing }

// A segment keeps its fitted line if the one that's proposed would lose any of its pairs.
pub fn leveled(pairing: Pairing, lists: Lists) -> Pairing {
  claim result.pairs == pairing.pairs
  claim if pairing.is_sound(lists) { result.is_sound(lists) }

  var lines = proposed_lines(pairing, lists)
  for at, pair in pairing.pairs {
    invariant if pairing.is_sound(lists) {
      every done in pairing.pairs[..at] { is_allowed(lists, lines[done.segment], done) }
    }

    if not lists.fits(lines[pair.segment], pair) {
      lines[pair.segment] = pairing.lines[pair.segment]
    }
  }

  Pairing { ..pairing, lines }
}

fn proposed_lines(pairing: Pairing, lists: Lists) -> List<Line> {
  claim result.size == pairing.lines.size

  segments = pairing.pairs.chunks_by(pair => pair.segment)
  var lines = copy pairing.lines
  for at, pairs in segments {
    edit line = lines[pairs[0].segment]
    fit = lists.fit_through(pairs, max_drift: 0.0)
    if not fit.could_be_noise(line.drift(), F64(lists.tolerance.micros())) { continue }

    // If this line allowed all of a neighbor's pairs, there'd be no call for that segment.
    level = Line.of_offset(mean_offset(lists, pairs))
    neighbors = [at - 1, at + 1].filter_map(position => segments.get(position))
    if not neighbors.any(neighbor => lists.fits_all(level, neighbor)) { line = level }
  }

  lines
}

// This is to the nearest microsecond.
fn mean_offset(lists: Lists, pairs: [Pair]) -> Int {
  total = pairs.sum(pair => i128(lists.offset_of(pair)))
  Int((total + pairs.size / 2).floor_div(pairs.size))
}
