// Gives each of the caller's known pairs a place in a pairing, whatever the lines make of it.

import ../events { Event, Pair, Tolerance }
import ../mapping/line { Line }
import ./joining { Joiner }
import ./pairing { Pairing }

// A line may be moved to suit its known pairs if that costs no more than one pair in this many.
const pairs_per_loss = 100

// Some consecutive pairs that one line allows. The end isn't included.
data Run { line: Line, start: Size, end: Size }

// A known pair that the pairing lacks joins a neighboring segment that allows it, or else gets a
// segment of its own. Any pairs that it rules out are dropped.
pub fn pinned(
  take pairing: Pairing,
  left: [Event],
  right: [Event],
  tolerance: Tolerance,
  known: [Pair],
) -> Pairing {
  if known.is_empty() { return pairing }

  joiner = Joiner { left, right, tolerance, max_drift: 0.0 }
  regrouped(merged(pairing, left, right, known), joiner)
}

// Each pair that's added has a new line, so the segments' numbers are no longer in order.
fn merged(pairing: Pairing, left: [Event], right: [Event], known: [Pair]) -> Pairing {
  var lines = copy pairing.lines
  var pairs = pairing.pairs.filter(pair => pair.goes_with(known))
  for pair in known {
    if pair.is_among(pairing.pairs) { continue }

    pairs.push(Pair { ..pair, segment: lines.size })
    lines.push(Line { left: left[pair.left].time, right: right[pair.right].time })
  }

  pairs.sort_by_int(pair => pair.left)
  Pairing { lines, pairs }
}

// Numbers the segments in order, and leaves none whose pairs a neighbor's line allows.
fn regrouped(take pairing: Pairing, joiner: Joiner) -> Pairing {
  var runs = List<Run>(), start: Size = 0
  for at, pair in pairing.pairs {
    if pairing.pairs.get(at + 1)?.segment == pair.segment { continue }

    add_run(
      edit runs,
      Run { line: pairing.lines[pair.segment], start, end: at + 1 },
      pairing.pairs,
      joiner,
    )
    start = at + 1
  }

  for segment, run in runs {
    for at in run.start..run.end { pairing.pairs[at].segment = segment }
  }

  Pairing { ..pairing, lines: runs.map(run => run.line) }
}

fn add_run(edit runs: List<Run>, take run: Run, pairs: [Pair], joiner: Joiner) {
  while runs.last() is some(last) {
    decreases runs.size

    if joiner.allows(last.line, pairs[run.start..run.end]) {
      run = Run { ..last, end: run.end }
    } else if joiner.allows(run.line, pairs[last.start..last.end]) {
      run.start = last.start
    } else {
      break
    }

    _ = runs.pop()
  }

  runs.push(run)
}

// A known pair can miss a fitted line by a little through noise alone, and that's no sign of a
// jump. So the line is moved just far enough to allow the known pairs among these, if that costs
// little.
pub fn moved_to_suit(line: Line, pairs: [Pair], known: [Pair], joiner: Joiner) -> Line {
  own = pairs.filter(pair => pair.is_among(known))
  worst = own.max_by(pair => joiner.error(line, pair)) else return line
  excess = joiner.error(line, worst) - joiner.tolerance.micros()
  if excess <= 0 { return line }

  // The error is largest on the faster clock. One more microsecond makes up for rounding.
  is_late = joiner.right[worst.right].time > line.to_right(joiner.left[worst.left].time)
  shift = (excess + 1) * if is_late { 1us } else { -1us }
  moved = if line.drift() < 0.0 {
    Line { ..line, left: line.left - shift }
  } else {
    Line { ..line, right: line.right + shift }
  }

  lost = pairs.count(pair => joiner.allows(line, [pair]))
    - pairs.count(pair => joiner.allows(moved, [pair]))
  if joiner.allows(moved, own) and lost * pairs_per_loss <= pairs.size { moved } else { line }
}
