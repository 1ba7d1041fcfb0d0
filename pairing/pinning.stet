// Gives each of the caller's known pairs a place in a pairing, whatever the lines make of it.

import ../events { Event, Pair, Tolerance }
import ../mapping/line { Line }
import ./joining { Joiner }
import ./pairing { Pairing }

// Some consecutive pairs that one line allows. The end isn't included.
data Run { line: Line, start: Size, end: Size }

// A known pair that the pairing lacks joins a neighboring segment that allows it, or else gets a
// segment of its own. Any pairs that it rules out are dropped.
pub fn pinned(
  take pairing: Pairing,
  left: [Event],
  right: [Event],
  tolerance: Tolerance,
  known: [Pair],
) -> Pairing {
  if known.is_empty() { return pairing }

  joiner = Joiner { left, right, tolerance, max_drift: 0.0 }
  regrouped(merged(pairing, left, right, known), joiner)
}

// Each pair that's added has a new line, so the segments' numbers are no longer in order.
fn merged(pairing: Pairing, left: [Event], right: [Event], known: [Pair]) -> Pairing {
  var lines = copy pairing.lines
  var pairs = pairing.pairs.filter(pair => pair.goes_with(known))
  for pair in known {
    if pair.is_among(pairing.pairs) { continue }

    pairs.push(Pair { ..pair, segment: lines.size })
    lines.push(Line { left: left[pair.left].time, right: right[pair.right].time })
  }

  pairs.sort_by_int(pair => pair.left)
  Pairing { lines, pairs }
}

// Numbers the segments in order, and leaves none whose pairs a neighbor's line allows.
fn regrouped(take pairing: Pairing, joiner: Joiner) -> Pairing {
  var runs = List<Run>(), start: Size = 0
  for at, pair in pairing.pairs {
    if pairing.pairs.get(at + 1)?.segment == pair.segment { continue }

    add_run(
      edit runs,
      Run { line: pairing.lines[pair.segment], start, end: at + 1 },
      pairing.pairs,
      joiner,
    )
    start = at + 1
  }

  for segment, run in runs {
    for at in run.start..run.end { pairing.pairs[at].segment = segment }
  }

  Pairing { ..pairing, lines: runs.map(run => run.line) }
}

fn add_run(edit runs: List<Run>, take run: Run, pairs: [Pair], joiner: Joiner) {
  while runs.last() is some(last) {
    decreases runs.size

    if joiner.allows(last.line, pairs[run.start..run.end]) {
      run = Run { ..last, end: run.end }
    } else if joiner.allows(run.line, pairs[last.start..last.end]) {
      run.start = last.start
    } else {
      break
    }

    _ = runs.pop()
  }

  runs.push(run)
}
