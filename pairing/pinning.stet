// Gives each of the caller's known pairs a place in a pairing, whatever the lines make of it.

import ../events { Pair }
import ../hints { Hints }
import ../lists { Lists }
import ../mapping/line { Line }
import ./candidates { is_allowed }
import ./pairing { Pairing, is_in_order }

// A line may be moved to suit its known pairs if that costs no more than one pair in this many.
const pairs_per_loss = 100

// Some consecutive pairs that one line allows. The end isn't included.
data Run { line: Line, start: Size, end: Size }

// A known pair that the pairing lacks joins a neighboring segment that allows it, or else gets a
// segment of its own. Any pairs that it rules out are dropped.
pub fn pinned(take pairing: Pairing, lists: Lists, hints: Hints) -> Pairing {
  proved require hints.are_valid(lists), pairing.is_sound(lists)
  proved require hints.are_in_range(lists, pairing.pairs)

  claim result.is_sound(lists) and result.keeps_to(lists, hints)
  claim if hints.known.is_empty() { result == old pairing }

  if hints.known.is_empty() { return pairing }

  placed = with_lines(hints.known, pairing, lists)
  merged = Pairing { lines: placed.lines, pairs: filled_in(placed.pairs, pairing.pairs) }

  regrouped(merged, lists)
}

spec fn pair_the_same_events(pairs: [Pair], others: [Pair]) -> Bool {
  pairs.size == others.size and every at in 0..pairs.size {
    pairs[at].left == others[at].left and pairs[at].right == others[at].right
  }
}

// Gives each known pair the line that it has in the pairing, or else a new one. So the segments'
// numbers are no longer in order.
fn with_lines(known: [Pair], pairing: Pairing, lists: Lists) -> Pairing {
  proved require pairing.is_sound(lists)
  proved require every pair in known {
    pair.left < lists.left.size
      and pair.right < lists.right.size
      and lists.left[pair.left].kind == lists.right[pair.right].kind
  }

  claim pair_the_same_events(result.pairs, known)
  claim result.lines.size >= pairing.lines.size
    and every at, line in pairing.lines { result.lines[at] == line }
  claim every pair in result.pairs {
    pair.segment < result.lines.size and is_allowed(lists, result.lines[pair.segment], pair)
  }

  var lines = copy pairing.lines, pairs = List<Pair>()
  for pair in known {
    at = pairing.pairs.partition_point(found => found.left < pair.left)
    if pairing.pairs.get(at) is some(found)
        and found.left == pair.left
        and found.right == pair.right {
      pairs.push(found)
    } else {
      pairs.push(Pair { ..pair, segment: lines.size })
      lines.push(Line { left: lists.left[pair.left].time, right: lists.right[pair.right].time })
    }
  }

  Pairing { lines, pairs }
}

// All of `fixed`, and those of the other pairs that fit between them.
fn filled_in(fixed: [Pair], others: [Pair]) -> List<Pair> {
  claim if is_in_order(fixed) { is_in_order(result) }
  claim every pair in fixed { result.has(pair) }
  claim every pair in result { fixed.has(pair) or others.has(pair) }

  var pairs = List<Pair>(), next: Size = 0
  for other in others {
    while next < fixed.size and fixed[next].left <= other.left {
      pairs.push(fixed[next])
      next += 1
    }

    if (pairs.is_empty() or pairs[pairs.size - 1].precedes(other))
        and (next == fixed.size or other.precedes(fixed[next])) {
      pairs.push(other)
    }
  }

  pairs + fixed[next..]
}

// Numbers the segments in order, and leaves none whose pairs a neighbor's line allows.
pub fn regrouped(pairing: Pairing, lists: Lists) -> Pairing {
  proved require pairing.is_sound(lists)

  claim pair_the_same_events(result.pairs, pairing.pairs)
  claim result.is_sound(lists)

  var runs = List<Run>(), start: Size = 0
  for at, pair in pairing.pairs {
    invariant start <= at
      and (start == at or at < pairing.pairs.size)
      and covers(runs, pairing.pairs, start, lists)

    if pairing.pairs.get(at + 1)?.segment == pair.segment { continue }

    run = Run { line: pairing.lines[pair.segment], start, end: at + 1 }
    add_run(edit runs, run, pairing.pairs, lists)
    start = at + 1
  }

  pairs = List.filled_by(pairing.pairs.size, at => {
    Pair { ..pairing.pairs[at], segment: runs.partition_point(run => run.end <= at) }
  })

  Pairing { lines: runs.map(run => run.line), pairs }
}

// The runs follow each other from the first pair to `end`, and each one's line allows its pairs.
spec fn covers(runs: [Run], pairs: [Pair], end: Int, lists: Lists) -> Bool {
  end == (runs.last()?.end else 0) and every at, run in runs {
    run.start == (if at == 0 { 0 } else { runs[at - 1].end }) and run.is_sound(pairs, lists)
  }
}

spec fn Run.is_sound(self, pairs: [Pair], lists: Lists) -> Bool {
  @start <= @end <= pairs.size and every at in @start..@end { is_allowed(lists, @line, pairs[at]) }
}

fn add_run(edit runs: List<Run>, take run: Run, pairs: [Pair], lists: Lists) {
  proved require covers(runs, pairs, run.start, lists), run.is_sound(pairs, lists)

  claim covers(runs, pairs, (old run).end, lists)

  while runs.last() is some(last) {
    invariant covers(runs, pairs, run.start, lists)
    invariant run.is_sound(pairs, lists) and run.end == (old run).end
    decreases runs.size

    if lists.fits_all(last.line, pairs[run.start..run.end]) {
      run = Run { ..last, end: run.end }
    } else if lists.fits_all(run.line, pairs[last.start..last.end]) {
      run.start = last.start
    } else {
      break
    }

    _ = runs.pop()
  }

  runs.push(run)
}

// A known pair can miss a fitted line by a little through noise alone, and that's no sign of a
// jump. So the line is moved just far enough to allow the known pairs among these, if that costs
// little.
pub fn moved_to_suit(line: Line, pairs: [Pair], known: [Pair], lists: Lists) -> Line {
  own = pairs.filter(pair => pair.is_among(known))
  worst = own.max_by(pair => lists.error(line, pair)) else return line
  excess = lists.error(line, worst) - lists.tolerance.micros()
  if excess <= 0 { return line }

  // The error is largest on the faster clock. One more microsecond makes up for rounding.
  is_late = lists.right[worst.right].time > line.to_right(lists.left[worst.left].time)
  shift = (excess + 1) * if is_late { 1us } else { -1us }
  moved = if line.drift() < 0.0 {
    Line { ..line, left: line.left - shift }
  } else {
    Line { ..line, right: line.right + shift }
  }

  lost = pairs.count(pair => lists.fits(line, pair)) - pairs.count(pair => lists.fits(moved, pair))
  if lists.fits_all(moved, own) and lost * pairs_per_loss <= pairs.size { moved } else { line }
}
