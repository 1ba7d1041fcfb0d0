// Counts what every offset would pair. Unlike a vote this overlooks nothing, but it compares each
// left event with each right one, so it's only for short lists.

import ../events { Pair, Region }
import ../hints { Hints }
import ../lists { Lists }
import ../mapping/line { Line, distance }
import ../pairing/candidates { is_allowed }
import ../pairing/chain { Candidate, best_chain }
import ../pairing/pairing { Pairing, is_in_order }
import ./contest { fits_nearly_as_well }

// A region is short if it has no more combinations than this many events on each side would.
pub const short_size = 100

// An offset is counted over a long region if it makes this share of the pairs that were chosen in a
// sample, and is among this many of the strongest there.
const sample_share = 0.65
const most_sampled_moves = 8

// If `taken` has a time on the right clock for a left event, the partners that agree with that time
// are left out.
pub data Tally { lists: Lists, hints: read Hints, taken: List<Duration> = [] }

// Moving a line by `by` brings this many combinations within the tolerance. They can cross or share
// an event, so there may be fewer pairs.
type Shift { by: Duration, combinations: Int }

// Counts only the pairs that a pairing's own lines don't explain, and so finds its rivals. An
// unmatched event goes by the segment of the next pair, or else by the last segment.
pub fn Tally.against(pairing: Pairing, lists: Lists, hints: Hints) -> Tally {
  var taken = List<Duration>(), next = 0
  for position, event in lists.left {
    if pairing.pairs[next].left < position and next + 1 < pairing.pairs.size { next += 1 }
    taken.push(pairing.lines[pairing.pairs[next].segment].to_right(event.time))
  }

  Tally { lists, hints, taken }
}

// Whether so many pairs are a rival to those that were chosen.
pub fn is_near(count: Int, chosen: [Pair]) -> Bool {
  count > 0 and fits_nearly_as_well(F64(count), F64(chosen.size))
}

pub fn is_short(region: Region) -> Bool {
  i128(region.left_size()) * region.right_size() <= short_size * short_size
}

// Every move of the line that might make enough pairs in the region, with the likeliest first.
pub fn Tally.moves_of(self, line: Line, region: Region, is_enough: fn(Int) -> Bool) -> List<Line> {
  residuals = @residuals(line, region)
  width = 2 * @lists.tolerance.micros()
  var shifts = List<Shift>(), end = 0
  for start, least in residuals {
    previous_end = end
    while end < residuals.size and residuals[end] - least <= width { end += 1 }

    // A run that ends where the previous one did is only a part of it.
    if end > previous_end and is_enough(end - start) {
      middle = least + (residuals[end - 1] - least) / 2
      shifts.push(Shift { by: middle * 1us, combinations: end - start })
    }
  }

  shifts.sort_by_int(shift => -shift.combinations)
  shifts.map(shift => Line { ..line, right: line.right + shift.by })
}

// Scattered rivals come from a rhythm in the events, so a short part of a long region shows them.
pub fn Tally.sampled_moves(self, region: Region, chosen: [Pair], line: Line) -> List<Line> {
  sample = region.around(chosen[chosen.size / 2], short_size / 2)
  sampled = chosen.count(pair => sample.has(pair))
  moves = @moves_of(line, sample, count => F64(count) >= sample_share * F64(sampled))
  moves.first_items(most_sampled_moves)
}

// The most pairs that a line can make in the region.
pub fn Tally.pairs_along(self, line: Line, region: Region) -> List<Pair> {
  claim is_in_order(result) and @hints.are_in_range(@lists, result)
  claim every pair in result { pair.segment == 0 and is_allowed(@lists, line, pair) }

  var found = candidates.along(@lists, region, line, 0, @hints)
  found.retain(candidate => not @is_taken(candidate.pair.left, candidate.pair.right))
  best_chain(found.map(candidate => Candidate { ..candidate, score: 1 }))
    .map(candidate => candidate.pair)
}

// For each two events of one kind, the microseconds by which the right one is later than the line
// puts it, from least to most.
fn Tally.residuals(self, line: Line, region: Region) -> List<Int> {
  var residuals = List<Int>()
  for left in region.left_start..region.left_end {
    expected = line.to_right(@lists.left[left].time).micros()
    for right in region.right_start..region.right_end {
      if @lists.left[left].kind == @lists.right[right].kind
          and @hints.is_in_range(@lists.left[left].time, @lists.right[right].time)
          and not @is_taken(left, right) {
        residuals.push(@lists.right[right].time.micros() - expected)
      }
    }
  }

  residuals.sort_by_int(residual => residual)
  residuals
}

fn Tally.is_taken(self, left: Size, right: Size) -> Bool {
  @taken.get(left) is some(time)
    and distance(time, @lists.right[right].time) <= @lists.tolerance.micros()
}
