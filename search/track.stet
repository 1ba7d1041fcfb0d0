// Follows an offset outward from some pairs, fitting the drift on the way, until it stops working.

import ../events { Pair, Region }
import ../mapping/fit { Fit }
import ./odds { Odds }
import ./scene { Scene }
import ./view { View }
import ./walker { Walker }

// A walk ends once its support has fallen this far from its peak.
const hopeless_fall = 12.0

// A walk may pass this many left events in a row without a pair, or as many as it has paired.
const least_patience = 24

// The most misses for each pair in a clean run, and the fewest in a ragged one. The margins keep a
// short spell of good or bad luck from counting as either.
const clean_misses = 0.25
const clean_margin = 20.0
const ragged_misses = 0.4
const ragged_margin = 8.0

// A run of pairs along one line.
pub data Track { pairs: List<Pair>, fit: Fit, support: F64 } where not pairs.is_empty()

// The pairs' left events are in order, and inside the region.
pub spec fn runs_through(pairs: [Pair], region: Region) -> Bool {
  every at in 0..pairs.size {
    region.left_start <= pairs[at].left < region.left_end
      and every earlier in 0..at { pairs[earlier].left < pairs[at].left }
  }
}

pub fn Track.first(self) -> Pair { @pairs[0] }
pub fn Track.last(self) -> Pair { @pairs[@pairs.size - 1] }

// The first pair that's at or after a left position, or else the last one.
pub fn Track.pair_near(self, left: Size) -> Pair {
  @pairs[min(@pairs.partition_point(pair => pair.left < left), @pairs.size - 1)]
}

// Whether chance is unlikely to have made such a track anywhere in the region, if it could try this
// share of the combinations there.
pub fn Track.is_evident(self, scene: Scene, region: Region, share: F64 = 1.0) -> Bool {
  var worst = 0.0
  for pair in @pairs { worst = max(worst, scene.error(@fit, pair)) }

  // A line that's fitted to a few pairs makes them look closer than they are.
  looseness = 1.5 * worst / scene.tolerance
  @support >= scene.odds.evident_support(region, looseness, share)
}

// Returns none if no pair that was reached is within the tolerance of the line through them all.
pub fn follow(scene: Scene, region: Region, take seeds: List<Pair>) -> Track? {
  claim if runs_through(old seeds, region) and result is some(track) {
    runs_through(track.pairs, region)
  }

  view = scene.forward
  var pairs = walk(scene, view, region, seeds)
  pairs = mirror(view, walk(scene, scene.backward, view.mirror_region(region), mirror(view, pairs)))

  // The drift is better known now, so a second try may get further.
  pairs = walk(scene, view, region, pairs)

  fit = scene.fit(view, pairs)
  pairs.retain(pair => scene.agrees(fit, pair))
  kept = without_ragged_ends(scene.odds, pairs)
  (run, support) = strongest_run(kept, (last, next) => scene.odds.step_support(last, next))
  if run.is_empty() { return none }
  Track { pairs: run, fit: scene.fit(view, run), support }
}

// Adds pairs at the end, as far as the place where their support peaks.
fn walk(scene: Scene, view: View, region: Region, take pairs: List<Pair>) -> List<Pair> {
  claim if runs_through(old pairs, region) { runs_through(result, region) }

  last = pairs.last() else return pairs
  var walker = Walker { scene, view, region, fit: scene.fit(view, pairs), last }
  var peak = 0.0, size_at_peak = pairs.size
  for position in last.left + 1..region.left_end {
    if position - walker.last.left > max(least_patience, pairs.size) { break }

    step = walker.step_for(position) else continue
    walker.advance(step)
    if walker.support < peak - hopeless_fall { break }

    pairs.push(step.pair)
    if walker.support > peak {
      peak = walker.support
      size_at_peak = pairs.size
    }
  }

  pairs.truncate(size_at_peak)
  pairs
}

fn mirror(view: View, take pairs: List<Pair>) -> List<Pair> {
  claim result.size == (old pairs).size and every at, pair in result {
    pair.left == view.left.marks.size - 1 - (old pairs)[result.size - 1 - at].left
  }

  pairs.reverse()
  for edit pair in pairs { pair = view.mirror_pair(pair) }
  pairs
}

// If events fall on whole seconds and a clock jumps by whole seconds, the old offset still pairs
// enough of them to keep a track going. What gives the jump away is that far more are then missed.
fn without_ragged_ends(odds: Odds, pairs: [Pair]) -> [Pair] {
  claim every region: Region {
    if runs_through(pairs, region) { runs_through(result, region) }
  }

  (clean, lead) =
    strongest_run(pairs, (last, next) => 1.0 - odds.misses_between(last, next) / clean_misses)
  other_pairs = F64(pairs.size - clean.size)
  other_misses = misses_in(odds, pairs) - misses_in(odds, clean)
  is_ragged = other_misses >= other_pairs * ragged_misses + ragged_margin
  if lead >= clean_margin and is_ragged { clean } else { pairs }
}

fn misses_in(odds: Odds, pairs: [Pair]) -> F64 {
  var misses = 0.0
  for at in 1..pairs.size { misses += odds.misses_between(pairs[at - 1], pairs[at]) }
  misses
}

// The consecutive pairs that have the most support, and that support.
fn strongest_run(pairs: [Pair], step_support: fn(Pair, Pair) -> F64) -> ([Pair], F64) {
  claim every region: Region {
    if runs_through(pairs, region) { runs_through(result.0, region) }
  }

  var best = pairs[..0], best_support = 0.0, start = 0, support = 0.0
  for at, pair in pairs {
    if at > 0 { support += step_support(pairs[at - 1], pair) }
    if support < 1.0 {
      start = at
      support = 1.0
    }

    if support > best_support {
      best = pairs[start..at + 1]
      best_support = support
    }
  }

  (best, best_support)
}
