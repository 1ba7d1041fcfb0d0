// Says how much a run of pairs is worth, given how easily these recordings agree by chance.
// That worth is called support, and is counted in pairs.

import ../events { Pair, Region, Tolerance }
import ../mapping/line { distance }
import ./view { Sighting, View }

// An offset and a drift can be chosen to suit this many pairs, so those show nothing.
pub const free_pairs = 2

// Real events have habits, such as round times, so they coincide more than random ones would.
const least_chance = 0.01
const least_looseness = 0.2

// A recorder that's paused misses many events at one stroke, so that costs no more than this many.
const pause_misses = 4.0

// Evidence has to be this many times rarer than what chance would make once.
pub const safety_factor = 10.0

pub type Odds {
  // How many right events of each kind there are in a microsecond.
  densities: List<F64>,
  // The chance that an event finds a partner at a wrong offset.
  pub readonly chance: F64,
  // The share of the right events that the left recorder can be expected to have.
  left_share: F64,
}

pub fn Odds.new(view: View, tolerance: Tolerance) -> Odds {
  densities = view.right.by_kind.map(sightings => typical_density(sightings, tolerance))
  var chance = 0.0, left_share = 0.0
  for kind, sightings in view.left.by_kind {
    if sightings.is_empty() { continue }
    weight = F64(sightings.size) / F64(view.left.marks.size)
    (left, right) = (typical_density(sightings, tolerance), densities[kind])
    chance += weight * chance_within(F64(tolerance.micros()), right)
    left_share += weight * if left < right { left / right } else { 1.0 }
  }

  Odds { densities, chance: max(least_chance, chance), left_share }
}

// What `next` adds to a run that ended with `last`: one pair, less the events that it skips.
pub fn Odds.step_support(self, last: Pair, next: Pair) -> F64 {
  1.0 - @miss_cost() * @misses_between(last, next)
}

// The events that are skipped between two pairs, as an average of the two sides.
pub fn Odds.misses_between(self, last: Pair, next: Pair) -> F64 {
  left = F64(next.left - last.left - 1)
  right = F64(next.right - last.right - 1) * @left_share
  min(left, right) + min((left - right).abs() / 2.0, pause_misses)
}

// What a pair loses if it was looked for this many microseconds beyond the tolerance. One that was
// bound to be found loses more than it's worth, so that only later pairs can vouch for it.
pub fn Odds.doubt(self, kind: Size, leeway: F64) -> F64 {
  2.0 * (1.0 - @chance) * chance_within(leeway, @densities[kind])
}

// The support that chance is unlikely to reach anywhere in a region. `looseness` is the share of
// the tolerance that the pairs need, since chance finds close pairs less often. `share` is the
// share of the region's combinations that it can try.
pub fn Odds.evident_support(self, region: Region, looseness: F64 = 1.0, share: F64 = 1.0) -> F64 {
  chance = max(least_chance, @chance * looseness.clamp(least_looseness, 1.0))
  tries = F64(region.left_size()) * F64(region.right_size()) * share
  break_even = @miss_cost() / (1.0 + @miss_cost())
  if chance >= break_even { return F64.infinity() }
  F64(free_pairs) + (1.0 + safety_factor * tries).ln() / (break_even / chance).ln()
}

// Whether chance is unlikely to pair this many of some events along any of a few lines.
pub fn Odds.is_evident_count(self, pairs: Int, events: Int, lines: Int) -> Bool {
  var expected = F64(lines)
  for found in 1..=pairs - free_pairs {
    expected *= @chance * F64(events - free_pairs) / F64(found)
  }

  expected * safety_factor <= 1.0
}

// A run gains support while over about 40% of its events are paired, or more if chance pairs many.
fn Odds.miss_cost(self) -> F64 { 0.7 + 2.5 * @chance }

// The chance that random events put one within so many microseconds of a given time.
fn chance_within(micros: F64, density: F64) -> F64 { 1.0 - (-2.0 * micros * density).exp() }

// Events in a microsecond. It goes by the median length of a few gaps in a row, which jumps and
// silences hardly affect. Events within the tolerance of another offer chance no new partner, so
// they're left out, along with the time that was passed over.
fn typical_density(sightings: [Sighting], tolerance: Tolerance) -> F64 {
  var gaps = List<F64>(), last = sightings.first() else return 0.0
  for seen in sightings {
    gap = distance(last.time, seen.time) - tolerance.micros()
    if gap > 0 {
      gaps.push(F64(gap))
      last = seen
    }
  }

  if gaps.is_empty() { return 0.0 }
  in_a_row = min(4, gaps.size)
  lengths = List.filled_by(gaps.size - in_a_row + 1, at => gaps[at..at + in_a_row].sum())
  F64(in_a_row) / lengths.sorted()[lengths.size / 2]
}
