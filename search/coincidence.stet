// Says whether a run could be a coincidence, given how far its events repeat. Those that fall on a
// beat, or come in like groups, agree at wrong offsets far more often than random ones would.

import ../events { Pair, Region }
import ./odds { free_pairs, safety_factor }
import ./scene { Scene }
import ./view { View }

// This many pairs are moved by up to this many places in each direction.
const sample_size = 16
const most_places = 16

// A rhythm is only measured roughly, so this many times the tries make sure of ruling it out.
pub const roughness_margin = 30.0

// A longer segment is never put down to chance.
const longest_by_chance = 32

// Whether these events repeat so much that chance could make such a run somewhere in the region, if
// it could try this share of the combinations there.
pub fn could_explain(scene: Scene, pairs: [Pair], region: Region, share: F64) -> Bool {
  chance = echo_share(scene, pairs)
  (first, last) = (pairs[0], pairs[pairs.size - 1])
  misses = min(last.left - first.left, last.right - first.right) + 1 - pairs.size

  // This is the logarithm of how many such runs to expect, however their misses are placed.
  var expected = (safety_factor * F64(region.left_size()) * F64(region.right_size()) * share).ln()
  for found in 1..=pairs.size - free_pairs {
    expected += (chance * F64(found + misses) / F64(found)).ln()
  }

  expected > 0.0
}

// If a short segment may only be chance, this returns what a neighbor's line pairs in its place.
// It's none if that's too little to show that the line goes on.
pub fn rival_from(scene: Scene, neighbor: [Pair], segment: [Pair], room: Region) -> List<Pair>? {
  view = scene.forward
  if segment.size > longest_by_chance or segment.any(pair => pair.is_among(view.hints.known)) {
    return none
  }

  (fit, nearby) =
    (scene.fit(view, neighbor), room.around(segment[segment.size / 2], longest_by_chance))
  var pairs = List<Pair>()
  for left in nearby.left_start..nearby.left_end {
    for seen in view.partners_in(nearby, left) {
      pair = Pair { left, right: seen.position }
      if scene.agrees(fit, pair) and view.allows(pair) and pair.fits_between(pairs) {
        pairs.push(pair)
      }
    }
  }

  if pairs.size >= free_pairs and could_explain(scene, segment, room, roughness_margin) {
    pairs
  } else {
    none
  }
}

// The share of some pairs' events that still find a partner if the first is given a wrong one.
pub fn echo_share(scene: Scene, pairs: [Pair]) -> F64 {
  sample = pairs[max(pairs.size - sample_size, 0) / 2..].first_items(sample_size)
  mirrored = sample.reversed().map(pair => scene.forward.mirror_pair(pair))
  tries = echoes(scene.forward, sample, scene.tolerance)
    + echoes(scene.backward, mirrored, scene.tolerance)
  if tries.is_empty() { 0.0 } else { F64(tries.count(is_found => is_found)) / F64(tries.size) }
}

// Moves the first pair's right event onto each of the next few, and says whether the others land on
// events too.
fn echoes(view: View, pairs: [Pair], tolerance: F64) -> List<Bool> {
  first = view.right.marks[pairs[0].right]
  view.right.by_kind[first.kind][first.rank + 1..].first_items(most_places).flat_map(other => {
    delay = other.time - first.time
    pairs[1..].map(pair => view.right.echo_of(pair.right, delay, tolerance) is not none)
  })
}
