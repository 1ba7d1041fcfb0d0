// Votes on the drift of a line that goes through a known pair. A track has to settle on a drift
// from its first few steps, which goes wrong if the events that agree are far off, or few among
// many.

import ../events { Pair, Region }
import ../pairing/chain { Candidate, best_chain }
import ./scene { Scene }

// How many events on each side of the known pair are looked at.
pub const reach = 50

// How many of their combinations have a line tried through them, if there are more.
const most_lines = 200

// The pairs nearby on the best line through the pivot, unless chance could have made as many.
pub fn best_line(scene: Scene, room: Region, pivot: Pair) -> List<Pair>? {
  (view, region) = (scene.forward, room.around(pivot, reach))
  var possible = List<Pair>()
  for left in region.left_start..region.left_end {
    for seen in view.partners_in(region, left) {
      pair = Pair { left, right: seen.position }
      if scene.agrees(scene.fit(view, [pivot, pair]), pair) and view.allows(pair) {
        possible.push(pair)
      }
    }
  }

  var best = List<Pair>()
  for group in possible.chunks(1 + possible.size / most_lines) {
    fit = scene.fit(view, [pivot, group[0]])
    agreeing = possible.filter(pair => scene.agrees(fit, pair))
    if agreeing.size > best.size { best = agreeing }
  }

  pairs = best_chain(best.map(pair => Candidate { pair, score: 1 })).map(chosen => chosen.pair)
  is_evident =
    scene.odds.is_evident_count(pairs.size, region.left_size(), 1 + possible.size - best.size)
  if is_evident and pivot.is_among(pairs) { pairs } else { none }
}
