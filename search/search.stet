// Finds roughly which events go together. Nothing here has to be exact, since ../pairing makes the
// final pairs and keeps the package's guarantees whatever it's given.

import ../events { Event, Pair, Region, Tolerance }
import ../mapping/fit { MaxDrift }
import ./contest
import ./scene { Scene }

// Some pairs of each segment, in order. There are no segments if the recordings don't match.
pub data Sketch { segments: List<List<Pair>> = [] }

pub fn sketch(left: [Event], right: [Event], tolerance: Tolerance, max_drift: MaxDrift) -> Sketch {
  scene = Scene.new(left, right, tolerance, max_drift)
  whole = Region.whole(left.size, right.size)
  outcome = contest.hold(scene, whole) else return Sketch {}

  // A few events can't rule out chance, so there the caller's word that they match is taken.
  pairs_half = 2 * outcome.winner.pairs.size >= min(left.size, right.size)
  if not (outcome.is_evident or pairs_half) { return Sketch {} }

  Sketch { segments: [outcome.winner.pairs] }
}
