// What every step of the search needs to know.

import ../events { Pair, Region, Tolerance }
import ../hints { Hints }
import ../lists { Lists }
import ../mapping/fit { Fit, MaxDrift }
import ./odds { Odds }
import ./selection { Selection }
import ./view { View }

pub data Scene {
  forward: View,
  backward: View,
  odds: Odds,
  // In microseconds, with one added for the rounding of the times themselves.
  tolerance: F64,
  given_tolerance: Tolerance,
  max_drift: MaxDrift,
}

pub fn Scene.new(lists: Lists, max_drift: MaxDrift, hints: Hints = Hints {}) -> Scene {
  Scene.of(View.new(lists.left, lists.right, hints), lists.tolerance, max_drift)
}

// A scene of just some events, whose known pairs are the given ones.
pub fn Scene.only(self, selection: Selection, known: [Pair] = []) -> Scene {
  Scene.of(@forward.only(selection, known), @given_tolerance, @max_drift)
}

fn Scene.of(take forward: View, given_tolerance: Tolerance, max_drift: MaxDrift) -> Scene {
  backward = forward.mirrored()
  odds = Odds.new(forward, given_tolerance)
  tolerance = F64(given_tolerance.micros() + 1)
  Scene { forward, backward, odds, tolerance, given_tolerance, max_drift }
}

pub fn Scene.whole(self) -> Region {
  Region.whole(@forward.left.marks.size, @forward.right.marks.size)
}

pub fn Scene.fit(self, view: View, pairs: [Pair]) -> Fit {
  view.extend_fit(Fit.new(@max_drift), pairs)
}

pub fn Scene.agrees(self, fit: Fit, pair: Pair) -> Bool { @error(fit, pair) <= @tolerance }

pub fn Scene.error(self, fit: Fit, pair: Pair) -> F64 { @residual(fit, pair).abs() }

pub fn Scene.residual(self, fit: Fit, pair: Pair) -> F64 {
  (left, right) = @forward.times(pair)
  fit.residual(left, right)
}
