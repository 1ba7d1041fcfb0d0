// What every step of the search needs to know.

import ../events { Event, Pair, Tolerance }
import ../hints { Hints }
import ../mapping/fit { Fit, MaxDrift }
import ./odds { Odds }
import ./view { View }

pub data Scene {
  forward: View,
  backward: View,
  odds: Odds,
  // In microseconds, with one added for the rounding of the times themselves.
  tolerance: F64,
  max_drift: MaxDrift,
}

pub fn Scene.new(
  left: [Event],
  right: [Event],
  tolerance: Tolerance,
  max_drift: MaxDrift,
  hints: Hints = Hints {},
) -> Scene {
  forward = View.new(left, right, hints)
  backward = forward.mirrored()
  odds = Odds.new(forward, tolerance)
  Scene { forward, backward, odds, tolerance: F64(tolerance.micros() + 1), max_drift }
}

pub fn Scene.fit(self, view: View, pairs: [Pair]) -> Fit {
  view.extend_fit(Fit.new(@max_drift), pairs)
}

pub fn Scene.agrees(self, fit: Fit, pair: Pair) -> Bool { @error(fit, pair) <= @tolerance }

pub fn Scene.error(self, fit: Fit, pair: Pair) -> F64 { @residual(fit, pair).abs() }

pub fn Scene.residual(self, fit: Fit, pair: Pair) -> F64 {
  (left, right) = @forward.times(pair)
  fit.residual(left, right)
}
