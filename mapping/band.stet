// Fits the line whose worst error is least. Where errors are nearly as large as the tolerance,
// least squares leans toward the commoner ones and loses the others. Its floats are microseconds.

import ./fit { MaxDrift, rounded, slowest_drift }
import ./line { Line, even_rate }

// This narrows a drift down to less than one step of a line's rate.
const halvings = 52

// To leave out strays, drifts are tried this many steps to either side, and then again around the
// best with steps of half the size.
const steps_aside = 4
const refinements = 7

// As in a Fit, these are measured from the first pair.
type Point { elapsed: F64, gain: F64 }

// This many points have a height from `low` to `high`, once the drift is taken off their gains.
type Band { drift: F64, low: F64, high: F64, count: Int }

// The line down the middle of as many of these left and right times as it can keep within the
// tolerance. If any line fits them all, it does.
pub fn middle_line(times: [(Duration, Duration)], tolerance: F64, max_drift: MaxDrift) -> Line {
  (left, right) = times[0]
  points = times.map(((on_left, on_right)) => {
    elapsed = on_left.micros() - left.micros()
    Point { elapsed: F64(elapsed), gain: F64(on_right.micros() - right.micros() - elapsed) }
  })

  band = band_for_most(points, 2.0 * tolerance, max_drift)
  Line {
    left,
    right: right + rounded((band.low + band.high) / 2.0) * 1us,
    rate: even_rate + rounded(band.drift * F64(even_rate)),
  }
}

fn Point.height(self, drift: F64) -> F64 { @gain - drift * @elapsed }

fn band_for_most(points: [Point], width: F64, max_drift: MaxDrift) -> Band {
  var band = narrowest(points, max_drift)
  if band.high - band.low <= width { return band }

  // A step tilts the band by `slack` from end to end, so it's widened by that much to miss nothing.
  span = 1.0 + (points.map(point => point.elapsed.abs()).max() else panic("there are points"))
  var drift = band.drift, slack = width / 2.0
  for _ in 0..refinements {
    tries = List.filled_by(2 * steps_aside + 1, step => {
      tried = drift + F64(step - steps_aside) * slack / span
      fullest(points, tried.clamp(slowest_drift(max_drift), max_drift), width + slack)
    })

    best = tries.max_by(it => (it.count, it.low - it.high)) else panic("some were tried")
    band = narrowest(
      points.filter(point => best.low <= point.height(best.drift) <= best.high),
      max_drift,
    )
    if band.high - band.low <= width { return band }

    drift = best.drift
    slack /= 2.0
  }

  fullest(points, band.drift, width)
}

// More drift narrows the band for as long as its highest point comes after its lowest.
fn narrowest(points: [Point], max_drift: MaxDrift) -> Band {
  var least = slowest_drift(max_drift), most: F64 = max_drift, drift = 0.0
  var best = Band { drift, low: -F64.infinity(), high: F64.infinity(), count: points.size }
  for _ in 0..halvings {
    highest = points.max_by(point => point.height(drift)) else panic("there are points")
    lowest = points.min_by(point => point.height(drift)) else panic("there are points")
    (low, high) = (lowest.height(drift), highest.height(drift))
    if high - low < best.high - best.low { best = Band { ..best, drift, low, high } }

    if highest.elapsed > lowest.elapsed { least = drift } else { most = drift }
    drift = (least + most) / 2.0
  }

  best
}

// The band with this drift that holds the most points, and is no wider than this.
fn fullest(points: [Point], drift: F64, width: F64) -> Band {
  heights = points.map(point => point.height(drift)).sorted()
  var best = Band { drift, low: heights[0], high: heights[0], count: 1 }, start = 0
  for end, high in heights {
    while start < end and high - heights[start] > width { start += 1 }
    count = end - start + 1
    if count > best.count { best = Band { drift, low: heights[start], high, count } }
  }

  best
}
