// Fits a line to pairs of times by least squares, one pair at a time. Its floats are microseconds.

import ./line { Line, even_rate }

pub const widest_drift = 0.5

// A limit on the seconds that the faster clock gains in each second of the slower one.
pub type MaxDrift = F64 where 0.0 <= it <= widest_drift

// The drift at which the left clock is faster by the limit.
pub fn slowest_drift(max_drift: MaxDrift) -> F64 { 1.0 / (1.0 + max_drift) - 1.0 }

// Everything is measured from the first pair, so that times since 1970 lose no precision. A pair's
// `elapsed` is how far the left clock has moved, and its `gain` is how much further the right has.
pub type Fit {
  max_drift: MaxDrift,
  first_left: Duration = 0s,
  first_right: Duration = 0s,
  count: F64 = 0.0,
  mean_elapsed: F64 = 0.0,
  mean_gain: F64 = 0.0,
  // The sums of elapsed * elapsed and of elapsed * gain, each taken about its mean.
  spread: F64 = 0.0,
  covariation: F64 = 0.0,
}

pub fn Fit.new(max_drift: MaxDrift) -> Fit { Fit { max_drift } }

pub fn Fit.add(edit self, left: Duration, right: Duration) {
  if @count == 0.0 {
    @first_left = left
    @first_right = right
  }

  elapsed = @elapsed(left)
  gain = @gain(left, right)
  step = elapsed - @mean_elapsed
  @count += 1.0
  @mean_elapsed += step / @count
  @mean_gain += (gain - @mean_gain) / @count
  @spread += step * (elapsed - @mean_elapsed)
  @covariation += step * (gain - @mean_gain)
}

// The best drift within the limit. Pairs that are all at one instant show none.
pub fn Fit.drift(self) -> F64 {
  slowest = slowest_drift(@max_drift)
  if @spread > 0.0 { (@covariation / @spread).clamp(slowest, @max_drift) } else { 0.0 }
}

pub fn Fit.line(self) -> Line {
  Line {
    left: @first_left,
    right: @first_right + rounded(@mean_gain - @drift() * @mean_elapsed) * 1us,
    rate: even_rate + rounded(@drift() * F64(even_rate)),
  }
}

// How much later the right time is than the line puts it.
pub fn Fit.residual(self, left: Duration, right: Duration) -> F64 {
  @gain(left, right) - @mean_gain - @drift() * (@elapsed(left) - @mean_elapsed)
}

// Where a left time should fall on the right clock, and how far off that may be if each pair so far
// may be off by `noise`. A drift that the noise could explain is left out, since real ones are
// mostly tiny, and a false one would grow into a large error over a long silence.
pub fn Fit.predict(self, left: Duration, noise: F64) -> (Duration, F64) {
  drift_error = noise / @spread.sqrt()
  drift = if @drift().abs() > drift_error { @drift() } else { 0.0 }
  reach = @elapsed(left) - @mean_elapsed
  time = @first_right + (left - @first_left) + rounded(@mean_gain + drift * reach) * 1us
  (time, noise / @count.sqrt() + min(2.0 * drift_error, @max_drift) * reach.abs())
}

// Whether the squares of how far a drift moves these pairs add up to at most the tolerance's
// square. One step of a line's rate is taken off the drift, so that rounding can't decide a tie.
pub fn Fit.could_be_noise(self, drift: F64, tolerance: F64) -> Bool {
  (drift.abs() - 1.0 / F64(even_rate)) * @spread.sqrt() <= tolerance
}

// Whether this line suits another fit's pairs about as well as their own line does. It may be a
// quarter of the tolerance away, and more if they're few, since their own line is then uncertain.
pub fn Fit.explains(self, part: Fit, tolerance: F64) -> Bool {
  @added_squares(part) <= tolerance * tolerance * (part.count / 16.0 + 4.0)
}

// What this line adds to the squared residuals that another fit's pairs have on their own line.
pub fn Fit.added_squares(self, part: Fit) -> F64 {
  shift =
    @residual(part.first_left, part.first_right) + part.mean_gain - @drift() * part.mean_elapsed
  tilt = part.drift() - @drift()
  part.count * shift * shift + part.spread * tilt * tilt
}

fn Fit.elapsed(self, left: Duration) -> F64 { F64(left.micros() - @first_left.micros()) }

fn Fit.gain(self, left: Duration, right: Duration) -> F64 {
  F64((right.micros() - @first_right.micros()) - (left.micros() - @first_left.micros()))
}

pub fn rounded(number: F64) -> Int {
  number.round().to_int() else panic("the ranges of Duration and MaxDrift keep a fit within Int")
}
