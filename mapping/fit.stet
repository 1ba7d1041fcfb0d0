// Fits a line to pairs of times by least squares, one pair at a time. Its floats are microseconds.

import ./line { Line, even_rate }

// A limit on the seconds that one clock gains or loses in each second of the other.
pub type MaxDrift = F64 where 0.0 <= it <= 0.5

// Everything is measured from the first pair, so that times since 1970 lose no precision. A pair's
// `elapsed` is how far the left clock has moved, and its `gain` is how much further the right has.
pub type Fit {
  max_drift: MaxDrift,
  first_left: Duration = 0s,
  first_right: Duration = 0s,
  count: F64 = 0.0,
  mean_elapsed: F64 = 0.0,
  mean_gain: F64 = 0.0,
  // The sums of elapsed * elapsed and of elapsed * gain, each taken about its mean.
  spread: F64 = 0.0,
  covariation: F64 = 0.0,
}

pub fn Fit.new(max_drift: MaxDrift) -> Fit { Fit { max_drift } }

pub fn Fit.add(edit self, left: Duration, right: Duration) {
  if @count == 0.0 {
    @first_left = left
    @first_right = right
  }

  elapsed = @elapsed(left)
  gain = @gain(left, right)
  step = elapsed - @mean_elapsed
  @count += 1.0
  @mean_elapsed += step / @count
  @mean_gain += (gain - @mean_gain) / @count
  @spread += step * (elapsed - @mean_elapsed)
  @covariation += step * (gain - @mean_gain)
}

// The best drift within the limit. Pairs that are all at one instant show none.
pub fn Fit.drift(self) -> F64 {
  if @spread > 0.0 { (@covariation / @spread).clamp(-@max_drift, @max_drift) } else { 0.0 }
}

pub fn Fit.line(self) -> Line {
  Line {
    left: @first_left,
    right: @first_right + rounded(@mean_gain - @drift() * @mean_elapsed) * 1us,
    rate: even_rate + rounded(@drift() * F64(even_rate)),
  }
}

fn Fit.elapsed(self, left: Duration) -> F64 { F64(left.micros() - @first_left.micros()) }

fn Fit.gain(self, left: Duration, right: Duration) -> F64 {
  F64((right.micros() - @first_right.micros()) - (left.micros() - @first_left.micros()))
}

fn rounded(number: F64) -> Int {
  number.round().to_int() else panic("the ranges of Duration and MaxDrift keep a fit within Int")
}
