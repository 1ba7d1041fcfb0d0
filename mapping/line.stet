// The relation between two clocks while neither of them jumps: an offset and a steady drift.
// It's kept in integers, so that a conversion is as exact far from zero as near it.

// The rate of two clocks that keep pace. Rounding a rate costs under a microsecond in 30 years.
pub const even_rate = 1_000_000_000_000_000

// How far the right clock moves while the left one moves by `even_rate`.
pub type Rate = Int where even_rate / 2 <= it <= even_rate * 3 / 2

// `left` and `right` are what the two clocks showed at one instant.
pub data Line { left: Duration, right: Duration, rate: Rate = even_rate }

// A line with no drift. The offset is split between the clocks, since it may not fit in a Duration.
pub fn Line.of_offset(micros: Int) -> Line {
  Line { left: -(micros / 2) * 1us, right: (micros - micros / 2) * 1us }
}

pub fn Line.to_right(self, time: Duration) -> Duration {
  (@right.micros() + scale(time.micros() - @left.micros(), @rate, even_rate)) * 1us
}

pub fn Line.to_left(self, time: Duration) -> Duration {
  (@left.micros() + scale(time.micros() - @right.micros(), even_rate, @rate)) * 1us
}

// The seconds that the right clock gains in each second of the left one.
pub fn Line.drift(self) -> F64 { F64(@rate - even_rate) / F64(even_rate) }

// By how many microseconds two times disagree after conversion, in whichever direction is worse.
pub fn Line.error(self, left: Duration, right: Duration) -> Int {
  max(distance(@to_right(left), right), distance(@to_left(right), left))
}

// The microseconds between two times. Subtracting the Durations would clamp a very large answer.
pub fn distance(a: Duration, b: Duration) -> Int { (a.micros() - b.micros()).abs() }

// Multiplies by a fraction, and rounds to the nearest whole number.
fn scale(micros: Int, numerator: Rate, denominator: Rate) -> Int {
  Int((i128(micros) * numerator + denominator / 2).floor_div(denominator))
}

pub proof fn conversion_keeps_order(line: Line, earlier: Duration, later: Duration) {
  require earlier <= later

  claim line.to_right(earlier) <= line.to_right(later)
  claim line.to_left(earlier) <= line.to_left(later)
}

// A Duration stops at about 36,000 years, so a result at that limit may have been cut short.
pub spec fn is_inside_range(time: Duration) -> Bool { time.micros().abs() < 1 << 60 }

pub proof fn round_trip_is_within_a_microsecond(line: Line, time: Duration) {
  claim if is_inside_range(line.to_right(time)) {
    (line.to_left(line.to_right(time)).micros() - time.micros()).abs() <= 1
  }

  claim if is_inside_range(line.to_left(time)) {
    (line.to_right(line.to_left(time)).micros() - time.micros()).abs() <= 1
  }
}

pub proof fn conversion_is_within_half_a_microsecond_of_the_line(line: Line, time: Duration) {
  spec moved = line.to_right(time).micros() - line.right.micros()
  spec exact = (time.micros() - line.left.micros()) * line.rate

  claim if is_inside_range(line.to_right(time)) {
    (moved * even_rate - exact).abs() <= even_rate / 2
  }
}
