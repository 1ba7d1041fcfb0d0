// The two lists that are being lined up, and how closely a pair of their events has to agree.

import ./events { Event, Pair, Region, Tolerance }
import ./mapping/fit { Fit, MaxDrift }
import ./mapping/line { Line }

pub data Lists { left: [Event], right: [Event], tolerance: Tolerance }

pub fn Lists.whole(self) -> Region { Region.whole(@left.size, @right.size) }

// The same events, under this many times the tolerance.
pub fn Lists.loosened(self, factor: Size) -> Lists {
  Lists { ..self, tolerance: @tolerance * factor }
}

// The microseconds by which a pair's right time is ahead of its left one.
pub fn Lists.offset_of(self, pair: Pair) -> Int {
  @right[pair.right].time.micros() - @left[pair.left].time.micros()
}

pub fn Lists.error(self, line: Line, pair: Pair) -> Int {
  line.error(@left[pair.left].time, @right[pair.right].time)
}

// Whether a pair agrees within the tolerance when the line converts it.
pub fn Lists.fits(self, line: Line, pair: Pair) -> Bool {
  @error(line, pair) <= @tolerance.micros()
}

pub fn Lists.fits_all(self, line: Line, pairs: [Pair]) -> Bool {
  pairs.all(pair => @fits(line, pair))
}

pub fn Lists.fit_through(self, pairs: [Pair], max_drift: MaxDrift) -> Fit {
  var fit = Fit.new(max_drift)
  for pair in pairs { fit.add(@left[pair.left].time, @right[pair.right].time) }
  fit
}
