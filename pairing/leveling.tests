import ../events { Event }

// Two segments of four pairs. The first has a slight drift about an offset of zero.
fn drift_before(next_offset: Duration) -> F64 {
  left = [0s, 1s, 2s, 3s, 60s, 61s, 62s, 63s].map(time => Event { time })
  offsets = [-3ms, -1ms, 1ms, 3ms] + List.filled(4, next_offset)
  right = List.filled_by(8, at => Event { time: left[at].time + offsets[at] })
  pairs = List.filled_by(8, at => Pair { left: at, right: at, segment: at / 4 })
  lists = Lists { left, right, tolerance: 10ms }
  lines = pairs.chunks(4).map(part => lists.fit_through(part, 0.01).line())
  leveled(Pairing { lines, pairs }, lists).lines[0].drift()
}

test "a slight drift stays if the line without it would leave no call for the next segment" {
  expect drift_before(10ms) == 0.002 and drift_before(11ms) == 0.0
}
