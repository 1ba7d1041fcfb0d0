import ../events { Event }
import ../lists { Lists }

// Follows the pair (10, 10) through 60 uneven events, whose right times the closure gives.
fn followed(right_time: fn(Int, Duration) -> Duration) -> Track {
  left = List.filled_by(60, at => Event { time: at * 1s + at * at * 7ms })
  right = List.filled_by(60, at => Event { time: right_time(at, left[at].time) })
  scene = Scene.new(Lists { left, right, tolerance: 1ms }, 0.01)
  follow(scene, Region.whole(60, 60), [Pair { left: 10, right: 10 }]) else panic("no track")
}

test "a track follows a drift of many tolerances to both ends" {
  track = followed((_, time) => 1h + time + time / 200)
  expect track.pairs.size == 60 and track.support == 60.0
  expect (track.fit.drift() - 0.005).abs() < 1e-9
}

test "a track stops at a jump, and leaves out a stray pair beyond it" {
  track = followed((at, time) => if at < 40 or at == 45 { time } else { time + 300ms })
  expect track.first().left == 0 and track.last().left == 39
}

test "a track crosses a few events that don't fit" {
  track = followed((at, time) => if 30 <= at < 35 { time + 300ms } else { time })
  expect track.pairs.size == 55 and track.pair_near(30).left == 35
}
