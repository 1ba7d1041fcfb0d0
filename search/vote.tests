import ../events { Event }
import ../lists { Lists }

fn likely_rights(left: [Duration], right: [Duration], anchor: Size, expected: Size) -> List<Size> {
  events = [left, right].map(times => times.map(time => Event { time }))
  scene = Scene.new(Lists { left: events[0], right: events[1], tolerance: 1ms }, 0.01)
  likely_pairs(scene, Region.whole(left.size, right.size), anchor, expected).map(pair => pair.right)
}

test "the offset whose gaps agree leads, despite drift and missed events" {
  left = [0s, 3s, 10s, 11s, 25s, 40s]
  right = [80s, 83s, 100s, 110.05s, 111.055s, 118s, 125.125s, 140.2s]
  expect likely_rights(left, right, 2, 0)[0] == 3
}

test "among evenly spaced events, those around the expected one are offered" {
  ticks = List.filled_by(200, at => at * 1s)
  rights = likely_rights(ticks, ticks, 100, 150)
  expect [149, 150, 151].all(position => rights.has(position))
}
