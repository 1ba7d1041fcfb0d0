// Finds the slight jumps and changes of drift that a track went straight across. One line then has
// to serve both sides, and would leave the events that are furthest from it unmatched.

import ../events { Pair }
import ../mapping/fit { Fit, widest_drift }
import ./odds { free_pairs }
import ./scene { Scene }

// Two lines have to pair this many more events than one does.
const least_gain = 3

// A second line is unlikely to save this many squares of the tolerance by suiting the noise.
const noise_squares = 5.0

// Each level goes through all the pairs, so with no limit the time could be quadratic.
const most_levels = 8

// Splits a segment's pairs wherever two lines clearly do better than one.
pub fn at_changes(scene: Scene, pairs: [Pair], levels: Size = most_levels) -> List<List<Pair>> {
  decreases levels

  if levels > 0 and likeliest_change(scene, pairs) is some(cut) {
    (before, after) = (pairs[..cut], pairs[cut..])
    gain = pair_count(scene, before) + pair_count(scene, after) - pair_count(scene, pairs)
    if gain >= least_gain {
      // allow(deep-input): `levels` keeps it shallow.
      return at_changes(scene, before, levels - 1) + at_changes(scene, after, levels - 1)
    }
  }

  [pairs]
}

// Where two lines suit the pairs best, unless noise would explain it. These lines have no limit on
// their drift, or a steady drift beyond it would look like a change.
fn likeliest_change(scene: Scene, pairs: [Pair]) -> Int? {
  whole = scene.forward.extend_fit(Fit.new(widest_drift), pairs)
  before = savings(scene, whole, pairs)
  after = savings(scene, whole, pairs.reversed())

  var cuts = List.filled_by(pairs.size, cut => cut)
  cuts.retain(cut => min(cut, pairs.size - cut) > free_pairs)
  cut = try cuts.max_by(cut => before[cut] + after[pairs.size - cut])
  saved = before[cut] + after[pairs.size - cut]
  if saved > noise_squares * scene.tolerance.powi(2) { cut } else { none }
}

// For each number of leading pairs, the squares that they'd save by having a line of their own.
fn savings(scene: Scene, whole: Fit, pairs: [Pair]) -> List<F64> {
  var saved: List<F64> = [0.0], own = Fit.new(widest_drift)
  for pair in pairs {
    (left, right) = scene.forward.times(pair)
    own.add(left, right)
    saved.push(whole.added_squares(own))
  }

  saved
}

// How many events the line through some pairs would pair, from the first of them to the last.
pub fn pair_count(scene: Scene, pairs: [Pair]) -> Int {
  (view, first, last) = (scene.forward, pairs[0], pairs[pairs.size - 1])
  fit = scene.fit(view, pairs)
  line = fit.line()

  var count = if scene.agrees(fit, first) { 1 } else { 0 }, taken = first.right
  for left in first.left + 1..=last.left {
    mark = view.left.marks[left]
    seen = view.nearest_right(mark.kind, line.to_right(mark.time), taken) else continue
    pair = Pair { left, right: seen.position }
    if seen.position <= last.right and scene.agrees(fit, pair) and view.allows(pair) {
      count += 1
      taken = seen.position
    }
  }

  count
}
