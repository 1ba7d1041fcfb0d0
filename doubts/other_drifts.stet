// Over a long silence, a slight change of drift can move the events beyond it by whole pulses, and
// still fit the known pairs.

import ../events { Event, Pair }
import ../lists
import ../mapping/fit { MaxDrift }
import ../mapping/line { distance }
import ../pairing/pairing { Section }
import ../search/tally { Tally, is_near, short_size }

// `known` has the section's known pairs, and `outward` has its pairs that lead away from one.
pub fn rival_beyond(
  tally: Tally,
  section: Section,
  known: [Pair],
  outward: [Pair],
  max_drift: MaxDrift,
) -> List<Pair>? {
  lists = tally.lists
  for cut in long_silences(lists.left, outward) {
    far = outward[cut]
    beyond = section.room.beyond(outward[cut - 1], toward: far)
    for moved in tally.sampled_moves(beyond, outward[cut..].first_items(short_size), section.line) {
      sample = tally.pairs_along(moved, beyond.around(far, short_size))
      other = sample.min_by(pair => (pair.left - far.left).abs()) else continue
      turned = lists.fit_through(outward[..cut] + [other], max_drift).line()
      if not (lists.fits(turned, other) and lists.fits_all(turned, known)) { continue }

      rival =
        tally.pairs_along(turned, section.room).filter(pair => not pair.goes_with(section.pairs))
      changed = section.pairs.filter(pair => not lists.fits(turned, pair))
      if is_near(rival.size, changed) { return rival }
    }
  }

  none
}

// The positions of the pairs that follow a silence longer than all that came before it. The drift
// so far may be too rough to cross one.
fn long_silences(left: [Event], pairs: [Pair]) -> List<Size> {
  var ends = List<Size>()
  for at in 1..pairs.size {
    (start, before) = (left[pairs[0].left].time, left[pairs[at - 1].left].time)
    if distance(before, left[pairs[at].left].time) > distance(start, before) { ends.push(at) }
  }

  ends
}
