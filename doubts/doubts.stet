// The doubts that a set-back or a long silence leaves. A rival is given as its pairs, in order.

import ../events { Pair }
import ../hints { Hints }
import ../lists { Lists }
import ../mapping/fit { MaxDrift }
import ../pairing/pairing { Pairing, Section }
import ../search/tally { Tally }
import ./other_drifts
import ./set_backs { SetBacks }

// The rivals to just a part of a segment, which a set-back or a long silence cuts off.
pub fn within_segments(
  pairing: Pairing,
  lists: Lists,
  max_drift: MaxDrift,
  hints: Hints,
) -> List<List<Pair>> {
  tally = Tally.against(pairing, lists, hints)
  sections = pairing.sections(lists.whole())
  shown = SetBacks.new(lists)

  unsettled = sections.flat_map(section => beyond_known_pairs(tally, section, shown, max_drift))
  if not unsettled.is_empty() { return unsettled }
  sections.flat_map(section => shown.rivals_inside(tally, section))
}

// Looks each way from a section's known pairs, for a part that they don't vouch for.
fn beyond_known_pairs(
  tally: Tally,
  section: Section,
  shown: SetBacks,
  max_drift: MaxDrift,
) -> List<List<Pair>> {
  if tally.hints.known.is_empty() { return [] }

  pairs = section.pairs
  known = pairs.filter(pair => pair.is_among(tally.hints.known))
  first = pairs.find_where(pair => pair.is_among(known)) else return []
  last = pairs.find_last_where(pair => pair.is_among(known)) else return []

  var rivals = List<List<Pair>>()
  backward = pairs[..last + 1].reversed()
  for outward in [pairs[first..], backward[..]] {
    found = shown.rival_beyond_known(tally, section, outward[last - first..])
      else other_drifts.rival_beyond(tally, section, known, outward, max_drift)
    if found is some(rival) { rivals.push(rival) }
  }

  rivals
}
