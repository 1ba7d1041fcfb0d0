// Everything that gets a result marked ambiguous. Each doubt is a rival, which is given as its
// pairs, in order. A result has the rivals of the first of these that finds any:
//
// 1. The search came upon another offset, which still stands (sketched.stet).
// 2. A recount finds one, with the fitted drifts or else without those that were left out
//    (../search/recount.stet).
// 3. A set-back or a long silence cuts some of a segment off from its known pairs (set_backs.stet
//    and other_drifts.stet).
// 4. One clock was set back inside a segment (set_backs.stet).
//
// Known pairs then add these:
//
// 5. One of them may be a slip (slips.stet).
// 6. The place of a jump between two of them is a guess (movable_jumps.stet).

import ../events { Pair }
import ../hints { Hints }
import ../lists { Lists }
import ../mapping/fit { MaxDrift }
import ../pairing/pairing { Pairing, Section }
import ../search/recount
import ../search/tally { Tally }
import ./movable_jumps
import ./other_drifts
import ./set_backs { SetBacks }
import ./slips

// Doubts 1 to 4. `searched` has the search's rivals, and `final` is `fitted` once it's been
// leveled.
pub fn first_found(
  take searched: List<List<Pair>>,
  fitted: Pairing,
  final: Pairing,
  lists: Lists,
  max_drift: MaxDrift,
  hints: Hints,
) -> List<List<Pair>> {
  if_any(searched)
    else if_any(recounted(fitted, final, lists, hints))
    else within_segments(final, lists, max_drift, hints)
}

// Adds doubts 5 and 6. `certain` is what's found without the known pairs, if that's unmarked.
pub fn add_for_known_pairs(
  edit rivals: List<List<Pair>>,
  pairing: Pairing,
  certain: read Pairing?,
  lists: Lists,
  hints: Hints,
) {
  if certain is some(it) {
    rivals = slips.rivals_from(it.pairs, lists, hints.known) + rivals
  }

  rivals.append(movable_jumps.rivals_to(pairing, lists, hints))
}

fn if_any(take rivals: List<List<Pair>>) -> List<List<Pair>>? {
  if rivals.is_empty() { none } else { rivals }
}

// A drift that's left out may still be real, so a rival counts with it or without it.
fn recounted(fitted: Pairing, final: Pairing, lists: Lists, hints: Hints) -> List<List<Pair>> {
  rivals = recount.rivals_to(fitted, lists, hints)
  if not rivals.is_empty() or final.lines == fitted.lines { return rivals }
  recount.rivals_to(final, lists, hints)
}

// The rivals to just a part of a segment, which a set-back or a long silence cuts off.
fn within_segments(
  pairing: Pairing,
  lists: Lists,
  max_drift: MaxDrift,
  hints: Hints,
) -> List<List<Pair>> {
  tally = Tally.against(pairing, lists, hints)
  sections = pairing.sections(lists.whole())
  shown = SetBacks.new(lists)

  unsettled = sections.flat_map(section => beyond_known_pairs(tally, section, shown, max_drift))
  if not unsettled.is_empty() { return unsettled }
  sections.flat_map(section => shown.rivals_inside(tally, section))
}

// Looks each way from a section's known pairs, for a part that they don't vouch for.
fn beyond_known_pairs(
  tally: Tally,
  section: Section,
  shown: SetBacks,
  max_drift: MaxDrift,
) -> List<List<Pair>> {
  if tally.hints.known.is_empty() { return [] }

  pairs = section.pairs
  known = pairs.filter(pair => pair.is_among(tally.hints.known))
  first = pairs.find_where(pair => pair.is_among(known)) else return []
  last = pairs.find_last_where(pair => pair.is_among(known)) else return []

  var rivals = List<List<Pair>>()
  backward = pairs[..last + 1].reversed()
  for outward in [pairs[first..], backward[..]] {
    found = shown.rival_beyond_known(tally, section, outward[last - first..])
      else other_drifts.rival_beyond(tally, section, known, outward, max_drift)
    if found is some(rival) { rivals.push(rival) }
  }

  rivals
}
