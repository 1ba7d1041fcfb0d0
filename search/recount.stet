// Checks the search's answer by counting pairs. The search only follows likely offsets, and only
// for as long as they do well, so it can overlook a match or a rival whose pairs are scattered.

import ../events { Pair, Region }
import ../hints { Hints }
import ../lists { Lists }
import ../mapping/line { Line, even_rate }
import ../pairing/pairing { Pairing }
import ./selection { Selection }
import ./tally { Tally, is_near, is_short }

// Finds an offset that pairs half of the shorter list, if the lists are short. No drift is fitted,
// since a fitted line could leave the pairs that only just agree outside the tolerance.
pub fn overlooked_match(lists: Lists, hints: Hints) -> Pairing? {
  claim if result is some(found) {
    not found.pairs.is_empty() and found.is_sound(lists) and hints.are_in_range(lists, found.pairs)
  }

  whole = lists.whole()
  if not is_short(whole) { return none }

  shorter = Selection.of_shared_kinds(lists).most_pairs()
  if shorter == 0 { return none }

  tally = Tally { lists, hints }
  for line in tally.moves_of(Line { left: 0s, right: 0s }, whole, count => 2 * count >= shorter) {
    pairs = tally.pairs_along(line, whole)
    if 2 * pairs.size >= shorter { return Pairing { lines: [line], pairs } }
  }

  none
}

// Returns the pairs of each rival. One may compete with the whole pairing, or with one segment. It
// has to fit any known pairs among those that it competes with.
pub fn rivals_to(pairing: Pairing, lists: Lists, hints: Hints) -> List<List<Pair>> {
  tally = Tally.against(pairing, lists, hints)
  whole = lists.whole()
  if rival_in(tally, whole, pairing.pairs, pairing.lines) is some(rival) { return [rival] }

  sections = pairing.sections(whole)
  if sections.size == 1 { return [] }
  sections.filter_map(section => rival_in(tally, section.room, section.pairs, pairing.lines))
}

fn rival_in(tally: Tally, region: Region, chosen: [Pair], lines: [Line]) -> List<Pair>? {
  line = lines[chosen[chosen.size / 2].segment]
  moves = if is_short(region) {
    all_moves(tally, region, chosen, line)
  } else {
    tally.sampled_moves(region, chosen, line)
  }

  known = chosen.filter(pair => pair.is_among(tally.hints.known))
  for moved in moves {
    if not known.all(pair => tally.lists.fits(moved, pair)) { continue }

    pairs = tally.pairs_along(moved, region)
    if is_near(pairs.size, chosen) { return pairs }
  }

  none
}

// A drift that was fitted to a few pairs may only be their noise, so a rival needn't share it.
fn all_moves(tally: Tally, region: Region, chosen: [Pair], line: Line) -> List<Line> {
  var lines: List<Line> = [line]
  lines.push_unique(Line { ..line, rate: even_rate })
  lines.flat_map(start => tally.moves_of(start, region, count => is_near(count, chosen)))
}
