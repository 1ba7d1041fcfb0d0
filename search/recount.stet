// Checks the search's answer by counting pairs. The search only follows likely offsets, and only
// for as long as they do well, so it can overlook a match or a rival whose pairs are scattered.

import ../events { Event, Pair, Region }
import ../hints { Hints }
import ../lists { Lists }
import ../mapping/line { Line, even_rate }
import ../pairing/pairing { Pairing }
import ./contest { fits_nearly_as_well }
import ./selection { Selection }
import ./tally { Tally, is_short, short_size }

// An offset is counted over a long region if it makes this share of the pairs that were chosen in a
// sample, and is among this many of the strongest there.
const sample_share = 0.65
const most_sampled_moves = 8

// Finds an offset that pairs half of the shorter list, if the lists are short. No drift is fitted,
// since a fitted line could leave the pairs that only just agree outside the tolerance.
pub fn overlooked_match(lists: Lists, hints: Hints) -> Pairing? {
  claim if result is some(found) {
    not found.pairs.is_empty() and found.is_sound(lists) and hints.are_in_range(lists, found.pairs)
  }

  whole = lists.whole()
  if not is_short(whole) { return none }

  shorter = Selection.of_shared_kinds(lists).most_pairs()
  if shorter == 0 { return none }

  tally = Tally { lists, hints, taken: [] }
  for line in tally.moves_of(Line { left: 0s, right: 0s }, whole, count => 2 * count >= shorter) {
    pairs = tally.pairs_along(line, whole)
    if 2 * pairs.size >= shorter { return Pairing { lines: [line], pairs } }
  }

  none
}

// Returns the pairs of each rival. One may compete with the whole pairing, or with one segment. It
// has to fit any known pairs among those that it competes with.
pub fn rivals_to(pairing: Pairing, lists: Lists, hints: Hints) -> List<List<Pair>> {
  taken = converted_times(pairing, lists.left)
  tally = Tally { lists, hints, taken }
  whole = lists.whole()
  if rival_in(tally, whole, pairing.pairs, pairing.lines) is some(rival) { return [rival] }

  sections = pairing.sections(whole)
  if sections.size == 1 { return [] }
  sections.filter_map(section => rival_in(tally, section.room, section.pairs, pairing.lines))
}

// Where the pairing puts each left event on the right clock. An unmatched event goes by the segment
// of the next pair, or else by the last segment.
pub fn converted_times(pairing: Pairing, left: [Event]) -> List<Duration> {
  var times = List<Duration>(), next = 0
  for position, event in left {
    if pairing.pairs[next].left < position and next + 1 < pairing.pairs.size { next += 1 }
    times.push(pairing.lines[pairing.pairs[next].segment].to_right(event.time))
  }

  times
}

fn rival_in(tally: Tally, region: Region, chosen: [Pair], lines: [Line]) -> List<Pair>? {
  line = lines[chosen[chosen.size / 2].segment]
  moves = if is_short(region) {
    all_moves(tally, region, chosen, line)
  } else {
    sampled_moves(tally, region, chosen, line)
  }

  known = chosen.filter(pair => pair.is_among(tally.hints.known))
  for moved in moves {
    if not known.all(pair => tally.lists.fits(moved, pair)) { continue }

    pairs = tally.pairs_along(moved, region)
    if is_near(pairs.size, chosen) { return pairs }
  }

  none
}

// A drift that was fitted to a few pairs may only be their noise, so a rival needn't share it.
fn all_moves(tally: Tally, region: Region, chosen: [Pair], line: Line) -> List<Line> {
  var lines: List<Line> = [line]
  lines.push_unique(Line { ..line, rate: even_rate })
  lines.flat_map(start => tally.moves_of(start, region, count => is_near(count, chosen)))
}

// Scattered rivals come from a rhythm in the events, so a short part of a long region shows them.
pub fn sampled_moves(tally: Tally, region: Region, chosen: [Pair], line: Line) -> List<Line> {
  sample = region.around(chosen[chosen.size / 2], short_size / 2)
  sampled = chosen.count(pair => sample.has(pair))
  moves = tally.moves_of(line, sample, count => F64(count) >= sample_share * F64(sampled))
  moves.first_items(most_sampled_moves)
}

pub fn is_near(count: Int, chosen: [Pair]) -> Bool {
  count > 0 and fits_nearly_as_well(F64(count), F64(chosen.size))
}
