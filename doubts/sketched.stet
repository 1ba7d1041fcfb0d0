// The search found its rivals by rough pairs, so they may not all stand against the real ones.

import ../events { Pair, in_the_way }
import ../hints { Hints }
import ../lists { Lists }
import ../mapping/line { Line }
import ../pairing/pairing { Pairing }
import ../search/search { Sketch }
import ../search/tally { Tally, is_near, short_size }

// Those of a sketch's rivals and witnesses that count against the pairing that was made from it.
pub fn still_standing(
  sketch: Sketch,
  pairing: Pairing,
  is_centered: Bool,
  lists: Lists,
  hints: Hints,
) -> List<List<Pair>> {
  var rivals = copy sketch.rivals, witnesses = copy sketch.witnesses
  if is_centered {
    rivals = still_near(rivals, pairing, lists, hints)
    witnesses = still_near(witnesses, pairing, lists, hints)
  }

  rivals = unsettled(rivals, pairing.pairs, hints.known) + witnesses

  // The other edge of the timing errors can pass for a rival, and then be paired after all.
  rivals.retain(rival => 2 * rival.count(pair => pair.is_among(pairing.pairs)) <= rival.size)
  rivals
}

// Drops the search's rivals to stretches that ended up in a segment with a known pair. They're off
// that segment's line, so they don't fit the pair.
fn unsettled(take rivals: List<List<Pair>>, pairs: [Pair], known: [Pair]) -> List<List<Pair>> {
  if known.is_empty() { return rivals }

  settled = Set.of(pairs.filter(pair => pair.is_among(known)).map(pair => pair.segment))
  rivals.retain(rival => {
    displaced = in_the_way(pairs, rival[0], rival[rival.size - 1])

    // A line can make a few pairs by chance beyond a jump, and those settle nothing there.
    2 * displaced.count(pair => settled.has(pair.segment)) <= rival.size
  })

  rivals
}

// The search's rivals may have competed with just a fragment of what a centered line pairs, so this
// counts them again. One may lie along an edge of its own errors, and so gets twice the tolerance.
fn still_near(
  rivals: [List<Pair>],
  pairing: Pairing,
  lists: Lists,
  hints: Hints,
) -> List<List<Pair>> {
  tally = Tally.against(pairing, lists.loosened(2), hints)
  rivals.filter(rival => {
    displaced = in_the_way(pairing.pairs, rival[0], rival[rival.size - 1])
    seed = rival[rival.size / 2]
    at = displaced.partition_point(pair => pair.left < seed.left)
    segment = (displaced.get(at) else displaced.last())?.segment else return true

    sample = lists.whole().around(seed, short_size)
    start = pairing.pairs.partition_point(pair => pair.left < sample.left_start)
    end = pairing.pairs.partition_point(pair => pair.left < sample.left_end)
    chosen = pairing.pairs[start..end].filter(pair => pair.segment == segment)
    line = Line {
      ..pairing.lines[segment],
      left: lists.left[seed.left].time,
      right: lists.right[seed.right].time,
    }

    is_near(tally.pairs_along(line, sample).size, chosen)
  })
}
