// A known pair may be the caller's slip, if it overrules what the events show for certain.

import ../events { Pair, in_the_way }
import ../lists { Lists }

// `certain` has pairs that were found without the known ones. Each of its segments is a rival if a
// known pair rules out some of its pairs, at an offset too far from theirs to be the same one.
pub fn rivals_from(certain: [Pair], lists: Lists, known: [Pair]) -> List<List<Pair>> {
  certain.chunks_by(pair => pair.segment).filter_map(pairs => {
    offsets = pairs.map(pair => lists.offset_of(pair))
    (least, most) = (try offsets.min(), try offsets.max())
    for winner in in_the_way(known, pairs[0], pairs[pairs.size - 1]) {
      lowest = lists.offset_of(winner) - 2 * lists.tolerance.micros()
      highest = lists.offset_of(winner) + 2 * lists.tolerance.micros()

      // Without this, many known pairs in one crowd would take quadratic time.
      if lowest <= least and most <= highest { continue }

      losers = in_the_way(pairs, winner, winner)
        .filter(pair => not (lowest <= lists.offset_of(pair) <= highest))
      if not losers.is_empty() { return losers }
    }

    none
  })
}
