// Which doubts the caller's known pairs settle, and which they leave or raise. A rival is given as
// its pairs, in order.

import ../events { Event, Pair, Tolerance }

// Drops the search's rivals to stretches that ended up in a segment with a known pair. They're off
// that segment's line, so they don't fit the pair.
pub fn unsettled(take rivals: List<List<Pair>>, pairs: [Pair], known: [Pair]) -> List<List<Pair>> {
  if known.is_empty() { return rivals }

  settled = Set.of(pairs.filter(pair => pair.is_among(known)).map(pair => pair.segment))
  rivals.retain(rival => {
    displaced = in_the_way(pairs, rival[0], rival[rival.size - 1])

    // A line can make a few pairs by chance beyond a jump, and those settle nothing there.
    2 * displaced.count(pair => settled.has(pair.segment)) <= rival.size
  })

  rivals
}

// `certain` has pairs that were found without the known ones. Each of its segments is a rival if a
// known pair rules out some of its pairs, at an offset too far from theirs to be the same one.
pub fn overruled(
  certain: [Pair],
  left: [Event],
  right: [Event],
  tolerance: Tolerance,
  known: [Pair],
) -> List<List<Pair>> {
  certain.chunks_by(pair => pair.segment).filter_map(pairs => {
    for winner in in_the_way(known, pairs[0], pairs[pairs.size - 1]) {
      losers = in_the_way(pairs, winner, winner).filter(pair => {
        (offset_of(pair, left, right) - offset_of(winner, left, right)).abs()
          > 2 * tolerance.micros()
      })

      if not losers.is_empty() { return losers }
    }

    none
  })
}

fn offset_of(pair: Pair, left: [Event], right: [Event]) -> Int {
  right[pair.right].time.micros() - left[pair.left].time.micros()
}

// Those of some pairs in order that are neither before `first` nor after `last`.
fn in_the_way(pairs: [Pair], first: Pair, last: Pair) -> [Pair] {
  start = pairs.partition_point(pair => pair.precedes(first))
  pairs[start..pairs.partition_point(pair => not last.precedes(pair))]
}
