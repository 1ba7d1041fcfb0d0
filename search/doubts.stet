// Which doubts the caller's known pairs settle, and which they leave or raise. A rival is given as
// its pairs, in order.

import ../events { Pair }

// Drops the search's rivals to stretches that ended up in a segment with a known pair. They're off
// that segment's line, so they don't fit the pair.
pub fn unsettled(take rivals: List<List<Pair>>, pairs: [Pair], known: [Pair]) -> List<List<Pair>> {
  if known.is_empty() { return rivals }

  settled = Set.of(pairs.filter(pair => pair.is_among(known)).map(pair => pair.segment))
  rivals.retain(rival => {
    displaced = in_the_way(pairs, rival[0], rival[rival.size - 1])

    // A line can make a few pairs by chance beyond a jump, and those settle nothing there.
    2 * displaced.count(pair => settled.has(pair.segment)) <= rival.size
  })

  rivals
}

// Those of some pairs in order that are neither before `first` nor after `last`.
fn in_the_way(pairs: [Pair], first: Pair, last: Pair) -> [Pair] {
  start = pairs.partition_point(pair => pair.precedes(first))
  pairs[start..pairs.partition_point(pair => not last.precedes(pair))]
}
