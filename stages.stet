// The stages of lining up two lists. doubts/doubts.stet lists what gets a result marked.

import ./doubts/doubts
import ./doubts/sketched
import ./events { Pair }
import ./hints { Hints }
import ./lists { Lists }
import ./mapping/fit { MaxDrift }
import ./pairing/centering { centered }
import ./pairing/leveling { leveled }
import ./pairing/pairing { Pairing, settle }
import ./pairing/pinning { pinned }
import ./search/odds { free_pairs }
import ./search/recount
import ./search/search { Sketch }

// Pairs and their lines, and the pairs of each rival.
pub data Finding { pairing: Pairing, rivals: List<List<Pair>> = [] }

pub spec fn Finding.is_valid(self, lists: Lists, hints: Hints) -> Bool {
  not @pairing.pairs.is_empty() and @pairing.is_sound(lists) and @pairing.keeps_to(lists, hints)
}

// Pairs the events, leaves out the drifts that noise could explain, and then looks for rivals.
// Returns none if the lists don't match.
pub fn line_up(lists: Lists, max_drift: MaxDrift, hints: Hints) -> Finding? {
  proved require hints.are_valid(lists)

  claim if result is some(found) { found.is_valid(lists, hints) }

  fitted = try (by_search(lists, max_drift, hints) else by_recount(lists, max_drift, hints))
  final = leveled(fitted.pairing, lists)
  rivals = doubts.first_found(fitted.rivals, fitted.pairing, final, lists, max_drift, hints)
  Finding { pairing: final, rivals }
}

// A known pair may be a slip, so this also looks at what would be found without any.
pub fn line_up_and_compare(lists: Lists, max_drift: MaxDrift, hints: Hints) -> Finding? {
  proved require hints.are_valid(lists)

  claim if result is some(it) { it.is_valid(lists, hints) }

  unaided = line_up(lists, max_drift, Hints { ..hints, known: [] })
  if hints.known.is_empty() { return unaided }

  certain = if unaided is some(it) and it.rivals.is_empty() { unaided } else { none }
  var found = if certain is some(it) and is_only_confirmed(it.pairing, lists, hints.known) {
    it
  } else {
    try line_up(lists, max_drift, hints)
  }

  doubts.add_for_known_pairs(edit found.rivals, found.pairing, certain?.pairing, lists, hints)
  found
}

// Known pairs that a result already has change nothing, unless it's so thin that they may add to
// it.
fn is_only_confirmed(pairing: Pairing, lists: Lists, known: [Pair]) -> Bool {
  known.all(pair => pair.is_among(pairing.pairs))
    and 2 * pairing.pairs.size >= lists.whole().most_pairs()
}

// Sketches the segments, pairs the events along them, and centers their lines. Returns none if that
// pairs nothing, or the clocks drift too much.
fn by_search(lists: Lists, max_drift: MaxDrift, hints: Hints) -> Finding? {
  proved require hints.are_valid(lists)

  claim if result is some(found) { found.is_valid(lists, hints) }

  sketch = search.sketch(lists, max_drift, hints)
  settled = settle(lists, sketch.segments, max_drift, sketch.set_aside, hints)
  better = centered(settled, lists, max_drift, sketch.set_aside, hints)
  is_centered = better is not none
  pairing = better else settled
  if pairing.pairs.is_empty() or drifts_too_much(sketch, pairing, lists, max_drift, hints) {
    return none
  }

  rivals = sketched.still_standing(sketch, pairing, is_centered, lists, hints)
  Finding { pairing, rivals }
}

// Known pairs win back parts of a stretch that was set aside, but don't turn too much drift into a
// row of jumps. So it's judged by what would be paired without those.
fn drifts_too_much(
  sketch: Sketch,
  pairing: Pairing,
  lists: Lists,
  max_drift: MaxDrift,
  hints: Hints,
) -> Bool {
  proved require hints.are_valid(lists)

  outside = hints.known.filter(pair => not pair.is_among(sketch.set_aside))
  if outside.size == hints.known.size { return sketch.loses_more_than(pairing.pairs) }

  fewer = Hints { ..hints, known: outside }
  sketch.loses_more_than(settle(lists, sketch.segments, max_drift, sketch.set_aside, fewer).pairs)
}

// Where the search found no match, short lists get a count of every offset.
fn by_recount(lists: Lists, max_drift: MaxDrift, hints: Hints) -> Finding? {
  proved require hints.are_valid(lists)

  claim if result is some(found) { found.is_valid(lists, hints) }

  pairing = pinned(try recount.overlooked_match(lists, hints), lists, hints)

  // A drift alone could gain a pair or two by chance.
  if centered(pairing, lists, max_drift, [], hints) is some(better)
      and better.pairs.size > pairing.pairs.size + free_pairs {
    return Finding { pairing: better }
  }

  Finding { pairing }
}
