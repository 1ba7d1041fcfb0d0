// Two known pairs can show that a clock jumped between them, without showing where.

import ../events { Pair, Region }
import ../hints { Hints }
import ../lists { Lists }
import ../mapping/line { Line }
import ../pairing/pairing { Pairing }
import ../search/contest { fits_nearly_as_well }
import ../search/tally { Tally }

// It takes this many events that could be on either side of a jump to make its place a guess.
const shortest_movable_run = 4

// The rivals that fit every known pair, since they only differ in where a jump between two is.
pub fn rivals_to(pairing: Pairing, lists: Lists, hints: Hints) -> List<List<Pair>> {
  tally = Tally.against(pairing, lists, hints)
  (first, last) = (hints.known[0], hints.known[hints.known.size - 1])
  sections = pairing.sections(lists.whole())

  var rivals = List<List<Pair>>()
  for at in 1..sections.size {
    (before, after) = (sections[at - 1], sections[at])
    if not (first.left < after.pairs[0].left <= last.left) { continue }

    moved = movable_run(tally, before.pairs.reversed(), after.line, before.room)
      else movable_run(tally, after.pairs, before.line, after.room)
    if moved is some(rival) { rivals.push(rival) }
  }

  rivals
}

// `pairs` lead away from a jump, and `line` is the other side's. This returns what that line makes
// of the longest run of them whose events, in either list, it pairs nearly as well.
fn movable_run(tally: Tally, pairs: [Pair], line: Line, room: Region) -> List<Pair>? {
  free = pairs[..pairs.find_where(pair => pair.is_among(tally.hints.known)) else pairs.size]
  others = tally.pairs_along(line, room)
  paired_again(free, others, pair => pair.left) else paired_again(free, others, pair => pair.right)
}

fn paired_again(pairs: [Pair], others: [Pair], event_of: pure fn(Pair) -> Size) -> List<Pair>? {
  events = Set.of(others.map(event_of))
  var count = 0, longest = 0
  for at, pair in pairs {
    if events.has(event_of(pair)) { count += 1 }
    if fits_nearly_as_well(F64(count), F64(at + 1)) { longest = at + 1 }
  }

  if longest < shortest_movable_run { return none }
  run = Set.of(pairs[..longest].map(event_of))
  others.filter(other => run.has(event_of(other)))
}
