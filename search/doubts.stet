// Which doubts the caller's known pairs settle, and which they or a set-back leave or raise. A
// rival is given as its pairs, in order.

import ../events { Event, Pair, Region }
import ../hints { Hints }
import ../lists { Lists }
import ../mapping/fit { MaxDrift }
import ../mapping/line { Line, distance }
import ../pairing/pairing { Pairing, Section }
import ./contest { fits_nearly_as_well }
import ./set_backs { Cut, SetBacks }
import ./tally { Tally, is_near, short_size }

// It takes this many events that could be on either side of a jump to make its place a guess.
const shortest_movable_run = 4

// Drops the search's rivals to stretches that ended up in a segment with a known pair. They're off
// that segment's line, so they don't fit the pair.
pub fn unsettled(take rivals: List<List<Pair>>, pairs: [Pair], known: [Pair]) -> List<List<Pair>> {
  if known.is_empty() { return rivals }

  settled = Set.of(pairs.filter(pair => pair.is_among(known)).map(pair => pair.segment))
  rivals.retain(rival => {
    displaced = in_the_way(pairs, rival[0], rival[rival.size - 1])

    // A line can make a few pairs by chance beyond a jump, and those settle nothing there.
    2 * displaced.count(pair => settled.has(pair.segment)) <= rival.size
  })

  rivals
}

// The search's rivals may have competed with just a fragment of what a centered line pairs, so this
// counts them again. One may lie along an edge of its own errors, and so gets twice the tolerance.
pub fn still_near(
  rivals: [List<Pair>],
  pairing: Pairing,
  lists: Lists,
  hints: Hints,
) -> List<List<Pair>> {
  tally = Tally.against(pairing, lists.loosened(2), hints)
  rivals.filter(rival => {
    displaced = in_the_way(pairing.pairs, rival[0], rival[rival.size - 1])
    seed = rival[rival.size / 2]
    at = displaced.partition_point(pair => pair.left < seed.left)
    segment = (displaced.get(at) else displaced.last())?.segment else return true

    sample = lists.whole().around(seed, short_size)
    start = pairing.pairs.partition_point(pair => pair.left < sample.left_start)
    end = pairing.pairs.partition_point(pair => pair.left < sample.left_end)
    chosen = pairing.pairs[start..end].filter(pair => pair.segment == segment)
    line = Line {
      ..pairing.lines[segment],
      left: lists.left[seed.left].time,
      right: lists.right[seed.right].time,
    }

    is_near(tally.pairs_along(line, sample).size, chosen)
  })
}

// `certain` has pairs that were found without the known ones. Each of its segments is a rival if a
// known pair rules out some of its pairs, at an offset too far from theirs to be the same one.
pub fn overruled(certain: [Pair], lists: Lists, known: [Pair]) -> List<List<Pair>> {
  certain.chunks_by(pair => pair.segment).filter_map(pairs => {
    offsets = pairs.map(pair => lists.offset_of(pair))
    (least, most) = (try offsets.min(), try offsets.max())
    for winner in in_the_way(known, pairs[0], pairs[pairs.size - 1]) {
      lowest = lists.offset_of(winner) - 2 * lists.tolerance.micros()
      highest = lists.offset_of(winner) + 2 * lists.tolerance.micros()

      // Without this, many known pairs in one crowd would take quadratic time.
      if lowest <= least and most <= highest { continue }

      losers = in_the_way(pairs, winner, winner)
        .filter(pair => not (lowest <= lists.offset_of(pair) <= highest))
      if not losers.is_empty() { return losers }
    }

    none
  })
}

// The rivals that fit every known pair, since they only differ in where a jump between two is.
pub fn moved_jumps(pairing: Pairing, lists: Lists, hints: Hints) -> List<List<Pair>> {
  tally = Tally.against(pairing, lists, hints)
  (first, last) = (hints.known[0], hints.known[hints.known.size - 1])
  sections = pairing.sections(lists.whole())

  var rivals = List<List<Pair>>()
  for at in 1..sections.size {
    (before, after) = (sections[at - 1], sections[at])
    if not (first.left < after.pairs[0].left <= last.left) { continue }

    moved = movable_run(tally, before.pairs.reversed(), after.line, before.room)
      else movable_run(tally, after.pairs, before.line, after.room)
    if moved is some(rival) { rivals.push(rival) }
  }

  rivals
}

// `pairs` lead away from a jump, and `line` is the other side's. This returns what that line makes
// of the longest run of them whose events, in either list, it pairs nearly as well.
fn movable_run(tally: Tally, pairs: [Pair], line: Line, room: Region) -> List<Pair>? {
  free = pairs[..pairs.find_where(pair => pair.is_among(tally.hints.known)) else pairs.size]
  others = tally.pairs_along(line, room)
  paired_again(free, others, pair => pair.left) else paired_again(free, others, pair => pair.right)
}

fn paired_again(pairs: [Pair], others: [Pair], event_of: pure fn(Pair) -> Size) -> List<Pair>? {
  events = Set.of(others.map(event_of))
  var count = 0, longest = 0
  for at, pair in pairs {
    if events.has(event_of(pair)) { count += 1 }
    if fits_nearly_as_well(F64(count), F64(at + 1)) { longest = at + 1 }
  }

  if longest < shortest_movable_run { return none }
  run = Set.of(pairs[..longest].map(event_of))
  others.filter(other => run.has(event_of(other)))
}

// The rivals to a part of a segment that its known pairs don't vouch for, since a set-back or a
// long silence lies between.
pub fn beyond_known_pairs(
  pairing: Pairing,
  lists: Lists,
  max_drift: MaxDrift,
  hints: Hints,
) -> List<List<Pair>> {
  if hints.known.is_empty() { return [] }

  tally = Tally.against(pairing, lists, hints)
  shown = SetBacks.new(lists)

  var rivals = List<List<Pair>>()
  for section in pairing.sections(lists.whole()) {
    Section { line, pairs, room } = section
    known = pairs.filter(pair => pair.is_among(hints.known))
    first = pairs.find_where(pair => pair.is_among(known)) else continue
    last = pairs.find_last_where(pair => pair.is_among(known)) else continue
    backward = pairs[..last + 1].reversed()
    for outward in [pairs[first..], backward[..]] {
      free = outward[last - first..]
      found = beyond_set_backs(tally, free, shown.among(free), line, room)
        else other_drift(tally, pairs, known, outward, line, room, max_drift)
      if found is some(rival) { rivals.push(rival) }
    }
  }

  rivals
}

// If just one clock was set back inside a segment, then its line is wrong on one side of that
// place, even if known pairs or uneven events vouch for it further on. This returns the rivals
// there.
pub fn beside_set_backs(pairing: Pairing, lists: Lists, hints: Hints) -> List<List<Pair>> {
  shown = SetBacks.new(lists)
  tally = Tally.against(pairing, lists, hints)

  var rivals = List<List<Pair>>()
  for pairs in pairing.pairs.chunks_by(pair => pair.segment) {
    var start = 0
    for end in 1..pairs.size {
      if end < pairs.size - 1 and not pairs[end].is_among(hints.known) { continue }

      line = pairing.lines[pairs[end].segment]
      if beside_set_back(tally, pairs[start..end + 1], shown, line) is some(rival) {
        rivals.push(rival)
      }

      start = end
    }
  }

  rivals
}

// Only the first and last of these pairs may be known ones.
fn beside_set_back(tally: Tally, pairs: [Pair], shown: SetBacks, line: Line) -> List<Pair>? {
  last = pairs.size - 1
  inside = tally.lists.whole().after(pairs[0]).before(pairs[last])
  backward = pairs[1..].reversed()
  for outward in [pairs[..last], backward[..]] {
    cuts = shown.among(outward)
      .filter(cut => not cut.is_on_both_clocks and outward.size - cut.at >= shortest_movable_run)
    if beyond_set_backs(tally, outward, cuts, line, inside) is some(rival) { return rival }
  }

  none
}

// A line goes straight on across a set-back of whole pulses, and only the order of the times shows
// it. `outward` leads away from a pair that's trusted. A rival may compete with all that's beyond
// its first cut, or with what lies between one and the next.
fn beyond_set_backs(
  tally: Tally,
  outward: [Pair],
  cuts: [Cut],
  line: Line,
  room: Region,
) -> List<Pair>? {
  var parts: List<(Size, Size)> = [(try cuts.first()?.at, outward.size)]
  for at, cut in cuts {
    end = cuts.get(at + 1)?.at else outward.size
    if cuts.size > 1 and end - cut.at >= shortest_movable_run { parts.push((cut.at, end)) }
  }

  for (start, end) in parts {
    var beyond = far_side(room, outward[start - 1], outward[start])
    if outward.get(end) is some(next) { beyond = far_side(beyond, next, outward[end - 1]) }
    for moved in tally.sampled_moves(beyond, outward[start..end], line) {
      rival = tally.pairs_along(moved, beyond)
      if is_near(rival.size, outward[start..end]) { return rival }
    }
  }

  none
}

// Over a long silence, a slight change of drift can move the events beyond it by whole pulses, and
// still fit the known pairs. `outward` has those of `pairs` that lead away from a known one.
fn other_drift(
  tally: Tally,
  pairs: [Pair],
  known: [Pair],
  outward: [Pair],
  line: Line,
  room: Region,
  max_drift: MaxDrift,
) -> List<Pair>? {
  for cut in long_silences(tally.lists.left, outward) {
    far = outward[cut]
    beyond = far_side(room, outward[cut - 1], far)
    for moved in tally.sampled_moves(beyond, outward[cut..].first_items(short_size), line) {
      sample = tally.pairs_along(moved, beyond.around(far, short_size))
      other = sample.min_by(pair => (pair.left - far.left).abs()) else continue
      turned = tally.lists.fit_through(outward[..cut] + [other], max_drift).line()
      if not (tally.lists.fits(turned, other)
          and known.all(pair => tally.lists.fits(turned, pair))) {
        continue
      }

      rival = tally.pairs_along(turned, room).filter(pair => not pair.goes_with(pairs))
      if is_near(rival.size, pairs.filter(pair => not tally.lists.fits(turned, pair))) {
        return rival
      }
    }
  }

  none
}

fn far_side(room: Region, near: Pair, far: Pair) -> Region {
  if near.precedes(far) { room.after(near) } else { room.before(near) }
}

// The positions of the pairs that follow a silence longer than all that came before it. The drift
// so far may be too rough to cross one.
fn long_silences(left: [Event], pairs: [Pair]) -> List<Size> {
  var ends = List<Size>()
  for at in 1..pairs.size {
    (start, before) = (left[pairs[0].left].time, left[pairs[at - 1].left].time)
    if distance(before, left[pairs[at].left].time) > distance(start, before) { ends.push(at) }
  }

  ends
}

// Those of some pairs in order that are neither before `first` nor after `last`.
fn in_the_way(pairs: [Pair], first: Pair, last: Pair) -> [Pair] {
  start = pairs.partition_point(pair => pair.precedes(first))
  pairs[start..pairs.partition_point(pair => not last.precedes(pair))]
}
