// The doubts that a set-back or a long silence leaves. A rival is given as its pairs, in order.

import ../events { Event, Pair, Region }
import ../hints { Hints }
import ../lists { Lists }
import ../mapping/fit { MaxDrift }
import ../mapping/line { Line, distance }
import ../pairing/pairing { Pairing, Section }
import ./set_backs { Cut, SetBacks }
import ../search/tally { Tally, is_near, short_size }

// It takes this many events that could be on either side of a jump to make its place a guess.
const shortest_movable_run = 4

// The rivals to a part of a segment that its known pairs don't vouch for, since a set-back or a
// long silence lies between.
pub fn beyond_known_pairs(
  pairing: Pairing,
  lists: Lists,
  max_drift: MaxDrift,
  hints: Hints,
) -> List<List<Pair>> {
  if hints.known.is_empty() { return [] }

  tally = Tally.against(pairing, lists, hints)
  shown = SetBacks.new(lists)

  var rivals = List<List<Pair>>()
  for section in pairing.sections(lists.whole()) {
    Section { line, pairs, room } = section
    known = pairs.filter(pair => pair.is_among(hints.known))
    first = pairs.find_where(pair => pair.is_among(known)) else continue
    last = pairs.find_last_where(pair => pair.is_among(known)) else continue
    backward = pairs[..last + 1].reversed()
    for outward in [pairs[first..], backward[..]] {
      free = outward[last - first..]
      found = beyond_set_backs(tally, free, shown.among(free), line, room)
        else other_drift(tally, pairs, known, outward, line, room, max_drift)
      if found is some(rival) { rivals.push(rival) }
    }
  }

  rivals
}

// If just one clock was set back inside a segment, then its line is wrong on one side of that
// place, even if known pairs or uneven events vouch for it further on. This returns the rivals
// there.
pub fn beside_set_backs(pairing: Pairing, lists: Lists, hints: Hints) -> List<List<Pair>> {
  shown = SetBacks.new(lists)
  tally = Tally.against(pairing, lists, hints)

  var rivals = List<List<Pair>>()
  for pairs in pairing.pairs.chunks_by(pair => pair.segment) {
    var start = 0
    for end in 1..pairs.size {
      if end < pairs.size - 1 and not pairs[end].is_among(hints.known) { continue }

      line = pairing.lines[pairs[end].segment]
      if beside_set_back(tally, pairs[start..end + 1], shown, line) is some(rival) {
        rivals.push(rival)
      }

      start = end
    }
  }

  rivals
}

// Only the first and last of these pairs may be known ones.
fn beside_set_back(tally: Tally, pairs: [Pair], shown: SetBacks, line: Line) -> List<Pair>? {
  last = pairs.size - 1
  inside = tally.lists.whole().after(pairs[0]).before(pairs[last])
  backward = pairs[1..].reversed()
  for outward in [pairs[..last], backward[..]] {
    cuts = shown.among(outward)
      .filter(cut => not cut.is_on_both_clocks and outward.size - cut.at >= shortest_movable_run)
    if beyond_set_backs(tally, outward, cuts, line, inside) is some(rival) { return rival }
  }

  none
}

// A line goes straight on across a set-back of whole pulses, and only the order of the times shows
// it. `outward` leads away from a pair that's trusted. A rival may compete with all that's beyond
// its first cut, or with what lies between one and the next.
fn beyond_set_backs(
  tally: Tally,
  outward: [Pair],
  cuts: [Cut],
  line: Line,
  room: Region,
) -> List<Pair>? {
  var parts: List<(Size, Size)> = [(try cuts.first()?.at, outward.size)]
  for at, cut in cuts {
    end = cuts.get(at + 1)?.at else outward.size
    if cuts.size > 1 and end - cut.at >= shortest_movable_run { parts.push((cut.at, end)) }
  }

  for (start, end) in parts {
    var beyond = far_side(room, outward[start - 1], outward[start])
    if outward.get(end) is some(next) { beyond = far_side(beyond, next, outward[end - 1]) }
    for moved in tally.sampled_moves(beyond, outward[start..end], line) {
      rival = tally.pairs_along(moved, beyond)
      if is_near(rival.size, outward[start..end]) { return rival }
    }
  }

  none
}

// Over a long silence, a slight change of drift can move the events beyond it by whole pulses, and
// still fit the known pairs. `outward` has those of `pairs` that lead away from a known one.
fn other_drift(
  tally: Tally,
  pairs: [Pair],
  known: [Pair],
  outward: [Pair],
  line: Line,
  room: Region,
  max_drift: MaxDrift,
) -> List<Pair>? {
  for cut in long_silences(tally.lists.left, outward) {
    far = outward[cut]
    beyond = far_side(room, outward[cut - 1], far)
    for moved in tally.sampled_moves(beyond, outward[cut..].first_items(short_size), line) {
      sample = tally.pairs_along(moved, beyond.around(far, short_size))
      other = sample.min_by(pair => (pair.left - far.left).abs()) else continue
      turned = tally.lists.fit_through(outward[..cut] + [other], max_drift).line()
      if not (tally.lists.fits(turned, other)
          and known.all(pair => tally.lists.fits(turned, pair))) {
        continue
      }

      rival = tally.pairs_along(turned, room).filter(pair => not pair.goes_with(pairs))
      if is_near(rival.size, pairs.filter(pair => not tally.lists.fits(turned, pair))) {
        return rival
      }
    }
  }

  none
}

fn far_side(room: Region, near: Pair, far: Pair) -> Region {
  if near.precedes(far) { room.after(near) } else { room.before(near) }
}

// The positions of the pairs that follow a silence longer than all that came before it. The drift
// so far may be too rough to cross one.
fn long_silences(left: [Event], pairs: [Pair]) -> List<Size> {
  var ends = List<Size>()
  for at in 1..pairs.size {
    (start, before) = (left[pairs[0].left].time, left[pairs[at - 1].left].time)
    if distance(before, left[pairs[at].left].time) > distance(start, before) { ends.push(at) }
  }

  ends
}
