// Turns rough pairs, which only have to show where each segment lies, into the final ones.

import ../events { Pair, Region }
import ../hints { Hints }
import ../lists { Lists }
import ../mapping/fit { MaxDrift }
import ../mapping/line { Line }
import ./candidates { is_allowed }
import ./chain { Candidate, best_chain, is_chain, splice }
import ./joining { Joiner }
import ./pinning { moved_to_suit, pinned }

// How many pairs a segment may win from each of its neighbors in one pass.
const boundary_reach = 32

// Some line goes through any two pairs, so it takes a third to show that there's a segment.
pub const fewest_segment_pairs = 3

// A known pair may start a segment in any pass, which then needs more to gather the events that
// agree with it and to learn their drift.
const refits_with_known_pairs = 6

// A pair's `segment` is the position of its line.
pub data Pairing { lines: List<Line>, pairs: List<Pair> }

// One segment of a pairing, with the room between its neighbors.
pub data Section { line: Line, pairs: [Pair], room: Region }

pub fn Pairing.sections(self, whole: Region) -> List<Section> {
  segments = @pairs.chunks_by(pair => pair.segment)
  List.filled_by(segments.size, at => Section {
    line: @lines[segments[at][0].segment],
    pairs: segments[at],
    room: whole.between(segments.get(at - 1)?.last(), segments.get(at + 1)?.first()),
  })
}

pub spec fn is_in_order(pairs: [Pair]) -> Bool {
  every later in 0..pairs.size {
    every earlier in 0..later {
      pairs[earlier].left < pairs[later].left and pairs[earlier].right < pairs[later].right
    }
  }
}

pub spec fn Pairing.is_sound(self, lists: Lists) -> Bool {
  is_in_order(@pairs) and every pair in @pairs {
    pair.segment < @lines.size and is_allowed(lists, @lines[pair.segment], pair)
  }
}

// It has every known pair, and no pair out of range.
pub spec fn Pairing.keeps_to(self, lists: Lists, hints: Hints) -> Bool {
  hints.are_in_range(lists, @pairs) and every known in hints.known {
    any pair in @pairs { pair.left == known.left and pair.right == known.right }
  }
}

// Fits each segment's line and pairs the events along it. That's done at least twice, since a rough
// pair may be on the wrong side of a jump, and would pull the first line off.
//
// `set_aside` has pairs that no segment stands for, in order. A line may make those too, but none
// that they rule out, since it would pair some of their events by chance.
pub fn settle(
  lists: Lists,
  take rough: List<List<Pair>>,
  max_drift: MaxDrift,
  set_aside: [Pair] = [],
  hints: Hints = Hints {},
) -> Pairing {
  proved require hints.are_valid(lists)

  claim result.is_sound(lists) and result.keeps_to(lists, hints)

  joiner = Joiner { lists, max_drift }
  var segments = rough, refits = if hints.known.is_empty() { 1 } else { refits_with_known_pairs }
  loop {
    decreases (refits, segments.size)

    pairing = pair_once(lists, segments, max_drift, set_aside, hints)
    lasting = lasting_segments(pairing.pairs, hints.known)
    next = joiner.without_bridges(joiner.joined(pairing.lines, lasting))

    // Each pass after the refits has fewer segments, so the loop ends.
    if next == segments or (refits == 0 and next.size >= segments.size) { return pairing }
    segments = next
    if refits > 0 { refits -= 1 }
  }
}

fn pair_once(
  lists: Lists,
  segments: [List<Pair>],
  max_drift: MaxDrift,
  set_aside: [Pair],
  hints: Hints,
) -> Pairing {
  proved require hints.are_valid(lists)

  claim result.is_sound(lists) and result.keeps_to(lists, hints)

  lines = segments.map(pairs => {
    moved_to_suit(lists.fit_through(pairs, max_drift).line(), pairs, hints.known, lists)
  })

  pair_along(lists, lines, segments, set_aside, hints)
}

// Pairs the events along each line, in and around its segment's rough pairs.
pub fn pair_along(
  lists: Lists,
  take lines: List<Line>,
  segments: [List<Pair>],
  set_aside: [Pair],
  hints: Hints,
) -> Pairing {
  proved require hints.are_valid(lists)

  claim result.is_sound(lists) and result.keeps_to(lists, hints)

  var chosen = List<Candidate>()
  for segment, line in lines {
    invariant is_chain(chosen) and every found in chosen {
      found.pair.segment < lines.size
        and is_allowed(lists, lines[found.pair.segment], found.pair)
        and hints.is_in_range(lists.left[found.pair.left].time, lists.right[found.pair.right].time)
    }

    region = reach_of(segments, segment, lists.whole(), hints.known)
    var offered = candidates.along(lists, region, line, segment, hints)
    keep_off(edit offered, set_aside, segments[segment], hints.known)
    splice(edit chosen, best_chain(offered))
  }

  pairing = Pairing { lines, pairs: chosen.map(candidate => candidate.pair) }
  pinned(pairing, lists, hints)
}

// Drops those of a segment's candidates that the pairs which were set aside rule out.
fn keep_off(edit offered: List<Candidate>, set_aside: [Pair], segment: [Pair], known: [Pair]) {
  own = segment.filter(pair => pair.is_among(known))

  // A known pair's segment inside such a stretch could only reach beyond it by chance.
  if not own.is_empty() and segment.all(pair => pair.is_among(set_aside)) {
    offered.retain(found => found.pair.is_among(set_aside))
  }

  // They have no say near a known pair that contradicts them.
  contrary = own.filter(pair => not pair.goes_with(set_aside))
  offered.retain(found => {
    found.pair.goes_with(set_aside)
      or contrary.any(pair => (pair.left - found.pair.left).abs() <= boundary_reach)
  })
}

// The events that a segment may pair: its own, and a little way into its neighbors', though not as
// far as a known pair of theirs.
fn reach_of(segments: [List<Pair>], segment: Size, whole: Region, known: [Pair]) -> Region {
  var region = whole
  if segments.get(segment - 1) is some(previous) {
    near = previous.last_items(boundary_reach)
    region = region.after(near.last_where(pair => pair.is_among(known)) else near[0])
  }

  if segments.get(segment + 1) is some(next) {
    near = next.first_items(boundary_reach + 1)
    region = region.before(near.first_where(pair => pair.is_among(known)) else near[near.size - 1])
  }

  region
}

// Groups pairs by segment, and drops the segments that are too small to be told from chance, unless
// they have a known pair.
fn lasting_segments(pairs: [Pair], known: [Pair]) -> List<List<Pair>> {
  groups = pairs.chunks_by(pair => pair.segment)
  lasting = groups.filter(group => {
    group.size >= fewest_segment_pairs
      or groups.size == 1
      or group.any(pair => pair.is_among(known))
  })

  lasting.map(group => copy group)
}
