// A line goes straight on across a set-back of whole pulses, and only the order of a list's times
// shows it. This finds those places, and the rivals to the pairs beyond them.

import ../events { Event, Pair, Region, Tolerance }
import ../lists { Lists }
import ../mapping/line { Line }
import ../pairing/pairing { Section }
import ../search/tally { Tally, is_near }

// A run of pairs next to a set-back has to be this long to be put in doubt by itself.
const shortest_doubtful_run = 4

// For each list, the position of the first event after each set-back, in order.
pub type SetBacks { left: List<Size>, right: List<Size> }

// A set-back lies between the pair at this position and the one before it.
type Cut { at: Size, is_on_both_clocks: Bool }

pub fn SetBacks.new(lists: Lists) -> SetBacks {
  SetBacks {
    left: positions_in(lists.left, lists.tolerance),
    right: positions_in(lists.right, lists.tolerance),
  }
}

// A known pair settles nothing beyond a set-back, even one of both clocks. `outward` has the
// section's pairs from its outermost known one to its end.
pub fn SetBacks.rival_beyond_known(
  self,
  tally: Tally,
  section: Section,
  outward: [Pair],
) -> List<Pair>? {
  rival_beyond(tally, outward, @among(outward), section.line, section.room)
}

// If just one clock was set back inside a section, its line is wrong on one side of that place,
// even if known pairs or uneven events vouch for it further on. So each stretch between its ends
// and its known pairs is checked from both ends.
pub fn SetBacks.rivals_inside(self, tally: Tally, section: Section) -> List<List<Pair>> {
  pairs = section.pairs
  var rivals = List<List<Pair>>(), start = 0
  for end in 1..pairs.size {
    if end < pairs.size - 1 and not pairs[end].is_among(tally.hints.known) { continue }

    inside = section.room.between(pairs[start], pairs[end])
    backward = pairs[start + 1..end + 1].reversed()
    for outward in [pairs[start..end], backward[..]] {
      cuts = @among(outward)
        .filter(cut => not cut.is_on_both_clocks and outward.size - cut.at >= shortest_doubtful_run)
      if rival_beyond(tally, outward, cuts, section.line, inside) is some(rival) {
        rivals.push(rival)
        break
      }
    }

    start = end
  }

  rivals
}

// `outward` leads away from a pair that's trusted. A rival may compete with all that's beyond its
// first cut, or with what lies between one and the next.
fn rival_beyond(
  tally: Tally,
  outward: [Pair],
  cuts: [Cut],
  line: Line,
  room: Region,
) -> List<Pair>? {
  var parts: List<(Size, Size)> = [(try cuts.first()?.at, outward.size)]
  for at, cut in cuts {
    end = cuts.get(at + 1)?.at else outward.size
    if cuts.size > 1 and end - cut.at >= shortest_doubtful_run { parts.push((cut.at, end)) }
  }

  for (start, end) in parts {
    var region = room.beyond(outward[start - 1], toward: outward[start])
    if outward.get(end) is some(next) { region = region.beyond(next, toward: outward[end - 1]) }
    for moved in tally.sampled_moves(region, outward[start..end], line) {
      rival = tally.pairs_along(moved, region)
      if is_near(rival.size, outward[start..end]) { return rival }
    }
  }

  none
}

// The pairs may be in order or in reverse.
fn SetBacks.among(self, pairs: [Pair]) -> List<Cut> {
  var cuts = List<Cut>()
  for at in 1..pairs.size {
    on_left = any_between(@left, pairs[at - 1].left, pairs[at].left)
    on_right = any_between(@right, pairs[at - 1].right, pairs[at].right)
    if on_left or on_right {
      cuts.push(Cut { at, is_on_both_clocks: on_left and on_right })
    }
  }

  cuts
}

// It takes two events of one kind to show one, since a recorder may note some kinds later than
// others. It's then placed where the times last went back between those two.
fn positions_in(events: [Event], tolerance: Tolerance) -> List<Size> {
  var positions = List<Size>(), last_of_kind = Map<Text, Size>(), last_fall: Size = 0
  for at, event in events {
    if at > 0 and event.time < events[at - 1].time { last_fall = at }

    edit previous = last_of_kind.get_or_insert(event.kind, at)
    is_explained = positions.last() is some(position) and position > previous
    if event.time < events[previous].time - tolerance and not is_explained {
      positions.push(last_fall)
    }

    previous = at
  }

  positions
}

fn any_between(positions: [Size], one: Size, other: Size) -> Bool {
  positions.partition_point(at => at <= one) != positions.partition_point(at => at <= other)
}
