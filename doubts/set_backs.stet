// Finds where the order of a list's times shows that its clock was set back.

import ../events { Event, Pair, Tolerance }
import ../lists { Lists }

// For each list, the position of the first event after each set-back, in order.
pub type SetBacks { left: List<Size>, right: List<Size> }

// A set-back lies between the pair at this position and the one before it.
pub data Cut { at: Size, is_on_both_clocks: Bool }

pub fn SetBacks.new(lists: Lists) -> SetBacks {
  SetBacks {
    left: positions_in(lists.left, lists.tolerance),
    right: positions_in(lists.right, lists.tolerance),
  }
}

// The pairs may be in order or in reverse.
pub fn SetBacks.among(self, pairs: [Pair]) -> List<Cut> {
  var cuts = List<Cut>()
  for at in 1..pairs.size {
    on_left = any_between(@left, pairs[at - 1].left, pairs[at].left)
    on_right = any_between(@right, pairs[at - 1].right, pairs[at].right)
    if on_left or on_right {
      cuts.push(Cut { at, is_on_both_clocks: on_left and on_right })
    }
  }

  cuts
}

// It takes two events of one kind to show one, since a recorder may note some kinds later than
// others. It's then placed where the times last went back between those two.
fn positions_in(events: [Event], tolerance: Tolerance) -> List<Size> {
  var positions = List<Size>(), last_of_kind = Map<Text, Size>(), last_fall: Size = 0
  for at, event in events {
    if at > 0 and event.time < events[at - 1].time { last_fall = at }

    edit previous = last_of_kind.get_or_insert(event.kind, at)
    is_explained = positions.last() is some(position) and position > previous
    if event.time < events[previous].time - tolerance and not is_explained {
      positions.push(last_fall)
    }

    previous = at
  }

  positions
}

fn any_between(positions: [Size], one: Size, other: Size) -> Bool {
  positions.partition_point(at => at <= one) != positions.partition_point(at => at <= other)
}
