// Some events of each recording, which are searched as though there were no others.

import ../events { Event, Pair }
import ../lists { Lists }

// Each list has positions, in order.
pub data Selection { left: List<Size> = [], right: List<Size> = [] }

pub fn Selection.of(pairs: [Pair]) -> Selection {
  Selection { left: pairs.map(pair => pair.left), right: pairs.map(pair => pair.right) }
}

// The events whose kinds are in both lists.
pub fn Selection.of_shared_kinds(lists: Lists) -> Selection {
  Selection {
    left: positions_with_kind_in(lists.left, lists.right),
    right: positions_with_kind_in(lists.right, lists.left),
  }
}

pub fn Selection.union(parts: [Selection]) -> Selection {
  Selection {
    left: each_once(parts.flat_map(part => part.left)),
    right: each_once(parts.flat_map(part => part.right)),
  }
}

pub fn Selection.size(self) -> Int { @left.size + @right.size }
pub fn Selection.most_pairs(self) -> Int { min(@left.size, @right.size) }

// Where a pair of selected events is among the selected ones.
pub fn Selection.inward(self, pair: Pair) -> Pair {
  Pair {
    left: @left.partition_point(position => position < pair.left),
    right: @right.partition_point(position => position < pair.right),
  }
}

// Where such a pair is among all the events.
pub fn Selection.outward(self, pair: Pair) -> Pair {
  Pair { left: @left[pair.left], right: @right[pair.right] }
}

fn positions_with_kind_in(events: [Event], others: [Event]) -> List<Size> {
  kinds = Set.of(others.map(other => other.kind))
  var positions = List<Size>()
  for position, event in events {
    if kinds.has(event.kind) { positions.push(position) }
  }

  positions
}

fn each_once(take positions: List<Size>) -> List<Size> {
  positions.sort_by_int(position => position)
  positions.dedup()
  positions
}
