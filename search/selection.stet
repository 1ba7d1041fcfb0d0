// Some events of each recording, which are searched as though there were no others.

import ../events { Pair }

// Each list has positions, in order.
pub data Selection { left: List<Size> = [], right: List<Size> = [] }

pub fn Selection.of(pairs: [Pair]) -> Selection {
  Selection { left: pairs.map(pair => pair.left), right: pairs.map(pair => pair.right) }
}

pub fn Selection.union(parts: [Selection]) -> Selection {
  Selection {
    left: each_once(parts.flat_map(part => part.left)),
    right: each_once(parts.flat_map(part => part.right)),
  }
}

pub fn Selection.size(self) -> Int { @left.size + @right.size }
pub fn Selection.most_pairs(self) -> Int { min(@left.size, @right.size) }

// Where a pair of selected events is among the selected ones.
pub fn Selection.inward(self, pair: Pair) -> Pair {
  Pair {
    left: @left.partition_point(position => position < pair.left),
    right: @right.partition_point(position => position < pair.right),
  }
}

// Where such a pair is among all the events.
pub fn Selection.outward(self, pair: Pair) -> Pair {
  Pair { left: @left[pair.left], right: @right[pair.right] }
}

fn each_once(take positions: List<Size>) -> List<Size> {
  positions.sort_by_int(position => position)
  positions.dedup()
  positions
}
