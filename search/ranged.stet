// Makes use of how few partners the caller's range of offsets leaves each event.

import ../events { Pair, Region }
import ./scene { Scene }
import ./view { Mark, View }
import ./vote { votes_for }

// This many ballots for each event cost about as much as a contest's anchors do with no range.
const ballots_per_event = 32

// `rights` has the positions of a region's right events, in order of kind and then of time.
type Index { view: read View, rights: List<Size> }

// The share of a region's combinations of events that the range leaves for chance to try.
pub fn share_of(view: View, region: Region) -> F64 {
  if not view.hints.has_range() or region.most_pairs() <= 0 { return 1.0 }

  index = Index.new(view, region)
  combinations = lefts_in(region).sum(left => index.partners_of(left).size)
  F64(combinations) / (F64(region.left_size()) * F64(region.right_size()))
}

// Most events may have their true partner outside the range, and anchors that are spread evenly
// would then miss a short match inside it. So this puts as many left events to the vote as it can
// afford, and returns those that do best. It returns none if there's no range.
pub fn best_anchors(scene: Scene, region: Region, count: Size) -> List<Size> {
  claim every anchor in result { region.left_start <= anchor < region.left_end }

  if not scene.forward.hints.has_range() or region.most_pairs() <= 0 { return [] }

  index = Index.new(scene.forward, region)
  var anchors = lefts_in(region)
  ballots = anchors.sum(anchor => index.partners_of(anchor).size)
  stride = 1 + ballots / (ballots_per_event * (region.left_size() + region.right_size()))
  anchors.retain(anchor => anchor % stride == 0 and not index.partners_of(anchor).is_empty())

  var most_votes = List.filled(region.left_size(), 0.0)
  for left in anchors {
    edit most = most_votes[left - region.left_start]
    for right in index.partners_of(left) {
      most = max(most, votes_for(scene, region, Pair { left, right }))
    }
  }

  anchors.sort_by(anchor => -most_votes[anchor - region.left_start])
  anchors.first_items(count)
}

fn lefts_in(region: Region) -> List<Size> {
  List.filled_by(region.left_size(), at => region.left_start + at)
}

fn Index.new(view: View, region: Region) -> Index {
  var rights: List<Size> = List.filled_by(region.right_size(), at => region.right_start + at)
  rights.sort_by(right => sort_key(view.right.marks[right]))
  Index { view, rights }
}

// The right events that are of a left event's kind, and in range of it.
fn Index.partners_of(self, left: Size) -> [Size] {
  first = sort_key(@view.left.marks[left], @view.hints.least_offset)
  last = sort_key(@view.left.marks[left], @view.hints.most_offset)
  start = @rights.partition_point(right => sort_key(@view.right.marks[right]) < first)
  end = @rights.partition_point(right => sort_key(@view.right.marks[right]) <= last)
  @rights[start..end]
}

fn sort_key(mark: Mark, offset: Int = 0) -> (Int, Int) { (mark.kind, mark.time.micros() + offset) }
