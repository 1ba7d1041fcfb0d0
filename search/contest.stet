// Finds the tracks that compete for a region, and picks the winner.

import ../events { Pair, Region }
import ./scene { Scene }
import ./track { Track, follow }
import ./vote { likely_pairs }

// One anchor is enough if both recorders saw it. More are only tried if these find nothing.
const first_anchors = 8
const further_anchors = 64

pub data Outcome { winner: Track, is_evident: Bool }

type Contest { region: Region, tracks: List<Track> = [] }

// Returns none if nothing in the region can be paired.
pub fn hold(scene: Scene, region: Region) -> Outcome? {
  needed = scene.odds.evident_support(region)
  var contest = Contest { region }
  contest.try_anchors(scene, spread_over(region.left_start, region.left_end, first_anchors))
  if contest.tracks.all(track => track.support < needed) {
    contest.try_anchors(scene, spread_over(region.left_start, region.left_end, further_anchors))
    contest.try_anchors(scene, at_both_ends(region))
  }

  winner = try contest.tracks.max_by(track => track.support)
  Outcome { winner, is_evident: winner.support >= needed }
}

fn Contest.try_anchors(edit self, scene: Scene, anchors: [Size]) {
  for anchor in anchors {
    as_far_along = i128(anchor - @region.left_start) * @region.right_size() / @region.left_size()
    @try_anchor(scene, anchor, @region.right_start + Int(as_far_along))
  }
}

fn Contest.try_anchor(edit self, scene: Scene, anchor: Size, expected: Size) {
  for seed in likely_pairs(scene, @region, anchor, expected) {
    if @tracks.any(track => track.pair_near(anchor) == seed) { continue }
    if follow(scene, @region, seed) is some(track) { @tracks.push(track) }
  }
}

// The middles of equal parts of a range, or all of it if it's short.
fn spread_over(start: Size, end: Size, most: Size) -> List<Size> {
  count = min(most, end - start)
  List.filled_by(count, part => start + (2 * part + 1) * (end - start) / (2 * count))
}

// Recordings that barely overlap only do so at their ends.
fn at_both_ends(region: Region) -> List<Size> {
  var anchors = List<Size>()
  for depth in 0..min(first_anchors, region.left_size()) {
    anchors.extend([region.left_start + depth, region.left_end - 1 - depth])
  }

  anchors
}
