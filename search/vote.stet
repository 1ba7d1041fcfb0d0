// Votes on offsets. One left event is the anchor, and each right event of its kind stands for the
// offset that would pair the two. Every gap near the anchor that's also found there casts a vote.
// Gaps don't depend on the offset, and are too short for drift to change them much.

import ../events { Pair, Region }
import ../mapping/line { distance }
import ./scene { Scene }
import ./view { View }

// How many events on each side of the anchor may vote.
const voters = 12

// A count is abandoned once this many more gaps have been missing than found.
const hopeless_deficit = 4

const leader_count = 3
const neighbor_count = 3

// The share of the leader's votes that a neighbor needs.
const neighbor_share = 0.6

type Ballot { right: Size, votes: F64 }

// Returns the anchor's likeliest pairs. Where events repeat, a great many tie for the lead, so it
// adds the strong ones that are nearest to the right position that was expected.
pub fn likely_pairs(scene: Scene, region: Region, anchor: Size, expected: Size) -> List<Pair> {
  claim every pair in result { pair.left == anchor }

  var ballots = scene.forward.partners_in(region, anchor).filter_map(seen => {
    pair = Pair { left: anchor, right: seen.position }
    if not scene.forward.allows(pair) { return none }
    Ballot { right: seen.position, votes: votes_for(scene, region, pair) }
  })

  leaders = remove_best(edit ballots, leader_count, ballot => ballot.votes)
  leader = leaders.first() else return []
  ballots.retain(ballot => ballot.votes >= leader.votes * neighbor_share)
  neighbors =
    remove_best(edit ballots, neighbor_count, ballot => -F64(ballot.right - expected).abs())
  (leaders + neighbors).map(ballot => Pair { left: anchor, right: ballot.right })
}

pub inline fn votes_for(scene: Scene, region: Region, pair: Pair) -> F64 {
  view = scene.forward
  after = count_votes(scene, view, region, pair)
  count_votes(scene, scene.backward, view.mirror_region(region), view.mirror_pair(pair)) + after
}

// A gap that's found exactly casts a whole vote, and one that barely fits casts half of one.
fn count_votes(scene: Scene, view: View, region: Region, start: Pair) -> F64 {
  var votes = 0.0, deficit = 0, last = start
  for position in start.left + 1..min(start.left + 1 + voters, region.left_end) {
    mark = view.left.marks[position]
    (last_left, last_right) = view.times(last)
    gap = mark.time - last_left
    expected = last_right + gap
    slack = 2.0 * scene.tolerance + scene.max_drift * F64(gap.abs().micros())

    if view.nearest_right(mark.kind, expected, last.right) is some(seen)
        and seen.position < region.right_end
        and F64(distance(seen.time, expected)) <= slack {
      votes += 1.0 - F64(distance(seen.time, expected)) / (2.0 * slack)
      deficit -= 1
      last = Pair { left: position, right: seen.position }
    } else {
      deficit += 1
      if deficit == hopeless_deficit { break }
    }
  }

  votes
}

fn remove_best(edit ballots: List<Ballot>, count: Size, merit: fn(Ballot) -> F64) -> List<Ballot> {
  var best = List<Ballot>()
  for _ in 0..count {
    at = ballots.find_max_by(merit) else break
    best.push(ballots.remove(at))
  }

  best
}
