// Finds the tracks that compete for a region, and picks the winner and its rival.

import ../events { Pair, Region }
import ../mapping/line { distance }
import ./ranged
import ./scene { Scene }
import ./track { Track, follow, runs_through }
import ./vote { likely_pairs }

// One anchor is enough if both recorders saw it. More are only tried if these find nothing.
const first_anchors = 8
const further_anchors = 64
const rare_anchors = 4
const rival_anchors = 3
const glance_end_anchors = 4

// A track that does this well, as a share of what another does, fits nearly as well.
const near_share = 0.75

// `rival` has the pairs of a track that fits nearly as well, and that the winner rules out.
pub data Outcome { winner: Track, is_evident: Bool, rival: List<Pair>? }

type Contest { region: Region, guides: [Pair], tracks: List<Track> = [] }
  claim every track in @tracks { runs_through(track.pairs, @region) }

// Returns none if nothing in the region can be paired. `guides` are pairs just outside it that the
// winner's line should pass through, if it has the choice.
pub fn hold(scene: Scene, region: Region, guides: [Pair] = []) -> Outcome? {
  claim if result is some(found) { runs_through(found.winner.pairs, region) }

  share = ranged.share_of(scene.forward, region)
  var contest = Contest { region, guides }
  contest.try_anchors(scene, spread_over(region.left_start, region.left_end, first_anchors))
  contest.try_anchors(scene, of_rarest_kinds(scene, region))
  if not contest.tracks.any(track => track.is_evident(scene, region, share)) {
    contest.try_anchors(scene, spread_over(region.left_start, region.left_end, further_anchors))
    contest.try_anchors(scene, at_both_ends(region))
    contest.try_anchors(scene, ranged.best_anchors(scene, region, first_anchors))
  }

  // Where events repeat, the leader's strongest rivals are the offsets next to its own.
  leader = try contest.leader(scene)
  for seed in spread_over(0, leader.pairs.size, rival_anchors).map(at => leader.pairs[at]) {
    contest.try_anchor(scene, seed.left, seed.right)
    for guide in guides { contest.try_through(scene, guide, leader, seed) }
  }

  winner = try contest.leader(scene)
  Outcome {
    winner,
    is_evident: winner.is_evident(scene, region, share),
    rival: contest.rival_to(scene, winner),
  }
}

// The best track of a far cheaper search, which only finds one that goes through much of the region
// or reaches an end.
pub fn glance(scene: Scene, region: Region) -> Track? {
  anchors = spread_over(region.left_start, region.left_end, first_anchors)
    + at_both_ends(region).first_items(glance_end_anchors)
  tracks = anchors.filter_map(anchor => {
    follow(scene, region, likely_pairs(scene, region, anchor, region.right_start).first_items(1))
  })

  tracks.max_by(track => track.support)
}

// Chooses among the tracks that have nearly the most support. It favors those that pair the most
// kinds, so that a lone marker decides among ticks, and next those that carry on from a guide. Then
// it favors those that leave events on both sides for other segments, or a repeat could pair one
// list's start with the other's end.
fn Contest.leader(self, scene: Scene) -> Track? {
  claim if result is some(track) { runs_through(track.pairs, @region) }

  strongest = try @tracks.max_by(track => track.support)
  @tracks.max_by(track => {
    kinds = Set.of(track.pairs.map(pair => scene.forward.left.marks[pair.left].kind))
    room = @region.before(track.first()).most_pairs() + @region.after(track.last()).most_pairs()
    carries_on = @carries_on(scene, track, strongest)
    is_near = carries_on or track.support >= strongest.support * near_share
    (is_near, kinds.size, carries_on, track.support + F64(room) / 2.0)
  })
}

// A track that passes through a guide needs no jump, so it only has to be nearly as clean as the
// strongest, and not nearly as long.
fn Contest.carries_on(self, scene: Scene, track: Track, strongest: Track) -> Bool {
  passes = @guides.any(guide => {
    (left, right) = scene.forward.times(guide)
    (expected, leeway) = track.fit.predict(left, scene.tolerance / 2.0)
    F64(distance(expected, right)) <= scene.tolerance + leeway
  })

  passes
    and track.support / F64(track.pairs.size)
      >= near_share * strongest.support / F64(strongest.pairs.size)
    and track.is_evident(scene, @region)
}

fn Contest.rival_to(self, scene: Scene, winner: Track) -> List<Pair>? {
  var strongest = List<Pair>()
  for track in @tracks {
    ruled_out = track.pairs.filter(pair => rules_out(scene, winner, pair))
    if ruled_out.size > strongest.size { strongest = ruled_out }
  }

  if strongest.is_empty() { return none }

  // A track that does no better than chance is cut short, but under a loose tolerance chance alone
  // would have paired nearly everything.
  by_chance = scene.odds.chance * F64(winner.pairs.size)
  rival_pairs = max(F64(strongest.size), by_chance)
  if fits_nearly_as_well(rival_pairs, F64(winner.pairs.size)) { strongest } else { none }
}

// Whether a pair neither lies on the winner's line, nor could be in a segment before or after it.
fn rules_out(scene: Scene, winner: Track, pair: Pair) -> Bool {
  not (pair.precedes(winner.first())
    or winner.last().precedes(pair)
    or scene.agrees(winner.fit, pair))
}

// Shifting evenly spaced events by one place loses one pair, which is a large share of a few.
pub fn fits_nearly_as_well(rival_pairs: F64, winner_pairs: F64) -> Bool {
  rival_pairs >= min(winner_pairs * near_share, winner_pairs - 1.0)
}

fn Contest.try_anchors(edit self, scene: Scene, anchors: [Size]) {
  proved require every anchor in anchors { @region.left_start <= anchor < @region.left_end }

  claim @region == old @region

  for anchor in anchors {
    as_far_along = i128(anchor - @region.left_start) * @region.right_size() / @region.left_size()
    @try_anchor(scene, anchor, @region.right_start + Int(as_far_along))
  }
}

fn Contest.try_anchor(edit self, scene: Scene, anchor: Size, expected: Size) {
  proved require @region.left_start <= anchor < @region.left_end

  claim @region == old @region

  for seed in likely_pairs(scene, @region, anchor, expected) {
    if @tracks.any(track => is_long(track) and track.pair_near(anchor) == seed) { continue }
    if follow(scene, @region, [seed]) is some(track) { @tracks.push(track) }
  }
}

// Tries the partner that a track's seed would get if its line were moved to pass through a guide.
fn Contest.try_through(edit self, scene: Scene, guide: Pair, track: Track, seed: Pair) {
  proved require @region.left_start <= seed.left < @region.left_end

  claim @region == old @region

  view = scene.forward
  (left, right) = view.times(guide)
  time = view.times(seed).1 + (right - track.fit.predict(left, scene.tolerance / 2.0).0)
  nearest = view.partners_in(@region, seed.left).min_by(seen => distance(seen.time, time))
  if nearest is some(seen) { @try_anchor(scene, seed.left, seen.position) }
}

// A short track may have come to a burst from a wrong pair across a silence, and so stopped there.
// It's cheap to follow its pairs again, and they may get further by themselves.
fn is_long(track: Track) -> Bool { track.pairs.size > 32 }

// The middles of equal parts of a range, or all of it if it's short.
fn spread_over(start: Size, end: Size, most: Size) -> List<Size> {
  claim every position in result { start <= position < end }

  count = min(most, end - start)
  List.filled_by(count, part => start + (2 * part + 1) * (end - start) / (2 * count))
}

// The left events that have the fewest possible partners, unless theirs is the main kind.
fn of_rarest_kinds(scene: Scene, region: Region) -> List<Size> {
  claim every anchor in result { region.left_start <= anchor < region.left_end }

  view = scene.forward
  var anchors: List<Size> = List.filled_by(region.left_size(), at => region.left_start + at)
  anchors.retain(anchor => view.partners_of(anchor).size * 2 < view.right.marks.size)
  anchors.sort_by_int(anchor => view.partners_of(anchor).size)
  anchors.first_items(rare_anchors)
}

// Recordings that barely overlap only do so at their ends.
fn at_both_ends(region: Region) -> List<Size> {
  claim every anchor in result { region.left_start <= anchor < region.left_end }

  var anchors = List<Size>()
  for depth in 0..min(first_anchors, region.left_size()) {
    anchors.extend([region.left_start + depth, region.left_end - 1 - depth])
  }

  anchors
}
