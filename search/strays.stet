// A track can cross a stretch at another offset by way of a few chance pairs, which make it look
// like pauses of one recorder and then the other. Such strays cut the stretch into regions that
// each hold too little of it to show it.

import ../events { Pair, Region }
import ./contest
import ./odds { Odds, free_pairs }
import ./ranged
import ./coincidence
import ./scene { Scene }
import ./track { runs_through }

// No step counts for more misses than this, so a long one only casts doubt on the pairs near it.
const most_misses = 3.0

// A stretch is thin if its steps miss this many times what the track's do, and this many more.
const thin_factor = 2.0
const thin_margin = 0.2

// A thin stretch at a track's end takes in this many of the events beyond it.
const end_reach = 32

// Leaves out a track's strays, so that each stretch that they hid is searched as a whole.
pub fn without_strays(scene: Scene, pairs: [Pair], region: Region) -> List<Pair> {
  claim result.is_empty() == pairs.is_empty()
  claim if runs_through(pairs, region) { runs_through(result, region) }

  strays = strays_in(scene, pairs, region)
  var kept = copy pairs
  kept.retain(pair => not pair.is_among(strays) or pair.is_among(scene.forward.hints.known))
  if kept.is_empty() { pairs } else { kept }
}

fn strays_in(scene: Scene, pairs: [Pair], region: Region) -> List<Pair> {
  var strays = List<Pair>(), end = 0
  for stretch in thinness(scene.odds, pairs).chunks_by(is_thin => is_thin) {
    start = end
    end += stretch.size
    if not stretch[0] { continue }

    from = pairs.get(start - 1).map(it => region.after(it)) else region.around(pairs[0], end_reach)
    to = pairs.get(end).map(it => region.before(it)) else region.around(pairs[end - 1], end_reach)
    room = Region { ..from, left_end: to.left_end, right_end: to.right_end }
    strays.append(blocking_a_track(scene, pairs[start..end], room))
  }

  strays
}

// For each pair, whether unusually many events are missed on both sides of it.
fn thinness(odds: Odds, pairs: [Pair]) -> List<Bool> {
  misses = List.filled_by(pairs.size - 1, at => {
    min(odds.misses_between(pairs[at], pairs[at + 1]), most_misses)
  })

  allowed = thin_factor * misses.sum() / F64(pairs.size) + thin_margin
  before = excess_misses(misses, allowed)
  after = excess_misses(misses.reversed(), allowed).reversed()
  List.filled_by(pairs.size, at => before[at] > 0.0 and after[at] > 0.0)
}

// For each pair, the most by which some steps that lead up to it miss more than they're allowed.
// The track's end counts as a long step.
fn excess_misses(misses: [F64], allowed: F64) -> List<F64> {
  var excess: List<F64> = [most_misses]
  for at, missed in misses { excess.push(max(excess[at] + missed - allowed, 0.0)) }
  excess
}

// Those of a region's pairs that are in the way of an evident track. Misses make thin stretches
// too, and among events with a rhythm some other offset is likely to do well there, so that's
// allowed for.
fn blocking_a_track(scene: Scene, pairs: [Pair], region: Region) -> List<Pair> {
  if region.most_pairs() - pairs.size <= free_pairs { return [] }

  var track = contest.hold(scene, region)?.winner else return []
  track.support -= F64(pairs.count(pair => pair.is_among(track.pairs)))
  share = ranged.share_of(scene.forward, region)
  if not track.is_evident(scene, region, share)
      or coincidence.could_explain(scene, track.pairs, region, share) {
    return []
  }

  pairs.filter(pair => not (pair.precedes(track.first()) or track.last().precedes(pair)))
}
