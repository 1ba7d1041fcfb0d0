// Finds roughly which events go together. Nothing here has to be exact, since ../pairing makes the
// final pairs and keeps the package's guarantees whatever it's given.

import ../events { Event, Pair, Region, Tolerance }
import ../mapping/fit { MaxDrift }
import ./contest { Outcome }
import ./scene { Scene }
import ./track { Track }

// Some pairs of each segment and of each rival, in order. It's empty if the recordings don't match.
pub data Sketch { segments: List<List<Pair>> = [], rivals: List<List<Pair>> = [] }

pub fn sketch(left: [Event], right: [Event], tolerance: Tolerance, max_drift: MaxDrift) -> Sketch {
  scene = Scene.new(left, right, tolerance, max_drift)
  whole = Region.whole(left.size, right.size)
  outcome = contest.hold(scene, whole) else return Sketch {}

  // A few events can't rule out chance, so there the caller's word that they match is taken.
  pairs_half = 2 * outcome.winner.pairs.size >= whole.most_pairs()
  if not (outcome.is_evident or pairs_half) { return Sketch {} }

  // Each winner leaves regions before, inside and after it, where a clock may have jumped.
  var regions = regions_left_by(outcome.winner, whole)
  var outcomes: List<Outcome> = [outcome]
  while regions.pop() is some(region) {
    if F64(region.most_pairs()) < scene.odds.evident_support(region) { continue }
    if contest.hold(scene, region) is some(found) and found.is_evident {
      regions.append(regions_left_by(found.winner, region))
      outcomes.push(found)
    }
  }

  rivals = outcomes.filter_map(found => found.rival).sorted_by(pairs => pairs[0].left)
  Sketch { segments: segments_of(scene, outcomes), rivals }
}

// The parts of a region where a track leaves events unpaired on both sides.
fn regions_left_by(track: Track, region: Region) -> List<Region> {
  var regions = List<Region>(), rest = region
  for pair in track.pairs {
    if pair.left > rest.left_start and pair.right > rest.right_start {
      regions.push(rest.before(pair))
    }

    rest = rest.after(pair)
  }

  regions + [rest]
}

// Puts the winners' pairs in order. A track can also end for want of events, so neighbors that one
// line explains are joined.
fn segments_of(scene: Scene, outcomes: [Outcome]) -> List<List<Pair>> {
  var pairs = List<Pair>()
  for segment, outcome in outcomes {
    for pair in outcome.winner.pairs { pairs.push(Pair { ..pair, segment }) }
  }

  pairs.sort_by_int(pair => pair.left)

  var segments = List<List<Pair>>(), last_fit = scene.fit(scene.forward, [])
  for run in pairs.chunks_by(pair => pair.segment) {
    run_fit = scene.fit(scene.forward, run)
    joint_fit = scene.forward.extend_fit(last_fit, run)
    if not segments.is_empty()
        and joint_fit.explains(last_fit, scene.tolerance)
        and joint_fit.explains(run_fit, scene.tolerance) {
      segments[segments.size - 1].extend(run)
      last_fit = joint_fit
    } else {
      segments.push(run)
      last_fit = run_fit
    }
  }

  segments
}
