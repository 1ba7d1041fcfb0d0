// Finds roughly which events go together. Nothing here has to be exact, since ../pairing makes the
// final pairs and keeps the package's guarantees whatever it's given.

part runs, second_looks

import ../events { Pair, Region }
import ../hints { Hints }
import ../lists { Lists }
import ../mapping/fit { MaxDrift }
import ../pairing/chain { Candidate, splice }
import ./pulses
import ./contest { Outcome }
import ./markers
import ./odds { free_pairs }
import ./overdrift
import ./pivot
import ./coincidence
import ./scene { Scene }
import ./selection { Selection }
import ./split
import ./strays { without_strays }
import ./track { Track, follow, runs_through }

// Some pairs of each segment, in order, and of each rival. It's empty if the recordings don't
// match. `set_aside` has the pairs of the stretches that seem to drift beyond the limit, in order.
// Each of `witnesses` speaks for or against a jump, and is a rival that no known pair settles.
pub data Sketch {
  segments: List<List<Pair>> = [],
  rivals: List<List<Pair>> = [],
  set_aside: List<Pair> = [],
  witnesses: List<List<Pair>> = [],
}

// What becomes a Sketch. Its runs are in no particular order, and one may lie inside another.
data Draft {
  runs: List<List<Pair>> = [],
  rivals: List<List<Pair>> = [],
  set_aside: List<Pair> = [],
  witnesses: List<List<Pair>> = [],
}

pub fn sketch(lists: Lists, max_drift: MaxDrift, hints: Hints) -> Sketch {
  // A kind that only one recorder watches isn't something that the other missed.
  watched = Selection.of_shared_kinds(lists)
  left = watched.left.map(position => lists.left[position])
  right = watched.right.map(position => lists.right[position])
  shared_hints = hints.moved(pair => watched.inward(pair))

  // Anchors come from the scene's left, and the shorter list's are likelier to have a partner.
  if left.size <= right.size {
    scene = Scene.new(Lists { ..lists, left, right }, max_drift, shared_hints)
    sketch_scene(scene).map(pair => watched.outward(pair))
  } else {
    swapped = shared_hints.moved(pair => Pair { left: pair.right, right: pair.left }).negated()
    scene = Scene.new(Lists { ..lists, left: right, right: left }, max_drift, swapped)
    sketch_scene(scene).map(pair => watched.outward(Pair { left: pair.right, right: pair.left }))
  }
}

// Too much drift only means no match if it cost more pairs than it left.
pub fn Sketch.loses_more_than(self, pairs: [Pair]) -> Bool {
  @set_aside.count(pair => not pair.is_among(pairs)) > pairs.size
}

fn Sketch.map(self, move: fn(Pair) -> Pair) -> Sketch {
  Sketch {
    segments: @segments.map(pairs => pairs.map(move)),
    rivals: @rivals.map(pairs => pairs.map(move)),
    set_aside: @set_aside.map(move),
    witnesses: @witnesses.map(pairs => pairs.map(move)),
  }
}

fn sketch_scene(take scene: Scene) -> Sketch {
  var found = runs_among_noise(scene)
  found.show_hidden_jumps(scene)
  found.tidied(scene)
}

// Turns runs into segments, and sets aside the stretches that drift too much.
fn Draft.tidied(self, take scene: Scene) -> Sketch {
  whole = scene.whole()
  var segments = segments_of(scene, @runs).flat_map(pairs => split.at_changes(scene, pairs))
  add_scattered_pairs(scene, edit segments, whole)
  witnesses = @witnesses + doubts_about_jumps(scene, segments)
  stretches = overdrift.stretches(scene, segments, whole)

  var tidy = Sketch { segments, rivals: @rivals, witnesses }.without(stretches)
  tidy.set_aside.append(@set_aside.filter(pair => pair.fits_between(tidy.set_aside)))
  tidy.set_aside.sort_by_int(pair => pair.left)
  tidy
}

// Where events fall on a beat, a wrong offset can pair a few in a row better than the true one.
fn doubts_about_jumps(scene: Scene, segments: [List<Pair>]) -> List<List<Pair>> {
  var rivals = List<List<Pair>>()
  for at, segment in segments {
    room = scene.whole().room_of(segments, at)
    neighbor = segments.get(at - 1) else segments.get(at + 1) else continue
    if coincidence.rival_from(scene, neighbor, segment, room) is some(rival) { rivals.push(rival) }
  }

  rivals
}

// The events that agree with a known pair may be too scattered for a track. They're only taken now
// that the contests have shown where the other segments are.
fn add_scattered_pairs(scene: Scene, edit segments: List<List<Pair>>, whole: Region) {
  for at in 0..segments.size {
    if segments[at].size >= pivot.reach { continue }

    known = segments[at].filter(pair => pair.is_among(scene.forward.hints.known))
    room = whole.room_of(segments, at)
    seed = known.first() else continue

    // A segment of sparse markers reaches further than the pivot's line would.
    nearby = room.around(seed, pivot.reach)
    if segments[at].count(pair => not nearby.has(pair)) > free_pairs { continue }

    pairs = pivot.best_line(scene, room, seed) else continue
    if pairs.size > segments[at].size and known.all(pair => pair.is_among(pairs)) {
      segments[at] = pairs
    }
  }
}

// Takes out what the search made of these stretches. A segment that reaches into one keeps the rest
// of its pairs, if they're enough to show a line.
fn Sketch.without(take self, stretches: [List<Pair>]) -> Sketch {
  for edit pairs in @segments {
    size = pairs.size
    pairs.retain(pair => not is_inside(pair, stretches))
    if pairs.size < size and pairs.size <= free_pairs { pairs.clear() }
  }

  @segments.retain(pairs => not pairs.is_empty())
  @rivals.retain(pairs => 2 * pairs.count(pair => is_inside(pair, stretches)) <= pairs.size)
  for stretch in stretches { @set_aside.extend(stretch) }
  self
}

fn is_inside(pair: Pair, stretches: [List<Pair>]) -> Bool {
  at = stretches.partition_point(stretch => stretch[stretch.size - 1].left < pair.left)
  stretches.get(at) is some(stretch) and stretch[0].left <= pair.left
}

// All the runs' pairs, each with its run's position as its segment.
fn in_order(runs: [List<Pair>]) -> List<Pair> {
  var pairs = List<Pair>()
  for segment, run in runs {
    for pair in run { pairs.push(Pair { ..pair, segment }) }
  }

  pairs.sort_by_int(pair => pair.left)
  pairs
}

// A track can also end for want of events, so neighbors that one line explains are joined.
fn segments_of(scene: Scene, runs: [List<Pair>]) -> List<List<Pair>> {
  pairs = in_order(runs)
  var segments = List<List<Pair>>(), last_fit = scene.fit(scene.forward, [])
  for run in pairs.chunks_by(pair => pair.segment) {
    run_fit = scene.fit(scene.forward, run)
    joint_fit = scene.forward.extend_fit(last_fit, run)
    if not segments.is_empty()
        and joint_fit.explains(last_fit, scene.tolerance)
        and joint_fit.explains(run_fit, scene.tolerance) {
      segments[segments.size - 1].extend(run)
      last_fit = joint_fit
    } else {
      segments.push(run)
      last_fit = run_fit
    }
  }

  segments
}
