// Finds roughly which events go together. Nothing here has to be exact, since ../pairing makes the
// final pairs and keeps the package's guarantees whatever it's given.

part second_looks

import ../events { Pair, Region }
import ../hints { Hints }
import ../lists { Lists }
import ../mapping/fit { MaxDrift }
import ../pairing/chain { Candidate, splice }
import ./beat
import ./contest
import ./markers
import ./odds { free_pairs }
import ./overdrift
import ./pivot
import ./rhythm
import ./scene { Scene }
import ./selection { Selection }
import ./split
import ./strays { without_strays }
import ./track { Track, follow, runs_through }

// Some pairs of each segment, in order, and of each rival. It's empty if the recordings don't
// match. `set_aside` has the pairs of the stretches that seem to drift beyond the limit, in order.
// Each of `witnesses` speaks for or against a jump, and is a rival that no known pair settles.
pub data Sketch {
  segments: List<List<Pair>> = [],
  rivals: List<List<Pair>> = [],
  set_aside: List<Pair> = [],
  witnesses: List<List<Pair>> = [],
}

pub fn sketch(lists: Lists, max_drift: MaxDrift, hints: Hints) -> Sketch {
  // A kind that only one recorder watches isn't something that the other missed.
  watched = Selection.of_shared_kinds(lists)
  left = watched.left.map(position => lists.left[position])
  right = watched.right.map(position => lists.right[position])
  shared_hints = hints.moved(pair => watched.inward(pair))

  // Anchors come from the scene's left, and the shorter list's are likelier to have a partner.
  if left.size <= right.size {
    scene = Scene.new(Lists { ..lists, left, right }, max_drift, shared_hints)
    sketch_scene(scene).map(pair => watched.outward(pair))
  } else {
    swapped = shared_hints.moved(pair => Pair { left: pair.right, right: pair.left }).negated()
    scene = Scene.new(Lists { ..lists, left: right, right: left }, max_drift, swapped)
    sketch_scene(scene).map(pair => watched.outward(Pair { left: pair.right, right: pair.left }))
  }
}

// Too much drift only means no match if it cost more pairs than it left.
pub fn Sketch.loses_more_than(self, pairs: [Pair]) -> Bool {
  @set_aside.count(pair => not pair.is_among(pairs)) > pairs.size
}

fn Sketch.map(self, move: fn(Pair) -> Pair) -> Sketch {
  Sketch {
    segments: @segments.map(pairs => pairs.map(move)),
    rivals: @rivals.map(pairs => pairs.map(move)),
    set_aside: @set_aside.map(move),
    witnesses: @witnesses.map(pairs => pairs.map(move)),
  }
}

fn sketch_scene(take scene: Scene) -> Sketch {
  var found = runs_among_noise(scene)
  found.show_hidden_jumps(scene)
  found.tidied(scene)
}

// Turns runs into segments, and sets aside the stretches that drift too much.
fn Sketch.tidied(self, take scene: Scene) -> Sketch {
  whole = scene.whole()
  var segments = segments_of(scene, @segments).flat_map(pairs => split.at_changes(scene, pairs))
  add_scattered_pairs(scene, edit segments, whole)
  witnesses = @witnesses + doubts_about_jumps(scene, segments)
  stretches = overdrift.stretches(scene, segments, whole)

  var tidy = Sketch { segments, rivals: @rivals, witnesses }.without(stretches)
  tidy.set_aside.append(@set_aside.filter(pair => pair.fits_between(tidy.set_aside)))
  tidy.set_aside.sort_by_int(pair => pair.left)
  tidy
}

// Where events fall on a beat, a wrong offset can pair a few in a row better than the true one.
fn doubts_about_jumps(scene: Scene, segments: [List<Pair>]) -> List<List<Pair>> {
  var rivals = List<List<Pair>>()
  for at, segment in segments {
    room = scene.whole().room_of(segments, at)
    neighbor = segments.get(at - 1) else segments.get(at + 1) else continue
    if rhythm.rival_from(scene, neighbor, segment, room) is some(rival) { rivals.push(rival) }
  }

  rivals
}

// Returns each winner's run as a segment, in no particular order.
fn contested_runs(scene: Scene) -> Sketch {
  whole = scene.whole()
  var runs = from_known_pairs(scene, whole), contested = List<List<Pair>>()
  has_known_pairs = not runs.is_empty()
  if not has_known_pairs {
    outcome = contest.hold(scene, whole) else return Sketch {}

    // A few events can't rule out chance, so there the caller's word that they match is taken.
    if not (outcome.is_evident or pairs_half(outcome.winner, whole)) { return Sketch {} }
    runs.push(outcome.winner.pairs)
    if outcome.rival is some(rival) { contested.push(rival) }
  }

  var main_size = runs.map(run => run.size).max() else panic("there's a run")
  for at in 0..runs.size {
    runs[at] = without_strays(scene, runs[at], whole.room_of(runs, at))
  }

  // Each winner leaves regions before, inside and after it, where a clock may have jumped.
  var regions = regions_left_by(runs.flat_map(run => run), whole), rivals = List<List<Pair>>()
  while regions.pop() is some(region) {
    decreases work_in(regions)

    if region.most_pairs() <= free_pairs { continue }

    // A track also ends at a pause or a bad stretch, and a known pair's line may go on beyond that.
    guides = if has_known_pairs { pairs_around(region, whole) } else { List<Pair>() }
    found = contest.hold(scene, region, guides) else continue

    // A known pair beyond a jump doesn't undo a match that was taken on the caller's word.
    is_main = has_known_pairs and found.winner.pairs.size > main_size
    if found.is_evident or (is_main and pairs_half(found.winner, whole)) {
      run = without_strays(scene, found.winner.pairs, region)
      regions.append(regions_left_by(run, region))
      runs.push(run)
      if found.rival is some(rival) { contested.push(rival) }
      if is_main { main_size = found.winner.pairs.size }
    } else if may_be_a_jump(found.winner, region, main_size) {
      rivals.push(found.winner.pairs)
    }
  }

  Sketch { segments: runs, rivals: rivals + contested }
}

// Follows each known pair as far as its neighbors, and shares out the events that two of them
// reach.
fn from_known_pairs(scene: Scene, whole: Region) -> List<List<Pair>> {
  known = scene.forward.hints.known
  var chosen = List<Candidate>()
  for segment, seed in known {
    region = whole.between(known.get(segment - 1), known.get(segment + 1))
    var track = follow(scene, region, [seed])
    if (track?.pairs.size else 0) < pivot.reach
        and pivot.best_line(scene, region, seed) is some(seeds)
        and follow(scene, region, seeds) is some(other)
        and other.support > (track?.support else 0.0) {
      track = other
    }

    // A track can slide off its seed onto a line nearby.
    var pairs: List<Pair> = track?.pairs else []
    if not seed.is_among(pairs) { pairs.insert(pairs.count(pair => pair.precedes(seed)), seed) }
    splice(edit chosen, pairs.map(pair => Candidate { pair: Pair { ..pair, segment }, score: 1 }))
  }

  chosen.chunks_by(it => it.pair.segment).map(run => run.map(it => it.pair))
}

// The events that agree with a known pair may be too scattered for a track. They're only taken now
// that the contests have shown where the other segments are.
fn add_scattered_pairs(scene: Scene, edit segments: List<List<Pair>>, whole: Region) {
  for at in 0..segments.size {
    if segments[at].size >= pivot.reach { continue }

    known = segments[at].filter(pair => pair.is_among(scene.forward.hints.known))
    room = whole.room_of(segments, at)
    seed = known.first() else continue

    // A segment of sparse markers reaches further than the pivot's line would.
    nearby = room.around(seed, pivot.reach)
    if segments[at].count(pair => not nearby.has(pair)) > free_pairs { continue }

    pairs = pivot.best_line(scene, room, seed) else continue
    if pairs.size > segments[at].size and known.all(pair => pair.is_among(pairs)) {
      segments[at] = pairs
    }
  }
}

// Takes out what the search made of these stretches. A segment that reaches into one keeps the rest
// of its pairs, if they're enough to show a line.
fn Sketch.without(take self, stretches: [List<Pair>]) -> Sketch {
  for edit pairs in @segments {
    size = pairs.size
    pairs.retain(pair => not is_inside(pair, stretches))
    if pairs.size < size and pairs.size <= free_pairs { pairs.clear() }
  }

  @segments.retain(pairs => not pairs.is_empty())
  @rivals.retain(pairs => 2 * pairs.count(pair => is_inside(pair, stretches)) <= pairs.size)
  for stretch in stretches { @set_aside.extend(stretch) }
  self
}

fn is_inside(pair: Pair, stretches: [List<Pair>]) -> Bool {
  at = stretches.partition_point(stretch => stretch[stretch.size - 1].left < pair.left)
  stretches.get(at) is some(stretch) and stretch[0].left <= pair.left
}

fn pairs_half(track: Track, region: Region) -> Bool { 2 * track.pairs.size >= region.most_pairs() }

// A track that's too weak to start a segment still casts doubt on a main one that's little longer.
fn may_be_a_jump(track: Track, region: Region, main_size: Int) -> Bool {
  track.pairs.size > free_pairs and pairs_half(track, region) and 2 * track.pairs.size >= main_size
}

// A pair splits a region in two and takes one left event out of it, so this total falls.
spec fn work_in(regions: [Region]) -> Int {
  claim result >= 0

  regions.sum(region => 2 * max(region.left_end - region.left_start, 0) + 1)
}

// The parts of a region where some pairs leave events unpaired on both sides.
fn regions_left_by(pairs: [Pair], region: Region) -> List<Region> {
  claim if not pairs.is_empty() and runs_through(pairs, region) {
    work_in(result) < work_in([region])
  }

  var regions = List<Region>(), rest = region
  for at, pair in pairs {
    invariant rest.left_start == if at == 0 { region.left_start } else { pairs[at - 1].left + 1 }
    invariant if runs_through(pairs, region) {
      work_in(regions) + at <= 2 * (rest.left_start - region.left_start)
    }

    if pair.left > rest.left_start and pair.right > rest.right_start {
      regions.push(rest.before(pair))
    }

    rest = rest.after(pair)
  }

  regions + [rest]
}

// The pairs that left a region between them.
fn pairs_around(region: Region, whole: Region) -> List<Pair> {
  var pairs = List<Pair>()
  if region.left_start > 0 {
    pairs.push(Pair { left: region.left_start - 1, right: region.right_start - 1 })
  }

  if region.left_end < whole.left_end {
    pairs.push(Pair { left: region.left_end, right: region.right_end })
  }

  pairs
}

// All the runs' pairs, each with its run's position as its segment.
fn in_order(runs: [List<Pair>]) -> List<Pair> {
  var pairs = List<Pair>()
  for segment, run in runs {
    for pair in run { pairs.push(Pair { ..pair, segment }) }
  }

  pairs.sort_by_int(pair => pair.left)
  pairs
}

// A track can also end for want of events, so neighbors that one line explains are joined.
fn segments_of(scene: Scene, runs: [List<Pair>]) -> List<List<Pair>> {
  pairs = in_order(runs)
  var segments = List<List<Pair>>(), last_fit = scene.fit(scene.forward, [])
  for run in pairs.chunks_by(pair => pair.segment) {
    run_fit = scene.fit(scene.forward, run)
    joint_fit = scene.forward.extend_fit(last_fit, run)
    if not segments.is_empty()
        and joint_fit.explains(last_fit, scene.tolerance)
        and joint_fit.explains(run_fit, scene.tolerance) {
      segments[segments.size - 1].extend(run)
      last_fit = joint_fit
    } else {
      segments.push(run)
      last_fit = run_fit
    }
  }

  segments
}
