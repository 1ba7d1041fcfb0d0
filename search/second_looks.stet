// Noise can hide a match from the contests, and pulses can hide a jump. So the search is repeated
// without those events.

part of search

// The contests' runs, and those that markers show in the regions that they leave.
fn runs_among_noise(scene: Scene) -> Draft {
  var found = contested_runs(scene)
  if scene.forward.left.by_kind.size < 2 { return found }

  found.drop_runs_of_noise(scene)
  for region in regions_left_by(in_order(found.runs), scene.whole()) {
    beyond_noise = among_markers(scene, region) else continue
    found.runs.extend(beyond_noise.segments)
    found.rivals.extend(beyond_noise.rivals)
    found.set_aside.extend(beyond_noise.set_aside)
  }

  found
}

// Noise with a rhythm can make a thin match by chance, which would keep the markers from pairing.
fn Draft.drop_runs_of_noise(edit self, scene: Scene) {
  (paired, whole) = (@runs.sum(run => run.size), scene.whole())
  if paired == 0 or 2 * paired >= whole.most_pairs() { return }

  marked = Set.of(markers.among_noise(scene, whole)?.left else return)
  @runs.retain(run => {
    run.count(pair => marked.has(pair.left)) > free_pairs
      or run.any(pair => pair.is_among(scene.forward.hints.known))
      or not coincidence.could_explain(scene, run, whole, 1.0)
  })

  kept = in_order(@runs)
  if kept.size < paired {
    @rivals.retain(rival => not rival.all(pair => pair.fits_between(kept)))
  }
}

// Searches a region again without its noise, starting from the pairs around it.
fn among_markers(scene: Scene, region: Region) -> Sketch? {
  inside = try markers.among_noise(scene, region)
  var found = sketch_of(scene, inside, pairs_around(region, scene.whole()), contested_runs)
  for edit pairs in found.segments { pairs.retain(pair => region.has(pair)) }
  found
}

// Lines up the events that aren't pulses. If they put the pulses at another offset somewhere, their
// segments replace the runs that they overlap, and the old offset stays as a rival.
fn Draft.show_hidden_jumps(edit self, scene: Scene) {
  (pairs, known) = (in_order(@runs), scene.forward.hints.known[..])
  if pairs.is_empty() { return }

  shown = sketch_of(scene, pulses.other_events(scene, pairs) else return, known, runs_among_noise)
  fitting = shown.segments.filter(segment => {
    pulses.fits_pulses(scene, segment, pairs) or segment.any(pair => pair.is_among(known))
  })

  hidden = fitting.filter(segment => pulses.shows_jump(scene, segment, pairs))
  @witnesses = hidden + shown.rivals.filter(rival => pulses.shows_jump(scene, rival, pairs))
  if hidden.is_empty() { return }

  for segment in hidden { @rivals.push(pulses.alongside(pairs, segment)) }
  chosen = in_order(fitting)
  @runs.retain(run => {
    run.all(pair => pair.fits_between(chosen) and not is_inside(pair, fitting))
  })

  @runs.append(fitting)
}

// Searches just some events, along with those of some pairs that are taken as known.
fn sketch_of(
  scene: Scene,
  events: Selection,
  known: [Pair],
  find_runs: fn(Scene) -> Draft,
) -> Sketch {
  selection = Selection.union([events, Selection.of(known)])
  part = scene.only(selection, known)
  find_runs(part).tidied(part).map(pair => selection.outward(pair))
}
