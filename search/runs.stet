// Finds runs of pairs. The first come from a contest for the whole scene, or from its known pairs.
// Each run leaves regions before, inside and after it, where a clock may have jumped, and those get
// contests of their own.

part of search

// What the contests have found so far.
type Standings {
  runs: List<List<Pair>>,
  // How many pairs the main run had, with its strays.
  main_size: Int,
  // The winners' rivals.
  runners_up: List<List<Pair>> = [],
  // Winners that were too weak to be runs, but that cast doubt on the main one.
  possible_jumps: List<List<Pair>> = [],
}

fn contested_runs(scene: Scene) -> Draft {
  if scene.forward.hints.known.is_empty() {
    runs_unaided(scene)
  } else {
    runs_with_known_pairs(scene)
  }
}

fn runs_unaided(scene: Scene) -> Draft {
  whole = scene.whole()
  main = contest.hold(scene, whole) else return Draft {}

  // A few events can't rule out chance, so there the caller's word that they match is taken.
  if not (main.is_evident or pairs_half(main.winner, whole)) { return Draft {} }

  var standings = Standings.new(scene, [main.winner.pairs]), regions = standings.regions_left(whole)
  if main.rival is some(rival) { standings.runners_up.push(rival) }
  while regions.pop() is some(region) {
    decreases work_in(regions)

    found = contest_for(scene, region) else continue
    if found.is_evident {
      regions.append(standings.accept(scene, found, region))
    } else {
      standings.pass_over(found.winner, region)
    }
  }

  standings.into_draft()
}

fn runs_with_known_pairs(scene: Scene) -> Draft {
  whole = scene.whole()
  var standings = Standings.new(scene, from_known_pairs(scene, whole))
  var regions = standings.regions_left(whole)
  while regions.pop() is some(region) {
    decreases work_in(regions)

    // A track also ends at a pause or a bad stretch, and a known pair's line may go on beyond that.
    found = contest_for(scene, region, guides: pairs_around(region, whole)) else continue

    // A known pair beyond a jump doesn't undo a match that was taken on the caller's word.
    is_main = found.winner.pairs.size > standings.main_size
    if found.is_evident or (is_main and pairs_half(found.winner, whole)) {
      regions.append(standings.accept(scene, found, region))
      if is_main { standings.main_size = found.winner.pairs.size }
    } else {
      standings.pass_over(found.winner, region)
    }
  }

  standings.into_draft()
}

// Returns none if a region that's left over is too small to show a run, or has nothing to pair.
fn contest_for(scene: Scene, region: Region, guides: [Pair] = []) -> Outcome? {
  claim if result is some(found) { runs_through(found.winner.pairs, region) }

  if region.most_pairs() <= free_pairs { none } else { contest.hold(scene, region, guides) }
}

// Starts from some runs that are in order.
fn Standings.new(scene: Scene, take runs: List<List<Pair>>) -> Standings {
  main_size = runs.map(run => run.size).max() else panic("there's a run")
  for at in 0..runs.size {
    runs[at] = without_strays(scene, runs[at], scene.whole().room_of(runs, at))
  }

  Standings { runs, main_size }
}

// This is only for the first runs, since it needs them to be in order.
fn Standings.regions_left(self, whole: Region) -> List<Region> {
  regions_left_by(@runs.flat_map(run => run), whole)
}

// Makes a run of a region's winner, and returns the parts of the region that it leaves.
fn Standings.accept(edit self, scene: Scene, found: Outcome, region: Region) -> List<Region> {
  claim if runs_through(found.winner.pairs, region) { work_in(result) < work_in([region]) }

  run = without_strays(scene, found.winner.pairs, region)
  regions = regions_left_by(run, region)
  @runs.push(run)
  if found.rival is some(rival) { @runners_up.push(rival) }
  regions
}

fn Standings.pass_over(edit self, winner: Track, region: Region) {
  if may_be_a_jump(winner, region, @main_size) { @possible_jumps.push(winner.pairs) }
}

fn Standings.into_draft(take self) -> Draft {
  Draft { runs: @runs, rivals: @possible_jumps + @runners_up }
}

// Follows each known pair as far as its neighbors, and shares out the events that two of them
// reach.
fn from_known_pairs(scene: Scene, whole: Region) -> List<List<Pair>> {
  known = scene.forward.hints.known
  var chosen = List<Candidate>()
  for segment, seed in known {
    region = whole.between(known.get(segment - 1), known.get(segment + 1))
    var track = follow(scene, region, [seed])
    if (track?.pairs.size else 0) < pivot.reach
        and pivot.best_line(scene, region, seed) is some(seeds)
        and follow(scene, region, seeds) is some(other)
        and other.support > (track?.support else 0.0) {
      track = other
    }

    // A track can slide off its seed onto a line nearby.
    var pairs: List<Pair> = track?.pairs else []
    if not seed.is_among(pairs) { pairs.insert(pairs.count(pair => pair.precedes(seed)), seed) }
    splice(edit chosen, pairs.map(pair => Candidate { pair: Pair { ..pair, segment }, score: 1 }))
  }

  chosen.chunks_by(it => it.pair.segment).map(run => run.map(it => it.pair))
}

fn pairs_half(track: Track, region: Region) -> Bool { 2 * track.pairs.size >= region.most_pairs() }

// A track that's too weak to start a segment still casts doubt on a main one that's little longer.
fn may_be_a_jump(track: Track, region: Region, main_size: Int) -> Bool {
  track.pairs.size > free_pairs and pairs_half(track, region) and 2 * track.pairs.size >= main_size
}

// A pair splits a region in two and takes one left event out of it, so this total falls.
spec fn work_in(regions: [Region]) -> Int {
  claim result >= 0

  regions.sum(region => 2 * max(region.left_end - region.left_start, 0) + 1)
}

// The parts of a region where some pairs leave events unpaired on both sides.
fn regions_left_by(pairs: [Pair], region: Region) -> List<Region> {
  claim if not pairs.is_empty() and runs_through(pairs, region) {
    work_in(result) < work_in([region])
  }

  var regions = List<Region>(), rest = region
  for at, pair in pairs {
    invariant rest.left_start == if at == 0 { region.left_start } else { pairs[at - 1].left + 1 }
    invariant if runs_through(pairs, region) {
      work_in(regions) + at <= 2 * (rest.left_start - region.left_start)
    }

    if pair.left > rest.left_start and pair.right > rest.right_start {
      regions.push(rest.before(pair))
    }

    rest = rest.after(pair)
  }

  regions + [rest]
}

// The pairs that left a region between them.
fn pairs_around(region: Region, whole: Region) -> List<Pair> {
  var pairs = List<Pair>()
  if region.left_start > 0 {
    pairs.push(Pair { left: region.left_start - 1, right: region.right_start - 1 })
  }

  if region.left_end < whole.left_end {
    pairs.push(Pair { left: region.left_end, right: region.right_end })
  }

  pairs
}
