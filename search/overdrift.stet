// Finds the stretches that seem to drift beyond the caller's limit. A line that's held to the limit
// slips away from such events, so the search takes each slip for a jump, or passes over them.

import ../events { Pair, Region }
import ../mapping/fit { Fit, MaxDrift, widest_drift }
import ./contest
import ./odds { free_pairs }
import ./scene { Scene }
import ./track { follow }

// A difference is clear once it's this many standard deviations of the noise.
const clear_deviations = 3.0

// Where the search passed over events, a stretch is looked for in this many next to each segment.
const gap_reach = 32

// To beat chance, a line has to gain this many pairs, and this share of its own besides.
const least_gain = 3.0
const least_gain_share = 0.1

// Goes through the search's segments in order. Its scene has no limit on the drift.
type Sweep {
  scene: Scene,
  limit: MaxDrift,
  segments: [List<Pair>],
  stretches: List<List<Pair>> = [],
  // What comes after the last stretch.
  rest: Region,
  // Following one line again from each segment along it would take quadratic time.
  followed_to: Size = 0,
}

// Returns the pairs of each such stretch, in order.
pub fn stretches(take scene: Scene, segments: [List<Pair>], whole: Region) -> List<List<Pair>> {
  limit = scene.max_drift
  scene.max_drift = widest_drift
  var sweep = Sweep { scene, limit, segments, rest: whole }
  for at, pairs in segments {
    room = whole.room_of(segments, at)
    (first, last) = (pairs[0], pairs[pairs.size - 1])
    sweep.try_gap(room.around(first, gap_reach).before(first))
    sweep.try_lead(pairs)

    // A track can slide off a stretch onto events that drift only a little less, and so miss it.
    if segments.get(at - 1) is some(previous) and sweep.rest.has(previous[0]) {
      sweep.try_line(previous + pairs)
    }

    sweep.try_gap(room.around(last, gap_reach).after(last))
  }

  sweep.stretches
}

fn Sweep.try_gap(edit self, gap: Region) {
  if gap.most_pairs() <= free_pairs or gap.left_end <= @followed_to { return }
  if contest.hold(@scene, gap) is some(found) { @try_lead(found.winner.pairs) }
}

// Follows some pairs as far as their own drift takes them, if that's beyond the limit.
fn Sweep.try_lead(edit self, lead: [Pair]) {
  if lead[lead.size - 1].left < @followed_to { return }
  seeds = lead.filter(pair => @rest.has(pair))
  if @held_fit(seeds).drift() == @free_fit(seeds).drift() { return }

  track = follow(@scene, @rest, seeds) else return
  @followed_to = max(@followed_to, track.last().left + 1)
  if track.is_evident(@scene, @rest) { @try_line(track.pairs) }
}

// Makes a stretch of some pairs if they qualify. A segment whose middle is among them is a fragment
// of the stretch, while the segments on either side keep the events that they share with it.
fn Sweep.try_line(edit self, line: [Pair]) {
  (first, last) = (line[0].left, line[line.size - 1].left)
  start = @segments.partition_point(pairs => pairs[pairs.size / 2].left < first)
  end = @segments.partition_point(pairs => pairs[pairs.size / 2].left <= last)
  fragments = @segments[start..end].map(pairs => pairs.filter(pair => first <= pair.left <= last))
  room = @rest.between(@segments.get(start - 1)?.last(), @segments.get(end)?.first())
  stretch = line.filter(pair => room.has(pair))
  if stretch.size > free_pairs and @is_beyond_limit(stretch) and @beats(stretch, fragments) {
    @rest = @rest.after(stretch[stretch.size - 1])
    @stretches.push(stretch)
  }
}

// Lines that stay within half of the tolerance may only differ by the noise in their pairs.
fn Sweep.is_beyond_limit(self, pairs: [Pair]) -> Bool {
  (held, free) = (@held_fit(pairs), @free_fit(pairs))
  [pairs[0], pairs[pairs.size - 1]].any(end => {
    (@scene.residual(held, end) - @scene.residual(free, end)).abs() > @scene.tolerance / 2.0
  })
}

// Whether one line with no limit suits a stretch better than its fragments do, or than one jump
// would. Some line joins any two short runs, however the clock jumped between them, so it has to be
// clearly better.
fn Sweep.beats(self, stretch: [Pair], fragments: [List<Pair>]) -> Bool {
  // The limit does no harm unless it broke the stretch up, or cost it many pairs.
  gain = F64(stretch.size - fragments.sum(pairs => pairs.size))
  if fragments.size < 2 and gain < least_gain + least_gain_share * F64(stretch.size) {
    return false
  }

  // A pair that the search didn't make counts as one at the edge of the tolerance.
  var as_fragments = gain * @scene.tolerance.powi(2)
  for pairs in fragments { as_fragments += squares(@residuals(@held_fit(pairs), pairs)) }
  as_one_jump = squares_after_a_jump(@residuals(@held_fit(stretch), stretch))
  as_drift = squares(@residuals(@free_fit(stretch), stretch))

  // The times are rounded to a microsecond, so there's always that much noise.
  variance = 1.0 + as_drift / F64(stretch.size - free_pairs)
  min(as_fragments, as_one_jump) - as_drift > clear_deviations * clear_deviations * variance
}

fn Sweep.held_fit(self, pairs: [Pair]) -> Fit { @scene.forward.extend_fit(Fit.new(@limit), pairs) }
fn Sweep.free_fit(self, pairs: [Pair]) -> Fit { @scene.fit(@scene.forward, pairs) }

fn Sweep.residuals(self, fit: Fit, pairs: [Pair]) -> List<F64> {
  pairs.map(pair => @scene.residual(fit, pair))
}

fn squares(residuals: [F64]) -> F64 { residuals.map(residual => residual * residual).sum() }

// What's left of their squares if the line may jump once, at the best place. They have to add up to
// 0, as a fit's own do.
fn squares_after_a_jump(residuals: [F64]) -> F64 {
  var sum = 0.0, most_saved = 0.0
  for before in 1..residuals.size {
    sum += residuals[before - 1]
    after = residuals.size - before
    most_saved = max(most_saved, sum * sum / F64(before) + sum * sum / F64(after))
  }

  squares(residuals) - most_saved
}
