// Decides which pair comes next, as a line is followed one left event at a time.

import ../events { Pair, Region }
import ../mapping/fit { Fit }
import ../mapping/line { distance }
import ./scene { Scene }
import ./view { Sighting, View }

// A line may be taken up again at one of this many left events, and with one of this many right
// events on either side of the nearest. A longer burst is found by a search of its own.
const left_choices = 3
const right_choices = 16

// Each of those choices is judged by this many left events.
const lookahead = 12

// `fit` has the pairs so far, which end with `last`. `support` is what the walk has added.
pub data Walker {
  scene: read Scene,
  view: read View,
  region: Region,
  fit: Fit,
  last: Pair,
  support: F64 = 0.0,
}

// A pair that could come next. In microseconds, it's `error` from where it was expected, and was
// looked for `leeway` beyond the tolerance.
pub data Step { pair: Pair, error: F64, leeway: F64 }

// Pairs a left event, if it has a partner. That's usually the nearest. But after a long silence a
// slight drift can move a whole burst of events, so there it's the one that leads on best.
pub fn Walker.step_for(self, left: Size) -> Step? {
  claim if result is some(step) { step.pair.left == left }

  nearest = try @nearest_step(left)
  if nearest.leeway <= @scene.tolerance { return nearest }

  choices = @steps_around(nearest)
  if choices.size == 1 { return nearest }

  horizon = min(left + lookahead, @region.left_end)
  best = try choices.max_by(step => (@prospect(step, horizon), -step.error))
  if best.pair.left == left { best } else { none }
}

pub fn Walker.advance(edit self, step: Step) {
  odds = @scene.odds
  kind = @view.left.marks[step.pair.left].kind
  @support += odds.step_support(@last, step.pair) - odds.doubt(kind, step.leeway)

  (left, right) = @view.times(step.pair)
  @fit.add(left, right)
  @last = step.pair
}

fn Walker.nearest_step(self, left: Size) -> Step? {
  claim if result is some(step) { step.pair.left == left }

  mark = @view.left.marks[left]
  (expected, leeway) = @fit.predict(mark.time, @scene.tolerance / 2.0)
  @step_to(left, try @view.nearest_right(mark.kind, expected, @last.right), expected, leeway)
}

fn Walker.step_to(self, left: Size, seen: Sighting, expected: Duration, leeway: F64) -> Step? {
  claim if result is some(step) { step.pair.left == left }

  error = F64(distance(seen.time, expected))
  if not (@last.right < seen.position < @region.right_end) { return none }
  if error > @scene.tolerance + leeway { return none }

  pair = Pair { left, right: seen.position }
  if @view.allows(pair) { Step { pair, error, leeway } } else { none }
}

// A step, and those that could be taken instead: with another partner, or by a left event so soon
// afterward that the partner may be its own.
fn Walker.steps_around(self, first: Step) -> List<Step> {
  var steps = List<Step>()
  start = @view.left.marks[first.pair.left].time
  for left in first.pair.left..min(first.pair.left + left_choices, @region.left_end) {
    time = @view.left.marks[left].time
    if F64(distance(time, start)) > first.leeway { break }

    nearest = @nearest_step(left) else continue
    (expected, leeway) = @fit.predict(time, @scene.tolerance / 2.0)
    rank = @view.right.marks[nearest.pair.right].rank
    partners = @view.partners_of(left)[max(rank - right_choices, 0)..]
    for seen in partners.first_items(min(rank, right_choices) + 1 + right_choices) {
      if @step_to(left, seen, expected, leeway) is some(step) { steps.push(step) }
    }
  }

  steps
}

// The most support that's reached before a left position, by this step and then the nearest ones.
fn Walker.prospect(self, step: Step, horizon: Size) -> F64 {
  var ahead = copy self
  ahead.advance(step)

  var peak = ahead.support
  for left in step.pair.left + 1..horizon {
    ahead.advance(ahead.nearest_step(left) else continue)
    peak = max(peak, ahead.support)
  }

  peak
}
