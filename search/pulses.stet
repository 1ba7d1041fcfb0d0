// Tells pulses from the other events. A track goes straight on across a jump of whole pulses, and
// only the others can show it.

import ../events { Pair }
import ./contest { fits_nearly_as_well }
import ./odds { free_pairs }
import ./scene { Scene }
import ./selection { Selection }
import ./split
import ./view { Recording }

// Each block of this many events has its own period, if it has any.
const block_size = 64

// A period is looked for in the gaps from this many events to this many of the next of their kind.
const period_anchors = 8
const period_steps = 2

// A wrong offset has to pair about this share of the events to keep a track going.
const least_share = 0.4

// A gap is abandoned once it's this many events short of that.
const hopeless_deficit = 4.0

// A pulse has this many like events at whole periods from it, within this many periods.
const least_echoes = 2
const echo_periods = 3

type Role = pulse | among_pulses | elsewhere

// All the events that aren't pulses. It's none unless some pairs pass over enough of those in a row
// to show a jump that pulses could have hidden.
pub fn other_events(scene: Scene, pairs: [Pair]) -> Selection? {
  left = roles_in(scene.forward.left, scene.tolerance)
  if not passes_over_several(pairs, left) { return none }

  right = roles_in(scene.forward.right, scene.tolerance)
  Selection { left: without_pulses(left), right: without_pulses(right) }
}

// Whether some pairs leave out most of a run's events and are mostly well off its line, though that
// line would suit their pulses too.
pub fn shows_jump(scene: Scene, run: [Pair], pairs: [Pair]) -> Bool {
  (fit, others) = (scene.fit(scene.forward, run), alongside(pairs, run))
  paired = Set.of(others.map(pair => pair.left))
  left_out = run.count(pair => not paired.has(pair.left))
  left_out > free_pairs
    and fits_nearly_as_well(F64(left_out), F64(run.size))
    and 2 * others.count(pair => scene.error(fit, pair) > 2.0 * scene.tolerance) > others.size
    and fits_pulses(scene, run, pairs)
}

// Whether a run's line suits the pulses beside it. It doesn't if the run's kind is just one that a
// recorder notes late.
pub fn fits_pulses(scene: Scene, run: [Pair], pairs: [Pair]) -> Bool {
  fits_nearly_as_well(F64(split.pair_count(scene, run)), F64(alongside(pairs, run).size))
}

// Those of some pairs in order whose left events are among a run's, or between them.
pub fn alongside(pairs: [Pair], run: [Pair]) -> List<Pair> {
  start = pairs.partition_point(pair => pair.left < run[0].left)
  pairs[start..pairs.partition_point(pair => pair.left <= run[run.size - 1].left)]
}

fn passes_over_several(pairs: [Pair], left: [Role]) -> Bool {
  var next = 0, in_a_row = 0
  for position, role in left {
    is_paired = pairs.get(next)?.left == position
    if is_paired { next += 1 }
    if role is :among_pulses {
      in_a_row = if is_paired { 0 } else { in_a_row + 1 }
    }

    if in_a_row > free_pairs { return true }
  }

  false
}

fn without_pulses(roles: [Role]) -> List<Size> {
  var positions: List<Size> = List.filled_by(roles.size, position => position)
  positions.retain(position => roles[position] is not :pulse)
  positions
}

fn roles_in(recording: Recording, tolerance: F64) -> List<Role> {
  size = recording.marks.size
  var roles = List.filled(size, Role.elsewhere), echoes = List.filled(size, 0)
  var last_period: Duration? = none
  blocks = max(size / block_size, 1)
  for block in 0..blocks {
    (start, end) = (block * size / blocks, (block + 1) * size / blocks)
    period = period_of(recording, start, end, last_period, tolerance) else continue
    last_period = period
    for position in start..end {
      for periods in 1..=echo_periods {
        echo = recording.echo_of(position, periods * period, 2.0 * tolerance) else continue
        echoes[position] += 1
        echoes[echo] += 1
      }

      roles[position] = if echoes[position] >= least_echoes { :pulse } else { :among_pulses }
    }
  }

  roles
}

// The shortest time that's found after which enough of these events come again.
fn period_of(
  recording: Recording,
  start: Size,
  end: Size,
  likely: Duration?,
  tolerance: F64,
) -> Duration? {
  var gaps = recording.marks[(start + end) / 2..end].first_items(period_anchors).flat_map(mark => {
    next = recording.by_kind[mark.kind][mark.rank + 1..].first_items(period_steps)
    next.map(seen => seen.time - mark.time)
  })

  if likely is some(gap) { gaps.push(gap) }
  for gap in gaps.filter(gap => F64(gap.micros()) > tolerance).sorted() {
    var echoes = 0, total = 0s
    for position in start..end {
      if F64(echoes) < least_share * F64(position - start) - hopeless_deficit { break }

      echo = recording.echo_of(position, gap, tolerance) else continue
      echoes += 1
      total += recording.marks[echo].time - recording.marks[position].time
    }

    if F64(echoes) >= least_share * F64(end - start) { return total / echoes }
  }

  none
}
