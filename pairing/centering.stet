// Timing errors that are nearly as large as the tolerance put a fitted line off center. It then
// loses the events on its far side, or takes a few of them in a row for a jump. This puts one line
// down the middle of such segments, if that pairs their events as well as they did.

import ../events { Pair, Region }
import ../hints { Hints }
import ../lists { Lists }
import ../mapping/band { middle_line }
import ../mapping/fit { Fit, MaxDrift, rounded }
import ../mapping/line { Line, distance }
import ./candidates
import ./chain { best_chain }
import ./pairing { Pairing, fewest_segment_pairs, pair_along }
import ./pinning { regrouped }

// A line along one edge of the errors is two tolerances from the other edge, and may be tilted too.
const reach_in_tolerances = 3

// A line is followed outward from this many pairs, and each refit can triple them.
const seed_size = 16
const most_refits = 24

// Least squares is more exact, so a line isn't moved far to gain under one pair in this many.
const pairs_per_gain = 100

// A long segment's line is first tried on about this many of its pairs.
const sample_size = 1000

type Part { line: Line, pairs: List<Pair> }
type Centerer { lists: Lists, max_drift: MaxDrift, set_aside: [Pair], hints: read Hints }

// Returns none if there's nothing to change.
pub fn centered(
  pairing: Pairing,
  lists: Lists,
  max_drift: MaxDrift,
  set_aside: [Pair],
  hints: Hints,
) -> Pairing? {
  proved require hints.are_valid(lists)

  claim if result is some(found) { found.is_sound(lists) and found.keeps_to(lists, hints) }

  parts = try Centerer { lists, max_drift, set_aside, hints }.proposed_parts(pairing)
  (lines, segments) = (parts.map(part => part.line), parts.map(part => part.pairs))
  regrouped(pair_along(lists, lines, segments, set_aside, hints), lists)
}

fn Centerer.proposed_parts(self, pairing: Pairing) -> List<Part>? {
  whole = @lists.whole()
  groups = @between_clear_jumps(pairing.pairs)
  var parts = List<Part>(), has_changed = false
  for at, group in groups {
    room = whole.room_of(groups, at)
    is_one_segment = group[0].segment == group[group.size - 1].segment
    if (if is_one_segment { @moved(group, room) } else { @merged(group, room) }) is some(part) {
      parts.push(part)
      has_changed = true
    } else {
      for pairs in group.chunks_by(pair => pair.segment) {
        parts.push(Part { line: pairing.lines[pairs[0].segment], pairs })
      }
    }
  }

  if has_changed { parts } else { none }
}

// Groups the segments that lie roughly along one line, and any short one whose events it reaches.
fn Centerer.between_clear_jumps(self, pairs: [Pair]) -> List<List<Pair>> {
  limit = (2.0 * F64(@lists.tolerance.micros())).powi(2)
  var groups = List<List<Pair>>(), so_far = @fit([])
  for segment in pairs.chunks_by(pair => pair.segment) {
    var joint = copy so_far
    for pair in segment {
      joint.add(@lists.left[pair.left].time, @lists.right[pair.right].time)
    }

    if edit groups.last() is some(group)
        and joint.added_squares(so_far) <= limit * F64(group.size)
        and joint.added_squares(@fit(segment)) <= limit * F64(segment.size) {
      group.extend(segment)
      so_far = joint
    } else if edit groups.last() is some(group) and @reaches_across(so_far.line(), segment) {
      group.extend(segment)
    } else {
      groups.push(segment)
      so_far = @fit(segment)
    }
  }

  groups
}

// Chance can bend a short segment far off the line that its events are really on.
fn Centerer.reaches_across(self, line: Line, segment: [Pair]) -> Bool {
  segment.size <= seed_size
    and 2 * @pairs_along(line, Region.spanning(segment), reach_in_tolerances).size > segment.size
}

// One line for several segments, unless it costs them more than a few chance pairs.
fn Centerer.merged(self, group: [Pair], room: Region) -> Part? {
  part = try @best_middle(@followed(group, room), group, room)
  spares_each = group.chunks_by(pair => pair.segment).all(segment => {
    (first, last) = (segment[0], segment[segment.size - 1])
    made = part.pairs.partition_point(pair => pair.left <= last.left)
      - part.pairs.partition_point(pair => pair.left < first.left)
    segment.size - made
      <= max(@luck(segment.size, Region.spanning(segment)), fewest_segment_pairs - 1)
  })

  if spares_each and part.pairs.size + @luck(group.size, room) >= group.size { part } else { none }
}

// Another line for one segment, if it takes in most of the events that the fitted one just misses.
// Errors beyond the tolerance don't call for one, and nor does the start of too much drift.
fn Centerer.moved(self, segment: [Pair], room: Region) -> Part? {
  (notable_gain, unmatched) = (segment.size / pairs_per_gain, room.most_pairs() - segment.size)
  if @near_misses(segment, room) < max(min(notable_gain, unmatched / 2), 1) { return none }

  near = @followed(segment, room)
  part = try @best_middle(near, segment, room)
  gain = part.pairs.count(pair => not pair.is_among(@set_aside)) - segment.size
  still_missed = near.size - part.pairs.size - @chance_near_misses(part.pairs.size, room)
  luck = @luck(part.pairs.size, room)
  if gain <= luck or gain + luck < still_missed { return none }

  // Among noise, some line makes more chance pairs than this one, but they're other pairs.
  if 4 * segment.count(pair => not pair.is_among(part.pairs)) > segment.size { return none }
  if gain >= notable_gain or @is_slight_move(part.line, segment) { part } else { none }
}

fn Centerer.is_slight_move(self, line: Line, segment: [Pair]) -> Bool {
  fitted = @fit(segment).line()
  [segment[0], segment[segment.size - 1]].all(end => {
    time = @lists.left[end.left].time
    distance(line.to_right(time), fitted.to_right(time)) <= @lists.tolerance.micros() / 4
  })
}

// The better of the lines down the middle of the pairs that are near, and of those that were made.
// It has to fit the known ones.
fn Centerer.best_middle(self, near: [Pair], made: [Pair], room: Region) -> Part? {
  if @is_hopeless(near, made) { return none }

  known = made.filter(pair => pair.is_among(@hints.known))
  parts = [near, made].filter_map(given => {
    line = @middle_of(given)
    pairs = @pairs_along(line, room, 1)
    if pairs.is_empty() or not @lists.fits_all(line, known) { return none }
    Part { line, pairs }
  })

  best = try parts.max_by(part => part.pairs.size)
  if is_trade(best.pairs, near, made) { none } else { best }
}

// Whether some pairs give up true ones, to take in a part of a stretch that their line can't
// follow. Chance pairs are scattered, while such a line misses several events in a row.
fn is_trade(pairs: [Pair], near: [Pair], made: [Pair]) -> Bool {
  paired = Set.of(pairs.map(pair => pair.left))
  missed = Set.of(near.map(pair => pair.left).filter(left => not paired.has(left)))
  in_a_row = missed.count(left => missed.has(left + 1))
  in_a_row > 1
    and 4 * in_a_row > max(pairs.size - made.size, missed.size)
    and made.any(pair => not paired.has(pair.left))
}

// A sample shows far sooner if no line would make as many pairs, and gain a fair share of the rest.
fn Centerer.is_hopeless(self, near: [Pair], made: [Pair]) -> Bool {
  if made.size < 2 * sample_size { return false }

  all = if near.size > made.size { near } else { made }
  line = @middle_of(all.chunks(all.size / sample_size).map(pairs => pairs[0]))
  lost = all.count(pair => not @lists.fits(line, pair))
  lost > (all.size - made.size) / 2 + all.size / pairs_per_gain
}

fn Centerer.middle_of(self, pairs: [Pair]) -> Line {
  times = pairs.map(pair => (@lists.left[pair.left].time, @lists.right[pair.right].time))
  middle_line(times, F64(@lists.tolerance.micros()), @max_drift)
}

// How many pairs a line makes by chance among a room's other events, if so many are paired.
fn Centerer.chance_pairs(self, paired: Int, room: Region) -> F64 {
  span = distance(@lists.left[room.left_start].time, @lists.left[room.left_end - 1].time)
  window = F64(2 * @lists.tolerance.micros() + 1)
  F64(room.left_size() - paired) * F64(room.right_size() - paired) * window / (F64(span) + window)
}

// About the most that one line's chance pairs outnumber another's by.
fn Centerer.luck(self, paired: Int, room: Region) -> Int {
  rounded(2.5 * @chance_pairs(paired, room).sqrt() + 0.2)
}

fn Centerer.chance_near_misses(self, paired: Int, room: Region) -> Int {
  rounded(F64(reach_in_tolerances - 1) * @chance_pairs(paired, room))
}

// How many more of the room's unmatched events have a partner in reach than chance would give one.
fn Centerer.near_misses(self, pairs: [Pair], room: Region) -> Int {
  line = @fit(pairs).line()
  var count = 0, rest = room
  for pair in pairs {
    count += @pairs_along(line, rest.before(pair), reach_in_tolerances).size
    rest = rest.after(pair)
  }

  count += @pairs_along(line, rest, reach_in_tolerances).size
  count - @chance_near_misses(pairs.size + count, room)
}

// The pairs in reach of a line that's refitted as it's followed outward. It starts where the given
// pairs are densest, since the scattered ones may be chance.
fn Centerer.followed(self, pairs: [Pair], room: Region) -> List<Pair> {
  size = min(seed_size, pairs.size)
  lengths = List.filled_by(pairs.size - size + 1, at => pairs[at + size - 1].left - pairs[at].left)
  start = lengths.find_min_by(length => length) else panic("there are pairs")

  var near = copy pairs[start..start + size]
  for _ in 0..most_refits {
    reach = max(near.size, seed_size) * room.left_size() / pairs.size
    (from, to) = (room.around(near[0], reach), room.around(near[near.size - 1], reach))
    region = Region { ..from, left_end: to.left_end, right_end: to.right_end }
    more = @pairs_along(@fit(near).line(), region, reach_in_tolerances)
    if more.size <= near.size { break }
    near = more
  }

  near
}

fn Centerer.pairs_along(self, line: Line, region: Region, tolerances: Size) -> List<Pair> {
  if region.most_pairs() <= 0 { return [] }

  best_chain(candidates.along(@lists.loosened(tolerances), region, line, 0, @hints))
    .map(candidate => candidate.pair)
}

fn Centerer.fit(self, pairs: [Pair]) -> Fit { @lists.fit_through(pairs, @max_drift) }
