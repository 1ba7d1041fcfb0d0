// Which results are marked ambiguous (rule 6) or refused, against a slow count of every offset.

import lineup { Alignment, Event, KnownPair, OffsetRange, align, align_with }
import random
import ./slow { is_nearly_as_many, most_at_one_offset, pairs_by_offset }
import ./trial { Jump, Recorder, Trial, at_times, ticks }

type Small = Int where 0 <= it <= 24
type Few = List<(Small, Bool)> where it.size <= 10

fn at_seconds(seconds: [Int]) -> List<Event> { seconds.map(second => Event { time: second * 1s }) }

// Whether some offset makes nearly as many pairs in these lists as were chosen, without any that
// the alignment's own segments allow.
fn has_rival(
  found: Alignment,
  left: [Event],
  right: [Event],
  tolerance: Duration,
  chosen: Int,
) -> Bool {
  strongest = most_at_one_offset(left, right, tolerance, (from, to) => {
    found.segments.any(segment => (segment.to_right(from) - to).abs() <= tolerance)
  })

  is_nearly_as_many(strongest, chosen)
}

fn has_offset_that_pairs_half(left: [Event], right: [Event], tolerance: Duration) -> Bool {
  shorter = min(
    left.count(event => right.any(other => other.kind == event.kind)),
    right.count(event => left.any(other => other.kind == event.kind)),
  )

  shorter > 0 and 2 * most_at_one_offset(left, right, tolerance, (_, _) => false) >= shorter
}

// A rival may compete with all the pairs, or with one segment's in the room between its neighbors.
fn expect_any_rival_marked(left: [Event], right: [Event], tolerance: Duration) {
  found = align(left, right, tolerance) catch _ {
    expect not has_offset_that_pairs_half(left, right, tolerance)
    return
  }

  if found.is_ambiguous() { return }
  expect not has_rival(found, left, right, tolerance, found.pairs.size)
  if found.segments.size == 1 { return }
  for at, segment in found.segments {
    before = found.pairs.last_where(pair => pair.segment < at)
    after = found.pairs.first_where(pair => pair.segment > at)
    left_room = left[(before?.left else -1) + 1..(after?.left else left.size)]
    right_room = right[(before?.right else -1) + 1..(after?.right else right.size)]
    expect not has_rival(found, left_room, right_room, tolerance, segment.pair_count)
  }
}

test "five scattered pairs are a rival to six" {
  left = at_seconds([1, 3, 5, 6, 7, 10, 11, 12])
  found = align(left, at_seconds([101, 102, 105, 106, 109, 110, 111]), 10ms)
  expect found.pairs.size == 6 and found.to_right(0s) == 99s
  expect found.rivals is [rival] and rival.offset == 100s and rival.pair_count == 5
}

test "a lone pair is a rival to another, even one that comes before it" {
  left = [Event { time: 0s, kind: "a" }, Event { time: 10s, kind: "b" }]
  found = align(left, [Event { time: 100s, kind: "a" }, Event { time: 137s, kind: "b" }], 10ms)
  expect found.rivals is [rival] and [found.to_right(0s), rival.offset].sorted() == [100s, 127s]
}

test "a rival is marked, even if it only fits with a drift that's then left out" {
  left = at_times([4.164022s, 4.46273s, 4.828138s, 5.1538s, 5.40141s])
    + at_times([8.82503s, 8.941588s, 9.339074s, 9.806897s, 10.192311s])
    + at_times([12.564289s, 12.665756s, 12.941124s, 13.002181s, 13.38848s])
    + at_times([15.999793s, 16.391249s, 16.728635s, 17.102178s, 17.408394s])
  right = at_times([4.163358s, 4.830086s, 5.152086s, 5.297932s])
    + at_times([8.724429s, 8.845938s, 9.2409s, 9.704045s, 11.165289s])
    + at_times([13.537533s, 13.63347s, 13.911965s, 13.974117s, 14.367523s])
    + at_times([16.971998s, 17.700438s, 18.074978s, 18.386815s])
  found = align(left, right, 10ms)
  expect found.segments[0].drift() == 0.0 and found.is_ambiguous()
}

test "a rival is marked, even if it only stands apart from the result once a drift is left out" {
  events = [(60ms, "a"), (80ms, "a"), (110ms, "b"), (180ms, "a"), (180ms, "a")]
  others = [(60ms, "a"), (70ms, "b"), (120ms, "b"), (140ms, "b"), (180ms, "a")]
  lists = [events, others].map(list => list.map(((time, kind)) => Event { time, kind }))
  found = align(lists[0], lists[1], 17ms)
  expect has_rival(found, lists[0], lists[1], 17ms, found.pairs.size) and found.is_ambiguous()
}

test "short lists match if an offset pairs half of one, however scattered the pairs are" {
  found = align(at_seconds([0, 4, 6, 9, 10, 13]), at_seconds([100, 101, 109, 111, 113]), 10ms)
  expect found.pairs.size == 3
}

test "short lists match even if their pairs only just agree" {
  left = [Event { time: 0s }, Event { time: 0s }, Event { time: 10ms, kind: "a" }]
  right = [Event { time: 30ms }, Event { time: 10ms, kind: "a" }, Event { time: 70ms }]
  found = align(left, right, 15ms)
  expect found.pairs.size == 2 and found.to_right(0s) == 15ms
}

test "every two lists within seven seconds are marked exactly when they have a rival" {
  set_time_limit(120s)

  // An offset can put any list's first event at 0s, so the other lists would add nothing.
  lists = List.filled_by(64, bits => {
    at_seconds([0] + [1, 2, 3, 4, 5, 6].filter(second => (bits >> (second - 1)) & 1 == 1))
  })

  for left in lists {
    for right in lists {
      found = align(left, right, 10ms) catch _ {
        expect not has_offset_that_pairs_half(left, right, 10ms)
        continue
      }

      expect found.is_ambiguous() == has_rival(found, left, right, 10ms, found.pairs.size)
    }
  }
}

test "a rival is marked among crowded, tied and unsorted times" (
  left: Few,
  right: Few,
  tolerance: Small,
  is_sorted: Bool,
) {
  lists = [left, right].map(drawn => {
    events = drawn.map(((time, kind)) => Event { time: time * 10ms, kind: "{kind}" })
    if is_sorted { events.sorted_by(event => event.time) } else { events }
  })

  expect_any_rival_marked(lists[0], lists[1], tolerance * 1ms)
}

test "a rival is marked among noisy ticks with gaps, with or without a jump" {
  set_time_limit(120s)

  seed = each(0..20)
  (share, miss_rate) = each((0.5, 0.3), (0.7, 0.0), (0.7, 0.2))
  var rng = random.new(seed)
  events = ticks(each(12, 30)).filter(_ => rng.chance(share))
  right = Recorder { miss_rate, jumps: [Jump { at: events.size / 2, by: each(0s, 60.5s) }] }
  trial = Trial.new(seed, events, Recorder { miss_rate }, right)
  expect_any_rival_marked(trial.left.events, trial.right.events, 10ms)
}

// Long lists are only sampled, so a rival that's within a few pairs of the limit can be missed. A
// mark is also allowed a little below the limit, since the search compares rough counts.
test "in long lists, a rival with four fifths as many pairs is marked, and one with half isn't" {
  set_time_limit(120s)

  seed = each(0..20)
  (share, miss_rate) = each((0.3, 0.1), (0.8, 0.0), (0.8, 0.4), (0.8, 0.5), (0.85, 0.55))
  var rng = random.new(seed)
  recorder = Recorder { noise: 0s, miss_rate }
  trial = Trial.new(seed, ticks(each(300, 1000)).filter(_ => rng.chance(share)), recorder, recorder)
  found = trial.align()

  var counts = pairs_by_offset(trial.left.events, trial.right.events)
  for segment in found.segments { _ = counts.swap_remove(segment.offset()) }
  strongest = counts.values().max() else 0
  if 5 * strongest >= 4 * found.pairs.size { expect found.is_ambiguous() }
  if 2 * strongest <= found.pairs.size { expect not found.is_ambiguous() }
}

test "in short lists, the match and the rivals are those that a slow count finds in range" (
  left: Few,
  right: Few,
  tolerance: Small,
  least: Small,
  width: Small,
) {
  lists = [left, right].map(drawn => {
    drawn
      .map(((time, kind)) => Event { time: time * 50ms, kind: "{kind}" })
      .sorted_by(it => it.time)
  })

  (slack, start) = (tolerance * 1ms, (least - 18) * 20ms)
  offsets = OffsetRange { least: start, most: start + width * 20ms }
  found: Alignment? = align_with(lists[0], lists[1], slack, offsets: offsets) catch _ { none }
  strongest = most_at_one_offset(lists[0], lists[1], slack, (from, to) => {
    not (offsets.least - slack <= to - from <= offsets.most + slack)
      or (found is some(it)
        and it.segments.any(segment => (segment.to_right(from) - to).abs() <= slack))
  })

  if found is some(it) {
    expect it.is_ambiguous() or not is_nearly_as_many(strongest, it.pairs.size)
  } else {
    expect strongest == 0 or 2 * strongest < min(left.size, right.size)
  }
}

test "any known pair of two short lists gives its offset's pairs, marked just if it's a slip" {
  lists = List.filled_by(16, bits => {
    at_seconds([0] + [1, 2, 3, 4].filter(second => (bits >> (second - 1)) & 1 == 1))
  })

  (left, right) = (lists[each(0..16)], lists[each(0..16)])
  counts = pairs_by_offset(left, right)
  unaided: Alignment? = align(left, right, 10ms) catch _ { none }
  for at, on_left in left {
    for other, on_right in right {
      found = align_with(left, right, 10ms, known_pairs: [KnownPair { left: at, right: other }])
      expect counts.get(on_right.time - on_left.time) == found.pairs.size
      expect found.to_right(on_left.time) == on_right.time

      is_slip = unaided is some(it)
        and not it.is_ambiguous()
        and it.pairs.any(pair => (pair.left - at).sign() != (pair.right - other).sign())
      expect found.is_ambiguous() == is_slip
    }
  }
}
