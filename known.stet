// Checks the pairs that the caller knows, and puts them in order.

import ./events { Pair }
import ./hints { Hints }
import ./lists { Lists }
import ./pairing/pairing { is_in_order }

// The positions of a left event and a right one that are the same event, counted from 0.
pub data KnownPair { left: Int, right: Int }

// `crosses` and `shares_event` hold the other pair, which was given earlier.
pub type Flaw =
  | outside_list
  | kinds_differ
  | out_of_range
  | crosses(KnownPair)
  | shares_event(KnownPair)

// The first known pair that's bad. `at` is its position among those that were given.
pub data BadKnownPair { at: Size, pair: KnownPair, flaw: Flaw }

KnownPair is Shown {
  fn text(self) -> Text { "({@left}, {@right})" }
}

BadKnownPair is Shown {
  fn text(self) -> Text {
    why = match @flaw {
      :outside_list => "is outside a list"
      :kinds_differ => "has events of different kinds"
      :out_of_range => "is out of the range of offsets"
      :crosses(other) => "crosses {other}"
      :shares_event(other) => "shares an event with {other}"
    }

    "the known pair {@pair}, at position {@at}, {why}"
  }
}

// What a known pair has to suit.
pub data Checker { lists: Lists, hints: read Hints }

// The pair at this position suits the lists and the range, and every pair that was given before it.
pub spec fn is_good(lists: Lists, hints: Hints, given: [KnownPair], at: Int) -> Bool {
  pair = given[at]
  0 <= pair.left < lists.left.size
    and 0 <= pair.right < lists.right.size
    and lists.left[pair.left].kind == lists.right[pair.right].kind
    and hints.is_in_range(lists.left[pair.left].time, lists.right[pair.right].time)
    and every earlier in 0..at { are_compatible(given[earlier], pair) }
}

spec fn are_compatible(a: KnownPair, b: KnownPair) -> Bool {
  a == b or (a.left < b.left and a.right < b.right) or (a.left > b.left and a.right > b.right)
}

spec fn are_same(given: [KnownPair], pairs: [Pair]) -> Bool {
  (every one in given {
    any pair in pairs { pair.left == one.left and pair.right == one.right }
  })
    and (every pair in pairs {
      any one in given { pair.left == one.left and pair.right == one.right }
    })
}

// Returns the pairs in order, with no repeats.
pub fn Checker.checked(self, given: [KnownPair]) -> List<Pair> fails BadKnownPair {
  claim if succeeds { are_same(given, result) and is_in_order(result) }
  claim if succeeds {
    every at in 0..given.size { is_good(@lists, @hints, given, at) }
  }

  claim if fails BadKnownPair { at, pair, .. } {
    given.get(at) == pair
      and not is_good(@lists, @hints, given, at)
      and every earlier in 0..at { is_good(@lists, @hints, given, earlier) }
  }

  if @in_order(given) is some(pairs) { return pairs }

  // Comparing each pair with all those before it would take quadratic time.
  positions: List<Size> = List.filled_by(given.size, at => at)
  at = positions.partition_point(last => @in_order(given[..last + 1]) is not none)
  pair = given[at]
  flaw = @flaw_in(pair) else clash(pair, given[..at])
  fail BadKnownPair { at, pair, flaw }
}

// Returns none if any of them is bad.
fn Checker.in_order(self, given: [KnownPair]) -> List<Pair>? {
  claim if result is some(pairs) { are_same(given, pairs) and is_in_order(pairs) }
  claim (result is not none) == every at in 0..given.size { is_good(@lists, @hints, given, at) }

  if given.any(pair => @flaw_in(pair) is not none) { return none }

  var pairs = given.map(pair => Pair { left: pair.left, right: pair.right })
  pairs.sort_by_int(pair => pair.left)

  without_repeats(pairs)
}

// Takes pairs in order of their left events. Returns none if two cross, or share just one event.
fn without_repeats(pairs: [Pair]) -> List<Pair>? {
  proved require every later in 0..pairs.size {
    every earlier in 0..later { pairs[earlier].left <= pairs[later].left }
  }

  claim if result is some(kept) {
    is_in_order(kept)
      and (every pair in pairs { kept.has(pair) })
      and (every pair in kept { pairs.has(pair) })
  } else {
    any a in pairs {
      any b in pairs { a != b and not a.precedes(b) and not b.precedes(a) }
    }
  }

  var kept = List<Pair>()
  for pair in pairs {
    if kept.last() is some(last) and not last.precedes(pair) {
      if last != pair { return none }
    } else {
      kept.push(pair)
    }
  }

  kept
}

fn Checker.flaw_in(self, pair: KnownPair) -> Flaw? {
  left = @lists.left.get(pair.left) else return :outside_list
  right = @lists.right.get(pair.right) else return :outside_list
  if left.kind != right.kind { return :kinds_differ }
  if @hints.is_in_range(left.time, right.time) { none } else { :out_of_range }
}

fn clash(pair: KnownPair, earlier: [KnownPair]) -> Flaw {
  claim any other in earlier { not are_compatible(other, pair) }

  for other in earlier {
    if (other.left == pair.left) != (other.right == pair.right) { return :shares_event(other) }
    if (other.left < pair.left) != (other.right < pair.right) { return :crosses(other) }
  }

  panic("a bad pair with no flaw of its own clashes with an earlier one")
}
