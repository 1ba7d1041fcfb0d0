// Checks the pairs that the caller knows, and puts them in order.

import ./events { Event, Pair }
import ./hints { Hints }
import ./pairing/pairing { is_in_order }

// The positions of a left event and a right one that are the same event, counted from 0.
pub data KnownPair { left: Int, right: Int }

// `crosses` and `shares_event` hold the other pair, which was given earlier.
pub type Flaw =
  | outside_list
  | kinds_differ
  | out_of_range
  | crosses(KnownPair)
  | shares_event(KnownPair)

// The first known pair that's bad. `at` is its position among those that were given.
pub data BadKnownPair { at: Size, pair: KnownPair, flaw: Flaw }

KnownPair is Shown {
  fn text(self) -> Text { "({@left}, {@right})" }
}

BadKnownPair is Shown {
  fn text(self) -> Text {
    why = match @flaw {
      :outside_list => "is outside a list"
      :kinds_differ => "has events of different kinds"
      :out_of_range => "is out of the range of offsets"
      :crosses(other) => "crosses {other}"
      :shares_event(other) => "shares an event with {other}"
    }

    "the known pair {@pair}, at position {@at}, {why}"
  }
}

// What a known pair has to suit.
pub data Checker { left: [Event], right: [Event], hints: read Hints }

// Returns the pairs in order, with no repeats.
pub fn Checker.checked(self, given: [KnownPair]) -> List<Pair> fails BadKnownPair {
  if @in_order(given) is some(pairs) { return pairs }

  // Comparing each pair with all those before it would take quadratic time.
  positions: List<Size> = List.filled_by(given.size, at => at)
  at = positions.partition_point(last => @in_order(given[..last + 1]) is not none)
  pair = given[at]
  flaw = @flaw_in(pair) else clash(pair, given[..at])
  fail BadKnownPair { at, pair, flaw }
}

// Returns none if any of them is bad.
fn Checker.in_order(self, given: [KnownPair]) -> List<Pair>? {
  if given.any(pair => @flaw_in(pair) is not none) { return none }

  var pairs = given.map(pair => Pair { left: pair.left, right: pair.right })
  pairs.sort_by_int(pair => pair.left)

  var kept = List<Pair>()
  for pair in pairs {
    if kept.last() is some(last) and not last.precedes(pair) {
      if last != pair { return none }
    } else {
      kept.push(pair)
    }
  }

  kept
}

fn Checker.flaw_in(self, pair: KnownPair) -> Flaw? {
  left = @left.get(pair.left) else return :outside_list
  right = @right.get(pair.right) else return :outside_list
  if left.kind != right.kind { return :kinds_differ }
  if @hints.is_in_range(left.time, right.time) { none } else { :out_of_range }
}

fn clash(pair: KnownPair, earlier: [KnownPair]) -> Flaw {
  for other in earlier {
    if (other.left == pair.left) != (other.right == pair.right) { return :shares_event(other) }
    if (other.left < pair.left) != (other.right < pair.right) { return :crosses(other) }
  }

  panic("a bad pair with no flaw of its own clashes with an earlier one")
}
