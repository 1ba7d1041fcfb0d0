// Makes an alignment from the final pairs and their lines.

part of alignment

pub fn assemble(lists: Lists, pairing: Pairing, rivals: [List<Pair>]) -> Alignment {
  require not pairing.pairs.is_empty()
  proved require is_in_order(pairing.pairs)

  claim result.pairs == pairing.pairs and result.accounts_for(lists.left.size, lists.right.size)
  claim result.lengths() == (lists.left.size, lists.right.size)
  claim every pair in pairing.pairs { is_placed(lists, pairing.lines, result.segments, pair) }

  Alignment {
    pairs: pairing.pairs,
    unmatched_left: positions_except(lists.left.size, pairing.pairs.map(pair => pair.left)),
    unmatched_right: positions_except(lists.right.size, pairing.pairs.map(pair => pair.right)),
    segments: segments_of(lists, pairing),
    rivals: rivals.map(pairs => rival_of(lists, pairs)),
    tolerance: lists.tolerance,
  }
}

fn rival_of(lists: Lists, pairs: [Pair]) -> Rival {
  start = lists.left[pairs[0].left].time
  Rival {
    left: Span.at(start).including(lists.left[pairs[pairs.size - 1].left].time),
    offset: lists.right[pairs[0].right].time - start,
    pair_count: pairs.size,
  }
}

fn segments_of(lists: Lists, pairing: Pairing) -> List<Segment> {
  claim every pair in pairing.pairs { is_placed(lists, pairing.lines, result, pair) }

  var segments = List<Segment>()
  for pair in pairing.pairs {
    invariant every index, segment in segments { pairing.lines.get(index) == segment.line }

    left_time = lists.left[pair.left].time
    right_time = lists.right[pair.right].time
    if pair.segment == segments.size {
      line = pairing.lines[pair.segment]
      segments.push(Segment {
        left: Span.at(left_time),
        right: Span.at(right_time),
        pair_count: 0,
        line,
      })
    }

    segments[pair.segment].add_pair(left_time, right_time)
  }

  segments
}

fn Segment.add_pair(edit self, left: Duration, right: Duration) {
  @left = @left.including(left)
  @right = @right.including(right)
  @pair_count += 1
}

fn Span.at(time: Duration) -> Span { Span { first: time, last: time } }

fn Span.including(self, time: Duration) -> Span {
  Span { first: min(@first, time), last: max(@last, time) }
}

fn positions_except(size: Size, taken: [Size]) -> List<Size> {
  proved require every later in 0..taken.size {
    every earlier in 0..later { taken[earlier] != taken[later] }
  }

  claim every position: Size {
    result.has(position) == (position < size and not taken.has(position))
  }

  claim result.size == size - taken.size

  var is_taken = List.filled(size, false), positions = List<Size>()
  for at, position in taken {
    invariant every other in 0..size { is_taken[other] == taken[..at].has(other) }
    invariant is_taken.count(it => not it) == size - at

    is_taken[position] = true
  }

  for position in 0..size {
    invariant positions.size == is_taken[..position].count(it => not it)

    if not is_taken[position] { positions.push(position) }
  }

  positions
}

// The pair's segment has the pair's line, and covers its times.
spec fn is_placed(lists: Lists, lines: [Line], segments: [Segment], pair: Pair) -> Bool {
  pair.left < lists.left.size
    and pair.right < lists.right.size
    and pair.segment < min(lines.size, segments.size)
    and segments[pair.segment].line == lines[pair.segment]
    and segments[pair.segment].left.covers(lists.left[pair.left].time)
    and segments[pair.segment].right.covers(lists.right[pair.right].time)
}
