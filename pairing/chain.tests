type Position = Int where 0 <= it <= 5

fn candidate(left: Size, right: Size, score: u32 = 1) -> Candidate {
  Candidate { pair: Pair { left, right }, score }
}

// Tries every chain whose events come after the two positions.
fn slow_best_total(candidates: [Candidate], left: Int, right: Int) -> Int {
  var best = 0
  for next in candidates {
    if next.pair.left > left and next.pair.right > right {
      best = max(best, slow_best_total(candidates, next.pair.left, next.pair.right) + next.score)
    }
  }

  best
}

test "two fair pairs beat one good pair that would block both" {
  chain = best_chain([candidate(0, 0, 2), candidate(0, 1, 3), candidate(1, 1, 2)])
  expect chain == [candidate(0, 0, 2), candidate(1, 1, 2)]
}

test "no chain scores more than the best one" (drawn: List<(Position, Position, u8)>) {
  candidates = drawn.sorted_by(row => row.0).map(row => candidate(row.0, row.1, row.2))
  expect best_chain(candidates).sum(chosen => chosen.score) == slow_best_total(candidates, -1, -1)
}

test "a splice gives up a stray pair that blocks the next chain" {
  var chain: List<Candidate> = [candidate(0, 0), candidate(1, 1), candidate(2, 9)]
  splice(edit chain, [candidate(0, 1), candidate(2, 2), candidate(3, 3)])
  expect chain == [candidate(0, 0), candidate(1, 1), candidate(2, 2), candidate(3, 3)]
}

test "where both chains have a pair, a splice keeps the one that scores more" {
  var chain: List<Candidate> = [candidate(0, 0, 9), candidate(1, 1, 5)]
  splice(edit chain, [candidate(0, 0, 5), candidate(1, 1, 9)])
  expect chain == [candidate(0, 0, 9), candidate(1, 1, 9)]
}
