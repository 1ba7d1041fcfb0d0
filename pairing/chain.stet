// Chooses among possible pairs. A chain is a list of them that moves forward in both recordings.

import ../events { Pair }

pub data Candidate { pair: Pair, score: u32 }

pub spec fn is_chain(chain: [Candidate]) -> Bool {
  every later in 0..chain.size {
    every earlier in 0..later { chain[earlier].pair.precedes(chain[later].pair) }
  }
}

// Returns the chain with the highest total score, from candidates in order of their left events.
pub fn best_chain(candidates: [Candidate]) -> List<Candidate> {
  claim is_chain(result)
  claim every chosen in result { candidates.has(chosen) }

  totals = best_totals(candidates)
  var remaining = totals.max() else return []
  var chain = List<Candidate>()
  for at, candidate in candidates {
    if totals[at] == remaining and can_follow(chain, candidate) {
      chain.push(candidate)
      remaining -= candidate.score
    }
  }

  chain
}

// Replaces the end of a chain with the end of one that overlaps it, at the place that scores best.
pub fn splice(edit chain: List<Candidate>, next: [Candidate]) {
  claim if is_chain(old chain) and is_chain(next) { is_chain(chain) }
  claim every chosen in chain { (old chain).has(chosen) or next.has(chosen) }

  chain.truncate(best_cut(chain, next))
  for candidate in next {
    if can_follow(chain, candidate) { chain.push(candidate) }
  }
}

// How much of `chain` to keep, if it's then followed by all of `next` that can follow it.
fn best_cut(chain: [Candidate], next: [Candidate]) -> Size {
  var best = chain.size, best_gain = 0, gain = 0, next_from = next.size
  for kept in reverse 0..=chain.size {
    while next_from > 0 and can_follow(chain[..kept], next[next_from - 1]) {
      next_from -= 1
      gain += next[next_from].score
    }

    if gain > best_gain {
      best = kept
      best_gain = gain
    }

    if next_from == 0 { break }
    gain -= chain[kept - 1].score
  }

  best
}

fn can_follow(chain: [Candidate], next: Candidate) -> Bool {
  chain.is_empty() or chain[chain.size - 1].pair.precedes(next.pair)
}

// For each candidate, the total of the best chain that starts with it.
fn best_totals(candidates: [Candidate]) -> List<Int> {
  rights = candidates.map(candidate => candidate.pair.right)
  lowest = rights.min() else return []
  highest = rights.max() else return []

  var totals = List.filled(candidates.size, 0)
  var later = PrefixMax.new(highest - lowest + 1), entered_from = candidates.size
  for at, candidate in reverse candidates {
    // Candidates for one left event can't follow each other, so they're only entered afterward.
    while candidates[entered_from - 1].pair.left > candidate.pair.left {
      decreases entered_from

      entered_from -= 1
      later.raise(highest - rights[entered_from], totals[entered_from])
    }

    totals[at] = later.max_before(highest - rights[at]) + candidate.score
  }

  totals
}

// A Fenwick tree over numbers that start at 0 and only rise.
type PrefixMax { nodes: List<Int> }

fn PrefixMax.new(size: Size) -> PrefixMax { PrefixMax { nodes: List.filled(size, 0) } }

fn PrefixMax.raise(edit self, position: Size, value: Int) {
  var node: Int = position
  while node < @nodes.size {
    @nodes[node] = max(@nodes[node], value)
    node |= node + 1
  }
}

fn PrefixMax.max_before(self, position: Size) -> Int {
  var largest = 0, end: Int = position
  while end > 0 {
    largest = max(largest, @nodes[end - 1])
    end &= end - 1
  }

  largest
}
