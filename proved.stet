// Laws that span several calls. This file is only here for its proofs.

import ./alignment { is_within }
import ./lineup { Alignment, Event, MaxDrift, Tolerance, align }

// Whichever pair is picked, the alignment's own conversion takes one of its times to the other.
pub fn pairs_agree_on_the_right_clock(
  left: [Event],
  right: [Event],
  tolerance: Tolerance,
  max_drift: MaxDrift,
  pick: Size,
) -> ProofOnly<Bool> {
  claim if succeeds { result }

  found = align(left, right, tolerance, max_drift)
  pair = found.pairs.get(pick) else return proof_only(true)
  converted = found.to_right(left[pair.left].time)
  proof_only(is_within(converted, right[pair.right].time, tolerance))
}

pub fn pairs_agree_on_the_left_clock(
  left: [Event],
  right: [Event],
  tolerance: Tolerance,
  max_drift: MaxDrift,
  pick: Size,
) -> ProofOnly<Bool> {
  claim if succeeds { result }

  found = align(left, right, tolerance, max_drift)
  pair = found.pairs.get(pick) else return proof_only(true)
  converted = found.to_left(right[pair.right].time)
  proof_only(is_within(converted, left[pair.left].time, tolerance))
}
