// Laws about several calls. This file is only here for its proofs, and can't be imported.

import ./core/split { Amount, Phase, Split }

// The parts of a split add up to its amount, whatever the weights and the phase.
pub fn split_among(amount: Amount, weights: [Amount], total: Amount, edit phase: Phase) -> Int {
  require amount <= total, total > 0
  claim if total == weights.sum() { result == amount }

  var split = Split.new(amount, total, edit phase), given = 0
  spec start = split.carry
  for at, weight in weights {
    invariant split.amount == amount and split.total == total
    invariant given * total + split.carry == amount * weights[..at].sum() + start

    given += split.next(weight)
  }

  given
}
