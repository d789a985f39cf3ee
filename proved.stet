// This file is only here for its proofs, and the package's users can't import it.

import ./arbiter { Arbiter, Kind, Page, Process, Refusal }
import ./core/split { Amount, Phase, Split }

// Taking a page never touches the heap, even in an emergency. On `take_page` itself, these claims
// would also bind every caller's `notify`.
pub fn take_and_count(edit memory: Arbiter, process: Process, kind: Kind, edit events: Int) -> Page
    fails Refusal {
  claim never allocates
  claim never frees

  memory.take_page(process, kind, _ => { events += 1 })
}

// The parts of a split add up to its amount, whatever the weights and the phase.
pub fn split_among(
  amount: Amount,
  weights: [Amount],
  total: Amount,
  edit phase: Phase,
) -> List<Int> {
  require amount <= total, total > 0
  claim result.size == weights.size
  claim if total == weights.sum() { result.sum() == amount }

  var split = Split.new(amount, total, edit phase), parts = List<Int>()
  spec start = split.carry
  for at, weight in weights {
    invariant parts.sum() * total + split.carry == amount * weights[..at].sum() + start

    parts.push(split.next(weight))
  }

  parts
}
