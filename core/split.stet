// Divides a whole number of pages among several parties, in proportion to their weights.

// With no more than this, a product of two amounts fits in an Int.
pub type Amount = Int where 0 <= it <= 1 << 30

// Chooses which parties are rounded up. Successive phases step by the golden ratio, so they cover
// their range evenly, and over many splits each party gets its exact proportion. Without that, the
// same party would pay for the rounding every time, and a small one might never pay at all.
pub type Phase { turn: u32 }

pub fn Phase.new() -> Phase { Phase { turn: 0 } }

// What's rounded off one party's part is carried to the next, so that the parts add up.
pub type Split {
  pub readonly amount: Amount,
  pub readonly total: Amount,
  pub readonly carry: Amount,
} where amount <= total and carry < total

// Starts to divide an amount among parties whose weights add up to the total.
pub fn Split.new(amount: Amount, total: Amount, edit phase: Phase) -> Split {
  require amount <= total, total > 0

  phase.turn = phase.turn +% 0x9e37_79b9
  Split { amount, total, carry: Int(phase.turn) * total / (1 << 32) }
}

// Returns the next party's part.
pub fn Split.next(edit self, weight: Amount) -> Amount {
  // It's less than a page from the exact proportion.
  claim (result * @total - weight * @amount).abs() < @total

  // Nobody is asked for more than they have.
  claim result <= weight

  due = weight * @amount + @carry
  @carry = due % @total
  due / @total
}
