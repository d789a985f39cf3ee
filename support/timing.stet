// Keeps a noisy machine from failing a script that checks how long something takes.

// The machine may hold up any one try, but three slow ones in a row aren't chance.
pub fn is_quick_in_three_tries<E>(is_quick: fn() -> Bool fails E) -> Bool {
  for _ in 0..3 {
    if is_quick() { return true }
  }

  false
}
