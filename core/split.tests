test "the parts add up to the amount" (weights: List<u8>, wanted: u16, turn: u32) {
  total = weights.sum(weight => Int(weight))
  if total == 0 { return }

  amount = min(Int(wanted), total)
  var phase = Phase { turn }
  var split = Split.new(amount, total, edit phase), given = 0
  for weight in weights { given += split.next(weight) }
  expect given == amount
}

test "single pages are shared out in proportion over time" {
  var phase = Phase.new(), given = [0; 3]
  for _ in 0..1000 {
    var split = Split.new(1, 100, edit phase)
    for at, weight in [1, 29, 70] { given[at] += split.next(weight) }
  }

  for at, exact in [10, 290, 700] { expect (given[at] - exact).abs() <= 2 }
}

test "the largest amounts don't overflow" {
  var phase = Phase.new()
  var split = Split.new(1 << 30, 1 << 30, edit phase)
  expect split.next(1 << 30) == 1 << 30
}
