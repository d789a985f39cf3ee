// Runs a fifth of the benchmark's host, and checks every index, event and usage by their hash.
import /bench/host { Host }

// This was recorded from the package's first version, which kept each page on linked lists.
const digest: u64 = 5504536064313527364

fn main() {
  var machine = Host.new(slices: 2)
  machine.fill()
  machine.run(calls: 20_000_000)
  machine.empty()
  Console.print("{machine.tally}")
  if machine.tally.digest != digest { panic("an answer has changed") }
}
