// Times a busy container host of 16 million pages, from when it's made until it's empty.
import ./host { Host }

fn main() {
  start = Clock.monotonic()
  var machine = Host.new(slices: 10)
  Console.print("made by {Clock.monotonic() - start}")
  machine.fill()
  Console.print("filled by {Clock.monotonic() - start}, with {machine.usage()} pages")
  machine.run(calls: 100_000_000)
  Console.print("called by {Clock.monotonic() - start}, with {machine.usage()} pages")
  machine.empty()
  Console.print("emptied by {Clock.monotonic() - start}")
  Console.print("{machine.tally}")
}
