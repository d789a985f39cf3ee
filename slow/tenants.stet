// Runs thousands of tenants, one after another, who each fill their limit with disposable pages.
// Between them they take over 2^32 pages, so each run takes a minute or so.
import arbiter { Arbiter, Event, Options }

fn run_tenants(count: Size, limit: Size, reclaimed: Size) {
  var memory = Arbiter.new(Options { pages: 1 << 24, groups: count + 1, processes: 16, shares: 0 })
  for _ in 0..count {
    process = memory.add_process(memory.add_group(memory.root(), limit))
    var expected = List<Event>(), events = List<Event>()
    for asked in 0..=limit {
      if not events.is_empty() { panic("there's room up to the limit") }
      page = memory.take_page(process, :disposable, event => events.push(event))
      if asked < reclaimed { expected.push(:reclaimed(process, page)) }
    }

    if events != expected { panic("the last request just reclaims the oldest pages") }
    if memory.usage(memory.root()) != limit - reclaimed + 1 { panic("the rest are still in use") }
    memory.exit(process)
  }

  if memory.usage(memory.root()) != 0 { panic("the machine is empty in the end") }
  Console.print("{count} tenants of {limit} pages ran")
}

fn main() {
  run_tenants(2052, limit: 2_097_152, reclaimed: 16_384)
  run_tenants(4500, limit: 1_000_000, reclaimed: 7813)
}
