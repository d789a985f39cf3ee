// Times one request in a full group whose pages are all shared.
import arbiter { Arbiter, Options, Process }

// Who holds each page.
type Sharing =
  // Every worker does.
  | forked
  // Every worker but one does, so each death leaves fewer pages worth killing for.
  | all_but_one
  // Two workers do, and each pair has a run of pages.
  | paired
  // Every worker does, and last the exempt monitor, so the request is refused.
  | pinned

fn Sharing.holders(self, workers: [Process], page: Int, pages: Int) -> List<Process> {
  match self {
    :forked | :pinned => copy workers
    :all_but_one => workers[..page % workers.size] + workers[page % workers.size + 1..]
    :paired => copy workers[page * (workers.size / 2) / pages * 2..][..2]
  }
}

fn time_a_request(sharing: Sharing, count: Size, pages: Size) {
  shares = pages * if sharing is :paired { 1 } else { count }
  var memory = Arbiter.new(Options { pages, groups: 1, processes: count + 1, shares })
  monitor = memory.add_process(memory.root(), is_exempt: true)
  var workers = List<Process>(), kills = 0
  for _ in 0..count { workers.push(memory.add_process(memory.root())) }
  for number in 0..pages {
    holders = sharing.holders(workers, number, pages)
    page = memory.take_page(holders[0], :essential, _ => {})
    for holder in holders[1..] { memory.share_page(holder, page) }
    if sharing is :pinned { memory.share_page(monitor, page) }
  }

  start = Clock.monotonic()
  _ = memory.take_page(monitor, :essential, event => if event is :killed(_) {
    kills += 1
  }) catch :out_of_memory(_) {}

  elapsed = Clock.monotonic() - start
  Console.print("{count} workers, {pages} pages, {sharing}: {kills} kills in {elapsed}")
}

fn main() {
  for sharing in [Sharing.forked, :all_but_one, :pinned] {
    time_a_request(sharing, count: 64, pages: 10_000)
    time_a_request(sharing, count: 1000, pages: 10_000)
  }

  for sharing in [Sharing.forked, :pinned] { time_a_request(sharing, count: 2, pages: 1 << 24) }
  time_a_request(:paired, count: 10_000, pages: 1 << 24)
  for count in [10_000, 100_000, 1_000_000] { time_a_request(:forked, count, pages: 1) }
}
