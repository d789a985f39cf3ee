// Times requests that kill a crowd, which shares a page and isn't one job.
import arbiter { Arbiter, Group, Kill, Options, Process }

// The first process takes a page, and the others share it.
fn share_a_page(edit memory: Arbiter, holders: [Process]) {
  page = memory.take_page(holders[0], :essential, _ => {})
  for holder in holders[1..] { memory.share_page(holder, page) }
}

// Asks for a page, which has to take just these deaths, and leave the machine full.
fn time_deaths(edit memory: Arbiter, monitor: Process, expected: [Kill]) -> Duration {
  var kills = List<Kill>()
  start = Clock.monotonic()
  _ = memory.take_page(monitor, :essential, event => if event is :killed(kill) { kills.push(kill) })
  elapsed = Clock.monotonic() - start
  if kills != expected {
    panic("the crowd dies newest first, and only the last frees a page")
  }

  if memory.usage(memory.root()) != memory.limit(memory.root()) { panic("the page is granted") }
  elapsed
}

// A crowd shares one page, perhaps in jobs of two. Any bystanders are newer, and share another.
fn kill_a_fork_bomb(count: Size, is_paired: Bool, bystanders: Size) -> Duration {
  room = count + bystanders + 1
  pages = 1 + Int(bystanders > 0)
  var memory = Arbiter.new(Options { pages, groups: room, processes: room, shares: room })
  root = memory.root()
  monitor = memory.add_process(root, is_exempt: true)
  var deaths = List<Kill>(), job: Group? = none, others = List<Process>()
  for number in 0..count {
    if is_paired and number % 2 == 0 { job = memory.add_group(root, is_job: true) }
    victim = memory.add_process(job else root)
    deaths.push(Kill { victim, group: root, pages: Int(number == 0), job })
  }

  for _ in 0..bystanders { others.push(memory.add_process(root)) }
  share_a_page(edit memory, deaths.map(kill => kill.victim))
  if bystanders > 0 { share_a_page(edit memory, others) }
  time_deaths(edit memory, monitor, deaths.reversed())
}

fn main() {
  // These take a few hundredths of a second, so three slow runs in a row aren't chance.
  for (count, is_paired, bystanders) in [
    (100_000, false, 0),
    (100_000, true, 0),
    (40_000, false, 60_000),
  ] {
    is_quick = [1, 2, 3].any(_ => {
      elapsed = kill_a_fork_bomb(count, is_paired, bystanders)
      Console.print("{count} die in {elapsed}")
      elapsed < 2s
    })

    if not is_quick { panic("a fork bomb dies in under two seconds") }
  }
}
