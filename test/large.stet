// Runs the built package at sizes that the model can't reach.
import arbiter { Arbiter, Group, Options, Page, Process }
import /support/sharing { add_processes, share_a_page }
import /support/timing { is_quick_in_three_tries }

fn ensure(is_true: Bool, what: Str) {
  if not is_true { panic("expected that {what}") }
}

// An exempt process takes over a full machine, and every victim is stuck.
fn take_over_a_machine() {
  pages = 1 << 22
  var memory = Arbiter.new(Options { pages, groups: 257, processes: 1025, shares: 0 })
  var tenants = List<Process>()
  for _ in 0..256 {
    group = memory.add_group(memory.root())
    for _ in 0..4 { tenants.push(memory.add_process(group)) }
  }

  for tenant in tenants {
    for at in 0..pages / tenants.size {
      _ = memory.take_page(tenant, if at % 2 == 0 { :essential } else { :disposable }, _ => {})
    }
  }

  hog = memory.add_process(memory.root(), is_exempt: true)
  var reclaimed = 0, kills = 0, stripped = 0
  for _ in 0..pages {
    _ = memory.take_page(hog, :essential, event => match event {
      :reclaimed(_, _) => reclaimed += 1
      :killed(kill) => {
        ensure(reclaimed == pages / 2, "reclaim comes first")
        ensure(stripped == kills * kill.pages, "each victim is stripped before the next dies")
        kills += 1
      }
      :stripped(_, _) => stripped += 1
    })
  }

  ensure(kills == tenants.size and stripped == pages / 2, "every tenant is killed and stripped")
  memory.exit(hog)
  ensure(memory.usage(memory.root()) == 0, "no charge is left behind")
}

// One page is held by a crowd, at the bottom of a very deep tree.
fn crowd_a_deep_group() {
  depth = 500
  crowd = 50_000
  var memory =
    Arbiter.new(Options { pages: 1, groups: depth + 1, processes: crowd + 1, shares: crowd, depth })
  var group = memory.root()
  for _ in 0..depth { group = memory.add_group(group) }

  holders = add_processes(edit memory, group, crowd + 1)
  page = share_a_page(edit memory, holders, :disposable)

  var told = 0
  _ = memory.take_page(holders[0], :essential, _ => { told += 1 })
  ensure(told == crowd + 1 and memory.charged_to(page) is none, "every holder loses the page")
}

// A process keeps one page of every 64 that it takes, which needs the most room that a page can.
fn keep_pages_far_apart() {
  pages = 1 << 18
  var memory = Arbiter.new(Options { pages, groups: 1, processes: 1, shares: 0 })
  process = memory.add_process(memory.root())
  var kept = Deque<Page>()
  for turn in 0..4 * 64 * pages {
    page = memory.take_page(process, :disposable, event => {
      ensure(event is :reclaimed(_, lost) and kept.pop_front() == lost, "the oldest page goes")
    })

    if turn % 64 == 0 { kept.push_back(page) } else { memory.release_page(process, page) }
  }

  ensure(memory.usage(memory.root()) == kept.size, "just the kept pages are charged")
}

// Nearly every page is left to a stuck victim, and then shared again in the opposite order.
fn revive_every_page() {
  count = 1 << 16
  var memory = Arbiter.new(Options { pages: count + 1, groups: 2, processes: 2, shares: count })
  group = memory.add_group(memory.root(), minimum: count + 1)
  stuck = memory.add_process(group)
  heir = memory.add_process(group, is_exempt: true)
  var pages = List<Page>()
  for _ in 0..count {
    pages.push(share_a_page(edit memory, [stuck, heir], :disposable))
  }

  for process in [stuck, heir] {
    _ = memory.take_page(process, :essential, _ => {})
  }

  ensure(memory.is_dying(stuck), "the taker is killed for its one private page")

  for _ in 0..4 {
    for page in pages { memory.release_page(heir, page) }
    for page in reverse pages { memory.share_page(heir, page) }
  }

  memory.exit(stuck)
  ensure(pages.all(page => memory.holds(heir, page)), "the heir keeps every page")
  memory.exit(heir)
  memory.remove_group(group)
}

// Each worker shares every page but the one with its own number. So each death rules out one page,
// and in the end the oldest worker is spared, and the page that it didn't share is freed.
fn kill_all_sharers_but_one() {
  count = 1000
  var memory =
    Arbiter.new(Options { pages: count, groups: 1, processes: count + 1, shares: count * count })
  monitor = memory.add_process(memory.root(), is_exempt: true)
  workers = add_processes(edit memory, memory.root(), count)
  var pages = List<Page>()
  for number in 0..count {
    pages.push(share_a_page(edit memory, workers[..number] + workers[number + 1..]))
  }

  var living = count
  _ = memory.take_page(monitor, :essential, event => match event {
    :killed(kill) => {
      living -= 1
      ensure(kill.victim == workers[living], "the newest worker dies first")
      ensure(kill.pages == Int(living == 1), "only the last death frees a page")
    }
    :stripped(_, page) => ensure(living == 1 and page == pages[0], "just the first page is freed")
    :reclaimed(_, _) => panic("no page is disposable")
  })

  ensure(living == 1 and memory.usage(memory.root()) == count, "the monitor gets the freed page")
}

// A fork bomb shares one page, and its processes take turns among the job's groups. If it shares a
// page with each of two outsiders, it dies as a sharer, and then the newer of those does.
fn kill_a_fork_bomb(groups: Size, has_outsiders: Bool) -> Duration {
  count = 50_000
  var memory =
    Arbiter.new(Options { pages: 2, groups: groups + 1, processes: count + 3, shares: count + 1 })
  root = memory.root()
  job = memory.add_group(root, is_job: true)
  var homes = [job].list(), bomb = List<Process>()
  for _ in 1..groups { homes.push(memory.add_group(job)) }

  monitor = memory.add_process(root, is_exempt: true)
  outsiders = add_processes(edit memory, root, if has_outsiders { 2 } else { 0 })
  for number in 0..count { bomb.push(memory.add_process(homes[number * 7919 % groups])) }
  page = share_a_page(edit memory, bomb + outsiders.last_items(1))
  others: List<Process> = if has_outsiders { [outsiders[0], bomb[0]] } else { [monitor] }
  share_a_page(edit memory, others)

  var living = count
  start = Clock.monotonic()
  _ = memory.take_page(monitor, :essential, event => if event is :killed(kill) {
    if living > 0 {
      living -= 1
      ensure(kill.victim == bomb[living] and kill.job == job, "the job dies, newest first")
    } else {
      ensure(kill.victim == outsiders.last() and kill.job is none, "the newer outsider dies last")
    }
  })

  elapsed = Clock.monotonic() - start
  ensure(living == 0 and memory.charged_to(page) is none, "the job's page is freed")
  elapsed
}

// Each of many groups keeps most of a batch, and their parent's limit is lowered to its usage. Then
// every group is protected but the last.
fn resize_many_groups() {
  count = 1 << 18
  var memory =
    Arbiter.new(Options { pages: 1 << 25, groups: count + 2, processes: count, shares: 0 })
  top = memory.add_group(memory.root())
  var groups = List<Group>(), processes = List<Process>()
  for at in 0..count {
    groups.push(memory.add_group(top))
    processes.push(memory.add_process(groups[at]))
    _ = memory.take_page(processes[at], :disposable, _ => {})
  }

  memory.set_limit(top, count - 1) catch :limit_below_usage {}
  ensure(memory.limit(top) is none, "a limit below the usage is refused")
  memory.set_limit(top, count)
  for group in groups {
    memory.set_limit(group, 2)
    memory.set_minimum(group, 1)
  }

  memory.set_minimum(groups[count - 1], 0)
  _ = memory.take_page(processes[0], :essential, event => {
    ensure(event is :reclaimed(holder, _) and holder == processes.last(), "the last group gives")
  })

  ensure(memory.usage(top) == count, "the parent is still at its new limit")
}

fn main() {
  // These take a few hundredths of a second.
  for (groups, has_outsiders) in [(1, false), (1, true), (50_000, false), (50_000, true)] {
    ensure(
      is_quick_in_three_tries(() => kill_a_fork_bomb(groups, has_outsiders) < 1s),
      "a fork bomb dies in under a second",
    )
  }

  take_over_a_machine()
  crowd_a_deep_group()
  keep_pages_far_apart()
  revive_every_page()
  kill_all_sharers_but_one()
  resize_many_groups()
}
