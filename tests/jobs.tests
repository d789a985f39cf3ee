// Jobs, which are judged as one and die as one.
import arbiter { Arbiter, Event, Group, Kill, Options, Page, Process }
import ./helpers { fill, no_events, press }

// A group with a limit of 100, which holds a job, and an exempt monitor that holds nothing.
type Tenant { memory: Arbiter, top: Group, job: Group, monitor: Process }

fn Tenant.new(is_job: Bool = true) -> Tenant {
  var memory = Arbiter.new(Options { pages: 1000, groups: 6, processes: 10, shares: 400 })
  top = memory.add_group(memory.root(), limit: 100)
  job = memory.add_group(top, is_job: is_job)
  monitor = memory.add_process(top, is_exempt: true)
  Tenant { memory, top, job, monitor }
}

// Adds a process that takes some pages.
fn Tenant.start(edit self, group: Group, pages: Size = 0, is_exempt: Bool = false) -> Process {
  process = @memory.add_process(group, is_exempt)
  _ = fill(edit @memory, process, :essential, pages)
  process
}

// The first process takes pages, and the others share them.
fn Tenant.share(edit self, holders: [Process], count: Size) -> List<Page> {
  pages = fill(edit @memory, holders[0], :essential, count)
  for page in pages {
    for holder in holders[1..] { @memory.share_page(holder, page) }
  }

  pages
}

fn Tenant.score(self) -> Int? { @memory.job_score(@job, @top) }

fn Tenant.usage(self) -> Int { @memory.usage(@top) }

// Each victim, what its death freed, and the job that it named.
type Death = (Process, Int, Group?)

fn deaths(events: [Event]) -> List<Death> {
  events.filter_map(event => if event is :killed(kill) {
    (kill.victim, kill.pages, kill.job)
  } else {
    none
  })
}

fn Tenant.ask(edit self) -> List<Death> { deaths(press(edit @memory, @monitor)) }

// Asks for a page on behalf of a process that dies of it.
fn Tenant.ask_and_die(edit self, asker: Process) -> List<Death> {
  var events = List<Event>()
  expect @memory.take_page(asker, :essential, event => events.push(event)) fails :killed
  deaths(events)
}

test "a job's score counts each page once, if no other living process holds it" {
  var t = Tenant.new()
  (a, b) = (t.start(t.job, 1), t.start(t.memory.add_group(t.job), 2))
  (exempt, outsider) = (t.start(t.job, 3, is_exempt: true), t.start(t.top))
  _ = t.share([a, b], 4)
  _ = t.share([a, b, exempt], 8)
  _ = t.share([outsider, a, b], 16)
  expect t.score() == 7 and t.memory.score(a, t.top) == 1

  // The last 16 are charged above the job.
  t.memory.exit(outsider)
  expect t.score() == 23 and t.memory.job_score(t.job, t.job) == 7
}

test "a job has no score without a member, or for a group that it isn't within" {
  var t = Tenant.new()
  _ = t.start(t.job, 1, is_exempt: true)
  expect t.score() is none

  below = t.memory.add_group(t.job)
  _ = t.start(below)
  expect t.score() == 0 and t.memory.job_score(t.job, below) is none
  expect t.memory.job_score(t.job, t.memory.add_group(t.top)) is none
  expect t.memory.job_score(t.memory.root(), t.memory.root()) is none
}

test "a removed job is refused, and the next group in its slot isn't a job" {
  var t = Tenant.new()
  t.memory.remove_group(t.job)
  next = t.memory.add_group(t.top)
  _ = t.start(next, 1)
  expect next.index == t.job.index and t.memory.job_score(next, t.top) is none
  expect t.score() fails :unknown_group
  expect t.memory.job_score(next, t.job) fails :unknown_group
}

test "a job that can't be removed is still a job" {
  var t = Tenant.new()
  _ = t.start(t.memory.add_group(t.job), 1)
  expect t.memory.remove_group(t.job) fails :group_in_use
  expect t.score() == 1
}

test "small processes outweigh a large one, but only if their group is a job" {
  is_job = each(true, false)
  var t = Tenant.new(is_job)
  a = t.start(t.top, 40)
  (b, c, d) = (t.start(t.job, 20), t.start(t.job, 20), t.start(t.job, 20))
  expect t.memory.score(b, t.top) == 20
  if is_job {
    expect t.score() == 60
    expect t.ask() == [(d, 20, t.job), (c, 20, t.job), (b, 20, t.job)]
    expect not t.memory.is_dying(a) and t.usage() == 41
  } else {
    expect t.score() is none
    expect t.ask() == [(a, 40, none)] and t.usage() == 61
  }
}

test "a forked job dies before bystanders, even if a member asks" {
  var t = Tenant.new(), bystanders = List<Process>()
  (a, b) = (t.start(t.job), t.start(t.job))
  _ = t.share([a, b], 95)
  for _ in 0..5 { bystanders.push(t.start(t.top, 1)) }
  if each(true, false) {
    expect t.ask() == [(b, 0, t.job), (a, 95, t.job)] and t.usage() == 6
  } else {
    expect t.ask_and_die(b) == [(b, 0, t.job), (a, 95, t.job)] and t.usage() == 5
  }

  expect not bystanders.any(process => t.memory.is_dying(process))
}

test "pages that a survivor holds neither count for a job nor go with it" {
  inner = each(30, 29)
  var t = Tenant.new()
  (a, b, c) = (t.start(t.job), t.start(t.job), t.start(t.job))
  (d, e) = (t.start(t.job, is_exempt: true), t.start(t.top))
  _ = t.share([a, b], inner)
  with_d = t.share([a, d], 25)
  with_e = t.share([b, e], 16) + t.share([e], 59 - inner)
  expect t.score() == inner
  if inner == 30 {
    expect t.ask() == [(c, 0, t.job), (b, 0, t.job), (a, 30, t.job)] and t.usage() == 71
    expect with_d.all(page => t.memory.holds(d, page)) and not t.memory.is_dying(d)
    expect with_e.all(page => t.memory.holds(e, page))
  } else {
    expect t.ask() == [(e, 30, none)]
  }
}

test "a tie goes to the candidate with the newest member" {
  var t = Tenant.new()
  (a, _, c) = (t.start(t.job, 25), t.start(t.top, 50), t.start(t.job, 25))
  expect t.ask() == [(c, 25, t.job), (a, 25, t.job)] and t.usage() == 51
}

test "an exempt process doesn't make its job newer" {
  var t = Tenant.new()
  (_, b, _) = (t.start(t.job, 50), t.start(t.top, 50), t.start(t.job, is_exempt: true))
  expect t.ask() == [(b, 50, none)]
}

test "the candidate is the highest job that's within the full group" {
  var t = Tenant.new()
  k = t.memory.add_group(t.job, limit: 30, is_job: true)
  l = t.memory.add_group(t.job, limit: 30)
  a = t.start(t.job, 40)
  (b, c, d, e) = (t.start(k, 20), t.start(l, 20), t.start(k, 10), t.start(l, 10))
  expect t.memory.job_score(k, k) == 30 and t.memory.job_score(k, t.top) is none
  expect t.score() == 100 and t.memory.job_score(t.job, k) is none
  asker = each(b, e, t.monitor)
  if asker == b {
    expect t.ask_and_die(b) == [(d, 10, k), (b, 20, k)] and t.usage() == 70
  } else if asker == e {
    expect deaths(press(edit t.memory, e)) == [(c, 20, none)] and t.usage() == 81
  } else {
    expect t.ask()
      == [(e, 10, t.job), (d, 10, t.job), (c, 20, t.job), (b, 20, t.job), (a, 40, t.job)]
    expect t.usage() == 1
  }
}

test "among sharers, a job counts as one holder" {
  var t = Tenant.new()
  (a, b, c, d) = (t.start(t.job), t.start(t.job), t.start(t.job), t.start(t.top))
  trio = [t.start(t.top), t.start(t.top), t.start(t.top)]
  _ = t.share([a, b, c, d], 60)
  _ = t.share(trio, 40)
  expect t.score() == 0
  expect t.ask() == [(d, 0, none), (c, 0, t.job), (b, 0, t.job), (a, 60, t.job)]
  expect t.usage() == 41 and not trio.any(process => t.memory.is_dying(process))
}

test "a job's stake counts each page once, however many members hold it" {
  var t = Tenant.new()
  (a, b, c, d) = (t.start(t.job), t.start(t.job), t.start(t.top), t.start(t.top))
  _ = t.share([a, b, c], 40)
  _ = t.share([c, d], 60)
  expect t.ask() == [(c, 0, none), (d, 60, none)]
  expect t.score() == 40
}

test "a job that's the last sharer is judged by what it would free, as a lone process is" {
  var t = Tenant.new()
  (a, b, c, d) = (t.start(t.job), t.start(t.job), t.start(t.top), t.start(t.top))
  _ = t.share([a, b, c], 60)
  _ = t.share([c, d], 40)
  expect t.ask() == [(c, 0, none), (b, 0, t.job), (a, 60, t.job)]
}

test "a job that died as a sharer starts afresh, though its victims still hold pages" {
  var t = Tenant.new()
  (a, b, c) = (t.start(t.top), t.start(t.top), t.start(t.job))
  _ = t.share([a, c], 60)
  kept = t.share([b, c], 40)
  expect t.ask() == [(c, 0, t.job), (a, 60, none)]

  (d, e, f) = (t.start(t.top), t.start(t.job), t.start(t.top))
  for page in kept { t.memory.share_page(d, page) }
  _ = t.share([e, f], 30)
  _ = t.share([f, t.monitor], 29)
  expect t.ask() == [(d, 0, none), (b, 40, none)]
}

test "reclaim comes first, and a job that was killed can have new members" {
  var t = Tenant.new()
  (a, b) = (t.start(t.job, 49), t.start(t.job, 50))
  cached = fill(edit t.memory, a, :disposable, 1)[0]
  expect press(edit t.memory, t.monitor) == [:reclaimed(a, cached)] and t.usage() == 100
  expect t.ask() == [(b, 50, t.job), (a, 49, t.job)] and t.usage() == 2
  expect t.score() is none

  c = t.start(t.job, 98)
  expect t.ask() == [(c, 98, t.job)] and t.usage() == 3
}

test "a job only dies for pages in the full group, and each kill is told before what it strips" {
  var t = Tenant.new()
  root = t.memory.root()
  (a, b, c) = (t.start(t.job), t.start(t.job), t.start(root))
  shared = t.share([a, b, c], 100)
  away = t.share([c, a], 50)
  for page in away { t.memory.release_page(c, page) }
  expect t.score() == 0 and t.memory.job_score(t.job, root) == 50
  expect t.memory.take_page(t.monitor, :essential, no_events) fails :out_of_memory(_)
  expect not t.memory.is_dying(a) and not t.memory.is_dying(b)

  t.memory.release_page(c, shared[0])
  first: List<Event> = [
    :killed(Kill { victim: b, group: t.top, pages: 0, job: t.job }),
    :killed(Kill { victim: a, group: t.top, pages: 1, job: t.job }),
    :stripped(a, shared[0]),
    :stripped(b, shared[0]),
  ]

  expect press(edit t.memory, t.monitor) == first + away.map(page => Event.stripped(a, page))
  expect shared[1..].all(page => t.memory.holds(c, page))
  expect t.usage() == 100 and t.memory.usage(root) == 100
}

test "a build that leaks in step dies, and its neighbors live" {
  var memory = Arbiter.new(Options { pages: 1000, groups: 2, processes: 46, shares: 0 })
  build = memory.add_group(memory.root(), is_job: true)
  var workers = List<Process>(), events = List<Event>()
  for _ in 0..40 { workers.push(memory.add_process(build)) }
  for pages in [100, 30, 30, 30, 30, 30] {
    _ = fill(edit memory, memory.add_process(memory.root()), :essential, pages)
  }

  for turn in 0..750 { _ = fill(edit memory, workers[turn % 40], :essential, 1) }
  expect memory.take_page(workers[30], :essential, event => events.push(event)) fails :killed
  expect deaths(events).map(death => death.0) == workers.reversed()
  expect memory.usage(memory.root()) == 250
}
