// Jobs, which are judged as one and die as one.
import arbiter { Arbiter, Group, Options, Page, Process }
import ./helpers { fill }

// A group with a limit of 100, which holds a job, and an exempt monitor that holds nothing.
type Tenant { memory: Arbiter, top: Group, job: Group, monitor: Process }

fn Tenant.new(is_job: Bool = true) -> Tenant {
  var memory = Arbiter.new(Options { pages: 1000, groups: 6, processes: 10, shares: 400 })
  top = memory.add_group(memory.root(), limit: 100)
  job = memory.add_group(top, is_job: is_job)
  monitor = memory.add_process(top, is_exempt: true)
  Tenant { memory, top, job, monitor }
}

// Adds a process that takes some pages.
fn Tenant.start(edit self, group: Group, pages: Size = 0, is_exempt: Bool = false) -> Process {
  process = @memory.add_process(group, is_exempt)
  _ = fill(edit @memory, process, :essential, pages)
  process
}

// The first process takes pages, and the others share them.
fn Tenant.share(edit self, holders: [Process], count: Size) -> List<Page> {
  pages = fill(edit @memory, holders[0], :essential, count)
  for page in pages {
    for holder in holders[1..] { @memory.share_page(holder, page) }
  }

  pages
}

fn Tenant.score(self) -> Int? { @memory.job_score(@job, @top) }

test "a job's score counts each page once, if no other living process holds it" {
  var t = Tenant.new()
  (a, b) = (t.start(t.job, 1), t.start(t.memory.add_group(t.job), 2))
  (exempt, outsider) = (t.start(t.job, 3, is_exempt: true), t.start(t.top))
  _ = t.share([a, b], 4)
  _ = t.share([a, b, exempt], 8)
  _ = t.share([outsider, a, b], 16)
  expect t.score() == 7 and t.memory.score(a, t.top) == 1

  // The last 16 are charged above the job.
  t.memory.exit(outsider)
  expect t.score() == 23 and t.memory.job_score(t.job, t.job) == 7
}

test "a job has no score without a member, or for a group that it isn't within" {
  var t = Tenant.new()
  _ = t.start(t.job, 1, is_exempt: true)
  expect t.score() is none

  below = t.memory.add_group(t.job)
  _ = t.start(below)
  expect t.score() == 0 and t.memory.job_score(t.job, below) is none
  expect t.memory.job_score(t.job, t.memory.add_group(t.top)) is none
  expect t.memory.job_score(t.memory.root(), t.memory.root()) is none
}

test "a removed job is refused, and the next group in its slot isn't a job" {
  var t = Tenant.new()
  t.memory.remove_group(t.job)
  next = t.memory.add_group(t.top)
  _ = t.start(next, 1)
  expect next.index == t.job.index and t.memory.job_score(next, t.top) is none
  expect t.score() fails :unknown_group
  expect t.memory.job_score(next, t.job) fails :unknown_group
}

test "a job that can't be removed is still a job" {
  var t = Tenant.new()
  _ = t.start(t.memory.add_group(t.job), 1)
  expect t.memory.remove_group(t.job) fails :group_in_use
  expect t.score() == 1
}
