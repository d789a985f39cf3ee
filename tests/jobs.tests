// Jobs, which are judged as one and die as one.
import arbiter { Arbiter, Event, Group, Kill, Options, Process }
import ./helpers { fill, no_events, press }
import ./tenant { Tenant, deaths }

fn Tenant.add_job(edit self) -> Group { @memory.add_group(@top, is_job: true) }

fn Tenant.score(self, job: Group) -> Int? { @memory.job_score(job, @top) }

test "a job's score counts each page once, if no other living process holds it" {
  var t = Tenant.new()
  job = t.add_job()
  (a, b) = (t.start(job, 1), t.start(t.memory.add_group(job), 2))
  (exempt, outsider) = (t.start(job, 3, is_exempt: true), t.start(t.top))
  _ = t.share([a, b], 4)
  _ = t.share([a, b, exempt], 8)
  _ = t.share([outsider, a, b], 16)
  expect t.score(job) == 7 and t.memory.score(a, t.top) == 1

  // The last 16 are charged above the job.
  t.memory.exit(outsider)
  expect t.score(job) == 23 and t.memory.job_score(job, job) == 7
}

test "a job has no score without a member, or for a group that it isn't within" {
  var t = Tenant.new()
  job = t.add_job()
  _ = t.start(job, 1, is_exempt: true)
  expect t.score(job) is none

  below = t.memory.add_group(job)
  _ = t.start(below)
  expect t.score(job) == 0 and t.memory.job_score(job, below) is none
  expect t.memory.job_score(job, t.memory.add_group(t.top)) is none
  expect t.memory.job_score(t.memory.root(), t.memory.root()) is none
}

test "a removed job is refused, and the next group in its slot isn't a job" {
  var t = Tenant.new()
  job = t.add_job()
  t.memory.remove_group(job)
  next = t.memory.add_group(t.top)
  _ = t.start(next, 1)
  expect next.index == job.index and t.memory.job_score(next, t.top) is none
  expect t.score(job) fails :unknown_group
  expect t.memory.job_score(next, job) fails :unknown_group
}

test "a job that can't be removed is still a job" {
  var t = Tenant.new()
  job = t.add_job()
  _ = t.start(t.memory.add_group(job), 1)
  expect t.memory.remove_group(job) fails :group_in_use
  expect t.score(job) == 1
}

test "small processes outweigh a large one, but only if their group is a job" {
  is_job = each(true, false)
  var t = Tenant.new()
  job = t.memory.add_group(t.top, is_job: is_job)
  a = t.start(t.top, 40)
  (b, c, d) = (t.start(job, 20), t.start(job, 20), t.start(job, 20))
  expect t.memory.score(b, t.top) == 20
  if is_job {
    expect t.score(job) == 60
    expect deaths(t.ask()) == [(d, 20, job), (c, 20, job), (b, 20, job)]
    expect not t.memory.is_dying(a) and t.usage() == 41
  } else {
    expect t.score(job) is none
    expect deaths(t.ask()) == [(a, 40, none)] and t.usage() == 61
  }
}

test "a forked job dies before bystanders, even if a member asks" {
  var t = Tenant.new(), bystanders = List<Process>()
  job = t.add_job()
  (a, b) = (t.start(job), t.start(job))
  _ = t.share([a, b], 95)
  for _ in 0..5 { bystanders.push(t.start(t.top, 1)) }
  if each(true, false) {
    expect deaths(t.ask()) == [(b, 0, job), (a, 95, job)] and t.usage() == 6
  } else {
    expect deaths(t.ask_and_die(b)) == [(b, 0, job), (a, 95, job)] and t.usage() == 5
  }

  expect not bystanders.any(process => t.memory.is_dying(process))
}

test "pages that a survivor holds neither count for a job nor go with it" {
  inner = each(30, 29)
  var t = Tenant.new()
  job = t.add_job()
  (a, b, c) = (t.start(job), t.start(job), t.start(job))
  (d, e) = (t.start(job, is_exempt: true), t.start(t.top))
  _ = t.share([a, b], inner)
  with_d = t.share([a, d], 25)
  with_e = t.share([b, e], 16) + t.share([e], 59 - inner)
  expect t.score(job) == inner
  if inner == 30 {
    expect deaths(t.ask()) == [(c, 0, job), (b, 0, job), (a, 30, job)] and t.usage() == 71
    expect with_d.all(page => t.memory.holds(d, page)) and not t.memory.is_dying(d)
    expect with_e.all(page => t.memory.holds(e, page))
  } else {
    expect deaths(t.ask()) == [(e, 30, none)]
  }
}

test "a tie goes to the candidate with the newest member" {
  var t = Tenant.new()
  job = t.add_job()
  (a, _, c) = (t.start(job, 25), t.start(t.top, 50), t.start(job, 25))
  expect deaths(t.ask()) == [(c, 25, job), (a, 25, job)] and t.usage() == 51
}

test "an exempt process doesn't make its job newer" {
  var t = Tenant.new()
  job = t.add_job()
  (_, b, _) = (t.start(job, 50), t.start(t.top, 50), t.start(job, is_exempt: true))
  expect deaths(t.ask()) == [(b, 50, none)]
}

test "the candidate is the highest job that's within the full group" {
  var t = Tenant.new()
  job = t.add_job()
  k = t.memory.add_group(job, limit: 30, is_job: true)
  l = t.memory.add_group(job, limit: 30)
  a = t.start(job, 40)
  (b, c, d, e) = (t.start(k, 20), t.start(l, 20), t.start(k, 10), t.start(l, 10))
  expect t.memory.job_score(k, k) == 30 and t.memory.job_score(k, t.top) is none
  expect t.score(job) == 100 and t.memory.job_score(job, k) is none
  asker = each(b, e, t.monitor)
  if asker == b {
    expect deaths(t.ask_and_die(b)) == [(d, 10, k), (b, 20, k)] and t.usage() == 70
  } else if asker == e {
    expect deaths(press(edit t.memory, e)) == [(c, 20, none)] and t.usage() == 81
  } else {
    expect deaths(t.ask()) == [(e, 10, job), (d, 10, job), (c, 20, job), (b, 20, job), (a, 40, job)]
    expect t.usage() == 1
  }
}

test "among sharers, a job counts as one holder" {
  var t = Tenant.new()
  job = t.add_job()
  (a, b, c, d) = (t.start(job), t.start(job), t.start(job), t.start(t.top))
  trio = [t.start(t.top), t.start(t.top), t.start(t.top)]
  _ = t.share([a, b, c, d], 60)
  _ = t.share(trio, 40)
  expect t.score(job) == 0
  expect deaths(t.ask()) == [(d, 0, none), (c, 0, job), (b, 0, job), (a, 60, job)]
  expect t.usage() == 41 and not trio.any(process => t.memory.is_dying(process))
}

test "a job's stake counts each page once, however many members hold it" {
  var t = Tenant.new()
  job = t.add_job()
  (a, b, c, d) = (t.start(job), t.start(job), t.start(t.top), t.start(t.top))
  _ = t.share([a, b, c], 40)
  _ = t.share([c, d], 60)
  expect deaths(t.ask()) == [(c, 0, none), (d, 60, none)]
  expect t.score(job) == 40
}

test "a job that's the last sharer is judged by what it would free, as a lone process is" {
  var t = Tenant.new()
  job = t.add_job()
  (a, b, c, d) = (t.start(job), t.start(job), t.start(t.top), t.start(t.top))
  _ = t.share([a, b, c], 60)
  _ = t.share([c, d], 40)
  expect deaths(t.ask()) == [(c, 0, none), (b, 0, job), (a, 60, job)]
}

test "a job that died as a sharer starts afresh, though its victims still hold pages" {
  var t = Tenant.new()
  job = t.add_job()
  (a, b, c) = (t.start(t.top), t.start(t.top), t.start(job))
  _ = t.share([a, c], 60)
  kept = t.share([b, c], 40)
  expect deaths(t.ask()) == [(c, 0, job), (a, 60, none)]

  (d, e, f) = (t.start(t.top), t.start(job), t.start(t.top))
  for page in kept { t.memory.share_page(d, page) }
  _ = t.share([e, f], 30)
  _ = t.share([f, t.monitor], 29)
  expect deaths(t.ask()) == [(d, 0, none), (b, 40, none)]
}

test "reclaim comes first, and a job that was killed can have new members" {
  var t = Tenant.new()
  job = t.add_job()
  (a, b) = (t.start(job, 49), t.start(job, 50))
  cached = fill(edit t.memory, a, :disposable, 1)[0]
  expect t.ask() == [:reclaimed(a, cached)] and t.usage() == 100
  expect deaths(t.ask()) == [(b, 50, job), (a, 49, job)] and t.usage() == 2
  expect t.score(job) is none

  c = t.start(job, 98)
  expect deaths(t.ask()) == [(c, 98, job)] and t.usage() == 3
}

test "a job only dies for pages in the full group, and each kill is told before what it strips" {
  var t = Tenant.new()
  job = t.add_job()
  root = t.memory.root()
  (a, b, c) = (t.start(job), t.start(job), t.start(root))
  shared = t.share([a, b, c], 100)
  away = t.share([c, a], 50)
  for page in away { t.memory.release_page(c, page) }
  expect t.score(job) == 0 and t.memory.job_score(job, root) == 50
  expect t.memory.take_page(t.monitor, :essential, no_events) fails :out_of_memory(_)
  expect not t.memory.is_dying(a) and not t.memory.is_dying(b)

  t.memory.release_page(c, shared[0])
  first: List<Event> = [
    :killed(Kill { victim: b, group: t.top, pages: 0, job }),
    :killed(Kill { victim: a, group: t.top, pages: 1, job }),
    :stripped(a, shared[0]),
    :stripped(b, shared[0]),
  ]

  expect t.ask() == first + away.map(page => Event.stripped(a, page))
  expect shared[1..].all(page => t.memory.holds(c, page))
  expect t.usage() == 100 and t.memory.usage(root) == 100
}

test "a build that leaks in step dies, and its neighbors live" {
  var memory = Arbiter.new(Options { pages: 1000, groups: 2, processes: 46, shares: 0 })
  build = memory.add_group(memory.root(), is_job: true)
  var workers = List<Process>(), events = List<Event>()
  for _ in 0..40 { workers.push(memory.add_process(build)) }
  for pages in [100, 30, 30, 30, 30, 30] {
    _ = fill(edit memory, memory.add_process(memory.root()), :essential, pages)
  }

  for turn in 0..750 { _ = fill(edit memory, workers[turn % 40], :essential, 1) }
  expect memory.take_page(workers[30], :essential, event => events.push(event)) fails :killed
  expect deaths(events).map(death => death.0) == workers.reversed()
  expect memory.usage(memory.root()) == 250
}
