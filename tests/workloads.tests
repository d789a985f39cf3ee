// Runs random calls on both an Arbiter and the model, and compares them after each one.
import arbiter { Arbiter, Event, Kind, Options, Page, Process, Refusal }
import random { Rng }
import ./model { Model, ModelGroup, ModelPage, ModelProcess, Outcome }

type Run {
  options: Options,
  memory: Arbiter,
  model: Model,
  rng: Rng,
  job_chance: F64,
  outcomes: List<Outcome> = [],
  events: List<Event> = [],
  // How each change of a limit ended.
  limit_refusals: List<Refusal?> = [],
}

fn run(
  seed: Int,
  charge_batch: Int,
  steps: Size,
  job_chance: F64 = 0.0,
  resizes: Bool = false,
) -> Run {
  var rng = random.new(seed)
  options = Options {
    pages: 4 + rng.below(20),
    groups: 6,
    processes: 7,
    shares: rng.below(30),
    depth: 3,
    charge_batch,
    reclaim_divisor: 1 + rng.below(12),
  }

  var state = Run.new(options, rng, job_chance)
  for _ in 0..steps {
    if resizes and state.rng.chance(0.2) { state.resize() } else { state.step() }
    state.compare()
  }

  state
}

// Each new page is shared at once, so that single deaths seldom free anything. Most victims are
// stuck, and there are enough processes for a page's holders to outgrow its chain.
fn run_with_forks(seed: Int, steps: Size, job_chance: F64 = 0.0) -> Run {
  var rng = random.new(seed)
  options = Options {
    pages: 2 + rng.below(12),
    groups: if job_chance > 0.0 { 3 + rng.below(6) } else { 1 + rng.below(4) },
    processes: 14,
    shares: 200,
  }

  share_chance = 0.2 + 0.8 * rng.float()
  exempt_chance = 0.1 * rng.float()
  var state = Run.new(options, rng, job_chance)
  while state.model.groups.size < options.groups { state.add_group() }
  for _ in 0..steps {
    while state.model.processes.size < options.processes { state.add_process(exempt_chance) }
    state.fork(share_chance)
    for process in copy state.model.processes {
      if state.rng.chance(if process.is_killed { 0.3 } else { 0.01 }) { state.exit(process) }
    }

    if state.rng.choice(state.model.processes) is some(process) and state.rng.chance(0.3) {
      state.release_page(process.handle)
    }
  }

  state.compare()
  state
}

fn Run.new(options: Options, rng: Rng, job_chance: F64) -> Run {
  memory = Arbiter.new(options)
  root = ModelGroup { handle: memory.root(), parent: none, limit: options.pages, minimum: 0 }
  model = Model { groups: [root], reclaim_divisor: options.reclaim_divisor }
  var state = Run { options, memory, model, rng, job_chance }
  for _ in 0..3 { state.add_group() }
  state
}

fn Run.fork(edit self, share_chance: F64) {
  parent = @rng.choice(@model.processes.filter(process => not process.is_killed)) else return
  @take_page(parent, if @rng.chance(0.05) { :disposable } else { :essential })
  for child in copy @model.processes {
    page = @model.pages.last() else return
    if @rng.chance(share_chance) { @share(child, page) }
  }
}

fn Run.exit(edit self, process: ModelProcess) {
  @memory.exit(process.handle)
  @model.release(process.handle, _ => true)
  @model.processes.retain(other => other != process)
}

fn Run.step(edit self) {
  process = @rng.choice(@model.processes) else return @add_process()
  match @rng.below(100) {
    0..=2 => @add_group()
    3..=5 => @remove_group()
    6..=15 => @add_process()
    16..=20 => @exit(process)
    21..=45 => @share(process, @rng.choice(@model.pages) else return)
    46..=60 => @release_page(process.handle)
    61..=70 => @take_page(process, :disposable)
    else => @take_page(process, :essential)
  }
}

fn Run.any_group(edit self) -> ModelGroup { @model.groups[@rng.below(@model.groups.size)] }

fn Run.add_group(edit self) {
  parent = @any_group().handle
  limit: Size? = if @rng.chance(0.5) { @rng.below(14) } else { none }
  minimum = if @rng.chance(0.5) { @rng.below(8) } else { 0 }
  if @model.path(parent).size > @options.depth {
    expect @memory.add_group(parent) fails :too_deep
  } else if @model.groups.size == @options.groups {
    expect @memory.add_group(parent) fails :too_many_groups
  } else {
    is_job = @job_chance > 0.0 and @rng.chance(@job_chance)
    handle = @memory.add_group(parent, limit, minimum, is_job)
    @model.groups.push(ModelGroup { handle, parent, limit, minimum, is_job })
  }
}

fn Run.remove_group(edit self) {
  group = @any_group()
  is_in_use = group.parent is none
    or @model.groups.any(other => other.parent == group.handle)
    or @model.processes.any(process => process.group == group.handle)
    or @model.usage(group.handle) > 0

  if is_in_use {
    expect @memory.remove_group(group.handle) fails :group_in_use
  } else {
    @memory.remove_group(group.handle)
    @model.groups.retain(other => other != group)
  }
}

// Most new values are close to the group's usage, where they matter soonest.
fn Run.resize(edit self) {
  group = @any_group().handle
  pages = if @rng.chance(0.7) {
    max(@model.usage(group) - 2 + @rng.below(6), 0)
  } else {
    @rng.below(30)
  }

  var refusal: Refusal? = none
  if @rng.chance(0.5) {
    limit: Size? = if @rng.chance(0.8) { pages } else { none }
    @memory.set_limit(group, limit) catch e { refusal = e }
    expect refusal == @model.set_limit(group, limit)
    @limit_refusals.push(refusal)
  } else {
    @memory.set_minimum(group, pages) catch e { refusal = e }
    expect refusal == @model.set_minimum(group, pages)
  }
}

fn Run.add_process(edit self, exempt_chance: F64 = 0.2) {
  group = @any_group().handle
  is_exempt = @rng.chance(exempt_chance)
  if @model.processes.size == @options.processes {
    expect @memory.add_process(group) fails :too_many_processes
  } else {
    handle = @memory.add_process(group, is_exempt)
    @model.processes.push(ModelProcess { handle, group, is_exempt })
  }
}

fn Run.share(edit self, process: ModelProcess, page: ModelPage) {
  if process.is_killed {
    expect @memory.share_page(process.handle, page.handle) fails :killed
  } else if page.holders.has(process.handle) {
    expect @memory.share_page(process.handle, page.handle) fails :already_held
  } else if @model.pages.sum(each_page => each_page.sharers().size) == @options.shares {
    expect @memory.share_page(process.handle, page.handle) fails :too_many_shares
  } else {
    @memory.share_page(process.handle, page.handle)
    @model.share(process.handle, page)
  }
}

fn Run.release_page(edit self, process: Process) {
  page = @rng.choice(@model.pages) else return
  if not page.holders.has(process) {
    expect @memory.release_page(process, page.handle) fails :not_held
  }

  holder = page.holders[@rng.below(page.holders.size)]
  @memory.release_page(holder, page.handle)
  @model.release(holder, released => released == page.handle)
}

fn Run.take_page(edit self, process: ModelProcess, kind: Kind) {
  var events = List<Event>(), refusal: Refusal? = none
  page: Page? = some(@memory.take_page(process.handle, kind, event => events.push(event))) catch e {
    refusal = e
    none
  }

  @events.extend(events)
  if process.is_killed {
    expect refusal == :killed and events.is_empty()
    return
  }

  outcome = @model.make_room(process.group, events)
  @outcomes.push(outcome)
  if outcome is :refused(full) {
    expect refusal == :out_of_memory(full)
  } else if @model.process(process.handle).is_killed {
    expect refusal == :killed
  } else {
    handle = page else panic("a page was refused though there was room")
    expect @model.pages.all(other => other.handle.index != handle.index)
    taker = process.handle
    @model.pages.push(ModelPage { handle, group: process.group, kind, taker, holders: [taker] })
  }
}

fn Run.compare(self) {
  for group in @model.groups {
    usage = @memory.usage(group.handle)
    expect usage == @model.usage(group.handle)
    if group.limit is some(limit) { expect usage <= limit }
    expect @memory.limit(group.handle) == group.limit
    expect @memory.minimum(group.handle) == group.minimum
    for job in @model.groups {
      expected = if job.is_job { @model.job_score(job.handle, group.handle) } else { none }
      expect @memory.job_score(job.handle, group.handle) == expected
    }
  }

  for page in @model.pages { expect @memory.charged_to(page.handle) == page.group }
  for process in @model.processes {
    expect @memory.is_dying(process.handle) == process.is_killed
    for group in @model.groups {
      expect @memory.score(process.handle, group.handle) == @model.score(process, group.handle)
    }

    for page in @model.pages {
      expect @memory.holds(process.handle, page.handle) == page.holders.has(process.handle)
    }
  }
}

type Batch = Int where 1 <= it <= 8

test "the arbiter agrees with the model" (seed: u32, batch: Batch) {
  set_time_limit(120s)
  _ = run(seed, batch, steps: 200)
}

test "the size of a batch changes nothing that happens" (seed: u32) {
  set_time_limit(120s)
  expect run(seed, 64, steps: 100).events == run(seed, 1, steps: 100).events
}

test "long runs agree with the model, and meet every kind of shortage" {
  set_time_limit(120s)
  var outcomes = List<Outcome>()
  for seed in 0..10 { outcomes.extend(run(seed, 4, steps: 1500).outcomes) }
  for outcome in [Outcome.stripped, :reclaimed, :killed] {
    expect outcomes.count(seen => seen == outcome) >= 20
  }

  expect outcomes.count(seen => seen is :refused(_)) >= 20
}

test "the arbiter agrees with the model when nearly every page is shared" (seed: u32) {
  set_time_limit(120s)
  _ = run_with_forks(seed, steps: 40)
}

test "long runs of forks agree with the model, and kill many sharers" {
  set_time_limit(120s)
  var outcomes = List<Outcome>(), idle_deaths = 0
  for seed in 0..30 {
    state = run_with_forks(seed, steps: 300)
    outcomes.extend(state.outcomes)
    idle_deaths += state.events.count(event => event is :killed(kill) and kill.pages == 0)
  }

  expect outcomes.count(seen => seen is :killed_sharers) >= 500 and idle_deaths >= 1000
  expect outcomes.count(seen => seen is :refused(_)) >= 20
}

test "the arbiter agrees with the model when some groups are jobs" (seed: u32, batch: Batch) {
  set_time_limit(120s)
  _ = run(seed, batch, steps: 200, job_chance: 0.5)
}

test "the arbiter agrees with the model when jobs share nearly every page" (seed: u32) {
  set_time_limit(120s)
  _ = run_with_forks(seed, steps: 40, job_chance: 0.6)
}

test "long runs with jobs agree with the model, and kill many, both by score and as sharers" {
  set_time_limit(120s)
  var outcomes = List<Outcome>(), deaths_with_jobs = 0
  for seed in 0..30 {
    state = run_with_forks(seed, steps: 300, job_chance: 0.6)
    outcomes.extend(state.outcomes)
    deaths_with_jobs += state.events.count(event => event is :killed(kill) and kill.job is not none)
  }

  expect outcomes.count(seen => seen is :killed_sharers) >= 300 and deaths_with_jobs >= 1000
  expect outcomes.count(seen => seen is :killed) >= 300
}

test "the arbiter agrees with the model while groups are resized" (seed: u32, batch: Batch) {
  set_time_limit(120s)
  _ = run(seed, batch, steps: 200, job_chance: 0.3, resizes: true)
}

test "the size of a batch changes nothing that happens to resized groups" (seed: u32) {
  set_time_limit(120s)
  batched = run(seed, 64, steps: 100, resizes: true)
  unbatched = run(seed, 1, steps: 100, resizes: true)
  expect batched.events == unbatched.events and batched.limit_refusals == unbatched.limit_refusals
}

test "long runs with resizing agree with the model, and meet every answer" {
  set_time_limit(120s)
  var outcomes = List<Outcome>(), refusals = List<Refusal?>()
  for seed in 0..20 {
    state = run(seed, 4, steps: 1500, job_chance: 0.3, resizes: true)
    outcomes.extend(state.outcomes)
    refusals.extend(state.limit_refusals)
  }

  for outcome in [Outcome.stripped, :reclaimed, :killed] {
    expect outcomes.count(seen => seen == outcome) >= 20
  }

  for refusal in [none, some(Refusal.root_is_fixed), some(Refusal.limit_below_usage)] {
    expect refusals.count(seen => seen == refusal) >= 20
  }
}
