// Runs bursts of random calls on both an Arbiter and the plain one, which have to agree exactly.
import arbiter { Arbiter, Event, Group, Kind, Options, Page, Process }
import random { Rng }
import ./plain { Answer, Note, PlainArbiter }

type Call = take_essential | take_disposable | release_recent | release_any | share | crowd

type Twins {
  memory: Arbiter,
  plain: PlainArbiter,
  rng: Rng,
  groups: List<Group>,
  processes: List<Process> = [],
  // The latest page to have each index.
  pages: Map<Int, Page> = Map(),
}

fn run(seed: Int, pages: Size, bursts: Size, job_chance: F64 = 0.0, resizes: Bool = false) {
  var rng = random.new(seed)
  processes = 2 + rng.below(30)
  options = Options {
    pages,
    groups: 1 + rng.below(8),
    processes,
    shares: pages * processes,
    charge_batch: 1 + rng.below(70),
    reclaim_divisor: 1 + rng.below(40),
  }

  weights = Call.all.map(_ => 0.01 + rng.float().powi(2))
  longest_burst = 1 << rng.below(8)
  exit_chance = 0.2 * rng.float().powi(2)
  memory = Arbiter.new(options)
  root = memory.root()
  var twins = Twins {
    memory,
    plain: PlainArbiter.new(pages, options.reclaim_divisor),
    rng,
    groups: [root],
  }

  for _ in 1..options.groups { twins.add_group(pages, job_chance) }
  for _ in 0..processes { twins.add_process() }
  for _ in 0..bursts {
    at = twins.rng.below(processes)
    process = twins.processes[at]
    for _ in 0..=twins.rng.below(longest_burst) {
      twins.call(process, Call.all[twins.rng.weighted(weights) else panic("no weight is 0")])
    }

    if resizes and twins.rng.chance(0.5) { twins.resize(pages) }
    twins.compare(process)
    if twins.rng.chance(exit_chance) {
      twins.exit(at)
      twins.add_process()
    }
  }

  for job in twins.groups {
    for group in twins.groups {
      expect twins.memory.job_score(job, group) == twins.plain.job_score(job.index, group.index)
    }
  }

  for _ in 0..processes { twins.exit(0) }
  expect twins.memory.usage(root) == 0
}

fn Twins.any_group(edit self) -> Group { @groups[@rng.below(@groups.size)] }

fn Twins.add_group(edit self, pages: Size, job_chance: F64) {
  parent = @any_group()
  limit: Size? = if @rng.chance(0.5) { @rng.below(pages) } else { none }
  minimum = if @rng.chance(0.5) { @rng.below(pages) / 3 } else { 0 }
  is_job = job_chance > 0.0 and @rng.chance(job_chance)
  group = @memory.add_group(parent, limit, minimum, is_job)
  @plain.add_group(group.index, parent.index, limit, minimum, is_job)
  @groups.push(group)
}

// Half of the new values are close to the group's usage, among its batched charges.
fn Twins.resize(edit self, machine: Size) {
  group = @rng.choice(@groups[1..]) else return
  near = max(@plain.usage(group.index) - 4 + @rng.below(16), 0)
  pages = if @rng.chance(0.5) { near } else { @rng.below(machine) }
  if @rng.chance(0.5) {
    @memory.set_minimum(group, pages)
    @plain.set_minimum(group.index, pages)
    return
  }

  limit: Size? = if @rng.chance(0.8) { pages } else { none }
  if @plain.set_limit(group.index, limit) {
    @memory.set_limit(group, limit)
  } else {
    expect @memory.set_limit(group, limit) fails :limit_below_usage
  }
}

fn Twins.add_process(edit self) {
  group = @any_group()
  is_exempt = @rng.chance(0.2)
  process = @memory.add_process(group, is_exempt)
  @plain.add_process(process.index, group.index, is_exempt)
  @processes.push(process)
}

fn Twins.exit(edit self, at: Size) {
  process = @processes.remove(at)
  @compare(process)
  @memory.exit(process)
  @plain.exit(process.index)
}

fn Twins.call(edit self, process: Process, call: Call) {
  match call {
    :take_essential => @take_page(process, :essential)
    :take_disposable => @take_page(process, :disposable)
    :release_recent => @release_page(process, among: 3)
    :release_any => @release_page(process, among: @pages.size)
    :share | :crowd => {
      lender = @processes[@rng.below(@processes.size)]
      page = @pick(lender, among: @pages.size) else return
      @share_page(process, page)
      if call is :crowd and @rng.chance(0.1) {
        for other in copy @processes { @share_page(other, page) }
      }
    }
  }
}

fn Twins.handle(self, index: Int) -> Page { @pages.get(index) else panic("no such page") }

// Picks one of the last pages that a process came by.
fn Twins.pick(edit self, process: Process, among: Size) -> Page? {
  @handle(try @rng.choice(@plain.held(process.index).last_items(among)))
}

fn Twins.take_page(edit self, process: Process, kind: Kind) {
  var events = List<Event>(), notes = List<Note>(), taken: Page? = none
  answer: Answer = {
    page = @memory.take_page(process, kind, event => events.push(event))
    taken = page
    Answer.page(page.index)
  } catch refusal {
    match refusal {
      :out_of_memory(group) => :out_of_memory(group.index)
      :killed => :killed
      else => fail refusal
    }
  }

  expect answer == @plain.take_page(process.index, kind, edit notes)
  expect events.map(event => @note(event)) == notes
  if taken is some(page) {
    if @pages.get(page.index) is some(earlier) { expect @memory.charged_to(earlier) is none }
    @pages[page.index] = page
  }
}

fn Twins.note(self, event: Event) -> Note {
  if event is :reclaimed(_, page) | :stripped(_, page) { expect page == @handle(page.index) }
  match event {
    :reclaimed(process, page) => :reclaimed(process.index, page.index)
    :stripped(process, page) => :stripped(process.index, page.index)
    :killed(kill) => :killed(kill.victim.index, kill.group.index, kill.pages, kill.job?.index)
  }
}

fn Twins.release_page(edit self, process: Process, among: Size) {
  page = @pick(process, among) else return
  @memory.release_page(process, page)
  @plain.release(process.index, page.index)
  expect not @memory.holds(process, page)
}

fn Twins.share_page(edit self, process: Process, page: Page) {
  if @plain.is_killed(process.index) {
    expect @memory.share_page(process, page) fails :killed
  } else if @plain.held(process.index).has(page.index) {
    expect @memory.share_page(process, page) fails :already_held
  } else {
    @memory.share_page(process, page)
    @plain.share(process.index, page.index)
  }
}

fn Twins.compare(self, process: Process) {
  for page in @plain.held(process.index) { expect @memory.holds(process, @handle(page)) }
  for group in @groups {
    expect @memory.usage(group) == @plain.usage(group.index)
    expect @memory.score(process, group) == @plain.score(process.index, group.index)
  }
}

test "a small machine gives the plain arbiter's answers" (seed: u32, pages: u8) {
  set_time_limit(120s)
  run(seed, Int(pages) + 1, bursts: 100)
}

test "long runs on machines of several sizes give the plain arbiter's answers" {
  set_time_limit(120s)
  for seed in 0..12 { run(seed, pages: 8 << (seed % 4 * 2), bursts: 1500) }
}

test "a small machine with jobs gives the plain arbiter's answers" (seed: u32, pages: u8) {
  set_time_limit(120s)
  run(seed, Int(pages) + 1, bursts: 100, job_chance: 0.5)
}

test "long runs with jobs give the plain arbiter's answers" {
  set_time_limit(120s)
  for seed in 0..12 {
    run(seed, pages: 8 << (seed % 4 * 2), bursts: 1500, job_chance: 0.5)
  }
}

test "a small machine with resizing gives the plain arbiter's answers" (seed: u32, pages: u8) {
  set_time_limit(120s)
  run(seed, Int(pages) + 1, bursts: 100, job_chance: 0.3, resizes: true)
}

test "long runs with resizing give the plain arbiter's answers" {
  set_time_limit(120s)
  for seed in 0..12 {
    run(seed, pages: 8 << (seed % 4 * 2), bursts: 1500, job_chance: 0.3, resizes: true)
  }
}
