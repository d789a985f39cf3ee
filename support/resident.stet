// Measures how much memory the system has to find during one emergency. `never allocates` only
// covers the heap, and a table that's written for the first time takes memory too.
// test/resident.py runs each case.
import arbiter { Arbiter, Group, Kind, Options, Page, Process }
import io
import random { Rng }
import /support/sharing { add_processes, share_a_page }

// The page that was asked for needs records, which may start a new system page in a few tables.
const allowed_kilobytes = 64

// The prefetching's scratch space may lie across two system pages.
const scratch_kilobytes = 8

// With this many slots between them, no two groups or processes share a system page in any table.
const gap = 4096

fn resident_kilobytes() -> Int {
  report = io.read_text("/proc/self/smaps_rollup") catch e { panic("it can't be read: {e}") }
  lines = report.lines()
  line = lines.first_where(line => line.starts_with("Anonymous:")) else panic("it has no such line")
  line.words().get(1)?.to_int() else panic("the line has no number")
}

// Asks a full machine for a page, which has to cause that many events.
fn measure(what: Str, edit memory: Arbiter, asker: Process, events: Int) {
  var seen = 0
  before = resident_kilobytes()
  _ = memory.take_page(asker, :essential, _ => { seen += 1 })
  judge(what, resident_kilobytes() - before)
  if seen != events { panic("there were {seen} events, and not {events}") }
}

fn judge(what: Str, growth: Int, allowed: Int = allowed_kilobytes) {
  Console.print("{what}: {growth} KB")
  if growth > allowed { panic("the emergency took memory") }
}

fn take_one(edit memory: Arbiter, process: Process, kind: Kind) -> ignorable Page {
  memory.take_page(process, kind, _ => {})
}

fn kill_a_hog() -> Arbiter {
  pages = 1 << 24
  var memory = Arbiter.new(Options { pages, groups: 1, processes: 2, shares: 0 })
  hog = memory.add_process(memory.root())
  asker = memory.add_process(memory.root())
  for _ in 0..pages { take_one(edit memory, hog, :essential) }
  measure("kill a process that has every page", edit memory, asker, events: pages + 1)
  memory
}

fn reclaim_from_many_groups() -> Arbiter {
  groups = 1 << 16
  pages = 32 * groups
  var memory = Arbiter.new(Options {
    pages,
    groups: groups + 1,
    processes: 2 * groups + 1,
    shares: 0,
    reclaim_divisor: 1,
  })

  for _ in 0..groups {
    group = memory.add_group(memory.root())
    pair = [memory.add_process(group), memory.add_process(group)]
    for turn in 0..pages / groups { take_one(edit memory, pair[turn % 2], :disposable) }
  }

  asker = memory.add_process(memory.root())
  measure("reclaim from many groups", edit memory, asker, events: pages)
  memory
}

fn reclaim_crowded_pages() -> Arbiter {
  pages = 1 << 17
  crowd = 10
  var memory = Arbiter.new(Options {
    pages,
    groups: 1,
    processes: crowd,
    shares: pages * crowd,
    reclaim_divisor: 1,
  })

  holders = add_processes(edit memory, memory.root(), crowd)
  for _ in 0..pages { share_a_page(edit memory, holders, :disposable) }
  measure("reclaim pages that many share", edit memory, holders[0], events: pages * crowd)
  memory
}

// A victim's death makes a page private to each of many outsiders, who then let go of them.
fn leave_pages_to_heirs() -> Arbiter {
  count = 1 << 18
  var memory =
    Arbiter.new(Options { pages: count + 1, groups: 2, processes: count + 2, shares: count })
  victim = memory.add_process(memory.root())
  asker = memory.add_process(memory.root())
  heirs = add_processes(edit memory, memory.add_group(memory.root()), count)
  for heir in heirs { share_a_page(edit memory, [victim, heir]) }
  take_one(edit memory, victim, :essential)
  measure("kill a process that has many heirs", edit memory, asker, events: 2)

  for heir in heirs { memory.exit(heir) }
  measure("strip what a victim was left with", edit memory, asker, events: count)
  memory
}

// The full group's children have never had a page, and even more groups outside it have.
fn kill_among_idle_groups() -> Arbiter {
  count = 1 << 18
  var memory =
    Arbiter.new(Options { pages: 100 * count, groups: 2 * count + 3, processes: 2, shares: 0 })
  full = memory.add_group(memory.root(), limit: 1)
  for _ in 0..count { _ = memory.add_group(full) }
  for _ in 0..=count {
    visitor = memory.add_process(memory.add_group(memory.root()))
    take_one(edit memory, visitor, :essential)
    memory.exit(visitor)
  }

  take_one(edit memory, memory.add_process(full), :essential)
  measure("kill a process among idle groups", edit memory, memory.add_process(full), events: 2)
  memory
}

// Each victim is far from the last in the tables, and dies of its own request, so it gets no page.
fn kill_scattered_processes() -> Arbiter {
  count = 128
  var memory =
    Arbiter.new(Options { pages: count, groups: count + 1, processes: count * gap, shares: 0 })
  var victims = List<Process>()
  for _ in 0..count {
    victim = memory.add_process(memory.add_group(memory.root(), limit: 1))
    take_one(edit memory, victim, :essential)
    victims.push(victim)
    for _ in 1..gap { _ = memory.add_process(memory.root()) }
  }

  before = resident_kilobytes()
  for victim in victims {
    take_one(edit memory, victim, :essential) catch :killed { continue }
    panic("the process outlived its request")
  }

  judge("kill scattered processes", resident_kilobytes() - before)
  memory
}

// Workers that are far apart in the tables share every page, and all die for one request.
fn kill_many_sharers() -> Arbiter {
  pages = 10_000
  count = 64
  var memory = Arbiter.new(Options {
    pages: 10 * pages,
    groups: 2,
    processes: count * gap + 1,
    shares: count * pages,
  })

  group = memory.add_group(memory.root(), limit: pages)
  monitor = memory.add_process(group, is_exempt: true)
  var workers = List<Process>()
  for _ in 0..count {
    workers.push(memory.add_process(group))
    for _ in 1..gap { _ = memory.add_process(memory.root()) }
  }

  for _ in 0..pages { share_a_page(edit memory, workers) }
  measure("kill many sharers", edit memory, monitor, events: count * (pages + 1))
  memory
}

// A huge job shares one page, among many jobs that are scored and spared.
fn kill_a_huge_job() -> Arbiter {
  count = 1 << 18
  var memory =
    Arbiter.new(Options { pages: 1, groups: count + 2, processes: count + 1, shares: count })
  monitor = memory.add_process(memory.root(), is_exempt: true)
  for _ in 0..count { _ = memory.add_group(memory.root(), is_job: true) }
  job = memory.add_group(memory.root(), is_job: true)
  workers = add_processes(edit memory, job, count)
  share_a_page(edit memory, workers)
  measure("kill a huge job", edit memory, monitor, events: 2 * count)
  memory
}

// A huge crowd that's in no job shares one page, so each of its processes is ranked.
fn kill_a_huge_crowd() -> Arbiter {
  count = 1 << 18
  var memory = Arbiter.new(Options { pages: 1, groups: 1, processes: count + 1, shares: count })
  monitor = memory.add_process(memory.root(), is_exempt: true)
  crowd = add_processes(edit memory, memory.root(), count)
  share_a_page(edit memory, crowd)
  measure("kill a huge crowd", edit memory, monitor, events: 2 * count)
  memory
}

// Many groups that have never had a page are resized, and the emergency has to settle them all.
fn kill_among_resized_groups() -> Arbiter {
  count = 1 << 18
  var memory = Arbiter.new(Options { pages: 100, groups: count + 2, processes: 2, shares: 0 })
  full = memory.add_group(memory.root())
  take_one(edit memory, memory.add_process(full), :essential)
  memory.set_limit(full, 1)
  for _ in 0..count {
    group = memory.add_group(full)
    memory.set_limit(group, 1)
    memory.set_minimum(group, 1)
  }

  measure("kill a process among resized groups", edit memory, memory.add_process(full), events: 2)
  memory
}

type Limit { group: Group, pages: Size }

// A group, with the limits that it's under.
type Tenant { group: Group, limits: List<Limit> }

// A random machine, in which nothing else has backed the slots of a group or a process.
type SparseMachine {
  memory: Arbiter,
  rng: Rng,
  pages: Size,
  tenants: List<Tenant>,
  processes: List<Process> = [],
  taken: List<Page> = [],
  emergencies: Int = 0,
  growth: Int = 0,
}

// Each process that fills its group forks that many children, which share all that it took.
data Shape { seed: Int, forks: Size = 0, has_jobs: Bool = false }

fn run_a_sparse_machine(shape: Shape) -> Arbiter {
  var rng = random.new(shape.seed)
  tenants = shape.seed % 8
  rounds = 60
  pages = 16 << rng.below(12)
  is_root_full = rng.chance(0.5)
  var memory = Arbiter.new(Options {
    pages: if is_root_full { pages } else { 1 << 22 },
    groups: 8 * (gap + 1),
    processes: rounds * (1 + shape.forks) * (gap + 1),
    shares: (8 + shape.forks) * rounds * pages,
    reclaim_divisor: 1 + rng.below(8),
  })

  group = if is_root_full { memory.root() } else { memory.add_group(memory.root(), limit: pages) }
  top = Tenant { group, limits: [Limit { group, pages }] }
  var machine = SparseMachine { memory, rng, pages, tenants: [top] }
  for _ in 0..tenants {
    machine.add_tenant(is_job: shape.has_jobs and machine.rng.chance(0.7))
  }

  for _ in 0..rounds { machine.run_a_round(shape.forks) }

  if machine.emergencies < rounds / 2 { panic("the machine had too few emergencies") }
  judge("{machine.emergencies} random emergencies", machine.growth, allowed: scratch_kilobytes)
  take machine.memory
}

fn SparseMachine.any_tenant(edit self) -> Tenant { @tenants[@rng.below(@tenants.size)] }

fn SparseMachine.add_tenant(edit self, is_job: Bool) {
  // The groups in the gap have either each had a page, or are in some tenant and never had one.
  is_visited = @rng.chance(0.6)
  home = if is_visited { @memory.root() } else { @any_tenant().group }
  for _ in 0..gap {
    idle = @memory.add_group(home)
    if not is_visited { continue }
    visitor = @memory.add_process(idle)
    take_one(edit @memory, visitor, :essential)
    @memory.exit(visitor)
  }

  parent = @any_tenant()
  pages = 1 + @rng.below(@pages)
  group = @memory.add_group(parent.group, limit: pages, minimum: @rng.below(pages), is_job)
  @tenants.push(Tenant { group, limits: parent.limits + [Limit { group, pages }] })
}

fn SparseMachine.start(edit self, tenant: Tenant) -> Process {
  for _ in 0..gap { _ = @memory.add_process(@memory.root(), is_exempt: true) }
  process = @memory.add_process(tenant.group)
  @processes.push(process)
  process
}

// Shares and releases pages, and has a new process fill its group and ask for more.
fn SparseMachine.run_a_round(edit self, forks: Size) {
  tenant = @any_tenant()
  process = @start(tenant)
  for _ in 0..@rng.below(8) {
    other = @processes[@rng.below(@processes.size)]
    is_sharing = @rng.chance(0.5)
    for page in @taken.last_items(@rng.below(@pages)) {
      if is_sharing {
        @memory.share_page(other, page) catch :killed | :unknown_page | :already_held {}
      } else {
        @memory.release_page(other, page) catch :unknown_page | :not_held {}
      }
    }
  }

  room = tenant.limits.map(limit => limit.pages - @memory.usage(limit.group)).min() else 0
  kind: Kind = if @rng.chance(0.3) { :disposable } else { :essential }
  for _ in 0..room { @taken.push(take_one(edit @memory, process, kind)) }
  for _ in 0..forks {
    child = @start(tenant)
    for page in @taken.last_items(room) { @memory.share_page(child, page) }
  }

  @measure(process)
  if @rng.chance(0.2) {
    @memory.exit(@processes.swap_remove(@rng.below(@processes.size)))
  }
}

// Asks for a page where there's no room. If one is granted, its records don't count, so then the
// last reading is from an event in the second half of the emergency.
fn SparseMachine.measure(edit self, asker: Process) {
  before = resident_kilobytes()
  var after = before, seen = 0
  _ = @memory.take_page(asker, :essential, _ => {
    seen += 1
    if seen.is_power_of_two() { after = resident_kilobytes() }
  }) catch :killed | :out_of_memory(_) {
    after = resident_kilobytes()
  }

  @emergencies += Int(seen > 0)
  @growth += after - before
}

// A large machine that's made for one kind of emergency.
type Scene =
  | hog
  | many_groups
  | crowded_pages
  | heirs
  | idle_groups
  | resized_groups
  | scattered_processes
  | many_sharers
  | huge_job
  | huge_crowd

type Case = large(Scene) | sparse(Shape)

fn all_cases() -> List<Case> {
  var cases = Scene.all.map(scene => Case.large(scene))
  for seed in 6..46 { cases.push(:sparse(Shape { seed })) }
  for seed in 47..59 { cases.push(:sparse(Shape { seed, forks: 1 + seed % 12 })) }
  for seed in 60..72 {
    cases.push(:sparse(Shape { seed, forks: seed % 5, has_jobs: true }))
  }

  cases
}

// Each case returns its arbiter, or the tables would be freed before the last reading.
fn Case.run(self) -> Arbiter {
  match self {
    :large(:hog) => kill_a_hog()
    :large(:many_groups) => reclaim_from_many_groups()
    :large(:crowded_pages) => reclaim_crowded_pages()
    :large(:heirs) => leave_pages_to_heirs()
    :large(:idle_groups) => kill_among_idle_groups()
    :large(:resized_groups) => kill_among_resized_groups()
    :large(:scattered_processes) => kill_scattered_processes()
    :large(:many_sharers) => kill_many_sharers()
    :large(:huge_job) => kill_a_huge_job()
    :large(:huge_crowd) => kill_a_huge_crowd()
    :sparse(shape) => run_a_sparse_machine(shape)
  }
}

// Runs the case that the argument names, or else prints each case's name on a line.
fn main() {
  cases = all_cases()
  [name] = Env.args() else {
    for case in cases { Console.print("{case}") }
    return
  }

  chosen = cases.first_where(case => "{case}" == name) else panic("no case has that name")

  // The first reading takes memory of its own.
  _ = resident_kilobytes()
  _kept = chosen.run()
}
