// A busy container host, which calls the arbiter as any other program would.
//
// It has slices of 100 tenants, each with three groups of three processes. Some tenants live at
// their own limits while the machine runs full, some leak, and a few can only be refused.
import arbiter { Arbiter, Event, Group, Kind, Options, Page, Process }
import random { Rng }

const tenants_per_slice = 100
const tasks_per_tenant = 9
const pages_per_slice = 1_600_000
const library_size = 64
const recent_size = 16

// How many calls go by before a stuck victim exits, and between the monitor's readings.
const stuck_calls = 5_000_000
const monitor_calls = 1_000_000

// The last few pages that a process came by. Some of them may have been reclaimed since.
type Recent { pages: [Page; recent_size], end: Size = 0, size: Size = 0 }

fn Recent.push(edit self, page: Page) {
  @pages[@end % recent_size] = page
  @end += 1
  @size = min(@size + 1, recent_size)
}

fn Recent.pop(edit self) -> Page? {
  if @size == 0 { return none }
  @size -= 1
  @end -= 1
  @pages[@end % recent_size]
}

fn Recent.pick(self, edit rng: Rng) -> Page? {
  if @size == 0 { none } else { @pages[(@end - 1 - rng.below(@size)) % recent_size] }
}

type Role = ordinary | leaking | exempt

// A place for one process, which is replaced when it ends.
type Task {
  process: Process,
  group: Group,
  role: Role,
  essential: Recent,
  disposable: Recent,
  borrowed: Recent,
}

pub data Tally {
  calls: Int = 0,
  taken: Int = 0,
  released: Int = 0,
  shared: Int = 0,
  refused: Int = 0,
  reclaimed: Int = 0,
  stripped: Int = 0,
  kills: Int = 0,
  exits: Int = 0,
  // A hash of each page's index, each event and each usage, in order.
  digest: u64 = 0,
}

fn Tally.note(edit self, number: Int) { @digest = @digest *% 0x100_0000_01b3 +% u64(number) }

fn Tally.note_event(edit self, event: Event) {
  match event {
    :reclaimed(process, page) => {
      @reclaimed += 1
      @note(Int(process.index) + page.index)
    }
    :stripped(process, page) => {
      @stripped += 1
      @note(Int(process.index) + page.index)
    }
    :killed(kill) => {
      @kills += 1
      @note(kill.victim.index + kill.pages)
    }
  }
}

type Stuck { process: Process, exits_at: Int }

pub type Host {
  memory: Arbiter,
  rng: Rng,
  groups: List<Group>,
  loader: Process,
  library: List<Page>,
  // Each process's task, by the process's index.
  task_numbers: List<Int>,
  tasks: List<Task> = [],
  limits: List<Int> = [],
  stuck: Deque<Stuck> = Deque(),
  pub readonly tally: Tally = Tally {},
}

pub fn Host.new(slices: Size) -> Host {
  tenants = slices * tenants_per_slice
  options = Options {
    pages: slices * pages_per_slice,
    groups: 1 + slices + 4 * tenants,
    processes: tenants * tasks_per_tenant + 1000,
    shares: slices * pages_per_slice / 2,
  }

  var memory = Arbiter.new(options), library = List<Page>()
  root = memory.root()
  loader = memory.add_process(root, is_exempt: true)
  for _ in 0..library_size {
    library.push(memory.take_page(loader, :essential, _ => {}))
  }

  task_numbers = List.filled(options.processes, 0)
  var host = Host { memory, rng: random.new(1), groups: [root], loader, library, task_numbers }
  for _ in 0..slices {
    slice = host.memory.add_group(root)
    host.groups.push(slice)
    for _ in 0..tenants_per_slice { host.add_tenant(slice) }
  }

  host
}

fn Host.add_tenant(edit self, slice: Group) {
  is_exempt = @limits.size % 200 == 1
  is_leaky = @limits.size % 10 == 0
  limit = if is_exempt or is_leaky { 8000 } else { 8000 + @rng.below(24_001) }
  tenant = @memory.add_group(slice, limit, minimum: 2000)
  @limits.push(limit)
  @groups.push(tenant)
  for _ in 0..3 {
    group = @memory.add_group(tenant)
    @groups.push(group)
    for _ in 0..3 {
      leaks = is_leaky and @tasks.size % 2 == 0
      role: Role = if is_exempt { :exempt } else if leaks { :leaking } else { :ordinary }
      task = @start(@tasks.size, group, role)
      @tasks.push(task)
    }
  }
}

fn Host.start(edit self, number: Int, group: Group, role: Role) -> Task {
  process = @memory.add_process(group, is_exempt: role is :exempt)
  @task_numbers[process.index] = number
  empty = Recent { pages: [@library[0]; recent_size] }
  Task { process, group, role, essential: empty, disposable: empty, borrowed: empty }
}

// Processes take turns, 32 pages at a time, until each has asked for its part of its tenant's
// limit.
pub fn Host.fill(edit self) {
  for asked in 0..32_000 by 32 * tasks_per_tenant {
    for number in 0..@tasks.size {
      if asked >= @limits[number / tasks_per_tenant] * 9 / 10 { continue }
      for _ in 0..32 { @take_page(number, wants_disposable: @rng.below(3) > 0) }
    }
  }
}

pub fn Host.run(edit self, calls: Int) {
  var next_reading = 0
  while @tally.calls < calls {
    number = @rng.below(@tasks.size)
    burst = 1 + @rng.below(64)
    for _ in 0..burst {
      roll = @rng.below(100)
      if roll >= 90 {
        @share_page(number)
      } else if roll < 60 or @tasks[number].role is :leaking {
        @take_page(number, wants_disposable: roll < 40)
      } else {
        @release_page(number, roll - 60)
      }
    }

    @tally.calls += burst
    if @rng.below(800) == 0 and @tasks[number].role is :ordinary { @replace(number, false) }
    while @stuck.first() is some(victim) and victim.exits_at <= @tally.calls {
      @exit(victim.process)
      _ = @stuck.pop_front()
    }

    if @tally.calls >= next_reading {
      @read_usage()
      next_reading += monitor_calls
    }
  }
}

pub fn Host.empty(edit self) {
  while @stuck.pop_front() is some(victim) { @exit(victim.process) }
  for number in 0..@tasks.size { @exit(@tasks[number].process) }
  @exit(@loader)
  @read_usage()
}

pub fn Host.usage(self) -> Int { @memory.usage(@memory.root()) }

fn Host.take_page(edit self, number: Int, wants_disposable: Bool) {
  edit task = @tasks[number]
  kind: Kind = if wants_disposable and task.role is :ordinary { :disposable } else { :essential }
  var victim: Process? = none
  {
    page = @memory.take_page(task.process, kind, event => {
      @tally.note_event(event)
      if event is :killed(kill) { victim = kill.victim }
    })

    edit recent = if kind is :disposable { task.disposable } else { task.essential }
    recent.push(page)
    @tally.taken += 1
    @tally.note(page.index)
  } catch _ {
    @tally.refused += 1
  }

  if victim is some(process) {
    @replace(@task_numbers[process.index], @tally.kills % 2 == 0)
  }
}

// The roll is below 30.
fn Host.release_page(edit self, number: Int, roll: Int) {
  edit task = @tasks[number]
  preferred = if roll < 27 { task.essential.pop() } else { task.borrowed.pop() }
  page = preferred else task.disposable.pop() else return
  @memory.release_page(task.process, page) catch :unknown_page { return }
  @tally.released += 1
}

fn Host.share_page(edit self, number: Int) {
  page = @page_to_share(number) else return
  @memory.share_page(@tasks[number].process, page) catch :unknown_page | :already_held { return }
  @tasks[number].borrowed.push(page)
  @tally.shared += 1
}

// Picks one of the tenant's four library pages, or more often a neighbor's page.
fn Host.page_to_share(edit self, number: Int) -> Page? {
  tenant = number / tasks_per_tenant
  if @rng.below(32) == 0 { return @library[(4 * tenant + @rng.below(4)) % library_size] }

  seat = (number + 1 + @rng.below(tasks_per_tenant - 1)) % tasks_per_tenant
  neighbor = @tasks[tenant * tasks_per_tenant + seat]
  if neighbor.disposable.size == 0 or @rng.below(3) == 0 {
    if neighbor.essential.pick(edit @rng) is some(page) { return page }
  }

  neighbor.disposable.pick(edit @rng)
}

fn Host.replace(edit self, number: Int, is_stuck: Bool) {
  process = @tasks[number].process
  if is_stuck {
    @stuck.push_back(Stuck { process, exits_at: @tally.calls + stuck_calls })
  } else {
    @exit(process)
  }

  @tasks[number] = @start(number, @tasks[number].group, @tasks[number].role)
}

fn Host.exit(edit self, process: Process) {
  @memory.exit(process)
  @tally.exits += 1
}

fn Host.read_usage(edit self) {
  for group in @groups { @tally.note(@memory.usage(group)) }
}
