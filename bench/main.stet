// Times each kind of call on a simulated machine with 64 GiB of 4 KiB pages.
import arbiter { Arbiter, Kind, Options, Page, Process }
import random

const machine_pages = 1 << 24
const tenant_count = 1000
const process_count = 10_000

// Each tenant's processes are this many groups below the root.
const tenant_depth = 4

type Machine { memory: Arbiter, processes: List<Process> = [] }

fn Machine.new(charge_batch: Int = 64, reclaim_divisor: Int = 128) -> Machine {
  var machine = Machine {
    memory: Arbiter.new(Options {
      pages: machine_pages,
      groups: 1 + tenant_count * tenant_depth,
      processes: process_count + 1,
      shares: machine_pages / 4,
      charge_batch,
      reclaim_divisor,
    }),
  }

  for _ in 0..tenant_count {
    var group = machine.memory.root()
    for _ in 0..tenant_depth { group = machine.memory.add_group(group, minimum: 1000) }
    for _ in 0..process_count / tenant_count {
      machine.processes.push(machine.memory.add_process(group))
    }
  }

  machine
}

// Processes take turns, 16 pages at a time.
fn Machine.taker(self, turn: Int) -> Process { @processes[turn / 16 % process_count] }

fn Machine.fill(edit self, kind: Kind) -> List<Page> {
  var pages = List<Page>()
  pages.reserve(machine_pages)
  for turn in 0..machine_pages {
    pages.push(@memory.take_page(@taker(turn), kind, _ => {}))
  }

  pages
}

fn report(what: Str, start: MonotonicTime, count: Int) {
  nanoseconds = (Clock.monotonic() - start).float_seconds() * 1e9 / F64(count)
  Console.print("{what.pad_end(44)}{nanoseconds.to_fixed(1).pad_start(12)} ns")
}

fn time_filling(charge_batch: Int) {
  var machine = Machine.new(charge_batch)
  start = Clock.monotonic()
  for turn in 0..machine_pages {
    _ = machine.memory.take_page(machine.taker(turn), :essential, _ => {})
  }

  report("take a page, with a batch of {charge_batch}", start, machine_pages)
}

fn time_churn() {
  var machine = Machine.new()
  start = Clock.monotonic()
  for turn in 0..machine_pages {
    process = machine.taker(turn)
    machine.memory.release_page(process, machine.memory.take_page(process, :essential, _ => {}))
  }

  report("take and release a page", start, machine_pages)
}

fn time_sharing() {
  var machine = Machine.new(), rng = random.new(1)
  pages = machine.fill(:essential)
  var turns = List.filled_by(machine_pages, turn => turn)
  rng.shuffle(edit turns)
  picks = turns[..machine_pages / 4].map(turn => (turn, pages[turn]))
  var start = Clock.monotonic()
  for (turn, page) in picks { machine.memory.share_page(machine.taker(turn + 1600), page) }
  report("share a random page", start, picks.size)

  start = Clock.monotonic()
  for (turn, page) in picks { machine.memory.release_page(machine.taker(turn), page) }
  report("release a random shared page", start, picks.size)

  start = Clock.monotonic()
  for process in machine.processes { machine.memory.exit(process) }
  report("exit, for each page held", start, machine_pages)
}

fn time_reclaim() {
  var machine = Machine.new()
  _ = machine.fill(:disposable)
  start = Clock.monotonic()
  _ = machine.fill(:disposable)
  report("take a page, reclaiming to make room", start, machine_pages)
}

fn time_small_reclaims() {
  var machine = Machine.new(reclaim_divisor: machine_pages)
  _ = machine.fill(:disposable)
  start = Clock.monotonic()
  for turn in 0..10_000 {
    _ = machine.memory.take_page(machine.taker(turn), :disposable, _ => {})
  }

  report("take a page, reclaiming one at a time", start, 10_000)
}

fn time_without_bursts() {
  var machine = Machine.new()
  start = Clock.monotonic()
  for turn in 0..2 * machine_pages {
    _ = machine.memory.take_page(machine.processes[turn % process_count], :disposable, _ => {})
  }

  report("fill and reclaim, with no bursts", start, 2 * machine_pages)
}

fn time_tiny_machines() {
  start = Clock.monotonic()
  for _ in 0..10_000 {
    var memory = Arbiter.new(Options { pages: 8, groups: 2, processes: 2, shares: 2 })
    process = memory.add_process(memory.root())
    for _ in 0..10 {
      _ = memory.take_page(process, :disposable, _ => {})
    }

    memory.exit(process)
  }

  report("make, fill and empty a machine of 8 pages", start, 10_000)
}

fn time_kills() {
  var machine = Machine.new(), kills = 0
  _ = machine.fill(:essential)
  hog = machine.memory.add_process(machine.memory.root(), is_exempt: true)
  var start = Clock.monotonic()
  for _ in 0..machine_pages {
    _ = machine.memory.take_page(hog, :essential, event => if event is :killed(_) { kills += 1 })
  }

  report("kill a process, and take over its pages", start, kills)

  start = Clock.monotonic()
  for _ in 0..1000 {
    _ = machine.memory.take_page(hog, :essential, _ => {}) catch :out_of_memory(_) { continue }
  }

  report("refuse a page", start, 1000)
}

fn main() {
  time_filling(charge_batch: 64)
  time_filling(charge_batch: 1)
  time_churn()
  time_sharing()
  time_reclaim()
  time_small_reclaims()
  time_without_bursts()
  time_kills()
  time_tiny_machines()
}
