// Times the same calls with and without a great many groups that take no part in them.
import arbiter { Arbiter, Group, Options }
import random { Rng }
import /support/timing { is_quick_in_three_tries }

const idle_count = 20_000

// Visiting the idle groups costs hundreds of times as much, so this leaves room for a noisy
// machine.
const allowed_slowdown = 10

fn new_machine() -> Arbiter {
  room = 5 * idle_count
  Arbiter.new(Options { pages: 1 << 24, groups: room, processes: room, shares: 1 << 20 })
}

// Adds groups that have one process each, which has either had a page or never had one.
fn add_idle_groups(edit memory: Arbiter, parent: Group, count: Size, was_busy: Bool) {
  home = memory.add_group(parent)
  for _ in 0..count {
    process = memory.add_process(memory.add_group(home))
    if was_busy {
      memory.release_page(process, memory.take_page(process, :disposable, _ => {}))
    }
  }
}

// The quickest of a few runs, since another program may interrupt any one.
fn best_time<E>(run: fn() fails E) -> Duration {
  var best = 1h
  for _ in 0..5 {
    start = Clock.monotonic()
    run()
    best = min(best, Clock.monotonic() - start)
  }

  best
}

// A stall can outlast all of one machine's runs, so a slow answer has to repeat on new machines.
fn is_slowed<E>(what: Str, time_with: fn(Size) -> Duration fails E) -> Bool {
  not is_quick_in_three_tries(() => {
    alone = time_with(0)
    crowded = time_with(idle_count)
    Console.print("{what}: {alone} alone, and {crowded} among idle groups")
    crowded <= alone * allowed_slowdown
  })
}

// Two groups take turns with the room under a limit that's less than a batch, and never reach it.
fn take_turns(idle: Size) -> Duration {
  var memory = new_machine()
  top = memory.add_group(memory.root(), limit: 50)
  add_idle_groups(edit memory, top, idle, was_busy: false)
  add_idle_groups(edit memory, memory.root(), idle + 10, was_busy: true)
  pair = [memory.add_process(memory.add_group(top)), memory.add_process(memory.add_group(top))]
  best_time(
    () => for turn in 0..5000 {
      process = pair[turn % 2]
      memory.release_page(process, memory.take_page(process, :essential, _ => {}))
    }
  )
}

// Every call that changes an arbiter, in a random tree with tight limits. Its pages are disposable,
// since it's only a search for a victim or for victims' pages that may visit every group.
fn make_random_calls(seed: Int, idle: Size) -> Duration {
  var memory = new_machine(), rng = random.new(seed)
  var groups: List<Group> = [memory.root()]
  for _ in 0..6 {
    limit: Size? = if rng.chance(0.6) { 1 + rng.below(200) } else { none }
    groups.push(memory.add_group(any_of(groups, edit rng), limit))
  }

  for _ in 0..4 {
    add_idle_groups(edit memory, any_of(groups, edit rng), idle, was_busy: rng.chance(0.5))
  }

  var processes = groups.map(group => memory.add_process(group))
  best_time(
    () => for _ in 0..5000 {
      at = rng.below(groups.size)
      page = memory.take_page(processes[at], :disposable, _ => {})
      match rng.below(1000) {
        0..=499 => memory.release_page(processes[at], page)
        500..=599 => memory.share_page(any_of(processes, edit rng), page) catch :already_held {}
        600..=609 => {
          memory.exit(processes[at])
          processes[at] = memory.add_process(groups[at])
        }
        610 if seed % 2 == 0 => memory.remove_group(memory.add_group(groups[at]))
        else => {}
      }
    }
  )
}

fn any_of<T: Copy>(items: [T], edit rng: Rng) -> T { items[rng.below(items.size)] }

fn main() {
  var failures = Int(is_slowed("two groups take turns", idle => take_turns(idle)))
  for seed in 0..30 {
    failures += Int(is_slowed("tree {seed}", idle => make_random_calls(seed, idle)))
  }

  if failures > 0 { panic("idle groups slowed the calls down") }
}
