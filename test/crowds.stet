// Times requests that kill a crowd, which shares a page and isn't one job.
import arbiter { Arbiter, Group, Kill, Options, Process }
import random
import /support/sharing { add_processes, share_a_page }
import /support/timing { is_quick_in_three_tries }

// The time for each death may grow by this much while a crowd grows 32 times, which leaves room for
// missing the cache and for a noisy machine.
const allowed_slowdown = 8

// Asks for a page, which has to take just these deaths.
fn time_deaths(edit memory: Arbiter, monitor: Process, expected: [Kill]) -> Duration {
  var kills = List<Kill>()
  start = Clock.monotonic()
  _ = memory.take_page(monitor, :essential, event => if event is :killed(kill) { kills.push(kill) })
  elapsed = Clock.monotonic() - start
  if kills != expected {
    panic("the crowd dies newest first, and only the last frees a page")
  }

  elapsed
}

// A crowd shares one page, perhaps in jobs of two. Any bystanders are newer, and share another.
fn kill_a_fork_bomb(count: Size, is_paired: Bool, bystanders: Size) -> Duration {
  room = count + bystanders + 1
  pages = 1 + Int(bystanders > 0)
  var memory = Arbiter.new(Options { pages, groups: room, processes: room, shares: room })
  root = memory.root()
  monitor = memory.add_process(root, is_exempt: true)
  var deaths = List<Kill>(), job: Group? = none
  for number in 0..count {
    if is_paired and number % 2 == 0 { job = memory.add_group(root, is_job: true) }
    victim = memory.add_process(job else root)
    deaths.push(Kill { victim, group: root, pages: Int(number == 0), job })
  }

  others = add_processes(edit memory, root, bystanders)
  share_a_page(edit memory, deaths.map(kill => kill.victim))
  if bystanders > 0 { share_a_page(edit memory, others) }
  elapsed = time_deaths(edit memory, monitor, deaths.reversed())
  if memory.usage(root) != pages { panic("the machine is full again") }
  elapsed
}

// What else each process of a crowd brings with it.
type Baggage =
  | idle_group
  | idle_process
  // It shares a page with the monitor, which is left with it.
  | pinned_page
  // It has a private page that's charged outside the full group, which its death frees.
  | outside_page
  // It holds a second page with the rest of the crowd.
  | second_page

// The seed decides the crowd's shape, whatever its size. Each process is in the full group, in a
// group of its own or in a small job.
fn kill_a_random_crowd(seed: Int, count: Size) -> Duration {
  var rng = random.new(seed)
  baggage = Baggage.all.filter(_ => rng.chance(0.5))
  (group_chance, job_chance) = (rng.float(), rng.float())
  room = 3 * count
  var memory = Arbiter.new(Options { pages: room, groups: room, processes: room, shares: 2 * room })
  outsider = memory.add_process(memory.root())
  full = memory.add_group(memory.root())
  monitor = memory.add_process(full, is_exempt: true)
  var deaths = List<Kill>()
  while deaths.size < count {
    is_job = rng.chance(job_chance)
    home = if is_job or rng.chance(group_chance) {
      memory.add_group(full, is_job: is_job)
    } else {
      full
    }

    for _ in 0..=rng.below(3) {
      job: Group? = if is_job { home } else { none }
      deaths.push(Kill { victim: memory.add_process(home), group: full, pages: 0, job })
    }
  }

  crowd = deaths.map(kill => kill.victim)
  for item in baggage {
    match item {
      :idle_group => for _ in crowd { _ = memory.add_group(full) }
      :idle_process => for _ in crowd { _ = memory.add_process(full) }
      :pinned_page => for process in crowd { share_a_page(edit memory, [monitor, process]) }
      :outside_page => for process in crowd {
        memory.release_page(outsider, share_a_page(edit memory, [outsider, process]))
      }
      :second_page => share_a_page(edit memory, crowd)
    }
  }

  share_a_page(edit memory, crowd)
  deaths[0].pages = 1 + Int(baggage.has(:second_page))
  memory.set_limit(full, memory.usage(full))
  time_deaths(edit memory, monitor, deaths.reversed())
}

fn main() {
  for seed in 0..20 {
    is_in_step = is_quick_in_three_tries(() => {
      (small, large) = (kill_a_random_crowd(seed, 2000), kill_a_random_crowd(seed, 64_000))
      Console.print("crowd {seed}: 2,000 die in {small}, and 64,000 in {large}")
      large <= small * 32 * allowed_slowdown
    })

    if not is_in_step { panic("the time grows in step with the crowd") }
  }

  // These take a few hundredths of a second.
  for (count, is_paired, bystanders) in [
    (100_000, false, 0),
    (100_000, true, 0),
    (40_000, false, 60_000),
  ] {
    is_quick = is_quick_in_three_tries(() => {
      elapsed = kill_a_fork_bomb(count, is_paired, bystanders)
      Console.print("{count} die in {elapsed}")
      elapsed < 2s
    })

    if not is_quick { panic("a fork bomb dies in under two seconds") }
  }
}
