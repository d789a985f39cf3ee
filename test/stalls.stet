// Looks for a slow call in random workloads that hold many pages, and are never short of memory.
import arbiter { Kind, Options, Page, Process }
import random
import /support/stopwatch { Stopwatch, has_a_stall }

const pages = 1 << 20
const tenants = 4
const largest_team = 16

// A call takes well under a millisecond, and one that visited each page would take tens of them.
const limit = 5ms

type Hold { process: Process, page: Page }

// Tenants come one after another, and some stay. Each has its own mix of calls, and its processes
// take turns in bursts.
fn run_tenants(edit watch: Stopwatch, seed: Int) {
  var rng = random.new(seed), holds = List<Hold>()
  for _ in 0..tenants {
    group = watch.memory.add_group(watch.memory.root())
    var team = List<Process>()
    for _ in 0..2 + rng.below(largest_team - 1) { team.push(watch.memory.add_process(group)) }

    burst = if rng.chance(0.7) { 1 } else { 1 + rng.below(100) }
    disposable_chance = rng.float().sqrt()
    fork_chance = rng.float().powi(3)
    for turn in 0..pages {
      while holds.size + team.size > pages {
        gone = holds.swap_remove(rng.below(holds.size))
        watch.release_page(gone.process, gone.page)
      }

      taker = team[turn / burst % team.size]
      kind: Kind = if rng.chance(disposable_chance) { :disposable } else { :essential }
      page = watch.take_page(taker, kind)
      holds.push(Hold { process: taker, page })
      if not rng.chance(fork_chance / 4.0) { continue }

      for process in team.filter(other => other != taker) {
        watch.share_page(process, page)
        holds.push(Hold { process, page })
      }
    }

    if rng.chance(0.5) {
      holds.retain(hold => not team.has(hold.process))
      for process in team { watch.memory.exit(process) }
    }
  }
}

fn main() {
  options = Options { pages, groups: tenants + 1, processes: tenants * largest_team, shares: pages }
  var failures = 0
  for seed in 0..6 {
    what = "workload {seed}"
    failures += Int(
      has_a_stall(what, options, limit, (edit watch) => run_tenants(edit watch, seed))
    )
  }

  if failures > 0 { panic("a call stalled, in {failures} workloads") }
}
