// Runs the built package at sizes that the model can't reach.
import arbiter { Arbiter, Options, Process }

fn ensure(is_true: Bool, what: Str) {
  if not is_true { panic("expected that {what}") }
}

// An exempt process takes over a full machine, and every victim is stuck.
fn take_over_a_machine() {
  pages = 1 << 22
  var memory = Arbiter.new(Options { pages, groups: 257, processes: 1025, shares: 0 })
  var tenants = List<Process>()
  for _ in 0..256 {
    group = memory.add_group(memory.root())
    for _ in 0..4 { tenants.push(memory.add_process(group)) }
  }

  for tenant in tenants {
    for at in 0..pages / tenants.size {
      _ = memory.take_page(tenant, if at % 2 == 0 { :essential } else { :disposable }, _ => {})
    }
  }

  hog = memory.add_process(memory.root(), is_exempt: true)
  var reclaimed = 0, kills = 0, stripped = 0
  for _ in 0..pages {
    _ = memory.take_page(hog, :essential, event => match event {
      :reclaimed(_, _) => reclaimed += 1
      :killed(kill) => {
        ensure(reclaimed == pages / 2, "reclaim comes first")
        ensure(stripped == kills * kill.pages, "each victim is stripped before the next dies")
        kills += 1
      }
      :stripped(_, _) => stripped += 1
    })
  }

  ensure(kills == tenants.size and stripped == pages / 2, "every tenant is killed and stripped")
  memory.exit(hog)
  ensure(memory.usage(memory.root()) == 0, "no charge is left behind")
}

// One page is held by a crowd, at the bottom of a very deep tree.
fn crowd_a_deep_group() {
  depth = 500
  crowd = 50_000
  var memory =
    Arbiter.new(Options { pages: 1, groups: depth + 1, processes: crowd + 1, shares: crowd, depth })
  var group = memory.root()
  for _ in 0..depth { group = memory.add_group(group) }

  taker = memory.add_process(group)
  page = memory.take_page(taker, :disposable, _ => {})
  for _ in 0..crowd { memory.share_page(memory.add_process(group), page) }

  var told = 0
  _ = memory.take_page(taker, :essential, _ => { told += 1 })
  ensure(told == crowd + 1 and memory.charged_to(page) is none, "every holder loses the page")
}

fn main() {
  take_over_a_machine()
  crowd_a_deep_group()
}
