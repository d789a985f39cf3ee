// Finds the slowest call on a large machine that's never short of memory.
import arbiter { Options, Page }
import random
import /support/stopwatch { Stopwatch, has_a_stall }

const machine_pages = 1 << 24

// Two processes in one group take turns to replace disposable pages at random.
fn replace_pages(edit watch: Stopwatch) {
  count = 15_000_000
  group = watch.memory.add_group(watch.memory.root())
  pair = [watch.memory.add_process(group), watch.memory.add_process(group)]
  var pages = List<Page>(), rng = random.new(1)
  for turn in 0..count { pages.push(watch.take_page(pair[turn % 2], :disposable)) }
  for turn in 0..100_000_000 {
    at = 2 * rng.below(count / 2) + turn % 2
    watch.release_page(pair[turn % 2], pages[at])
    pages[at] = watch.take_page(pair[turn % 2], :disposable)
  }

  if watch.memory.usage(group) != count { panic("the group has as many pages as it began with") }
}

// Twenty workers, one after another, each share all of a million pages.
fn share_pages(edit watch: Stopwatch) {
  root = watch.memory.root()
  taker = watch.memory.add_process(root)
  var pages = List<Page>()
  for _ in 0..1 << 20 { pages.push(watch.take_page(taker, :essential)) }
  for _ in 0..20 {
    worker = watch.memory.add_process(root)
    for page in pages { watch.share_page(worker, page) }
  }

  if watch.memory.usage(root) != pages.size { panic("a share isn't charged") }
}

fn main() {
  options = Options { pages: machine_pages, groups: 2, processes: 21, shares: 20 << 20 }
  stalls = [
    has_a_stall("replacing pages", options, 50ms, (edit watch) => replace_pages(edit watch)),
    has_a_stall("sharing pages", options, 50ms, (edit watch) => share_pages(edit watch)),
  ]

  if stalls.has(true) { panic("no call takes 50 ms") }
}
