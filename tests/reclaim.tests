import arbiter { Arbiter, Group, Options }
import ./helpers { fill, press }

fn machine(pages: Size, reclaim_divisor: Size) -> Arbiter {
  Arbiter.new(Options { pages, groups: 8, processes: 8, shares: 8, reclaim_divisor })
}

// Adds a group with one process, which has that many disposable pages.
fn add_cache(edit memory: Arbiter, parent: Group, pages: Size, minimum: Size = 0) -> Group {
  group = memory.add_group(parent, minimum: minimum)
  _ = fill(edit memory, memory.add_process(group), :disposable, pages)
  group
}

test "groups give in proportion to what they have above their minimums" {
  var memory = machine(200, reclaim_divisor: 10)
  root = memory.root()
  open = add_cache(edit memory, root, 60)
  partly = add_cache(edit memory, root, 100, minimum: 80)
  fully = add_cache(edit memory, root, 40, minimum: 50)
  expect press(edit memory, memory.add_process(root)).size == 20
  expect memory.usage(open) == 45 and memory.usage(partly) == 95 and memory.usage(fully) == 40
}

test "the proportions hold when pages are reclaimed one at a time" {
  var memory = machine(1000, reclaim_divisor: 1000)
  root = memory.root()
  parent = add_cache(edit memory, root, 0)
  small = add_cache(edit memory, parent, 50)
  middle = add_cache(edit memory, parent, 250)
  large = add_cache(edit memory, root, 700)
  expect press(edit memory, memory.add_process(root), 500).size == 500
  for (group, half) in [(small, 25), (middle, 125), (large, 350)] {
    expect (memory.usage(group) - half).abs() <= 2
  }
}

test "a parent's minimum covers its children together" {
  var memory = machine(100, reclaim_divisor: 1)
  root = memory.root()
  parent = add_cache(edit memory, root, 0, minimum: 80)
  first = add_cache(edit memory, parent, 75)
  second = add_cache(edit memory, parent, 25)
  _ = press(edit memory, memory.add_process(root))
  expect memory.usage(first) == 60 and memory.usage(second) == 20
}

test "a group's own limit reclaims within it, whatever its minimum" {
  var memory = machine(100, reclaim_divisor: 4)
  outside = add_cache(edit memory, memory.root(), 10)
  process = memory.add_process(memory.add_group(memory.root(), limit: 4, minimum: 4))
  _ = fill(edit memory, process, :essential, 1)
  cached = fill(edit memory, process, :disposable, 3)
  expect press(edit memory, process) == [:reclaimed(process, cached[0])]
  expect memory.usage(outside) == 10
}

test "a shared page is reclaimed from all of its holders" {
  var memory = machine(1, reclaim_divisor: 1)
  taker = memory.add_process(memory.root())
  guest = memory.add_process(memory.root())
  page = fill(edit memory, taker, :disposable, 1)[0]
  memory.share_page(guest, page)
  expect press(edit memory, guest) == [:reclaimed(taker, page), :reclaimed(guest, page)]
  expect memory.charged_to(page) is none
}

test "a child's own limit reclaims within it, whatever its parent's minimum" {
  var memory = machine(100, reclaim_divisor: 1)
  parent = memory.add_group(memory.root(), minimum: 4)
  process = memory.add_process(memory.add_group(parent, limit: 4))
  _ = fill(edit memory, process, :disposable, 4)
  expect press(edit memory, process).size == 4
  expect memory.usage(parent) == 1
}

test "a page that's shared again, after only a victim held it, is the newest" {
  var memory = machine(4, reclaim_divisor: 1)
  home = memory.add_group(memory.root(), limit: 3, minimum: 3)
  stuck = memory.add_process(home)
  heir = memory.add_process(home, is_exempt: true)
  asker = memory.add_process(memory.root(), is_exempt: true)
  pages = fill(edit memory, stuck, :disposable, 3)
  for page in pages[..2] { memory.share_page(heir, page) }
  expect press(edit memory, asker, 2).last() == :stripped(stuck, pages[2])
  memory.exit(asker)

  memory.release_page(heir, pages[0])
  memory.share_page(heir, pages[0])
  memory.exit(stuck)
  expect press(edit memory, heir, 2) == [:reclaimed(heir, pages[1]), :reclaimed(heir, pages[0])]
}
