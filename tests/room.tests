// Fills the tables whose sizes aren't proved, as full as the options allow.
import arbiter { Arbiter, Group, Options }
import ./helpers { fill, press }

test "every page, share and stand-in fits at once, again and again" {
  shares = each(1, 2, 63, 64, 65, 300)
  var memory =
    Arbiter.new(Options { pages: shares + 1, groups: 2, processes: 2, shares, reclaim_divisor: 1 })
  group = memory.add_group(memory.root(), minimum: shares + 1)
  for _ in 0..3 {
    stuck = memory.add_process(group)
    heir = memory.add_process(group, is_exempt: true)
    pages = fill(edit memory, stuck, :disposable, shares + 1)
    for page in pages[1..] { memory.share_page(heir, page) }
    expect press(edit memory, heir).last() == :stripped(stuck, pages[0])

    // A disposable page gets a stand-in when it's shared after only victims held it.
    for page in pages[1..] + pages[1..] {
      memory.release_page(heir, page)
      memory.share_page(heir, page)
    }

    expect memory.usage(group) == shares + 1
    for process in [heir, stuck] { memory.exit(process) }
    expect memory.usage(group) == 0
  }
}

test "every page can be shared, and then reclaimed at once" {
  pages = 2048
  var memory =
    Arbiter.new(Options { pages, groups: 1, processes: 2, shares: pages, reclaim_divisor: 1 })
  taker = memory.add_process(memory.root())
  guest = memory.add_process(memory.root())
  for page in fill(edit memory, taker, :disposable, pages) { memory.share_page(guest, page) }
  expect press(edit memory, guest).size == 2 * pages
  expect memory.usage(memory.root()) == 1
}

test "every group can give to one reclaim" {
  groups = each(1, 15, 16, 17, 18, 50)
  var memory = Arbiter.new(Options {
    pages: 6 * groups,
    groups,
    processes: groups + 1,
    shares: 0,
    reclaim_divisor: 2,
  })

  var givers: List<Group> = [memory.root()]
  for _ in 1..groups { givers.push(memory.add_group(memory.root())) }
  for group in givers {
    _ = fill(edit memory, memory.add_process(group), :disposable, 6)
  }

  expect press(edit memory, memory.add_process(memory.root())).size == 3 * groups
  for group in givers[1..] { expect memory.usage(group) == 3 }
}
