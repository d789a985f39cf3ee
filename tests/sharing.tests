import arbiter { Arbiter, Options }
import ./helpers { no_events }

const small = Options { pages: 10, groups: 3, processes: 3, shares: 1 }

test "a shared page is charged once, to the group that took it, until its last holder lets go" {
  var memory = Arbiter.new(small)
  home = memory.add_group(memory.root())
  away = memory.add_group(memory.root(), limit: 0)
  taker = memory.add_process(home)
  guest = memory.add_process(away)
  page = memory.take_page(taker, :essential, no_events)
  memory.share_page(guest, page)
  expect memory.usage(home) == 1 and memory.usage(away) == 0 and memory.usage(memory.root()) == 1

  memory.exit(taker)
  expect memory.holds(guest, page) and memory.charged_to(page) == home
  expect memory.remove_group(home) fails :group_in_use

  memory.release_page(guest, page)
  expect memory.charged_to(page) is none and memory.usage(memory.root()) == 0
}

test "a process holds a page at most once" {
  var memory = Arbiter.new(small)
  taker = memory.add_process(memory.root())
  guest = memory.add_process(memory.root())
  page = memory.take_page(taker, :essential, no_events)
  memory.share_page(guest, page)
  expect memory.share_page(taker, page) fails :already_held
  expect memory.share_page(guest, page) fails :already_held

  memory.release_page(taker, page)
  expect memory.release_page(taker, page) fails :not_held
}

test "a share's room is used again once it ends" {
  var memory = Arbiter.new(small)
  page = memory.take_page(memory.add_process(memory.root()), :essential, no_events)
  first = memory.add_process(memory.root())
  second = memory.add_process(memory.root())
  memory.share_page(first, page)
  expect memory.share_page(second, page) fails :too_many_shares
  expect not memory.holds(second, page)

  memory.exit(first)
  memory.share_page(second, page)
  expect memory.holds(second, page)
}

test "another arbiter's page isn't mistaken for a share" {
  var memory = Arbiter.new(small), other = Arbiter.new(small)
  page = memory.take_page(memory.add_process(memory.root()), :essential, no_events)
  guest = memory.add_process(memory.root())
  memory.share_page(guest, page)
  _ = other.take_page(other.add_process(other.root()), :essential, no_events)
  foreign = other.take_page(other.add_process(other.root()), :essential, no_events)
  expect memory.release_page(guest, foreign) fails :unknown_page
}
