import arbiter { Arbiter, Options, Refusal }
import ./helpers { no_events }

const small = Options { pages: 10, groups: 4, processes: 3, shares: 0 }

test "a page counts against its group and every ancestor, until it's released" {
  var memory = Arbiter.new(small)
  outer = memory.add_group(memory.root())
  inner = memory.add_group(outer)
  other = memory.add_group(memory.root())
  process = memory.add_process(inner)
  page = memory.take_page(process, :essential, no_events)
  expect memory.charged_to(page) == inner and memory.holds(process, page)
  expect memory.usage(inner) == 1 and memory.usage(outer) == 1 and memory.usage(memory.root()) == 1
  expect memory.usage(other) == 0

  memory.release_page(process, page)
  expect memory.charged_to(page) is none and memory.usage(memory.root()) == 0
}

test "a refusal names the nearest group that's at its limit" {
  var memory = Arbiter.new(small)
  outer = memory.add_group(memory.root(), limit: 3)
  inner = memory.add_group(outer, limit: 2)
  above = memory.add_process(outer, is_exempt: true)
  below = memory.add_process(inner, is_exempt: true)
  for process in [above, below, below] { _ = memory.take_page(process, :essential, no_events) }
  expect memory.take_page(below, :essential, no_events) fails :out_of_memory(full) and full == inner
  expect memory.take_page(above, :essential, no_events) fails :out_of_memory(full) and full == outer
}

test "a group without a limit is never the one that's full" {
  var memory = Arbiter.new(small)
  process = memory.add_process(memory.add_group(memory.root()), is_exempt: true)
  for _ in 0..10 { _ = memory.take_page(process, :essential, no_events) }
  expect memory.take_page(process, :essential, no_events) fails :out_of_memory(full)
    and full == memory.root()
}

test "an old handle isn't mistaken for what took its slot" {
  var memory = Arbiter.new(small)
  group = memory.add_group(memory.root())
  gone = memory.add_process(group)
  freed = memory.take_page(gone, :essential, no_events)
  expect memory.remove_group(group) fails :group_in_use
  memory.exit(gone)
  memory.remove_group(group)

  process = memory.add_process(memory.add_group(memory.root()))
  page = memory.take_page(process, :essential, no_events)
  expect process.index == gone.index and page.index == freed.index
  expect memory.release_page(process, freed) fails :unknown_page
  expect memory.release_page(gone, page) fails :unknown_process
  expect memory.add_process(group) fails :unknown_group
  expect memory.holds(process, page) and not memory.holds(gone, page)
  expect not memory.holds(process, freed)
}

test "a process can't release another's page" {
  var memory = Arbiter.new(small)
  owner = memory.add_process(memory.root())
  stranger = memory.add_process(memory.root())
  page = memory.take_page(owner, :essential, no_events)
  expect memory.release_page(stranger, page) fails :not_held
  expect memory.holds(owner, page)
}

test "full tables are refused by name" {
  var memory = Arbiter.new(Options { pages: 0, groups: 1, processes: 0, shares: 0 })
  expect memory.add_group(memory.root()) fails :too_many_groups
  expect memory.add_process(memory.root()) fails :too_many_processes
  expect memory.remove_group(memory.root()) fails :group_in_use
}

test "the largest limits, minimums and batches work on a small machine" {
  var memory = Arbiter.new(Options {
    ..small,
    depth: 1 << 30,
    charge_batch: 1 << 30,
    reclaim_divisor: 1 << 30,
  })

  group = memory.add_group(memory.root(), limit: 1 << 55, minimum: 1 << 55)
  process = memory.add_process(group, is_exempt: true)
  for _ in 0..10 { _ = memory.take_page(process, :disposable, no_events) }
  expect memory.take_page(process, :essential, no_events) fails :out_of_memory(_)
}

test "a refusal for want of room names the option to raise" {
  expect "{Refusal.too_many_shares}" == "there's no room for another share (Options.shares)"
}
