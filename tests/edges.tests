// Short stories about stale handles, full tables and pages that outlive their takers.
import arbiter { Arbiter, Event, Kill, Options, Process }
import ./helpers { fill, no_events, press }

fn machine(pages: Size, shares: Size = 10) -> Arbiter {
  Arbiter.new(Options { pages, groups: 2, processes: 6, shares })
}

fn killed(memory: Arbiter, victim: Process, pages: Int) -> Event {
  :killed(Kill { victim, group: memory.root(), pages })
}

test "every call refuses a process, a page or a group that's gone" {
  var memory = machine(10)
  group = memory.add_group(memory.root())
  (a, b) = (memory.add_process(group), memory.add_process(memory.root()))
  page = memory.take_page(a, :essential, no_events)
  memory.exit(a)
  memory.remove_group(group)

  expect memory.exit(a) fails :unknown_process
  expect memory.take_page(a, :essential, no_events) fails :unknown_process
  expect memory.share_page(a, page) fails :unknown_process
  expect memory.release_page(a, page) fails :unknown_process
  expect memory.score(a, group) fails :unknown_process
  expect memory.share_page(b, page) fails :unknown_page
  expect memory.score(b, group) fails :unknown_group
  expect memory.usage(group) fails :unknown_group
  expect memory.remove_group(group) fails :unknown_group
  expect memory.add_group(group) fails :unknown_group
}

test "a machine with no pages and no depth refuses groups and pages, and kills nobody" {
  var memory = Arbiter.new(Options { pages: 0, groups: 2, processes: 1, shares: 0, depth: 0 })
  root = memory.root()
  expect memory.add_group(root) fails :too_deep
  process = memory.add_process(root)
  expect memory.take_page(process, :essential, no_events) fails :out_of_memory(full)
    and full == root
  expect not memory.is_dying(process) and memory.score(process, root) == 0
}

test "a victim's share takes up room until the victim releases it" {
  var memory = machine(2, shares: 1)
  monitor = memory.add_process(memory.root(), is_exempt: true)
  (a, b) = (memory.add_process(memory.root()), memory.add_process(memory.root()))
  shared = memory.take_page(monitor, :essential, no_events)
  memory.share_page(a, shared)
  private = memory.take_page(a, :essential, no_events)
  expect press(edit memory, monitor) == [killed(memory, a, 1), :stripped(a, private)]
  expect memory.share_page(a, private) fails :killed
  expect memory.release_page(a, private) fails :unknown_page
  expect memory.share_page(b, shared) fails :too_many_shares

  memory.release_page(a, shared)
  memory.share_page(b, shared)
  expect memory.holds(b, shared) and memory.is_dying(a)
}

test "a page that only a victim holds keeps its group in use until it's stripped" {
  var memory = machine(2)
  monitor = memory.add_process(memory.root(), is_exempt: true)
  group = memory.add_group(memory.root())
  (a, b) = (memory.add_process(group), memory.add_process(memory.root()))
  shared = memory.take_page(a, :essential, no_events)
  memory.share_page(b, shared)
  private = memory.take_page(b, :essential, no_events)
  expect press(edit memory, monitor) == [killed(memory, b, 1), :stripped(b, private)]

  memory.exit(a)
  expect memory.usage(group) == 1
  expect memory.remove_group(group) fails :group_in_use
  expect press(edit memory, monitor) == [:stripped(b, shared)]
  memory.remove_group(group)
}

test "pages that only an outsider holds fill their group until it lets go" {
  var memory = machine(10)
  group = memory.add_group(memory.root(), limit: 2)
  (a, b) = (memory.add_process(group), memory.add_process(memory.root()))
  pages = fill(edit memory, a, :essential, 2)
  for page in pages { memory.share_page(b, page) }
  memory.exit(a)
  c = memory.add_process(group)
  expect memory.take_page(c, :essential, no_events) fails :out_of_memory(full) and full == group
  expect memory.score(b, memory.root()) == 2 and memory.score(b, group) is none

  memory.release_page(b, pages[0])
  expect memory.holds(c, memory.take_page(c, :essential, no_events))
}

test "a sharer that died for one page leaves fewer to die for the next" {
  var memory = machine(2), five = List<Process>()
  root = memory.root()
  monitor = memory.add_process(root, is_exempt: true)
  for _ in 0..5 { five.push(memory.add_process(root)) }
  (a, b, c, d, e) = (five[0], five[1], five[2], five[3], five[4])
  first = memory.take_page(a, :essential, no_events)
  for process in [b, c] { memory.share_page(process, first) }
  second = memory.take_page(c, :essential, no_events)
  for process in [d, e] { memory.share_page(process, second) }

  expect press(edit memory, monitor) == [
    killed(memory, c, 0),
    killed(memory, e, 0),
    killed(memory, d, 1),
    :stripped(c, second),
    :stripped(d, second),
    :stripped(e, second),
  ]

  expect press(edit memory, monitor) == [
    killed(memory, b, 0),
    killed(memory, a, 1),
    :stripped(a, first),
    :stripped(b, first),
    :stripped(c, first),
  ]

  expect memory.take_page(monitor, :essential, no_events) fails :out_of_memory(full)
    and full == root
  expect memory.usage(root) == 2
}
