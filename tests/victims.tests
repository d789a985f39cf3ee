import arbiter { Arbiter, Event, Kill, Options, Process }
import ./helpers { fill, no_events, press }

fn machine(pages: Size) -> Arbiter {
  Arbiter.new(Options { pages, groups: 4, processes: 6, shares: 20, reclaim_divisor: 100 })
}

fn victims(events: [Event]) -> List<Process> {
  events.filter_map(event => if event is :killed(kill) { kill.victim } else { none })
}

test "the victim is the one that frees the most, and not the one that holds the most" {
  var memory = machine(10)
  root = memory.root()
  sharer = memory.add_process(root)
  loner = memory.add_process(root)
  asker = memory.add_process(root)
  for page in fill(edit memory, sharer, :essential, 8)[1..] { memory.share_page(asker, page) }
  private = fill(edit memory, loner, :essential, 2)
  expect press(edit memory, asker) == [
    :killed(Kill { victim: loner, group: root, pages: 2 }),
    :stripped(loner, private[0]),
    :stripped(loner, private[1]),
  ]
}

test "neither an outsider nor an exempt process is chosen, however large" {
  var memory = machine(100)
  group = memory.add_group(memory.root(), limit: 10)
  exempt = memory.add_process(group, is_exempt: true)
  small = memory.add_process(memory.add_group(group))
  _ = fill(edit memory, memory.add_process(memory.root()), :essential, 50)
  _ = fill(edit memory, exempt, :essential, 9)
  _ = fill(edit memory, small, :essential, 1)
  expect victims(press(edit memory, exempt)) == [small]
  expect memory.take_page(exempt, :essential, no_events) fails :out_of_memory(_)
}

test "a stuck victim's shared pages are taken as they come free, before anyone else dies" {
  var memory = machine(6)
  stuck = memory.add_process(memory.root())
  friend = memory.add_process(memory.root())
  asker = memory.add_process(memory.root(), is_exempt: true)
  shared = fill(edit memory, stuck, :essential, 5)[0]
  memory.share_page(friend, shared)
  _ = fill(edit memory, friend, :essential, 1)
  expect victims(press(edit memory, asker, 4)) == [stuck]
  expect memory.is_dying(stuck) and memory.holds(stuck, shared) and memory.holds(friend, shared)

  memory.release_page(friend, shared)
  expect press(edit memory, asker) == [:stripped(stuck, shared)]
  expect victims(press(edit memory, asker)) == [friend]
}

test "two stuck victims can't keep a page between them" {
  var memory = machine(3)
  first = memory.add_process(memory.root())
  second = memory.add_process(memory.root())
  asker = memory.add_process(memory.root(), is_exempt: true)
  memory.share_page(second, fill(edit memory, first, :essential, 3)[0])
  expect victims(press(edit memory, asker, 3)) == [first, second]
}

test "a process can be the victim of its own request, and gets nothing more" {
  var memory = machine(3), events = List<Event>()
  hog = memory.add_process(memory.root())
  kept = fill(edit memory, memory.add_process(memory.root()), :essential, 1)[0]
  _ = fill(edit memory, hog, :essential, 2)
  expect memory.take_page(hog, :essential, event => events.push(event)) fails :killed
  expect victims(events) == [hog] and memory.usage(memory.root()) == 1
  expect memory.take_page(hog, :essential, no_events) fails :killed
  expect memory.share_page(hog, kept) fails :killed

  memory.exit(hog)
  expect not memory.is_dying(hog)
}

test "nobody dies if no deaths would free a page" {
  var memory = machine(2)
  parent = memory.add_process(memory.root(), is_exempt: true)
  child = memory.add_process(memory.root())
  for page in fill(edit memory, parent, :essential, 2) { memory.share_page(child, page) }
  expect memory.take_page(child, :essential, no_events) fails :out_of_memory(_)
}

test "a minimum keeps pages from reclaim, but doesn't save their process" {
  var memory = machine(2)
  protected = memory.add_process(memory.add_group(memory.root(), minimum: 2))
  _ = fill(edit memory, protected, :disposable, 2)
  expect victims(press(edit memory, memory.add_process(memory.root()))) == [protected]
}

test "a tie goes to the newest process, whatever its slot" {
  var memory = machine(2)
  gone = memory.add_process(memory.root())
  older = memory.add_process(memory.root())
  memory.exit(gone)
  newer = memory.add_process(memory.root())
  for process in [newer, older] { _ = fill(edit memory, process, :essential, 1) }
  expect victims(press(edit memory, older)) == [newer]
}

test "a process that has exited isn't dying, even if the one in its slot is" {
  var memory = machine(1)
  gone = memory.add_process(memory.root())
  memory.exit(gone)
  victim = memory.add_process(memory.root())
  _ = fill(edit memory, victim, :essential, 1)
  expect victims(press(edit memory, memory.add_process(memory.root()))) == [victim]
  expect victim.index == gone.index and not memory.is_dying(gone)
}
