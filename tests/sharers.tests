// What happens when no single death would free a page.
import arbiter { Arbiter, Event, Group, Kill, Options, Page, Process }
import ./helpers { fill, no_events, press }

// A group with a limit, and an exempt monitor in it that holds nothing.
type Container { memory: Arbiter, group: Group, monitor: Process }

fn Container.new(limit: Size = 100, pages: Size = 1000) -> Container {
  var memory = Arbiter.new(Options { pages, groups: 4, processes: 70, shares: 64 * limit })
  group = memory.add_group(memory.root(), limit)
  monitor = memory.add_process(group, is_exempt: true)
  Container { memory, group, monitor }
}

fn Container.start(edit self) -> Process { @memory.add_process(@group) }

// The first process takes pages, and the others share them.
fn Container.share(edit self, holders: [Process], count: Size) -> List<Page> {
  pages = fill(edit @memory, holders[0], :essential, count)
  for page in pages {
    for holder in holders[1..] { @memory.share_page(holder, page) }
  }

  pages
}

fn Container.ask(edit self) -> List<Event> { press(edit @memory, @monitor) }

fn Container.usage(self) -> Int { @memory.usage(@group) }

fn Container.killed(self, victim: Process, pages: Int) -> List<Event> {
  [:killed(Kill { victim, group: @group, pages })]
}

fn stripped(holders: [Process], pages: [Page]) -> List<Event> {
  pages.flat_map(page => holders.map(holder => Event.stripped(holder, page)))
}

test "a forked pair dies in turn, and each page is stripped from both" {
  var box = Container.new()
  (a, b) = (box.start(), box.start())
  pages = box.share([a, b], 100)
  expect box.ask() == box.killed(b, 0) + box.killed(a, 100) + stripped([a, b], pages)
  expect box.usage() == 1
}

test "the killing goes on after the asker's own death" {
  var box = Container.new(), events = List<Event>()
  (a, b) = (box.start(), box.start())
  pages = box.share([a, b], 100)
  expect box.memory.take_page(b, :essential, event => events.push(event)) fails :killed
  expect events == box.killed(b, 0) + box.killed(a, 100) + stripped([a, b], pages)
  expect box.usage() == 0
}

test "a bystander with one private page dies before a forked pair" {
  var box = Container.new()
  (a, b, c) = (box.start(), box.start(), box.start())
  shared = box.share([a, b], 99)
  private = box.share([c], 1)
  expect box.ask() == box.killed(c, 1) + stripped([c], private)
  expect box.usage() == 100
  expect box.ask() == box.killed(b, 0) + box.killed(a, 99) + stripped([a, b], shared)
  expect box.usage() == 2
}

test "the fewest deaths come before the most pages" {
  var box = Container.new()
  trio = [box.start(), box.start(), box.start()]
  (d, e) = (box.start(), box.start())
  _ = box.share(trio, 90)
  pages = box.share([d, e], 10)
  expect box.ask() == box.killed(e, 0) + box.killed(d, 10) + stripped([d, e], pages)
  expect box.usage() == 91 and not trio.any(process => box.memory.is_dying(process))
}

test "each victim holds the most of the pages that are nearest to coming free" {
  var box = Container.new()
  (a, b, c, d) = (box.start(), box.start(), box.start(), box.start())
  _ = box.share([a, b], 30)
  middle = box.share([b, c], 40)
  _ = box.share([c, d], 30)
  expect box.ask() == box.killed(c, 0) + box.killed(b, 40) + stripped([b, c], middle)
  expect box.memory.score(a, box.group) == 30 and box.memory.score(d, box.group) == 30
  expect box.usage() == 61
}

test "a page isn't winnable while an outsider or an exempt process holds it" {
  var box = Container.new()
  (a, b) = (box.start(), box.start())
  is_exempt = each(false, true)
  home = if is_exempt { box.group } else { box.memory.add_group(box.memory.root()) }
  third = box.memory.add_process(home, is_exempt)
  pages = box.share([a, b, third], 100)
  expect box.memory.take_page(box.monitor, :essential, no_events) fails :out_of_memory(_)
  expect not box.memory.is_dying(a) and not box.memory.is_dying(b)

  box.memory.release_page(third, pages[0])
  expect box.ask() == box.killed(b, 0) + box.killed(a, 1) + stripped([a, b], pages[..1])
  expect box.usage() == 100 and pages[1..].all(page => box.memory.holds(third, page))
}

test "nobody dies for pages that are charged outside the full group" {
  var box = Container.new()
  (a, b) = (box.start(), box.start())
  outsider = box.memory.add_process(box.memory.add_group(box.memory.root()))
  _ = box.share([box.monitor], 100)
  _ = box.share([outsider, a, b], 50)
  box.memory.exit(outsider)
  expect box.memory.take_page(box.monitor, :essential, no_events) fails :out_of_memory(_)
  expect not box.memory.is_dying(a) and not box.memory.is_dying(b)
}

test "a page that a death frees outside the full group is stripped, and doesn't end the killing" {
  var box = Container.new()
  (a, b) = (box.start(), box.start())
  outsider = box.memory.add_process(box.memory.root())
  away = box.share([outsider, b], 1)
  box.memory.exit(outsider)
  pages = box.share([a, b], 100)
  expect box.ask()
    == box.killed(b, 0) + stripped([b], away) + box.killed(a, 100) + stripped([a, b], pages)
}

test "one request kills 64 workers, newest first" {
  var box = Container.new(limit: 10_000, pages: 100_000), workers = List<Process>()
  for _ in 0..64 { workers.push(box.start()) }
  pages = box.share(workers, 10_000)
  idle_deaths = workers[1..].reversed().flat_map(worker => box.killed(worker, 0))
  expect box.ask() == idle_deaths + box.killed(workers[0], 10_000) + stripped(workers, pages)
  expect box.usage() == 1
}
