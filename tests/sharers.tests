// What happens when no single death would free a page.
import arbiter { Event, Kill, Page, Process }
import ./helpers { no_events }
import ./tenant { Tenant }

fn Tenant.killed(self, victim: Process, pages: Int) -> List<Event> {
  [:killed(Kill { victim, group: @top, pages })]
}

fn stripped(holders: [Process], pages: [Page]) -> List<Event> {
  pages.flat_map(page => holders.map(holder => Event.stripped(holder, page)))
}

test "a forked pair dies in turn, and each page is stripped from both" {
  var t = Tenant.new()
  (a, b) = (t.start(t.top), t.start(t.top))
  pages = t.share([a, b], 100)
  expect t.ask() == t.killed(b, 0) + t.killed(a, 100) + stripped([a, b], pages)
  expect t.usage() == 1
}

test "the killing goes on after the asker's own death" {
  var t = Tenant.new()
  (a, b) = (t.start(t.top), t.start(t.top))
  pages = t.share([a, b], 100)
  expect t.ask_and_die(b) == t.killed(b, 0) + t.killed(a, 100) + stripped([a, b], pages)
  expect t.usage() == 0
}

test "a bystander with one private page dies before a forked pair" {
  var t = Tenant.new()
  (a, b, c) = (t.start(t.top), t.start(t.top), t.start(t.top))
  shared = t.share([a, b], 99)
  private = t.share([c], 1)
  expect t.ask() == t.killed(c, 1) + stripped([c], private)
  expect t.usage() == 100
  expect t.ask() == t.killed(b, 0) + t.killed(a, 99) + stripped([a, b], shared)
  expect t.usage() == 2
}

test "the fewest deaths come before the most pages" {
  var t = Tenant.new()
  trio = [t.start(t.top), t.start(t.top), t.start(t.top)]
  (d, e) = (t.start(t.top), t.start(t.top))
  _ = t.share(trio, 90)
  pages = t.share([d, e], 10)
  expect t.ask() == t.killed(e, 0) + t.killed(d, 10) + stripped([d, e], pages)
  expect t.usage() == 91 and not trio.any(process => t.memory.is_dying(process))
}

test "each victim holds the most of the pages that are nearest to coming free" {
  var t = Tenant.new()
  (a, b, c, d) = (t.start(t.top), t.start(t.top), t.start(t.top), t.start(t.top))
  _ = t.share([a, b], 30)
  middle = t.share([b, c], 40)
  _ = t.share([c, d], 30)
  expect t.ask() == t.killed(c, 0) + t.killed(b, 40) + stripped([b, c], middle)
  expect t.memory.score(a, t.top) == 30 and t.memory.score(d, t.top) == 30
  expect t.usage() == 61
}

test "a page isn't winnable while an outsider or an exempt process holds it" {
  var t = Tenant.new()
  (a, b) = (t.start(t.top), t.start(t.top))
  is_exempt = each(false, true)
  home = if is_exempt { t.top } else { t.memory.add_group(t.memory.root()) }
  third = t.memory.add_process(home, is_exempt)
  pages = t.share([a, b, third], 100)
  expect t.memory.take_page(t.monitor, :essential, no_events) fails :out_of_memory(_)
  expect not t.memory.is_dying(a) and not t.memory.is_dying(b)

  t.memory.release_page(third, pages[0])
  expect t.ask() == t.killed(b, 0) + t.killed(a, 1) + stripped([a, b], pages[..1])
  expect t.usage() == 100 and pages[1..].all(page => t.memory.holds(third, page))
}

test "nobody dies for pages that are charged outside the full group" {
  var t = Tenant.new()
  (a, b) = (t.start(t.top), t.start(t.top))
  outsider = t.memory.add_process(t.memory.add_group(t.memory.root()))
  _ = t.share([t.monitor], 100)
  _ = t.share([outsider, a, b], 50)
  t.memory.exit(outsider)
  expect t.memory.take_page(t.monitor, :essential, no_events) fails :out_of_memory(_)
  expect not t.memory.is_dying(a) and not t.memory.is_dying(b)
}

test "a page that a death frees outside the full group is stripped, and doesn't end the killing" {
  var t = Tenant.new()
  (a, b) = (t.start(t.top), t.start(t.top))
  outsider = t.memory.add_process(t.memory.root())
  away = t.share([outsider, b], 1)
  t.memory.exit(outsider)
  pages = t.share([a, b], 100)
  expect t.ask()
    == t.killed(b, 0) + stripped([b], away) + t.killed(a, 100) + stripped([a, b], pages)
}

test "one request kills 64 workers, newest first" {
  var t = Tenant.new(limit: 10_000, pages: 100_000, shares: 640_000), workers = List<Process>()
  for _ in 0..64 { workers.push(t.start(t.top)) }
  pages = t.share(workers, 10_000)
  idle_deaths = workers[1..].reversed().flat_map(worker => t.killed(worker, 0))
  expect t.ask() == idle_deaths + t.killed(workers[0], 10_000) + stripped(workers, pages)
  expect t.usage() == 1
}
