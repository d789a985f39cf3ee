// Changing a group's limit or minimum while it runs.
import arbiter { Arbiter, Event, Group, Kind, Options, Page, Process }
import ./helpers { fill, press }

// A group in the root, and an exempt monitor in it that starts with nothing.
type Tenant { memory: Arbiter, top: Group, monitor: Process }

fn Tenant.new(limit: Size?, minimum: Size = 0, is_job: Bool = false) -> Tenant {
  var memory = Arbiter.new(Options { pages: 1000, groups: 5, processes: 4, shares: 100 })
  top = memory.add_group(memory.root(), limit, minimum, is_job)
  monitor = memory.add_process(top, is_exempt: true)
  Tenant { memory, top, monitor }
}

fn Tenant.settings(self, group: Group) -> (Size?, Size) {
  (@memory.limit(group), @memory.minimum(group))
}

// Adds a process that takes some pages.
fn Tenant.start(
  edit self,
  group: Group,
  count: Size,
  kind: Kind = :essential,
  is_exempt: Bool = false,
) -> (Process, List<Page>) {
  process = @memory.add_process(group, is_exempt)
  (process, fill(edit @memory, process, kind, count))
}

fn Tenant.usage(self) -> Int { @memory.usage(@top) }

fn Tenant.ask(edit self) -> List<Event> { press(edit @memory, @monitor) }

// Each victim, what its death freed, and the job that it named. Nothing may have been reclaimed.
fn deaths(events: [Event]) -> List<(Process, Int, Group?)> {
  expect events.all(event => event is not :reclaimed(_, _))
  events.filter_map(event => if event is :killed(kill) {
    (kill.victim, kill.pages, kill.job)
  } else {
    none
  })
}

test "a group starts with the limit and minimum that it was added with" {
  limit = each<Size?>(none, 0, 100, 1 << 56)
  minimum = each(0, 20, 1 << 56)
  t = Tenant.new(limit, minimum)
  expect t.settings(t.top) == (limit, minimum)
  expect t.settings(t.memory.root()) == (1000, 0)
}

test "a raised minimum protects a group's pages, even if it's above the parent's limit" {
  var t = Tenant.new(limit: 100)
  g = t.memory.add_group(t.top)
  _ = t.start(g, 40, :disposable)
  (b, _) = t.start(t.top, 60)
  t.memory.set_minimum(g, 500)
  expect t.settings(g) == (none, 500) and t.settings(t.top) == (100, 0)
  expect deaths(t.ask()) == [(b, 60, none)] and t.usage() == 41
}

test "a lowered minimum gives up just the pages above it" {
  var t = Tenant.new(limit: 100)
  g = t.memory.add_group(t.top, minimum: 40)
  (a, pages) = t.start(g, 40, :disposable)
  (b, _) = t.start(t.top, 60)
  t.memory.set_minimum(g, 39)
  expect t.ask() == [:reclaimed(a, pages[0])]
  expect deaths(t.ask()) == [(b, 60, none)] and t.usage() == 41
}

test "a lowered minimum counts even if nothing in the group has changed since the last shortage" {
  var t = Tenant.new(limit: 100)
  outer = t.memory.add_group(t.top)
  inner = t.memory.add_group(outer)
  g = each(outer, inner)
  (a, pages) = t.start(inner, 40, :disposable)
  (b, _) = t.start(t.top, 60)
  t.memory.set_minimum(g, 40)
  expect deaths(t.ask()) == [(b, 60, none)]

  _ = fill(edit t.memory, t.monitor, :essential, 59)
  t.memory.set_minimum(g, 0)
  expect t.ask() == [:reclaimed(a, pages[0])]
}

test "a raised minimum takes back what an idle group was found to have to spare" {
  var t = Tenant.new(limit: 100)
  outer = t.memory.add_group(t.top)
  inner = t.memory.add_group(outer)
  _ = t.start(inner, 40, :disposable)
  (b, _) = t.start(t.top, 60)

  // Removing a group works out what each of the others can spare.
  t.memory.remove_group(t.memory.add_group(t.top))
  t.memory.set_minimum(each(outer, inner), 40)
  expect deaths(t.ask()) == [(b, 60, none)]
}
