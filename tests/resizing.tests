// Changing a group's limit or minimum while it runs.
import arbiter { Event, Group, Kind }
import ./helpers { fill, no_events, press }
import ./tenant { Tenant, deaths }

fn Tenant.settings(self, group: Group) -> (Size?, Size) {
  (@memory.limit(group), @memory.minimum(group))
}

test "a group starts with the limit and minimum that it was added with" {
  limit = each<Size?>(none, 0, 100, 1 << 56)
  minimum = each(0, 20, 1 << 56)
  t = Tenant.new(limit, minimum)
  expect t.settings(t.top) == (limit, minimum)
  expect t.settings(t.memory.root()) == (1000, 0)
}

test "a raised minimum protects a group's pages, even if it's above the parent's limit" {
  var t = Tenant.new(limit: 100)
  g = t.memory.add_group(t.top)
  _ = t.start_with(g, 40, :disposable)
  b = t.start(t.top, 60)
  t.memory.set_minimum(g, 500)
  expect t.settings(g) == (none, 500) and t.settings(t.top) == (100, 0)
  expect deaths(t.ask()) == [(b, 60, none)] and t.usage() == 41
}

test "a lowered minimum gives up just the pages above it" {
  var t = Tenant.new(limit: 100)
  g = t.memory.add_group(t.top, minimum: 40)
  (a, pages) = t.start_with(g, 40, :disposable)
  b = t.start(t.top, 60)
  t.memory.set_minimum(g, 39)
  expect t.ask() == [:reclaimed(a, pages[0])]
  expect deaths(t.ask()) == [(b, 60, none)] and t.usage() == 41
}

test "a lowered minimum counts even if nothing in the group has changed since the last shortage" {
  var t = Tenant.new(limit: 100)
  outer = t.memory.add_group(t.top)
  inner = t.memory.add_group(outer)
  g = each(outer, inner)
  (a, pages) = t.start_with(inner, 40, :disposable)
  b = t.start(t.top, 60)
  t.memory.set_minimum(g, 40)
  expect deaths(t.ask()) == [(b, 60, none)]

  _ = fill(edit t.memory, t.monitor, :essential, 59)
  t.memory.set_minimum(g, 0)
  expect t.ask() == [:reclaimed(a, pages[0])]
}

test "a raised minimum takes back what an idle group was found to have to spare" {
  var t = Tenant.new(limit: 100)
  outer = t.memory.add_group(t.top)
  inner = t.memory.add_group(outer)
  _ = t.start_with(inner, 40, :disposable)
  b = t.start(t.top, 60)

  // Removing a group works out what each of the others can spare.
  t.memory.remove_group(t.memory.add_group(t.top))
  t.memory.set_minimum(each(outer, inner), 40)
  expect deaths(t.ask()) == [(b, 60, none)]
}

test "a raised limit gives room, and the next shortage is at the new one" {
  var t = Tenant.new(limit: 100)
  a = t.start(t.top, 100)
  t.memory.set_limit(t.top, 150)
  _ = fill(edit t.memory, a, :essential, 50)
  expect deaths(t.ask()) == [(a, 150, none)] and t.usage() == 1
}

test "a job whose limit is lowered keeps its minimum, and is still a job" {
  var t = Tenant.new(limit: 500, minimum: 20, is_job: true)
  a = t.start(t.top, 5)
  b = t.start(t.top, 5)
  t.memory.set_limit(t.top, 200)
  expect t.settings(t.top) == (200, 20)
  _ = fill(edit t.memory, a, :essential, 190)
  expect deaths(t.ask()) == [(b, 5, t.top), (a, 195, t.top)]
}

test "a limit can be changed to 0, and back to none" {
  var t = Tenant.new(limit: none)
  a = t.memory.add_process(t.top)
  t.memory.set_limit(t.top, 0)
  expect t.memory.take_page(a, :essential, no_events) fails :out_of_memory(full) and full == t.top
  expect not t.memory.is_dying(a)
  t.memory.set_limit(t.top, none)
  expect t.memory.limit(t.top) is none
  expect t.memory.holds(a, t.memory.take_page(a, :essential, no_events))
}

test "a limit that's raised above the parent's leaves the shortage to the parent" {
  var t = Tenant.new(limit: 100)
  g = t.memory.add_group(t.top, limit: 60)
  a = t.start(g, 60, is_exempt: true)
  b = t.start(t.top, 40)
  expect t.memory.take_page(a, :essential, no_events) fails :out_of_memory(full) and full == g
  t.memory.set_limit(g, 300)
  expect t.memory.limit(t.top) == 100
  events = press(edit t.memory, a)
  expect events[0] is :killed(kill) and kill.group == t.top
  expect deaths(events) == [(b, 40, none)] and t.usage() == 61
}

test "how much is reclaimed at a time goes by the new limit" {
  var t = Tenant.new(limit: each(100, 900))
  t.memory.set_limit(t.top, 300)
  (a, pages) = t.start_with(t.top, 300, :disposable)
  expect press(edit t.memory, a) == pages[..3].map(page => Event.reclaimed(a, page))
  expect t.usage() == 298
}

test "the root's limit and minimum can't be changed, even to what they are" {
  var t = Tenant.new(limit: none)
  root = t.memory.root()
  expect t.memory.set_limit(root, each<Size?>(2000, 500, none, 1000)) fails :root_is_fixed
  expect t.memory.set_minimum(root, each(10, 0)) fails :root_is_fixed
  expect t.settings(root) == (1000, 0)
}

test "a removed group is refused, and the one that took its slot is left alone" {
  var t = Tenant.new(limit: 100)
  t.memory.set_minimum(t.top, 30)
  t.memory.exit(t.monitor)
  t.memory.remove_group(t.top)
  other = t.memory.add_group(t.memory.root(), limit: 50)
  expect other.index == t.top.index
  expect t.memory.set_limit(t.top, 70) fails :unknown_group
  expect t.memory.set_minimum(t.top, 10) fails :unknown_group
  expect t.memory.limit(t.top) fails :unknown_group
  expect t.memory.minimum(t.top) fails :unknown_group
  expect t.settings(other) == (50, 0)
}

test "a limit below the group's usage is refused, and takes nothing" {
  var t = Tenant.new(limit: 100)
  (a, pages) = t.start_with(t.memory.add_group(t.top), 40, each(Kind.all))
  expect t.memory.set_limit(t.top, each(0, 39)) fails :limit_below_usage
  expect t.settings(t.top) == (100, 0) and pages.all(page => t.memory.holds(a, page))
  _ = fill(edit t.memory, a, :essential, 60)
}

test "pages that only a victim holds count as usage, until it exits" {
  var t = Tenant.new(limit: 10)
  (a, pages) = t.start_with(t.top, 10, :essential)
  for page in pages[..4] { t.memory.share_page(t.monitor, page) }
  expect deaths(t.ask()) == [(a, 6, none)]
  t.memory.exit(t.monitor)
  expect t.memory.set_limit(t.top, 3) fails :limit_below_usage
  t.memory.exit(a)
  t.memory.set_limit(t.top, 0)
}

test "charges that were set aside neither block a lower limit nor get past it" {
  var t = Tenant.new(limit: none)
  a = t.start(t.memory.add_group(t.top), 3, is_exempt: true)
  _ = t.start(t.top, 2, is_exempt: true)
  room = each(0, 1, 70)
  t.memory.set_limit(t.top, 5 + room)
  _ = fill(edit t.memory, a, :essential, room)
  for process in [a, t.monitor] {
    expect t.memory.take_page(process, :essential, no_events) fails :out_of_memory(full)
      and full == t.top
  }
}

test "the largest values can be set" {
  var t = Tenant.new(limit: 1)
  t.memory.set_limit(t.top, 1 << 56)
  t.memory.set_minimum(t.top, 1 << 56)
  expect t.settings(t.top) == (1 << 56, 1 << 56)
  (a, _) = t.start_with(t.top, 1000, :disposable)
  expect deaths(t.ask()) == [(a, 1000, none)]
}
