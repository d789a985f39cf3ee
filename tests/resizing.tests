// Changing a group's limit or minimum while it runs.
import arbiter { Arbiter, Group, Options, Process }

// A group in the root, and an exempt monitor in it that starts with nothing.
type Tenant { memory: Arbiter, top: Group, monitor: Process }

fn Tenant.new(limit: Size?, minimum: Size = 0, is_job: Bool = false) -> Tenant {
  var memory = Arbiter.new(Options { pages: 1000, groups: 4, processes: 4, shares: 100 })
  top = memory.add_group(memory.root(), limit, minimum, is_job)
  monitor = memory.add_process(top, is_exempt: true)
  Tenant { memory, top, monitor }
}

fn Tenant.settings(self, group: Group) -> (Size?, Size) {
  (@memory.limit(group), @memory.minimum(group))
}

test "a group starts with the limit and minimum that it was added with" {
  limit = each<Size?>(none, 0, 100, 1 << 56)
  minimum = each(0, 20, 1 << 56)
  t = Tenant.new(limit, minimum)
  expect t.settings(t.top) == (limit, minimum)
  expect t.settings(t.memory.root()) == (1000, 0)
}
