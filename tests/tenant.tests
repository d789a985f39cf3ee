// A tenant, which is where most tests of jobs, sharers and resizing start.
import arbiter { Arbiter, Event, Group, Kind, Options, Page, Process }
import ./helpers { fill, press }

// A group in the root, and an exempt monitor in it that starts with nothing.
pub data Tenant { memory: Arbiter, top: Group, monitor: Process }

pub fn Tenant.new(
  limit: Size? = 100,
  minimum: Size = 0,
  is_job: Bool = false,
  pages: Size = 1000,
  shares: Size = 400,
) -> Tenant {
  var memory = Arbiter.new(Options { pages, groups: 6, processes: 70, shares })
  top = memory.add_group(memory.root(), limit, minimum, is_job)
  monitor = memory.add_process(top, is_exempt: true)
  Tenant { memory, top, monitor }
}

// Adds a process that takes some essential pages.
pub fn Tenant.start(edit self, group: Group, pages: Size = 0, is_exempt: Bool = false) -> Process {
  process = @memory.add_process(group, is_exempt)
  _ = fill(edit @memory, process, :essential, pages)
  process
}

// Adds a process that takes some pages of that kind, and returns those too.
pub fn Tenant.start_with(
  edit self,
  group: Group,
  count: Size,
  kind: Kind,
) -> (Process, List<Page>) {
  process = @start(group)
  (process, fill(edit @memory, process, kind, count))
}

// The first process takes pages, and the others share them.
pub fn Tenant.share(edit self, holders: [Process], count: Size) -> List<Page> {
  pages = fill(edit @memory, holders[0], :essential, count)
  for page in pages {
    for holder in holders[1..] { @memory.share_page(holder, page) }
  }

  pages
}

pub fn Tenant.usage(self) -> Int { @memory.usage(@top) }

// The monitor asks for a page.
pub fn Tenant.ask(edit self) -> List<Event> { press(edit @memory, @monitor) }

// Asks for a page on behalf of a process that dies of it.
pub fn Tenant.ask_and_die(edit self, asker: Process) -> List<Event> {
  var events = List<Event>()
  expect @memory.take_page(asker, :essential, event => events.push(event)) fails :killed
  events
}

// Each victim, what its death freed, and the job that it named. Nothing may have been reclaimed.
pub fn deaths(events: [Event]) -> List<(Process, Int, Group?)> {
  expect events.all(event => event is not :reclaimed(_, _))
  events.filter_map(event => if event is :killed(kill) {
    (kill.victim, kill.pages, kill.job)
  } else {
    none
  })
}
