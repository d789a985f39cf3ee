// A build job leaks memory on a small machine. Caches shrink first, though the database keeps its
// minimum. Then the job is killed, and its pages come back even though it's stuck.
import arbiter { Arbiter, Event, Group, Kind, Options, Page, Process }

type Host {
  memory: Arbiter,
  process_names: Map<Process, Text> = Map(),
  group_names: Map<Group, Text> = Map(),
}

fn Host.add_group(edit self, name: Str, minimum: Size = 0) -> Group {
  group = @memory.add_group(@memory.root(), minimum: minimum)
  @group_names[group] = name
  group
}

fn Host.start(edit self, name: Str, group: Group, is_exempt: Bool = false) -> Process {
  process = @memory.add_process(group, is_exempt)
  @process_names[process] = name
  process
}

fn Host.name(self, process: Process) -> Str {
  @process_names.get(process) else panic("every process is named as it starts")
}

// Asks for pages, and prints what it took to make room for them.
fn Host.ask(edit self, process: Process, kind: Kind, count: Size) -> List<Page> {
  Console.print("{@name(process)} asks for {count} {kind} pages")
  var pages = List<Page>(), events = List<Event>()
  for _ in 0..count {
    page = @memory.take_page(process, kind, event => events.push(event)) catch :killed { break }
    pages.push(page)
  }

  @print_events(events)
  pages
}

fn Host.print_events(self, events: [Event]) {
  var tally = Map<Text, Int>()
  for event in events {
    match event {
      :reclaimed(process, _) => tally.increment("reclaimed from {@name(process)}")
      :killed(kill) => Console.print("  {@name(kill.victim)} is killed, to free {kill.pages} pages")
      :stripped(process, _) => tally.increment("stripped from {@name(process)}")
    }
  }

  for what, pages in tally { Console.print("  {pages} pages {what}") }
}

fn Host.print_usage(self) {
  var parts = List<Text>()
  for group, name in @group_names { parts.push("{name} {@memory.usage(group)}") }
  Console.print("in use: {parts.join(", ")}\n")
}

fn main() {
  options = Options { pages: 1000, groups: 4, processes: 4, shares: 200, reclaim_divisor: 10 }
  var host = Host { memory: Arbiter.new(options) }
  database = host.start("database", host.add_group("storage", minimum: 300), is_exempt: true)
  front = host.add_group("front")
  server = host.start("server", front)
  worker = host.start("worker", front)
  build = host.start("build", host.add_group("batch"))

  _ = host.ask(database, :disposable, 400)
  _ = host.ask(server, :disposable, 300)

  // The worker shares these, so the server's death alone would free none of them.
  for page in host.ask(server, :essential, 200) { host.memory.share_page(worker, page) }
  host.print_usage()

  _ = host.ask(build, :essential, 200)
  host.print_usage()

  _ = host.ask(build, :essential, 300)
  host.print_usage()

  // The victim never exits, and nobody has to wait for it.
  _ = host.ask(worker, :essential, 50)
  host.print_usage()
}
