import arbiter { Arbiter, Event, Kind, Page, Process }

pub fn no_events(_event: Event) { panic("this call shouldn't have had to make room") }

// Takes pages for which there's room.
pub fn fill(edit memory: Arbiter, process: Process, kind: Kind, count: Size) -> List<Page> {
  var pages = List<Page>()
  for _ in 0..count { pages.push(memory.take_page(process, kind, no_events)) }
  pages
}

// Takes essential pages, and returns what was done to make room for them.
pub fn press(edit memory: Arbiter, process: Process, count: Size = 1) -> List<Event> {
  var events = List<Event>()
  for _ in 0..count {
    _ = memory.take_page(process, :essential, event => events.push(event))
  }

  events
}
