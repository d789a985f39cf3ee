// Sets up shared pages, for the scripts and the benchmarks.
import arbiter { Arbiter, Group, Kind, Page, Process }

// The first process takes a page, and the others share it.
pub fn share_a_page(
  edit memory: Arbiter,
  holders: [Process],
  kind: Kind = :essential,
) -> ignorable Page {
  page = memory.take_page(holders[0], kind, _ => {})
  for holder in holders[1..] { memory.share_page(holder, page) }
  page
}

pub fn add_processes(edit memory: Arbiter, group: Group, count: Size) -> List<Process> {
  var processes = List<Process>()
  for _ in 0..count { processes.push(memory.add_process(group)) }
  processes
}
