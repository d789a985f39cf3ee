#!/usr/bin/env python3
# Releases more programs that have added the package. Which of its claims one has to prove depends
# on the calls that it makes, so this tries them all together, and each with as few others as
# it can.
import sys
from pathlib import Path

sys.path.insert(0, str(Path(__file__).resolve().parent.parent / "test"))
from hosts import PACKAGE, release

EVERY_CALL = """\
import local/arbiter { Arbiter, Event, Options }

fn main() {
  var memory = Arbiter.new(Options { pages: 100, groups: 4, processes: 4, shares: 4 })
  root = memory.root()
  job = memory.add_group(root, limit: 10, minimum: 1, is_job: true)
  memory.set_limit(job, 2)
  memory.set_minimum(job, 2)
  Console.print("limit {memory.limit(job) else 0}, minimum {memory.minimum(job)}")

  parent = memory.add_process(job)
  child = memory.add_process(job)
  monitor = memory.add_process(job, is_exempt: true)
  var events = List<Event>()
  shared = memory.take_page(parent, :essential, event => events.push(event))
  memory.share_page(child, shared)
  cached = memory.take_page(child, :disposable, event => events.push(event))
  Console.print("holds {memory.holds(child, shared)}, charged {memory.charged_to(cached) == job}")
  Console.print("scores {memory.score(child, job) else 0} and {memory.job_score(job, job) else 0}")

  _ = memory.take_page(monitor, :essential, event => events.push(event))
  last = memory.take_page(monitor, :essential, event => events.push(event))
  Console.print("{events.size} events, dying {memory.is_dying(parent)}")

  memory.release_page(monitor, last)
  for process in [parent, child, monitor] { memory.exit(process) }
  memory.remove_group(job)
  Console.print("usage {memory.usage(root)}")
}
"""

ONE_CALL = """\
import local/arbiter { Arbiter, Options }

fn main() {
  var memory = Arbiter.new(Options { pages: 100, groups: 4, processes: 4, shares: 4 })
  group = memory.add_group(memory.root(), is_job: true)
  %s
  Console.print("done")
}
"""

PROCESS = "process = memory.add_process(group)"
PAGE = "page = memory.take_page(process, :essential, _ => {})"

for lines in [
    ["memory.remove_group(group)"],
    ["memory.set_limit(group, 1)"],
    ["memory.set_minimum(group, 1)"],
    ["_ = (memory.limit(group), memory.minimum(group), memory.usage(group))"],
    ["_ = memory.job_score(group, group)"],
    [PROCESS, "memory.exit(process)"],
    [PROCESS, "_ = (memory.score(process, group), memory.is_dying(process))"],
    [PROCESS, PAGE, "_ = (memory.holds(process, page), memory.charged_to(page))"],
    [PROCESS, '_ = memory.take_page(process, :essential, _ => panic("there is room"))'],
    [PROCESS, PAGE, "memory.release_page(process, page)"],
    [PROCESS, PAGE, "memory.share_page(process, page) catch :already_held {}"],
]:
    release(lines[-1], ONE_CALL % "\n  ".join(lines), "done")

release(
    "the demo",
    (PACKAGE / "demo/main.stet").read_text().replace("import arbiter", "import local/arbiter"),
    "in use: storage 300, front 250, batch 0",
)

release(
    "every call",
    EVERY_CALL,
    "limit 2, minimum 2",
    "holds true, charged true",
    "scores 1 and 2",
    "5 events, dying true",
    "usage 0",
)
