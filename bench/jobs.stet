// Times one request on a full machine whose processes are in jobs.
import arbiter { Arbiter, Group, Options, Process }

// Who holds each page.
type Sharing =
  // One worker does.
  | private
  // Every worker in one job does, and each job has a run of pages.
  | forked
  // Every worker in every job does, so the jobs die as sharers.
  | common
  // The workers of every job but one do.
  | all_but_one

type Job { group: Group, workers: List<Process> }

fn Sharing.holders(self, jobs: [Job], page: Int, pages: Int) -> List<Process> {
  own = jobs[page * jobs.size / pages].workers
  match self {
    :private => [own[page / 64 % own.size]]
    :forked => copy own
    :common => jobs.flat_map(job => copy job.workers)
    :all_but_one => {
      (jobs[..page % jobs.size] + jobs[page % jobs.size + 1..]).flat_map(job => copy job.workers)
    }
  }
}

fn time_a_request(sharing: Sharing, count: Size, workers: Size, pages: Size) {
  processes = count * workers
  shares = pages * if sharing is :private | :forked { workers } else { processes }
  var memory = Arbiter.new(Options { pages, groups: count + 1, processes: processes + 1, shares })
  root = memory.root()
  monitor = memory.add_process(root, is_exempt: true)
  var jobs = List<Job>(), kills = 0
  for _ in 0..count {
    var job = Job { group: memory.add_group(root, is_job: true), workers: [] }
    for _ in 0..workers { job.workers.push(memory.add_process(job.group)) }
    jobs.push(job)
  }

  for number in 0..pages {
    holders = sharing.holders(jobs, number, pages)
    page = memory.take_page(holders[0], :essential, _ => {})
    for holder in holders[1..] { memory.share_page(holder, page) }
  }

  start = Clock.monotonic()
  _ = memory.take_page(monitor, :essential, event => if event is :killed(_) { kills += 1 })
  elapsed = Clock.monotonic() - start
  Console.print("{count} jobs of {workers}, {pages} pages, {sharing}: {kills} kills in {elapsed}")
}

fn main() {
  time_a_request(:private, count: 1000, workers: 8, pages: 1 << 24)
  for workers in [2, 8] {
    time_a_request(:forked, count: 1000, workers, pages: 1 << 24)
  }

  for workers in [50_000, 1_000_000] { time_a_request(:forked, count: 1, workers, pages: 1) }
  time_a_request(:common, count: 2, workers: 25_000, pages: 1)
  for sharing in [Sharing.common, :all_but_one] {
    time_a_request(sharing, count: 1000, workers: 2, pages: 10_000)
  }
}
