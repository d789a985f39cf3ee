// Times one request on a full machine, whose workers are in teams. A team may be a job.
import arbiter { Arbiter, Options, Process }
import /support/sharing { add_processes, share_a_page }

// Who holds each page.
type Sharing =
  // One worker does.
  | private
  // Every worker in one team does, and each team has a run of pages.
  | forked
  // Every worker in every team does, so the teams die as sharers.
  | common
  // The workers of every team but one do, so each death leaves fewer pages worth killing for.
  | all_but_one
  // Every worker does, and last the exempt monitor, so the request is refused.
  | pinned

fn Sharing.holders(self, teams: [List<Process>], page: Int, pages: Int) -> List<Process> {
  own = teams[page * teams.size / pages]
  match self {
    :private => [own[page / 64 % own.size]]
    :forked => copy own
    :common | :pinned => teams.flat_map(team => copy team)
    :all_but_one => {
      (teams[..page % teams.size] + teams[page % teams.size + 1..]).flat_map(team => copy team)
    }
  }
}

fn time_a_request(sharing: Sharing, teams: Size, workers: Size, pages: Size, is_job: Bool) {
  processes = teams * workers
  shares = pages * if sharing is :private | :forked { workers } else { processes }
  var memory = Arbiter.new(Options { pages, groups: teams + 1, processes: processes + 1, shares })
  root = memory.root()
  monitor = memory.add_process(root, is_exempt: true)
  var everyone = List<List<Process>>(), kills = 0
  for _ in 0..teams {
    group = if is_job { memory.add_group(root, is_job: true) } else { root }
    everyone.push(add_processes(edit memory, group, workers))
  }

  for number in 0..pages {
    page = share_a_page(edit memory, sharing.holders(everyone, number, pages))
    if sharing is :pinned { memory.share_page(monitor, page) }
  }

  start = Clock.monotonic()
  _ = memory.take_page(monitor, :essential, event => if event is :killed(_) {
    kills += 1
  }) catch :out_of_memory(_) {}

  elapsed = Clock.monotonic() - start
  who = if is_job { "{teams} jobs of {workers}" } else { "{processes} workers" }
  Console.print("{who}, {pages} pages, {sharing}: {kills} kills in {elapsed}")
}

fn time_lone_workers() {
  for sharing in [Sharing.common, :all_but_one, :pinned] {
    for teams in [64, 1000] {
      time_a_request(sharing, teams, workers: 1, pages: 10_000, is_job: false)
    }
  }

  for (sharing, teams) in [(Sharing.common, 1), (:pinned, 1), (:forked, 5000)] {
    time_a_request(sharing, teams, workers: 2, pages: 1 << 24, is_job: false)
  }

  for workers in [10_000, 100_000, 1_000_000] {
    time_a_request(:common, teams: 1, workers, pages: 1, is_job: false)
  }
}

fn time_jobs() {
  for (sharing, workers) in [(Sharing.private, 8), (:forked, 2), (:forked, 8)] {
    time_a_request(sharing, teams: 1000, workers, pages: 1 << 24, is_job: true)
  }

  for (teams, workers) in [(1, 50_000), (1, 1_000_000), (2, 25_000)] {
    time_a_request(:common, teams, workers, pages: 1, is_job: true)
  }

  for sharing in [Sharing.common, :all_but_one] {
    time_a_request(sharing, teams: 1000, workers: 2, pages: 10_000, is_job: true)
  }
}

fn main() {
  time_lone_workers()
  time_jobs()
}
