// Each candidate's stake, which sharers.stet explains.

import ./jobs { Candidate }

// A job's stake, and the last visit in which it was met.
type JobSlot { stake: u32 = 0, visit: Int = 0 }

pub type Stakes { processes: List<u32>, jobs: List<JobSlot>, last_visit: Int = 0 }

pub fn Stakes.new(processes: Size, groups: Size) -> Stakes {
  Stakes { processes: List.filled(processes, u32(0)), jobs: List.filled(groups, JobSlot {}) }
}

// Doing this as a process or a job is added means that an emergency is never the first to write to
// its slot.
pub inline fn Stakes.clear(edit self, candidate: Candidate) {
  match candidate {
    :lone(process) => @processes[process] = 0
    :job(job) => @jobs[job] = JobSlot {}
  }
}

pub inline fn Stakes.of(self, candidate: Candidate) -> Int {
  match candidate {
    :lone(process) => @processes[process]
    :job(job) => @jobs[job].stake
  }
}

pub inline fn Stakes.add(edit self, candidate: Candidate, change: Int) {
  stake = u32(@of(candidate) + change)
  match candidate {
    :lone(process) => @processes[process] = stake
    :job(job) => @jobs[job].stake = stake
  }
}

// Starts a visit to a page's holders, in which no candidate has been met yet.
pub fn Stakes.start_visit(edit self) { @last_visit += 1 }

// Returns whether this is the first time that the visit has met a holder's candidate. A process
// only holds a page once, so only jobs have to be remembered.
pub inline fn Stakes.meet(edit self, candidate: Candidate) -> Bool {
  :job(job) = candidate else return true
  replace(edit @jobs[job].visit, @last_visit) != @last_visit
}
