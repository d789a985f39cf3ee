// Terms and facts that only the proofs of the emergency path use.

part of arbiter

spec fn Arbiter.is_new_victim(self, process: u32, before: Arbiter) -> Bool {
  @processes.get(process)?.is_killed == true and before.processes.get(process)?.is_killed != true
}

spec fn Arbiter.has_killed_one_candidate_at_most(self, before: Arbiter, full: u32) -> Bool {
  every first: u32 {
    every second: u32 {
      if @is_new_victim(first, before) and @is_new_victim(second, before) {
        before.are_one_candidate(first, second, full)
      }
    }
  }
}

// Whether each job that's within the full group, or is that group, has lost all its members or
// none.
spec fn Arbiter.has_killed_jobs_whole(self, before: Arbiter, full: u32) -> Bool {
  every first: u32 {
    every second: u32 {
      if @is_new_victim(first, before) and not @is_new_victim(second, before) {
        every job: u32 { not before.are_in_job(first, second, job, full) }
      }
    }
  }
}

spec fn Arbiter.are_in_job(self, first: u32, second: u32, job: u32, full: u32) -> Bool {
  @jobs.includes(job)
    and @groups.tree.contains(full, job)
    and @is_member_of(first, job)
    and @is_member_of(second, job)
}

// A candidate job's members are just the processes that belong to it, and any other job in the full
// group lies within one.
proof fn jobs_are_within_candidates(memory: Arbiter, full: u32) {
  spec tree = memory.groups.tree
  claim every first: u32 {
    every second: u32 {
      if memory.job_in(first, full) is some(job) {
        memory.is_member_of(second, job)
          == (memory.is_member_of(second, full) and memory.job_in(second, full) == job)
      }
    }
  } by {
    is_highest(memory.jobs, tree, memory.group_of(first), full)
    is_highest(memory.jobs, tree, memory.group_of(second), full)
    if memory.job_in(first, full) is some(job) {
      shares_highest(memory.jobs, tree, job, memory.group_of(second), full)
    }
  }

  claim every first: u32 {
    every second: u32 {
      every job: u32 {
        if memory.are_in_job(first, second, job, full) {
          memory.is_member_of(second, full) and memory.are_one_candidate(first, second, full)
        }
      }
    }
  } by {
    shares_highest(memory.jobs, tree, job, memory.group_of(first), full)
    shares_highest(memory.jobs, tree, job, memory.group_of(second), full)
  }
}

// Whether the processes are as they were, except that some may have become victims.
spec fn Arbiter.has_only_killed(self, before: Arbiter) -> Bool {
  @processes.size == before.processes.size and every at, slot in before.processes {
    @processes[at] == slot or @processes[at] == ProcessSlot { ..slot, is_killed: true }
  }
}

spec fn Arbiter.is_full(self, group: u32) -> Bool {
  @groups.used_within(group) == @groups.limit_of(group)
}

// Whether a group is full and no single candidate's death would free a page there, unless the
// shortage is noted as having eased.
spec fn Arbiter.is_deadlocked_or_eased(self, full: u32) -> Bool {
  @has_eased or (@is_full(full) and @is_top_score(0, full))
}

// Whether nothing since then has ended a deadlock without that being noted.
spec fn Arbiter.has_noted_easing(self, before: Arbiter, full: u32) -> Bool {
  @is_deadlocked_or_eased(full) or not before.is_deadlocked_or_eased(full)
}

// A group in which nothing has been freed since then has no more to strip or reclaim than it had.
spec fn Arbiter.has_only_freed(self, before: Arbiter) -> Bool {
  @groups.has_only_freed(before.groups) and @abandoned.has_only_shrunk(before.abandoned)
}

spec fn Arbiter.has_nothing_to_give(self, full: u32) -> Bool {
  @abandoned.has_none_within(@groups.tree, full)
    and min(@groups.available_in(full), @groups.limit_of(full)) == 0
    and every process: u32 {
      not @is_member_of(process, full) or @score_of(process, full) <= 0
    }
}

spec fn Arbiter.score_of(self, victim: u32?, full: u32) -> Int {
  process = victim else return 0
  slot = @processes.get(process) else return 0
  @scores.total(process, @groups.tree.level(slot.group) - @groups.tree.level(full))
}

spec fn Arbiter.is_no_better(self, process: u32, score: Int, full: u32) -> Bool {
  not @is_member_of(process, full) or @candidate_score(process, full) <= score
}

// Whether no candidate has a higher score than this.
spec fn Arbiter.is_top_score(self, score: Int, full: u32) -> Bool {
  every process: u32 { @is_no_better(process, score, full) }
}
