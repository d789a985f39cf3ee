// The emergency path, which runs when a page can't be charged. `relieve` tries these in turn:
//
// 1. Stripping the pages that only earlier victims hold, which is here.
// 2. Reclaiming disposable pages, in reclaiming.stet.
// 3. Killing the candidate with the highest score, which candidates.stet chooses.
// 4. Killing candidates that share a page, which sharers.stet chooses.
//
// killing.stet carries out each death.

part of arbiter

// Frees at least one page within a group that's at its limit, or else returns false.
fn Arbiter.relieve(edit self, full: u32, notify: fn(Event)) -> Bool {
  proved require @groups.is_drained(full) and @is_full(full)

  // It only gives up if there's nothing to strip or reclaim, and no score is above 0. It has then
  // killed nobody.
  claim result
    or (@has_nothing_to_give(full)
      and @is_top_score(0, full)
      and identical(@processes, old @processes))

  // It leaves no job broken.
  claim @has_killed_jobs_whole(old self, full)

  // Several candidates only die if no single death would do, and each victim was a member of the
  // full group.
  claim @has_killed_one_candidate_at_most(old self, full) or (old self).has_nothing_to_give(full)
  claim every process: u32 {
    if @is_new_victim(process, old self) { (old self).is_member_of(process, full) }
  }

  // Each step is for the full group.
  claim before Arbiter.strip_abandoned(_, group, _) { group == full }
  claim before Arbiter.reclaim(_, group, _) { group == full }
  claim before Arbiter.kill(_, _, group, _) { group == full }

  // Killing is the last resort.
  claim Arbiter.kill.calls.size <= 1 or Arbiter.kill_sharers called
  claim before Arbiter.kill(_, _, _, _) {
    last Arbiter.strip_abandoned(full: full) returned 0
      and last Arbiter.reclaim(full: full) returned 0
  }

  if @strip_abandoned(full, notify) > 0 { return true }
  if @reclaim(full, notify) > 0 { return true }
  @score_jobs(full)
  victim = @choose_victim(full) else return @kill_sharers(full, notify)
  @kill(victim, full, notify)
  true
}

// Takes what earlier victims still have to give within the group, and returns how many pages that
// was. These are pages that a victim shared when it was killed, with processes that have let go.
fn Arbiter.strip_abandoned(edit self, full: u32, notify: fn(Event)) -> Size {
  claim if result == 0 {
    identical(self, old self) and @abandoned.has_none_within(@groups.tree, full)
  }

  spec tree = @groups.tree
  var stripped = 0, next: u32? = full
  while @abandoned.has_any_within(@groups.tree, full) and next is some(group) {
    invariant stripped > 0 or identical(self, old self)
    invariant stripped > 0 or every other: u32 {
      if tree.contains(full, other) {
        tree.is_ahead(full, next, other) or @abandoned.has_none_in(other)
      }
    }

    while @abandoned.first(group) is some(detail) {
      @strip(@pages.page_with_detail(detail), notify)
      stripped += 1
    }

    next = @groups.tree.next_within(group, full)
  }

  stripped
}

fn Arbiter.strip(edit self, page: Place, notify: fn(Event)) {
  claim @has_only_freed(old self) and @groups.has_lost(old @groups, old @pages.group(page), 1)

  if @pages.living(page) is not :nobody { panic("only a page that victims alone hold is stripped") }
  @free(page, @pages.group(page), (process, lost) => notify(:stripped(process, lost)))
}

spec fn Arbiter.is_new_victim(self, process: u32, before: Arbiter) -> Bool {
  @processes.get(process)?.is_killed == true and before.processes.get(process)?.is_killed != true
}

spec fn Arbiter.has_killed_one_candidate_at_most(self, before: Arbiter, full: u32) -> Bool {
  every first: u32 {
    every second: u32 {
      if @is_new_victim(first, before) and @is_new_victim(second, before) {
        before.are_one_candidate(first, second, full)
      }
    }
  }
}

// Whether each job that's within the full group, or is that group, has lost all its members or
// none.
spec fn Arbiter.has_killed_jobs_whole(self, before: Arbiter, full: u32) -> Bool {
  every first: u32 {
    every second: u32 {
      if @is_new_victim(first, before) and not @is_new_victim(second, before) {
        every job: u32 { not before.are_in_job(first, second, job, full) }
      }
    }
  }
}

spec fn Arbiter.are_in_job(self, first: u32, second: u32, job: u32, full: u32) -> Bool {
  @jobs.includes(job)
    and @groups.tree.contains(full, job)
    and @is_member_of(first, job)
    and @is_member_of(second, job)
}

// A candidate job's members are just the processes that belong to it, and any other job in the full
// group lies within one.
proof fn jobs_are_within_candidates(memory: Arbiter, full: u32) {
  spec tree = memory.groups.tree
  claim every first: u32 {
    every second: u32 {
      if memory.job_in(first, full) is some(job) {
        memory.is_member_of(second, job)
          == (memory.is_member_of(second, full) and memory.job_in(second, full) == job)
      }
    }
  } by {
    is_highest(memory.jobs, tree, memory.group_of(first), full)
    is_highest(memory.jobs, tree, memory.group_of(second), full)
    if memory.job_in(first, full) is some(job) {
      shares_highest(memory.jobs, tree, job, memory.group_of(second), full)
    }
  }

  claim every first: u32 {
    every second: u32 {
      every job: u32 {
        if memory.are_in_job(first, second, job, full) {
          memory.is_member_of(second, full) and memory.are_one_candidate(first, second, full)
        }
      }
    }
  } by {
    shares_highest(memory.jobs, tree, job, memory.group_of(first), full)
    shares_highest(memory.jobs, tree, job, memory.group_of(second), full)
  }
}

// Whether the processes are as they were, except that some may have become victims.
spec fn Arbiter.has_only_killed(self, before: Arbiter) -> Bool {
  @processes.size == before.processes.size and every at, slot in before.processes {
    @processes[at] == slot or @processes[at] == ProcessSlot { ..slot, is_killed: true }
  }
}

spec fn Arbiter.is_full(self, group: u32) -> Bool {
  @groups.used_within(group) == @groups.limit_of(group)
}

// Whether a group is full, and no single candidate's death would free a page there.
spec fn Arbiter.is_deadlocked(self, full: u32) -> Bool { @is_full(full) and @is_top_score(0, full) }

spec fn Arbiter.stays_deadlocked(self, before: Arbiter, full: u32) -> Bool {
  @is_deadlocked(full) or not before.is_deadlocked(full)
}

// A group in which nothing has been freed since then has no more to strip or reclaim than it had.
spec fn Arbiter.has_only_freed(self, before: Arbiter) -> Bool {
  @groups.has_only_freed(before.groups) and @abandoned.has_only_shrunk(before.abandoned)
}

spec fn Arbiter.has_nothing_to_give(self, full: u32) -> Bool {
  @abandoned.has_none_within(@groups.tree, full)
    and min(@groups.available_in(full), @groups.limit_of(full)) == 0
    and every process: u32 {
      not @is_member_of(process, full) or @score_of(process, full) <= 0
    }
}

spec fn Arbiter.score_of(self, victim: u32?, full: u32) -> Int {
  process = victim else return 0
  slot = @processes.get(process) else return 0
  @scores.total(process, @groups.tree.level(slot.group) - @groups.tree.level(full))
}

spec fn Arbiter.is_no_better(self, process: u32, score: Int, full: u32) -> Bool {
  not @is_member_of(process, full) or @candidate_score(process, full) <= score
}

// Whether no candidate has a higher score than this.
spec fn Arbiter.is_top_score(self, score: Int, full: u32) -> Bool {
  every process: u32 { @is_no_better(process, score, full) }
}
