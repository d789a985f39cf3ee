// The emergency path, which runs when a page can't be charged.

part of arbiter

// Frees at least one page within a group that's at its limit, or else returns false.
fn Arbiter.relieve(edit self, full: u32, notify: fn(Event)) -> Bool {
  proved require @groups.is_drained(full) and @is_full(full)

  // It only gives up if there's nothing to strip or reclaim, and no score is above 0. It has then
  // killed nobody.
  claim result
    or (@has_nothing_to_give(full)
      and @is_top_score(0, full)
      and identical(@processes, old @processes))

  // It leaves no job broken.
  claim @has_killed_jobs_whole(old self, full)

  // Several candidates only die if no single death would do, and each victim was a member of the
  // full group.
  claim @has_killed_one_candidate_at_most(old self, full) or (old self).has_nothing_to_give(full)
  claim every process: u32 {
    if @is_new_victim(process, old self) { (old self).is_member_of(process, full) }
  }

  // Each step is for the full group.
  claim before Arbiter.strip_abandoned(_, group, _) { group == full }
  claim before Arbiter.reclaim(_, group, _) { group == full }
  claim before Arbiter.kill(_, _, group, _) { group == full }

  // Killing is the last resort.
  claim Arbiter.kill.calls.size <= 1 or Arbiter.kill_sharers called
  claim before Arbiter.kill(_, _, _, _) {
    last Arbiter.strip_abandoned(full: full) returned 0
      and last Arbiter.reclaim(full: full) returned 0
  }

  if @strip_abandoned(full, notify) > 0 { return true }
  if @reclaim(full, notify) > 0 { return true }
  @score_jobs(full)
  victim = @choose_victim(full) else return @kill_sharers(full, notify)
  @kill(victim, full, notify)
  true
}

// Takes what earlier victims still have to give within the group, and returns how many pages that
// was. These are pages that a victim shared when it was killed, with processes that have let go.
fn Arbiter.strip_abandoned(edit self, full: u32, notify: fn(Event)) -> Size {
  claim if result == 0 {
    identical(self, old self) and @abandoned.has_none_within(@groups.tree, full)
  }

  spec tree = @groups.tree
  var stripped = 0, next: u32? = full
  while @abandoned.has_any_within(@groups.tree, full) and next is some(group) {
    invariant stripped > 0 or identical(self, old self)
    invariant stripped > 0 or every other: u32 {
      if tree.contains(full, other) {
        tree.is_ahead(full, next, other) or @abandoned.has_none_in(other)
      }
    }

    while @abandoned.first(group) is some(detail) {
      @strip(@pages.page_with_detail(detail), notify)
      stripped += 1
    }

    next = @groups.tree.next_within(group, full)
  }

  stripped
}

// Finds the candidate whose death would free the most pages for the group, if any would free one,
// and returns its newest member. A tie goes to the newest, which has the least work to lose. The
// jobs have to have been scored.
fn Arbiter.choose_victim(self, full: u32) -> u32? {
  claim if result is some(chosen) { @is_member_of(chosen, full) }

  // Nobody who could have been chosen has a higher score. That scores are right is only tested.
  claim result is none or @candidate_score(result, full) > 0
  claim @is_top_score(@candidate_score(result, full), full)

  spec tree = @groups.tree
  var victim: u32? = none, best = (0, 0), next_group: u32? = full
  while next_group is some(group) {
    invariant every other: u32 {
      @is_no_better(other, best.0, full) or tree.is_ahead(full, next_group, @processes[other].group)
    }

    job = @job_of(group, full)
    height = @groups.tree.depth(group) - @groups.tree.depth(full)
    var next_in_group = @processes_by_group.first(group)
    while next_in_group is some(process) {
      invariant best.0 == @candidate_score(victim, full) and (victim is none or best.0 > 0)
      invariant if next_in_group is some(at) { @processes_by_group.list_of(at) == group }
      invariant every other: u32 {
        @is_no_better(other, best.0, full)
          or if @processes[other].group == group {
            next_in_group is some(at)
              and (other == at or @processes_by_group.rank(other) > @processes_by_group.rank(at))
          } else {
            tree.is_ahead(full, group, @processes[other].group)
          }
      }

      score = match job {
        some(whole) => Int(@job_scores[whole])
        none => @scores.within(process, height)
      }

      rank = (score, @processes[process].serial)
      if score > 0 and rank > best and @is_member(process, full) {
        victim = process
        best = rank
      }

      next_in_group = @processes_by_group.next(process)
    }

    next_group = @groups.tree.next_within(group, full)
  }

  victim
}

// Kills the candidates that hold a winnable page in turn, or returns false if there's no such page.
fn Arbiter.kill_sharers(edit self, full: u32, notify: fn(Event)) -> Bool {
  proved require @groups.is_drained(full) and @is_full(full) and @has_nothing_to_give(full)
  proved require @is_top_score(0, full)

  // It either makes room or kills nobody, and only kills members of the full group.
  claim if result {
    @groups.used_within(full) < @groups.limit_of(full)
  } else {
    @has_nothing_to_give(full) and @is_top_score(0, full) and identical(@processes, old @processes)
  }

  claim @has_killed_jobs_whole(old self, full)
  claim every process: u32 {
    if @is_new_victim(process, old self) { (old self).is_member_of(process, full) }
  }

  var targets = @find_targets(full) else return false
  @rank_sharers(full)

  // No score is above 0 until a target has just one candidate left, so the stakes decide.
  var has_helped = false
  while targets.holders > 1 and not has_helped {
    invariant @has_only_freed(old self) and @groups.has_settings_of(old @groups)
    invariant identical(@jobs, old @jobs) and @has_only_killed(old self)
    invariant @has_killed_jobs_whole(old self, full)
    invariant has_helped or @is_deadlocked(full)

    victim = @choose_sharer(full)
    targets = @narrow(targets, @candidate_of(victim, full), full)
    has_helped = @kill(victim, full, notify)
  }

  // Each stake is now a score, and the next death makes room.
  while @groups.usage(full) == @groups.limit(full) {
    // While the group is still full, it therefore still has nothing to strip or reclaim.
    invariant @has_only_freed(old self) and @groups.has_settings_of(old @groups)
    invariant identical(@jobs, old @jobs) and @has_only_killed(old self)
    invariant @has_killed_jobs_whole(old self, full)

    @score_jobs(full)
    victim = @choose_victim(full) else panic("a target has a living holder")
    targets = @narrow(targets, @candidate_of(victim, full), full)
    @kill(victim, full, notify)
  }

  true
}

// Kills the whole candidate that a process belongs to, newest first. Returns whether that helped
// the full group, by freeing a page there or by leaving one to a process that now has a score.
fn Arbiter.kill(edit self, victim: u32, full: u32, notify: fn(Event)) -> ignorable Bool {
  proved require @is_member_of(victim, full)
  proved require @is_top_score(@candidate_score(victim, full), full)

  // The group is still full, so no earlier death in this request has freed a page there.
  proved require @is_full(full)

  // No group within the full one has a page listed as left to earlier victims.
  proved require @abandoned.has_none_within(@groups.tree, full)

  // Nor has the full group anything to spare for reclaim.
  proved require @groups.is_drained(full)
    and min(@groups.available_in(full), @groups.limit_of(full)) == 0

  // The chosen candidate's members become victims, and no other process does.
  claim every process: u32 {
    @is_new_victim(process, old self)
      == ((old self).is_member_of(process, full)
        and (old self).are_one_candidate(process, victim, full))
  }

  claim @has_killed_jobs_whole(old self, full)
  claim @has_only_freed(old self) and @has_only_killed(old self)
  claim result or @stays_deadlocked(old self, full)

  proof jobs_are_within_candidates(self, full)

  job = @job_of(@processes[victim].group, full)
    else return @kill_process(victim, none, full, notify)
  @line_up(job)
  var has_helped = false
  while @doomed.pop() is some(member) {
    invariant @has_only_freed(old self) and @has_only_killed(old self)
    invariant has_helped or @stays_deadlocked(old self, full)
    invariant every process: u32 {
      @doomed.list().count_of(process) + Int(@is_new_victim(process, old self))
        == Int((old self).is_member_of(process, job))
    }

    prove (old self).is_member_of(member, full)
    if @kill_process(member, @groups.tree.handle(job), full, notify) { has_helped = true }
  }

  has_helped
}

// Kills a process, and strips its private pages at once, since it may be stuck and never exit. It
// keeps its holds on the rest, but those no longer keep a page in memory. Returns whether that
// helped the full group.
fn Arbiter.kill_process(edit self, victim: u32, job: Group?, full: u32, notify: fn(Event)) -> Bool {
  proved require @is_member_of(victim, full)

  // That process becomes a victim, and no other does.
  claim every process: u32 { @is_new_victim(process, old self) == (process == victim) }
  claim @has_only_freed(old self) and @has_only_killed(old self)
  claim identical(@doomed, old @doomed)
  claim result or @stays_deadlocked(old self, full)

  notify(:killed(Kill {
    victim: @process_handle(victim),
    group: @groups.tree.handle(full),
    pages: @private_within(victim, full),
    job,
  }))

  @processes[victim].is_killed = true
  @pages.mark_victim(victim)
  var has_helped = false, walk = @pages.walk(victim)
  while @pages.next_entries(edit walk) is some(entries) {
    invariant has_helped or @stays_deadlocked(old self, full)

    if @withdraw_all(victim, entries, full, notify) { has_helped = true }
  }

  has_helped
}

// Stops counting some of a victim's holds, and strips the pages that no living process is left
// with. Returns whether that helped the full group.
fn Arbiter.withdraw_all(
  edit self,
  victim: u32,
  entries: Span,
  full: u32,
  notify: fn(Event),
) -> Bool {
  claim @has_only_freed(old self)
  claim result or @stays_deadlocked(old self, full)

  // Nobody but its taker holds a plain page, so this one check covers all those in the block.
  if @pages.taker(entries.block) != victim { panic("only a victim's own pages are stripped") }

  plain = @pages.plain(entries)
  var has_helped = plain.mask != 0
  for entry in entries {
    invariant @has_only_freed(old self)
    invariant has_helped or (plain.mask == 0 and @stays_deadlocked(old self, full))

    if plain.includes(entry) {
      notify(:stripped(@process_handle(victim), @pages.recycle(entry)))
    } else if @pages.hold_at(entry) is some(hold) {
      @pages.withdraw(hold)
      match @pages.living(hold.page) {
        :nobody => {
          has_helped = has_helped or @groups.tree.is_within(@pages.group(hold.page), full)
          @strip(hold.page, notify)
        }
        :one(holder) => {
          @scores.add(holder, @height(holder, hold.page))
          has_helped =
            has_helped or (@is_member(holder, full) and @private_within(holder, full) > 0)
        }
        :several => {}
      }
    }
  }

  @free_plain(victim, @processes[victim].group, plain)
  has_helped
}

fn Arbiter.strip(edit self, page: Place, notify: fn(Event)) {
  claim @has_only_freed(old self) and @groups.has_lost(old @groups, old @pages.group(page), 1)

  if @pages.living(page) is not :nobody { panic("only a page that victims alone hold is stripped") }
  @free(page, @pages.group(page), (process, lost) => notify(:stripped(process, lost)))
}

spec fn Arbiter.is_new_victim(self, process: u32, before: Arbiter) -> Bool {
  @processes.get(process)?.is_killed == true and before.processes.get(process)?.is_killed != true
}

spec fn Arbiter.has_killed_one_candidate_at_most(self, before: Arbiter, full: u32) -> Bool {
  every first: u32 {
    every second: u32 {
      if @is_new_victim(first, before) and @is_new_victim(second, before) {
        before.are_one_candidate(first, second, full)
      }
    }
  }
}

// Whether each job that's within the full group, or is that group, has lost all its members or
// none.
spec fn Arbiter.has_killed_jobs_whole(self, before: Arbiter, full: u32) -> Bool {
  every first: u32 {
    every second: u32 {
      if @is_new_victim(first, before) and not @is_new_victim(second, before) {
        every job: u32 { not before.are_in_job(first, second, job, full) }
      }
    }
  }
}

spec fn Arbiter.are_in_job(self, first: u32, second: u32, job: u32, full: u32) -> Bool {
  @jobs.includes(job)
    and @groups.tree.contains(full, job)
    and @is_member_of(first, job)
    and @is_member_of(second, job)
}

// A candidate job's members are just the processes that belong to it, and any other job in the full
// group lies within one.
proof fn jobs_are_within_candidates(memory: Arbiter, full: u32) {
  spec tree = memory.groups.tree
  claim every first: u32 {
    every second: u32 {
      if memory.job_in(first, full) is some(job) {
        memory.is_member_of(second, job)
          == (memory.is_member_of(second, full) and memory.job_in(second, full) == job)
      }
    }
  } by {
    is_highest(memory.jobs, tree, memory.group_of(first), full)
    is_highest(memory.jobs, tree, memory.group_of(second), full)
    if memory.job_in(first, full) is some(job) {
      shares_highest(memory.jobs, tree, job, memory.group_of(second), full)
    }
  }

  claim every first: u32 {
    every second: u32 {
      every job: u32 {
        if memory.are_in_job(first, second, job, full) {
          memory.is_member_of(second, full) and memory.are_one_candidate(first, second, full)
        }
      }
    }
  } by {
    shares_highest(memory.jobs, tree, job, memory.group_of(first), full)
    shares_highest(memory.jobs, tree, job, memory.group_of(second), full)
  }
}

// Whether the processes are as they were, except that some may have become victims.
spec fn Arbiter.has_only_killed(self, before: Arbiter) -> Bool {
  @processes.size == before.processes.size and every at, slot in before.processes {
    @processes[at] == slot or @processes[at] == ProcessSlot { ..slot, is_killed: true }
  }
}

spec fn Arbiter.is_full(self, group: u32) -> Bool {
  @groups.used_within(group) == @groups.limit_of(group)
}

// Whether a group is full, and no single candidate's death would free a page there.
spec fn Arbiter.is_deadlocked(self, full: u32) -> Bool { @is_full(full) and @is_top_score(0, full) }

spec fn Arbiter.stays_deadlocked(self, before: Arbiter, full: u32) -> Bool {
  @is_deadlocked(full) or not before.is_deadlocked(full)
}

// A group in which nothing has been freed since then has no more to strip or reclaim than it had.
spec fn Arbiter.has_only_freed(self, before: Arbiter) -> Bool {
  @groups.has_only_freed(before.groups) and @abandoned.has_only_shrunk(before.abandoned)
}

spec fn Arbiter.has_nothing_to_give(self, full: u32) -> Bool {
  @abandoned.has_none_within(@groups.tree, full)
    and min(@groups.available_in(full), @groups.limit_of(full)) == 0
    and every process: u32 {
      not @is_member_of(process, full) or @score_of(process, full) <= 0
    }
}

spec fn Arbiter.score_of(self, victim: u32?, full: u32) -> Int {
  process = victim else return 0
  slot = @processes.get(process) else return 0
  @scores.total(process, @groups.tree.level(slot.group) - @groups.tree.level(full))
}

spec fn Arbiter.is_no_better(self, process: u32, score: Int, full: u32) -> Bool {
  not @is_member_of(process, full) or @candidate_score(process, full) <= score
}

// Whether no candidate has a higher score than this.
spec fn Arbiter.is_top_score(self, score: Int, full: u32) -> Bool {
  every process: u32 { @is_no_better(process, score, full) }
}
