// Scores the candidates for a shortage, and chooses among them. A candidate is a job that's within
// the full group and no other job there, or else a lone process that's in no such job.
//
// Nothing about a job's pages is kept between requests, so that taking, sharing and releasing one
// cost the same in a job as anywhere else.

part of arbiter

// A group's members are its living processes that aren't exempt, including those in groups below
// it. Only a member of the full group may be killed, and a job's members die together.
fn Arbiter.is_member(self, process: u32, top: u32) -> Bool {
  slot = @processes[process]
  not slot.is_exempt and not slot.is_killed and @groups.tree.is_within(slot.group, top)
}

inline fn Arbiter.candidate_of(self, process: u32, full: u32) -> Candidate {
  if @job_of(@processes[process].group, full) is some(job) { :job(job) } else { :lone(process) }
}

// The job that a group's members belong to in a shortage, or none if each is a candidate by itself.
inline fn Arbiter.job_of(self, group: u32, full: u32) -> u32? {
  @jobs.highest(@groups.tree, group, full)
}

// Finds the candidate whose death would free the most pages for the group, if any would free one,
// and returns its newest member. A tie goes to the newest, which has the least work to lose. The
// jobs have to have been scored.
fn Arbiter.choose_victim(self, full: u32) -> u32? {
  claim if result is some(chosen) { @is_member_of(chosen, full) }

  // Nobody who could have been chosen has a higher score. That scores are right is only tested.
  claim result is none or @candidate_score(result, full) > 0
  claim @is_top_score(@candidate_score(result, full), full)

  // This is the walk that `next_process` makes, but with a loop for each group, whose job and
  // height are then found once. Calling `next_process` makes a kill or a refusal a tenth slower.
  spec tree = @groups.tree
  var victim: u32? = none, best = (0, 0), next_group: u32? = full
  while next_group is some(group) {
    invariant every other: u32 {
      @is_no_better(other, best.0, full) or tree.is_ahead(full, next_group, @processes[other].group)
    }

    job = @job_of(group, full)
    height = @groups.tree.depth(group) - @groups.tree.depth(full)
    var next_in_group = @processes_by_group.first(group)
    while next_in_group is some(process) {
      invariant best.0 == @candidate_score(victim, full) and (victim is none or best.0 > 0)
      invariant if next_in_group is some(at) { @processes_by_group.list_of(at) == group }
      invariant every other: u32 {
        @is_no_better(other, best.0, full) or @is_ahead_from(full, group, next_in_group, other)
      }

      score = match job {
        some(whole) => Int(@job_scores[whole])
        none => @scores.within(process, height)
      }

      rank = (score, @processes[process].serial)
      if score > 0 and rank > best and @is_member(process, full) {
        victim = process
        best = rank
      }

      next_in_group = @processes_by_group.next(process)
    }

    next_group = @groups.tree.next_within(group, full)
  }

  victim
}

// Works out the score of each job that's a candidate.
fn Arbiter.score_jobs(edit self, full: u32) {
  claim identical(self, Arbiter { ..old self, job_scores: @job_scores })

  // No job's score is less than a member's own. That it's right is only tested.
  claim every process: u32 { @is_counted(process, full) }

  spec tree = @groups.tree
  prove every process: u32 {
    if @job_in(process, full) is some(job) {
      @jobs.includes(job)
        and tree.contains(full, job)
        and @jobs.highest_of(tree, job, full) == job
        and (@is_member_of(process, job) or not @is_member_of(process, full))
    }
  } by {
    is_highest(@jobs, tree, @group_of(process), full)
  }

  if not @jobs.totals.has_any_within(@groups.tree, full) { return }

  var next: u32? = full
  while next is some(group) {
    invariant every process: u32 {
      @is_counted(process, full)
        or (@job_in(process, full) is some(job) and tree.is_ahead(full, next, job))
    }

    if @jobs.has(group) and @job_of(group, full) == group {
      @job_scores[group] = u32(@count_score(group, full) else 0)
    }

    next = @groups.tree.next_within(group, full)
  }
}

// Counts the pages charged within the full group that a job's members hold, and no other living
// process does. Returns none if it has no members.
fn Arbiter.count_score(self, job: u32, full: u32) -> Int? {
  claim (result is none) == @has_no_members(job)
  claim every member: u32 {
    if @is_member_of(member, job) { result is some(score) and @score_of(member, full) <= score }
  }

  var pages = 0, has_members = false, next = @next_process(none, job)
  while next is some(process) {
    invariant pages >= 0 and (next is none or @is_inside(next, job))
    invariant not (has_members and @has_no_members(job))
    invariant every member: u32 {
      if @is_member_of(member, job) and not @is_ahead(job, next, member) {
        has_members and @score_of(member, full) <= pages
      }
    }

    if @is_member(process, job) {
      pages += @private_within(process, full) + @count_inner_pages(process, job, full)
      has_members = true
    }

    next = @next_process(process, job)
  }

  if has_members { pages } else { none }
}

// Counts the pages in a job's score that several members hold, and that this one's hold stands for.
fn Arbiter.count_inner_pages(self, member: u32, job: u32, full: u32) -> Size {
  var pages = 0, walk = @pages.walk(member)
  while @pages.next_linked(edit walk) is some(entries) {
    for entry in entries {
      hold = @pages.hold_at(entry) else continue
      if @pages.stands_for_page(hold)
          and @pages.living(hold.page) is :several
          and @groups.tree.is_within(@pages.group(hold.page), full)
          and @is_held_only_by_members(hold.page, job) {
        pages += 1
      }
    }
  }

  pages
}

// Whether all of a page's living holders are members of a group.
fn Arbiter.is_held_only_by_members(self, page: Place, top: u32) -> Bool {
  var next = @pages.first_living(page)
  while next is some(hold) {
    if not @is_member(@pages.holder(hold), top) { return false }
    next = @pages.next_living(hold)
  }

  true
}

// The next process in a walk of a group and those below it, or else the first.
fn Arbiter.next_process(self, previous: u32?, top: u32) -> u32? {
  proved require previous is none or @is_inside(previous, top)
  claim result is none or @is_inside(result, top)

  // The walk meets each process there once.
  claim every other: u32 {
    not @is_inside(other, top)
      or @is_ahead(top, result, other)
        == (previous is none or (other != previous and @is_ahead(top, previous, other)))
  }

  var group = top, next = @processes_by_group.first(top)
  if previous is some(process) {
    group = @processes[process].group
    next = @processes_by_group.next(process)
  }

  while next is none {
    invariant if next is some(at) { @processes_by_group.list_of(at) == group }
    invariant every other: u32 {
      if @is_inside(other, top) {
        @is_ahead_from(top, group, next, other)
          == (previous is none or (other != previous and @is_ahead(top, previous, other)))
      }
    }

    group = try @groups.tree.next_within(group, top)
    next = @processes_by_group.first(group)
  }

  next
}

// What the claims mean by a member. It's kept apart from `is_member`, which it checks.
spec fn Arbiter.is_member_of(self, process: u32, top: u32) -> Bool {
  process < @processes.size
    and @processes[process].serial != vacant
    and not @processes[process].is_exempt
    and not @processes[process].is_killed
    and @groups.tree.contains(top, @processes[process].group)
}

spec fn Arbiter.is_inside(self, process: u32?, top: u32) -> Bool {
  process is some(at)
    and @processes.get(at) is some(slot)
    and slot.serial != vacant
    and @groups.tree.contains(top, slot.group)
}

spec fn Arbiter.group_of(self, process: u32) -> u32 {
  @processes.get(process)?.group else tree.root
}

// Whether a walk of `top` has yet to deal with a process, when it comes to `next`.
spec fn Arbiter.is_ahead(self, top: u32, next: u32?, process: u32) -> Bool {
  next is some(at) and @is_ahead_from(top, @group_of(at), next, process)
}

// The same, if `next` is one of that group's own processes, or is none at the end of them.
spec fn Arbiter.is_ahead_from(self, top: u32, group: u32, next: u32?, process: u32) -> Bool {
  if @group_of(process) == group {
    next is some(at)
      and (process == at or @processes_by_group.rank(process) > @processes_by_group.rank(at))
  } else {
    @groups.tree.is_ahead(top, group, @group_of(process))
  }
}

spec fn Arbiter.has_no_members(self, top: u32) -> Bool {
  every process: u32 { not @is_member_of(process, top) }
}

// The job that a process belongs to in a shortage, if any.
spec fn Arbiter.job_in(self, process: u32, full: u32) -> u32? {
  @jobs.highest_of(@groups.tree, @group_of(process), full)
}

spec fn Arbiter.are_one_candidate(self, first: u32, second: u32, full: u32) -> Bool {
  first == second
    or (@job_in(first, full) is not none and @job_in(first, full) == @job_in(second, full))
}

// The score of the candidate that a process belongs to.
spec fn Arbiter.candidate_score(self, member: u32?, full: u32) -> Int {
  process = member else return 0
  job = @job_in(process, full) else return @score_of(process, full)
  @job_scores.get(job) else 0
}

spec fn Arbiter.is_counted(self, process: u32, full: u32) -> Bool {
  not @is_member_of(process, full) or @score_of(process, full) <= @candidate_score(process, full)
}
