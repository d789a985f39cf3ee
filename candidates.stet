// Works out what a shortage chooses among. A candidate is a job that's within the full group and no
// other job there, or else a lone process that's in no such job.
//
// A group's members are its living processes that aren't exempt, including those in groups below
// it.
//
// Nothing about a job's pages is kept between requests, so that taking, sharing and releasing one
// cost the same in a job as anywhere else.

part of arbiter

inline fn Arbiter.candidate_of(self, process: u32, full: u32) -> Candidate {
  if @job_of(@processes[process].group, full) is some(job) { :job(job) } else { :lone(process) }
}

// The job that a group's members belong to in a shortage, or none if each is a candidate by itself.
inline fn Arbiter.job_of(self, group: u32, full: u32) -> u32? {
  @jobs.highest(@groups.tree, group, full)
}

// Works out the score of each job that's a candidate.
fn Arbiter.score_jobs(edit self, full: u32) {
  if not @jobs.has_any_within(full) { return }

  var next: u32? = full
  while next is some(group) {
    if @jobs.has(group) and @job_of(group, full) == group {
      @job_scores[group] = u32(@count_score(group, full) else 0)
    }

    next = @groups.tree.next_within(group, full)
  }
}

// Counts the pages charged within the full group that a job's members hold, and no other living
// process does. Returns none if it has no members.
fn Arbiter.count_score(self, job: u32, full: u32) -> Int? {
  var pages = 0, has_members = false, next = @next_process(none, job)
  while next is some(process) {
    if @may_kill(process, job) {
      pages += @private_within(process, full) + @count_inner_pages(process, job, full)
      has_members = true
    }

    next = @next_process(process, job)
  }

  if has_members { pages } else { none }
}

// Counts the pages in a job's score that several members hold, and that this one's hold stands for.
fn Arbiter.count_inner_pages(self, member: u32, job: u32, full: u32) -> Size {
  var pages = 0, walk = @pages.walk(member)
  while @pages.next_linked(edit walk) is some(entries) {
    for entry in entries {
      hold = @pages.hold_at(entry) else continue
      if @pages.stands_for_page(hold)
          and @pages.living(hold.page) is :several
          and @groups.tree.is_within(@pages.group(hold.page), full)
          and @is_held_only_by_members(hold.page, job) {
        pages += 1
      }
    }
  }

  pages
}

// Whether all of a page's living holders are members of a group.
fn Arbiter.is_held_only_by_members(self, page: Place, top: u32) -> Bool {
  var next = @pages.first_living(page)
  while next is some(hold) {
    if not @may_kill(@pages.holder(hold), top) { return false }
    next = @pages.next_living(hold)
  }

  true
}

// Lists a job's members as doomed.
fn Arbiter.line_up(edit self, job: u32) {
  @doomed.clear()
  var next = @next_process(none, job)
  while next is some(process) {
    if @may_kill(process, job) { @doomed.push(process) }
    next = @next_process(process, job)
  }

  @doomed.sort((first, second) => @processes[first].serial < @processes[second].serial)
}

// The next process in a walk of a group and those below it, or else the first.
fn Arbiter.next_process(self, previous: u32?, top: u32) -> u32? {
  proved require previous is none or @is_inside(previous, top)
  claim result is none or @is_inside(result, top)

  var group = top, next = @members.first(top)
  if previous is some(process) {
    group = @processes[process].group
    next = @members.next(process)
  }

  while next is none {
    group = try @groups.tree.next_within(group, top)
    next = @members.first(group)
  }

  next
}

spec fn Arbiter.is_inside(self, process: u32?, top: u32) -> Bool {
  process is some(at)
    and @processes.get(at) is some(slot)
    and @groups.tree.contains(top, slot.group)
}
