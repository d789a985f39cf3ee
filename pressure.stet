// The emergency path, which runs when a page can't be charged.

part of arbiter

// Frees at least one page within a group that's at its limit, or else returns false.
fn Arbiter.relieve(edit self, full: u32, notify: fn(Event)) -> Bool {
  // Killing is the last resort.
  claim before Arbiter.kill(_, _, _, _) {
    last Arbiter.strip_abandoned(full: full) returned 0
      and last Arbiter.reclaim(full: full) returned 0
  }

  if @strip_abandoned(full, notify) > 0 { return true }
  if @reclaim(full, notify) > 0 { return true }
  victim = @choose_victim(full) else return false
  @kill(victim, full, notify)
  true
}

// Takes what earlier victims still have to give within the group, and returns how many pages that
// was. These are pages that a victim shared when it was killed, with processes that have let go.
fn Arbiter.strip_abandoned(edit self, full: u32, notify: fn(Event)) -> Size {
  var stripped = 0, next: u32? = full
  while next is some(group) {
    while @pages.first_abandoned(group) is some(page) {
      @strip(page, notify)
      stripped += 1
    }

    next = @groups.next_within(group, full)
  }

  stripped
}

// Drops disposable pages within the group, and returns how many.
fn Arbiter.reclaim(edit self, full: u32, notify: fn(Event)) -> Size {
  wanted = @groups.limit(full).ceil_div(@reclaim_divisor)
  found = @planner.plan(@groups, @pages, full, wanted)
  while @planner.next(@groups) is some(quota) {
    for _ in 0..quota.pages {
      page =
        @pages.oldest_disposable(quota.group) else panic("a quota is at most the group's pages")
      @evict(page, (process, lost) => notify(:reclaimed(process, lost)))
    }
  }

  found
}

// Finds the process whose death would free the most pages for the group, if any would free one. A
// tie goes to the newest, which has the least work to lose.
fn Arbiter.choose_victim(self, full: u32) -> u32? {
  claim if result is some(chosen) { @is_fair_victim(chosen, full) }

  depth = @groups.depth(full)
  var victim: u32? = none, best = (0, 0), next_group: u32? = full
  while next_group is some(group) {
    var next_member = @members.first(group)
    while next_member is some(process) {
      score = @scores.within(process, depth)
      rank = (score, @processes[process].serial)
      if score > 0 and rank > best and @may_kill(process, full) {
        victim = process
        best = rank
      }

      next_member = @members.next(process)
    }

    next_group = @groups.next_within(group, full)
  }

  victim
}

// Kills a process, and strips its private pages at once, since it may be stuck and never exit. It
// keeps its holds on the rest, but those no longer keep a page in memory.
fn Arbiter.kill(edit self, victim: u32, full: u32, notify: fn(Event)) {
  proved require @is_fair_victim(victim, full)

  notify(:killed(Kill {
    victim: @process_handle(victim),
    group: @groups.handle(full),
    pages: @scores.within(victim, @groups.depth(full)),
  }))

  @processes[victim].is_killed = true
  var next = @pages.first_hold_of(victim)
  while next is some(hold) {
    next = @pages.next_hold(hold)
    page = @pages.page_of(hold)
    @withdraw(victim, page)
    if @pages.is_abandoned(page) { @strip(page, notify) }
  }
}

fn Arbiter.strip(edit self, page: u32, notify: fn(Event)) {
  require @pages.is_abandoned(page)

  @evict(page, (process, lost) => notify(:stripped(process, lost)))
}

// Takes a page away from each of its holders, and so frees it.
fn Arbiter.evict(edit self, page: u32, on_loss: fn(Process, Page)) {
  handle = @pages.handle(page)
  while @pages.first_hold_on(page) is some(hold) {
    on_loss(@process_handle(@pages.process_of(hold)), handle)
    @release(hold)
  }
}

// What has to be true of every process that's killed.
spec fn Arbiter.is_fair_victim(self, victim: u32, full: u32) -> Bool {
  victim < @processes.size
    and not @processes[victim].is_exempt
    and not @processes[victim].is_killed
    and @groups.contains(full, @processes[victim].group)
}
