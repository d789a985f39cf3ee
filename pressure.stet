// The emergency path, which runs when a page can't be charged.

part of arbiter

// Frees at least one page within a group that's at its limit, or else returns false.
fn Arbiter.relieve(edit self, full: u32, notify: fn(Event)) -> Bool {
  // Killing is the last resort.
  claim before Arbiter.kill(_, _, _, _) {
    last Arbiter.strip_abandoned(full: full) returned 0
      and last Arbiter.reclaim(full: full) returned 0
  }

  if @strip_abandoned(full, notify) > 0 { return true }
  if @reclaim(full, notify) > 0 { return true }
  victim = @choose_victim(full) else return false
  @kill(victim, full, notify)
  true
}

// Takes what earlier victims still have to give within the group, and returns how many pages that
// was. These are pages that a victim shared when it was killed, with processes that have let go.
fn Arbiter.strip_abandoned(edit self, full: u32, notify: fn(Event)) -> Size {
  claim if result == 0 {
    identical(self, old self) and @abandoned.has_none_within(@groups.tree, full)
  }

  spec tree = @groups.tree
  var stripped = 0, next: u32? = full
  while @abandoned.has_any_within(@groups.tree, full) and next is some(group) {
    invariant if next is some(at) { tree.contains(full, at) }
    invariant stripped > 0 or identical(self, old self)
    invariant stripped > 0 or every other: u32 {
      if tree.contains(full, other) {
        tree.is_ahead(full, next, other) or @abandoned.has_none_in(other)
      }
    }

    while @abandoned.first(group) is some(detail) {
      invariant stripped > 0 or identical(self, old self)

      @strip(@pages.page_with_detail(detail), notify)
      stripped += 1
    }

    next = @groups.tree.next_within(group, full)
  }

  stripped
}

// Drops disposable pages within the group, and returns how many.
fn Arbiter.reclaim(edit self, full: u32, notify: fn(Event)) -> Size {
  claim if result == 0 { identical(self, Arbiter { ..old self, planner: @planner }) }

  wanted = @groups.limit(full).ceil_div(@reclaim_divisor)
  found = @planner.plan(@groups, full, wanted)
  if found == 0 { return 0 }

  var groups_due = [u32(0); batch_size], quotas = [0; batch_size], size = batch_size
  while size == batch_size {
    size = 0
    while size < batch_size and @planner.next(@groups) is some(quota) {
      groups_due[size] = quota.group
      quotas[size] = quota.pages
      size += Int(quota.pages > 0)
    }

    if size > 0 {
      @drop_oldest(groups_due[..size], edit quotas[..size], notify)
    }
  }

  found
}

// Drops each group's quota of its oldest disposable pages, a batch at a time.
fn Arbiter.drop_oldest(edit self, groups_due: [u32], edit quotas: [Int], notify: fn(Event)) {
  @pages.prefetch_queues(groups_due)
  var spans = [Span {}; batch_size], at = 0
  while at < quotas.size {
    var size = 0
    while size < batch_size and at < quotas.size {
      spans[size] = @pages.pop_disposable(groups_due[at], quotas[at])
      quotas[at] -= spans[size].size()
      size += 1
      if quotas[at] == 0 { at += 1 }
    }

    @pages.prefetch_pages(spans[..size])
    for span in spans[..size] {
      @drop(span, (process, lost) => notify(:reclaimed(process, lost)))
    }
  }
}

// Takes disposable pages away from each of their holders.
fn Arbiter.drop(edit self, entries: Span, on_loss: fn(Process, Page)) {
  plain = @pages.plain(entries)
  taker = @pages.taker(entries.block)
  for entry in entries {
    if plain.includes(entry) {
      on_loss(@process_handle(taker), @pages.recycle(entry))
    } else {
      page = @pages.page_queued_at(entry)
      if @pages.living(page) is :one(holder) { @scores.remove(holder, @height(holder, page)) }
      @free(page, @pages.group(page), on_loss)
    }
  }

  @free_plain(taker, plain)
}

// Finds the process whose death would free the most pages for the group, if any would free one. A
// tie goes to the newest, which has the least work to lose.
fn Arbiter.choose_victim(self, full: u32) -> u32? {
  claim if result is some(chosen) { @is_fair_victim(chosen, full) }

  var victim: u32? = none, best = (0, 0), next_group: u32? = full
  while next_group is some(group) {
    var next_member = @members.first(group)
    while next_member is some(process) {
      score = @private_within(process, full)
      rank = (score, @processes[process].serial)
      if score > 0 and rank > best and @may_kill(process, full) {
        victim = process
        best = rank
      }

      next_member = @members.next(process)
    }

    next_group = @groups.tree.next_within(group, full)
  }

  victim
}

// Kills a process, and strips its private pages at once, since it may be stuck and never exit. It
// keeps its holds on the rest, but those no longer keep a page in memory.
fn Arbiter.kill(edit self, victim: u32, full: u32, notify: fn(Event)) {
  proved require @is_fair_victim(victim, full)

  // No group within the full one has a page listed as left to earlier victims.
  proved require @abandoned.has_none_within(@groups.tree, full)

  notify(:killed(Kill {
    victim: @process_handle(victim),
    group: @groups.tree.handle(full),
    pages: @private_within(victim, full),
  }))

  @processes[victim].is_killed = true
  @pages.mark_victim(victim)
  var walk = @pages.walk(victim)
  while @pages.next_entries(edit walk) is some(entries) { @withdraw_all(victim, entries, notify) }
}

// Stops counting some of a victim's holds, and strips the pages that no living process is left
// with.
fn Arbiter.withdraw_all(edit self, victim: u32, entries: Span, notify: fn(Event)) {
  // Nobody but its taker holds a plain page, so this one check covers all those in the block.
  if @pages.taker(entries.block) != victim { panic("only a victim's own pages are stripped") }

  plain = @pages.plain(entries)
  for entry in entries {
    if plain.includes(entry) {
      notify(:stripped(@process_handle(victim), @pages.recycle(entry)))
    } else if @pages.hold_at(entry) is some(hold) {
      @pages.withdraw(hold)
      match @pages.living(hold.page) {
        :nobody => @strip(hold.page, notify)
        :one(holder) => @scores.add(holder, @height(holder, hold.page))
        :several => {}
      }
    }
  }

  @free_plain(victim, plain)
}

fn Arbiter.strip(edit self, page: Place, notify: fn(Event)) {
  if @pages.living(page) is not :nobody { panic("only a page that victims alone hold is stripped") }
  @free(page, @pages.group(page), (process, lost) => notify(:stripped(process, lost)))
}

// What has to be true of every process that's killed.
spec fn Arbiter.is_fair_victim(self, victim: u32, full: u32) -> Bool {
  victim < @processes.size
    and not @processes[victim].is_exempt
    and not @processes[victim].is_killed
    and @groups.tree.contains(full, @processes[victim].group)
}
