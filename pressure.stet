// The emergency path, which runs when a page can't be charged.

part of arbiter

// Frees at least one page within a group that's at its limit, or else returns false.
fn Arbiter.relieve(edit self, full: u32, notify: fn(Event)) -> Bool { @reclaim(full, notify) > 0 }

// Drops disposable pages within the group, and returns how many.
fn Arbiter.reclaim(edit self, full: u32, notify: fn(Event)) -> Int {
  wanted = @groups.limit(full).ceil_div(@reclaim_divisor)
  found = @planner.plan(@groups, @pages, full, wanted)
  while @planner.next(@groups) is some(quota) {
    for _ in 0..quota.pages {
      page =
        @pages.oldest_disposable(quota.group) else panic("a quota is at most the group's pages")
      @evict(page, (process, lost) => notify(:reclaimed(process, lost)))
    }
  }

  found
}

// Takes a page away from each of its holders, and so frees it.
fn Arbiter.evict(edit self, page: u32, on_loss: fn(Process, Page)) {
  handle = @pages.handle(page)
  while @pages.first_hold_on(page) is some(hold) {
    on_loss(@process_handle(@pages.process_of(hold)), handle)
    @release(hold)
  }
}
