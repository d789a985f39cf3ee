// Takes disposable pages back in a shortage. core/reclaim.stet plans how many each group gives, and
// this frees them in batches, so that their cache misses overlap.

part of arbiter

// Drops disposable pages within the group, and returns how many.
fn Arbiter.reclaim(edit self, full: u32, notify: fn(Event)) -> Size {
  proved require @groups.is_drained(full)
  spec was = old @groups

  // No group that's below the full one, or beside it, is taken under its minimum.
  claim every top: u32 {
    was.tree.contains(top, full)
      or @groups.used_within(top) >= min(was.used_within(top), was.minimum_of(top))
  }

  // It frees all that's wanted, or else all that can be spared.
  claim result == min(was.limit(full).ceil_div(old @reclaim_divisor), was.available(full))
  claim @groups.used_within(full) == was.used_within(full) - result
  claim if result == 0 { identical(self, Arbiter { ..old self, planner: @planner }) }

  found = @planner.plan(@groups, full, wanted: @groups.limit(full).ceil_div(@reclaim_divisor))
  if found > 0 { @drop_oldest(notify) }
  found
}

// Drops each planned quota of a group's oldest disposable pages, a batch at a time.
fn Arbiter.drop_oldest(edit self, notify: fn(Event)) {
  spec due = old @planner.due.list()
  spec was = old @groups
  spec tree = was.tree
  claim every top: u32 {
    @groups.used_within(top) == was.used_within(top) - taken_within(due, tree, top)
  }

  var spans = [Span {}; batch_size], parts = [Quota {}; batch_size], at = 0, popped = 0
  while at < @planner.due.size {
    // Between batches, just the pages that have been popped are freed.
    invariant every top: u32 {
      @groups.used_within(top) == was.used_within(top) - taken_so_far(due, at, popped, tree, top)
    }

    spec before = @groups
    var size = 0
    while size < batch_size and at < @planner.due.size {
      invariant 0 <= at <= due.size and every i in 0..size { parts[i].pages == spans[i].size() }
      invariant every top: u32 {
        before.used_within(top) - taken_within(parts[..size], tree, top)
          == was.used_within(top) - taken_so_far(due, at, popped, tree, top)
      }

      quota = @planner.due.list()[at]
      if at % batch_size == 0 and popped == 0 { @prefetch_queues(at) }
      spans[size] = @pages.pop_disposable(quota.group, quota.pages - popped)
      parts[size] = Quota { group: quota.group, pages: u32(spans[size].size()) }
      popped += parts[size].pages
      size += 1
      if popped == quota.pages { (at, popped) = (at + 1, 0) }
    }

    @pages.prefetch_pages(spans[..size])
    for i in 0..size {
      invariant every top: u32 {
        @groups.used_within(top) == before.used_within(top) - taken_within(parts[..i], tree, top)
      }

      @drop(spans[i], parts[i].group, (process, lost) => notify(:reclaimed(process, lost)))
    }
  }
}

// What's taken within `top` by the quotas before `at`, and by that many pages of the next.
spec fn taken_so_far(due: [Quota], at: Int, pages: Int, tree: Tree, top: u32) -> Int {
  taken_within(due[..max(0, min(at, due.size))], tree, top)
    + if 0 <= at < due.size and tree.contains(top, due[at].group) { pages } else { 0 }
}

// Prepares for a batch of the plan's quotas, from this one on.
fn Arbiter.prefetch_queues(self, first: Size) {
  quotas = @planner.due.list()[first..].first_items(batch_size)
  var groups_due = [u32(0); batch_size]
  for at, quota in quotas { groups_due[at] = quota.group }
  @pages.prefetch_queues(groups_due[..quotas.size])
}

// Takes some of a group's disposable pages away from each of their holders.
fn Arbiter.drop(edit self, entries: Span, group: u32, on_loss: fn(Process, Page)) {
  claim @groups.has_lost(old @groups, group, entries.size())

  plain = @pages.plain(entries)
  taker = @pages.taker(entries.block)
  for entry in entries {
    invariant @groups.has_lost(
      old @groups,
      group,
      entries.size_without(plain) - _rest.size_without(plain),
    )

    if plain.includes(entry) {
      on_loss(@process_handle(taker), @pages.recycle(entry))
    } else {
      page = @pages.page_queued_at(entry)
      if @pages.living(page) is :one(holder) { @scores.remove(holder, @height(holder, page)) }
      @free(page, group, on_loss)
    }
  }

  @free_plain(taker, group, plain)
}
