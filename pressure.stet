// The emergency path, which runs when a page can't be charged. `relieve` tries these in turn:
//
// 1. Stripping the pages that only earlier victims hold, which is here.
// 2. Reclaiming disposable pages, in reclaiming.stet.
// 3. Killing the candidate with the highest score, which candidates.stet chooses.
// 4. Killing candidates that share a page, which sharers.stet chooses.
//
// killing.stet carries out each death.

part of arbiter

// Frees at least one page within a group that's at its limit, or else returns false.
fn Arbiter.relieve(edit self, full: u32, notify: fn(Event)) -> Bool {
  proved require @groups.is_drained(full) and @is_full(full)

  // It only gives up if there's nothing to strip or reclaim, and no score is above 0. It has then
  // killed nobody.
  claim result
    or (@has_nothing_to_give(full)
      and @is_top_score(0, full)
      and identical(@processes, old @processes))

  // It leaves no job broken.
  claim @has_killed_jobs_whole(old self, full)

  // Several candidates only die if no single death would do, and each victim was a member of the
  // full group.
  claim @has_killed_one_candidate_at_most(old self, full) or (old self).has_nothing_to_give(full)
  claim every process: u32 {
    if @is_new_victim(process, old self) { (old self).is_member_of(process, full) }
  }

  // Each step is for the full group.
  claim before Arbiter.strip_abandoned(_, group, _) { group == full }
  claim before Arbiter.reclaim(_, group, _) { group == full }
  claim before Arbiter.kill(_, _, group, _) { group == full }

  // Killing is the last resort.
  claim Arbiter.kill.calls.size <= 1 or Arbiter.kill_sharers called
  claim before Arbiter.kill(_, _, _, _) {
    last Arbiter.strip_abandoned(full: full) returned 0
      and last Arbiter.reclaim(full: full) returned 0
  }

  if @strip_abandoned(full, notify) > 0 { return true }
  if @reclaim(full, notify) > 0 { return true }
  @score_jobs(full)
  victim = @choose_victim(full) else return @kill_sharers(full, notify)
  @kill(victim, full, notify)
  true
}

// Takes what earlier victims still have to give within the group, and returns how many pages that
// was. These are pages that a victim shared when it was killed, with processes that have let go.
fn Arbiter.strip_abandoned(edit self, full: u32, notify: fn(Event)) -> Size {
  claim if result == 0 {
    identical(self, old self) and @abandoned.has_none_within(@groups.tree, full)
  }

  spec tree = @groups.tree
  var stripped = 0, next: u32? = full
  while @abandoned.totals.has_any_within(@groups.tree, full) and next is some(group) {
    invariant stripped > 0 or identical(self, old self)
    invariant stripped > 0 or every other: u32 {
      if tree.contains(full, other) {
        tree.is_ahead(full, next, other) or @abandoned.has_none_in(other)
      }
    }

    while @abandoned.first(group) is some(detail) {
      @strip(@pages.page_with_detail(detail), notify)
      stripped += 1
    }

    next = @groups.tree.next_within(group, full)
  }

  stripped
}

fn Arbiter.strip(edit self, page: Place, notify: fn(Event)) {
  claim @has_only_freed(old self) and @groups.has_lost(old @groups, old @pages.group(page), 1)

  if @pages.living(page) is not :nobody { panic("only a page that victims alone hold is stripped") }
  @free(page, @pages.group(page), (process, lost) => notify(:stripped(process, lost)))
}
