// Kills a candidate that has been chosen, and strips the pages that its death frees.

part of arbiter

// Kills the whole candidate that a process belongs to, newest first.
fn Arbiter.kill(edit self, victim: u32, full: u32, notify: fn(Event)) {
  proved require @is_member_of(victim, full)
  proved require @is_top_score(@candidate_score(victim, full), full)

  // The group is still full, so no earlier death in this request has freed a page there.
  proved require @is_full(full)

  // No group within the full one has a page listed as left to earlier victims.
  proved require @abandoned.has_none_within(@groups.tree, full)

  // Nor has the full group anything to spare for reclaim.
  proved require @groups.is_drained(full)
    and min(@groups.available_in(full), @groups.limit_of(full)) == 0

  // The chosen candidate's members become victims, and no other process does.
  claim every process: u32 {
    @is_new_victim(process, old self)
      == ((old self).is_member_of(process, full)
        and (old self).are_one_candidate(process, victim, full))
  }

  claim @has_killed_jobs_whole(old self, full)
  claim @has_only_freed(old self) and @has_only_killed(old self)
  claim @has_noted_easing(old self, full)

  proof jobs_are_within_candidates(self, full)

  job = @job_of(@processes[victim].group, full)
    else return @kill_process(victim, none, full, notify)
  @line_up(job)
  while @doomed.pop() is some(member) {
    invariant @has_only_freed(old self) and @has_only_killed(old self)
    invariant @has_noted_easing(old self, full)
    invariant every process: u32 {
      @doomed.list().count_of(process) + Int(@is_new_victim(process, old self))
        == Int((old self).is_member_of(process, job))
    }

    prove (old self).is_member_of(member, full)
    @kill_process(member, @groups.tree.handle(job), full, notify)
  }
}

// Lists a job's members as doomed.
fn Arbiter.line_up(edit self, job: u32) {
  claim identical(self, Arbiter { ..old self, doomed: @doomed })
  claim every process: u32 {
    @doomed.list().count_of(process) == Int(@is_member_of(process, job))
  }

  @doomed.clear()
  var next = @next_process(none, job)
  while next is some(process) {
    invariant every other: u32 {
      @doomed.list().count_of(other)
        == Int(@is_member_of(other, job) and not @is_ahead(job, next, other))
    }

    if @is_member(process, job) { @doomed.push(process) }
    next = @next_process(process, job)
  }

  @doomed.sort_by(process => @processes[process].serial)
}

// Kills a process, and strips its private pages at once, since it may be stuck and never exit. It
// keeps its holds on the rest, but those no longer keep a page in memory.
fn Arbiter.kill_process(edit self, victim: u32, job: Group?, full: u32, notify: fn(Event)) {
  proved require @is_member_of(victim, full)

  // That process becomes a victim, and no other does.
  claim every process: u32 { @is_new_victim(process, old self) == (process == victim) }
  claim @has_only_freed(old self) and @has_only_killed(old self)
  claim identical(@doomed, old @doomed)
  claim @has_noted_easing(old self, full)

  notify(:killed(Kill {
    victim: @process_handle(victim),
    group: @groups.tree.handle(full),
    pages: @private_within(victim, full),
    job,
  }))

  @processes[victim].is_killed = true
  @pages.mark_victim(victim)
  var walk = @pages.walk(victim)
  while @pages.next_entries(edit walk) is some(entries) {
    invariant @has_noted_easing(old self, full)

    @withdraw_all(victim, entries, full, notify)
  }
}

// Stops counting some of a victim's holds, and strips the pages that no living process is left
// with. It sets `has_eased` if that frees a page in the full group, or gives a member a score.
fn Arbiter.withdraw_all(edit self, victim: u32, entries: Span, full: u32, notify: fn(Event)) {
  claim @has_only_freed(old self)
  claim @has_noted_easing(old self, full)

  // Nobody but its taker holds a plain page, so this one check covers all those in the block.
  if @pages.taker(entries.block) != victim { panic("only a victim's own pages are stripped") }

  plain = @pages.plain(entries)
  if plain.mask != 0 { @has_eased = true }
  for entry in entries {
    invariant @has_only_freed(old self)
    invariant @has_eased or (plain.mask == 0 and @has_noted_easing(old self, full))

    if plain.includes(entry) {
      notify(:stripped(@process_handle(victim), @pages.recycle(entry)))
    } else if @pages.hold_at(entry) is some(hold) {
      @pages.withdraw(hold)
      match @pages.living(hold.page) {
        :nobody => {
          @has_eased = @has_eased or @groups.tree.is_within(@pages.group(hold.page), full)
          @strip(hold.page, notify)
        }
        :one(holder) => {
          @scores.add(holder, @height(holder, hold.page))
          @has_eased =
            @has_eased or (@is_member(holder, full) and @private_within(holder, full) > 0)
        }
        :several => {}
      }
    }
  }

  @free_plain(victim, @processes[victim].group, plain)
}
