// Decides who dies when no single candidate's death would free a page.
//
// The targets are the winnable pages that the fewest candidates hold, and a candidate's stake is
// how many of them it holds. A death leaves the victim's targets with one holder fewer, and makes
// no other page winnable, so the next targets are just those. Stakes are therefore counted once,
// and then lowered for the pages that each victim doesn't hold.
//
// Candidates wait their turn in a heap, so that a death needn't visit the others. Stakes only fall,
// so a candidate's rank there is only corrected when it comes first.
//
// Each target is marked. In the end, only victims hold one, and it's freed. So between requests, no
// page has a mark, and nobody has a stake.

part of arbiter

// How many candidates hold each target, how many targets there are, their mark, and some processes
// that hold them all between them.
type Targets { holders: Int, count: Int, mark: Mark = :red, held_by: Scope }

// A candidate, by its newest member, and the stake that it had when it was last ranked.
type Rank { stake: u32 = 0, newest: Process = Process { index: 0, serial: vacant } }

// A tie goes to the newest, as it does between scores.
fn Rank.key(self) -> (u32, Int) { (@stake, @newest.serial) }

// One process, a group's members, or the victims within a group.
type Scope = lone(u32) | members(u32) | victims(u32)

// Comes to each hold of the processes in a scope.
type Search {
  scope: Scope,
  process: u32? = none,
  blocks: Walk = Walk { block: none },
  entries: Span = Span {},
}

// Kills the candidates that hold a winnable page in turn, or returns false if there's no such page.
fn Arbiter.kill_sharers(edit self, full: u32, notify: fn(Event)) -> Bool {
  proved require @groups.is_drained(full) and @is_full(full) and @has_nothing_to_give(full)
  proved require @is_top_score(0, full)

  // It either makes room or kills nobody, and only kills members of the full group.
  claim if result {
    @groups.used_within(full) < @groups.limit_of(full)
  } else {
    @has_nothing_to_give(full) and @is_top_score(0, full) and identical(@processes, old @processes)
  }

  claim @has_killed_jobs_whole(old self, full)
  claim every process: u32 {
    if @is_new_victim(process, old self) { (old self).is_member_of(process, full) }
  }

  var targets = @find_targets(full) else return false
  @rank_sharers(full)

  // No score is above 0 until a target has just one candidate left, so the stakes decide. Until
  // then, only wrong stakes could let the shortage ease. Watching for that proves that each death
  // is needed, where looking at every group and score again would make a crowd's deaths quadratic.
  @has_eased = false
  while targets.holders > 1 and not @has_eased {
    invariant @has_only_freed(old self) and @groups.has_settings_of(old @groups)
    invariant identical(@jobs, old @jobs) and @has_only_killed(old self)
    invariant @has_killed_jobs_whole(old self, full)
    invariant @is_deadlocked_or_eased(full)

    victim = @choose_sharer(full)
    targets = @narrow(targets, @candidate_of(victim, full), full)
    @kill(victim, full, notify)
  }

  // Each stake is now a score, and one more death makes room. The stakes would choose the same
  // victim, but they aren't proved right. Choosing by score, in a group that's seen to be still
  // full, is what proves that this death is needed and that no other would free more.
  if not @has_room(full) {
    @score_jobs(full)
    victim = @choose_victim(full) else panic("a target has a living holder")
    _ = @narrow(targets, @candidate_of(victim, full), full)
    @kill(victim, full, notify)
  }

  if not @has_room(full) { panic("the last sharer's death makes room") }
  true
}

fn Arbiter.has_room(self, group: u32) -> Bool { @groups.usage(group) < @groups.limit(group) }

// Finds the first targets and counts everyone's stake, or returns none if no page is winnable.
fn Arbiter.find_targets(edit self, full: u32) -> Targets? {
  var targets = Targets { holders: Int.max_value(), count: 0, held_by: :members(full) }
  var search = Search { scope: targets.held_by }
  while @next_page(edit search, is_once: true) is some(page) {
    holders = @count_candidates(page, full)
    if holders > targets.holders or not @is_winnable(page, full) { continue }
    if holders < targets.holders { targets = Targets { ..targets, holders, count: 0 } }
    targets.count += 1
    @pages.set_mark(page, targets.mark)
  }

  if targets.count == 0 { return none }

  // A page may have been marked before one with fewer holders was found.
  search = Search { scope: targets.held_by }
  while @next_page(edit search, is_once: true) is some(page) {
    if @pages.mark(page) != targets.mark { continue }
    if @count_candidates(page, full) == targets.holders {
      @add_stakes(page, full, 1)
    } else {
      @pages.set_mark(page, :blank)
    }
  }

  targets
}

// Ranks each candidate that has a stake.
fn Arbiter.rank_sharers(edit self, full: u32) {
  claim identical(self, Arbiter { ..old self, stakes: @stakes, ranking: @ranking })

  @ranking.clear()
  @stakes.start_visit()
  var next = @next_process(none, full)
  while next is some(process) {
    next = @next_process(process, full)
    rank = @rank_of(@process_handle(process), full)
    if rank.stake == 0 { continue }

    // The walk comes to a job's members one after another, so any earlier one's rank is on top.
    if @stakes.meet(@candidate_of(process, full)) {
      @ranking.push(rank)
    } else if @ranking.pop() is some(earlier) {
      @ranking.push(if rank.key() > earlier.key() { rank } else { earlier })
    }
  }

  @ranking.make_heap(rank => rank.key())
}

// Finds the candidate that has the highest stake, and returns its newest member.
fn Arbiter.choose_sharer(edit self, full: u32) -> u32 {
  claim identical(self, Arbiter { ..old self, ranking: @ranking })
  claim @is_member_of(result, full)

  while @ranking.list().first() is some(first) and first.stake > 0 {
    now = @rank_of(first.newest, full)
    if now.stake == first.stake { return now.newest.index }
    @ranking.replace_first(now, rank => rank.key())
  }

  panic("a target has a living holder")
}

// Only a member of the full group has a stake.
fn Arbiter.rank_of(self, newest: Process, full: u32) -> Rank {
  if not @has_process(newest) or not @is_member(newest.index, full) { return Rank { newest } }
  Rank { stake: u32(@stakes.of(@candidate_of(newest.index, full))), newest }
}

// Gives up the targets that the next victim doesn't hold, and returns what its death will leave.
fn Arbiter.narrow(edit self, targets: Targets, victim: Candidate, full: u32) -> Targets {
  (living, dead) = match victim {
    :lone(process) => (Scope.lone(process), Scope.lone(process))
    :job(job) => (Scope.members(job), Scope.victims(job))
  }

  // A job outlives its members, and mustn't bring a stake to a later request.
  count = @stakes.of(victim)
  @stakes.clear(victim)
  kept = Targets { ..targets, holders: targets.holders - 1, count, held_by: dead }
  if count == targets.count { return kept }

  // The victim's targets get the other mark, so those that still have the old one are the rest.
  mark: Mark = if targets.mark is :red { :blue } else { :red }
  var search = Search { scope: living }
  while @next_page(edit search) is some(page) {
    if @pages.mark(page) == targets.mark { @pages.set_mark(page, mark) }
  }

  search = Search { scope: targets.held_by }
  while @next_page(edit search, is_once: targets.held_by is :members(_)) is some(page) {
    if @pages.mark(page) == targets.mark {
      @pages.set_mark(page, :blank)
      @add_stakes(page, full, -1)
    }
  }

  Targets { ..kept, mark }
}

// Whether a page is charged within the full group, and all its living holders are members there.
fn Arbiter.is_winnable(self, page: Place, full: u32) -> Bool {
  @groups.tree.is_within(@pages.group(page), full) and @is_held_only_by_members(page, full)
}

// How many candidates hold a page, if it's winnable.
inline fn Arbiter.count_candidates(edit self, page: Place, full: u32) -> Int {
  if not @jobs.totals.has_any_within(@groups.tree, full) { return @pages.count_living(page) }

  @stakes.start_visit()
  var count = 0, next = @pages.first_living(page)
  while next is some(hold) {
    count += Int(@stakes.meet(@candidate_of(@pages.holder(hold), full)))
    next = @pages.next_living(hold)
  }

  count
}

// Changes the stake of each candidate that holds a page.
fn Arbiter.add_stakes(edit self, page: Place, full: u32, change: Int) {
  @stakes.start_visit()
  var next = @pages.first_living(page)
  while next is some(hold) {
    candidate = @candidate_of(@pages.holder(hold), full)
    if @stakes.meet(candidate) { @stakes.add(candidate, change) }
    next = @pages.next_living(hold)
  }
}

// Returns the page of the next hold. With `is_once`, it skips the holds that don't stand for their
// pages. A search of a group's members then still comes to each page that only they hold.
inline fn Arbiter.next_page(edit self, edit search: Search, is_once: Bool = false) -> Place? {
  proved require @can_resume(search)
  claim @can_resume(search)

  loop {
    if search.entries.next() is some(entry) {
      hold = @pages.hold_at(entry) else continue
      if not is_once or @pages.stands_for_page(hold) { return hold.page }
    } else {
      search.entries = try @next_entries(edit search)
    }
  }
}

fn Arbiter.next_entries(edit self, edit search: Search) -> Span? {
  proved require @can_resume(search)
  claim @can_resume(search)

  loop {
    if @pages.next_entries(edit search.blocks) is some(entries) { return entries }
    process = try match search.scope {
      :lone(only) => if search.process is none { some(only) } else { none }
      :members(top) | :victims(top) => @next_process(search.process, top)
    }

    search.process = process
    if @is_in_scope(process, search.scope) { search.blocks = @pages.walk(process) }
  }
}

fn Arbiter.is_in_scope(self, process: u32, scope: Scope) -> Bool {
  match scope {
    :lone(only) => process == only
    :members(top) => @is_member(process, top)
    :victims(_) => @processes[process].is_killed
  }
}

spec fn Arbiter.can_resume(self, search: Search) -> Bool {
  match search.scope {
    :lone(_) => true
    :members(top) | :victims(top) => search.process is none or @is_inside(search.process, top)
  }
}
