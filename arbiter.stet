// A memory accounting core for simulated processes. It charges their pages to nested groups,
// reclaims around protected minimums, and chooses whom to kill when nothing else works.
//
// An Arbiter sets aside all the memory that it needs when it's made, and never allocates again.

pub module

part candidates, killing, pressure, proofs/pressure, reclaiming, sharers

import ./core/abandoned { Abandoned }
import ./core/chains { Chains, no_list }
import ./core/groups { Groups, unlimited }
import ./core/jobs { Candidate, Jobs, is_highest, shares_highest }
import ./core/ledger { Place, Span }
import ./core/pages { Change, Hold, Mark, Pages, Standing, Walk, batch_size }
import ./core/reclaim { Planner, Quota, taken_within }
import ./core/scores { Scores }
import ./core/pool { Pool }
import ./core/stack { Stack }
import ./core/stakes { Stakes }
import ./core/totals { survives_adding, survives_removing }
import ./core/tree { Tree, vacant }

pub type Group = tree.Group
pub type Page = pages.Page
pub type Kind = pages.Kind

// Refers to a process. Once that has exited, the handle never refers to another.
pub type Process { pub readonly index: u32, serial: Int }

Process is Equal

// Links are 32 bits wide, and one table of them may have to number three kinds of thing.
pub type Count = Int where 0 <= it <= 1 << 30
pub type PositiveCount = Int where 1 <= it <= 1 << 30

pub data Options {
  // The machine's memory, which is the root group's limit.
  pages: Count,
  // The most groups at once, counting the root.
  groups: PositiveCount,
  // The most processes at once.
  processes: Count,
  // The most holds at once that came from `share_page`.
  shares: Count,
  // How far below the root a group may be. Each level costs four bytes a process.
  depth: Count = 16,
  // How many pages a group charges ahead. This changes the speed, and never an answer.
  charge_batch: PositiveCount = 64,
  // Reclaim frees up to the full group's limit divided by this, rounded up, so that the next few
  // pages needn't reclaim again.
  reclaim_divisor: PositiveCount = 128,
}

// What was done to make room for a page. A lost page's index may be given out again by the same
// call.
pub type Event =
  // The process lost a disposable page. Each of the page's holders gets one of these.
  | reclaimed(Process, Page)
  // The host should stop this process, and call `exit` when it has. Nothing waits for that.
  | killed(Kill)
  // A victim lost a page that no living process holds.
  | stripped(Process, Page)

// The victim, the group that was at its limit, and how many pages the death frees in that group.
// That may be 0 when a request kills several. `job` is the job that it dies with, if any.
pub data Kill { victim: Process, group: Group, pages: Int, job: Group? = none }

pub type Refusal =
  // This group is at its limit, and nothing could be freed in it.
  | out_of_memory(Group)
  // The process is a victim, perhaps of this very call.
  | killed
  | unknown_group
  | unknown_process
  | unknown_page
  | not_held
  | already_held
  | group_in_use
  | too_deep
  | too_many_groups
  | too_many_processes
  | too_many_shares
  // The root stands for the machine, so its limit and minimum can't be changed.
  | root_is_fixed
  // The group is using more pages than the limit that was asked for.
  | limit_below_usage

Refusal is Shown {
  fn text(self) -> Text {
    match self {
      :out_of_memory(group) => "group {group.index} is at its limit, and nothing can be freed"
      :killed => "the process has been killed"
      :unknown_group => "the group has been removed"
      :unknown_process => "the process has exited"
      :unknown_page => "the page has been freed"
      :not_held => "the process doesn't hold the page"
      :already_held => "the process already holds the page"
      :group_in_use => "the group is the root, or still has groups, processes or pages"
      :too_deep => "the group would be too far below the root (Options.depth)"
      :too_many_groups => "there's no room for another group (Options.groups)"
      :too_many_processes => "there's no room for another process (Options.processes)"
      :too_many_shares => "there's no room for another share (Options.shares)"
      :root_is_fixed => "the root's limit and minimum can't be changed"
      :limit_below_usage => "the group is using more pages than that limit"
    }
  }
}

type ProcessSlot {
  serial: Int = vacant,
  group: u32 = 0,
  is_exempt: Bool = false,
  // Pages keeps a copy of this, and says why.
  is_killed: Bool = false,
}

pub unique type Arbiter {
  groups: Groups,
  pages: Pages,
  abandoned: Abandoned,
  jobs: Jobs,
  processes: List<ProcessSlot>,
  vacant_processes: Pool,
  // Each group's own processes, including exempt ones and victims.
  processes_by_group: Chains,
  scores: Scores,
  // Each job's score, as it was last worked out for a shortage.
  job_scores: List<u32>,
  stakes: Stakes,
  // A heap of the candidates that had a stake when sharers began to die.
  ranking: Stack<Rank>,
  // Whether a death has freed a page in the full group, or given a member of it a score, since
  // sharers began to die. `kill_sharers` says why that's kept.
  has_eased: Bool = false,
  // The members of a job that are yet to die with it. The newest is on top.
  doomed: Stack<u32>,
  planner: Planner,
  max_depth: Count,
  reclaim_divisor: PositiveCount,
  last_process_serial: Int = 0,
}
  // Every page in use is charged to exactly one group, and no group is charged for anything else.
  claim every group: u32 { @groups.used_by(group) == @pages.used_by(group) }
  claim @abandoned.totals.fits(@groups.tree) and @jobs.totals.fits(@groups.tree)
  claim not @jobs.includes(tree.root)
  // Each process is listed in its group, which keeps that from being removed.
  claim @processes_by_group.is_sound() and @processes_by_group.node_count == @processes.size
  claim @scores.processes == @processes.size
  claim @vacant_processes.is_sound() and @last_process_serial >= 0
  claim every process: u32 {
    if @processes.get(process) is some(slot) and slot.serial != vacant {
      @vacant_processes.is_out(process)
        and @processes_by_group.list_of(process) == slot.group
        and @groups.tree.has(slot.group)
    } else {
      not @vacant_processes.is_out(process) and @processes_by_group.list_of(process) == no_list
    }
  }
  // An exempt process is never a victim.
  claim every slot in @processes { not (slot.is_exempt and slot.is_killed) }
  // A process keeps its group and its exemption until it exits.
  claim every method {
    every at, slot in old @processes {
      slot.serial == vacant
        or (@processes.get(at) is some(now)
          and (now.serial == vacant or now == ProcessSlot { ..slot, is_killed: now.is_killed }))
    }
  }
  // Only a request for a page makes anyone a victim.
  claim every method except [take_page, relieve, kill_sharers, kill, kill_process] {
    every process: u32 { not @is_new_victim(process, old self) }
  }
  // What the other methods leave alone.
  claim every method except [add_group, remove_group] { identical(@jobs, old @jobs) }
  claim every method except [add_group, remove_group, set_limit, set_minimum] {
    @groups.has_settings_of(old @groups)
  }
  claim every method except [
    add_process,
    exit,
    take_page,
    relieve,
    kill_sharers,
    kill,
    kill_process,
  ] { identical(@processes, old @processes) }

// Room is only ever made by `relieve`, and only for a request for a page.
claim never uses Arbiter.relieve except [Arbiter.take_page]
claim never uses Arbiter.strip except [Arbiter.relieve]
claim never uses Arbiter.reclaim except [Arbiter.relieve]
claim never uses Arbiter.drop except [Arbiter.relieve]
claim never uses Arbiter.kill except [Arbiter.relieve]
claim never uses Arbiter.kill_process except [Arbiter.kill]

pub fn Arbiter.new(options: Options) -> Arbiter {
  claim result.groups.limit_of(tree.root) == options.pages
  claim result.groups.minimum_of(tree.root) == 0

  groups = Groups.new(options.groups, options.pages, options.charge_batch)
  Arbiter {
    abandoned: Abandoned.new(options.pages, groups.tree),
    jobs: Jobs.new(groups.tree),
    groups,
    pages: Pages.new(options.pages, options.shares, options.processes, options.groups),
    processes: List.filled(options.processes, ProcessSlot {}),
    vacant_processes: Pool.new(options.processes),
    processes_by_group: Chains.new(options.processes, options.groups),
    scores: Scores.new(options.processes, levels: min(options.depth + 1, options.groups)),
    job_scores: List.filled(options.groups, u32(0)),
    stakes: Stakes.new(options.processes, options.groups),
    ranking: Stack.empty(options.processes, blank: Rank {}),
    doomed: Stack.empty(options.processes, blank: u32(0)),
    planner: Planner.new(options.groups),
    max_depth: options.depth,
    reclaim_divisor: options.reclaim_divisor,
  }
}

// The group that stands for the whole machine.
pub fn Arbiter.root(self) -> Group { @groups.tree.handle(tree.root) }

// Adds a group. Its limit and its minimum both count the pages of the groups below it too. If
// it's a job, a shortage at or above it judges its processes as one, and kills all of them or none.
pub fn Arbiter.add_group(
  edit self,
  parent: Group,
  limit: Size? = none,
  minimum: Size = 0,
  is_job: Bool = false,
) -> Group fails Refusal {
  claim never allocates

  // The group has the parent, limit and minimum that were asked for, and the others keep theirs.
  claim @groups.extends(old @groups, if succeeds { result.index } else { none })
  claim if succeeds {
    @groups.tree.parent_of(result.index) == parent.index
      and @groups.minimum_of(result.index) == minimum
      and @groups.has_limit(result.index, limit)
  }

  // It's a job just if that was asked for, and no other group becomes one or stops being one.
  claim @jobs.extends(old @jobs, if succeeds and is_job { result.index } else { none })

  slot = @find_group(parent)
  if @groups.tree.depth(slot) == @max_depth { fail Refusal.too_deep }
  spec smaller = @groups.tree
  added = @groups.add(slot, limit, minimum)
  proof survives_adding(@abandoned.totals, @groups.tree, smaller, added)
  proof survives_adding(@jobs.totals, @groups.tree, smaller, added)  // So it isn't a job yet.
  group = added else fail Refusal.too_many_groups
  if is_job {
    @jobs.add(@groups.tree, group)

    // An emergency mustn't be the first to write these.
    @job_scores[group] = 0
    @stakes.clear(:job(group))
  }

  @planner.prepare(group)
  @groups.tree.handle(group)
}

// Removes a group that has no groups or processes in it, and no pages charged to it.
pub fn Arbiter.remove_group(edit self, group: Group) fails Refusal {
  claim never allocates
  claim (old @groups).extends(@groups, if succeeds { group.index } else { none })
  claim every other: u32 {
    @jobs.includes(other) == (old @jobs.includes(other) and (fails or other != group.index))
  }

  slot = @find_group(group)
  if @processes_by_group.first(slot) is not none
      or @abandoned.totals.has_any_within(@groups.tree, slot)
      or not @groups.can_remove(slot) {
    fail Refusal.group_in_use
  }

  spec larger = @groups.tree
  if @jobs.has(slot) { @jobs.remove(@groups.tree, slot) }
  @groups.remove(slot)
  proof survives_removing(@abandoned.totals, larger, @groups.tree, slot)
  proof survives_removing(@jobs.totals, larger, @groups.tree, slot)  // It's no longer a job.
}

// Changes a group's limit, which shortages go by from the next request on. It makes no room, so a
// limit below the group's usage is refused.
pub fn Arbiter.set_limit(edit self, group: Group, limit: Size?) fails Refusal {
  claim never allocates

  // It's accepted just if the pages in use fit, whatever has been batched.
  claim succeeds
    == ((old self).is_resizable(group) and old @groups.is_within_limit(group.index, limit))
  claim if succeeds { @groups.has_limit(group.index, limit) } else { identical(self, old self) }
  claim @groups.minimum_of(group.index) == old @groups.minimum_of(group.index)
  claim @has_only_resized(group, old self)

  if not @groups.set_limit(@find_resizable(group), limit) { fail Refusal.limit_below_usage }
}

// Changes a group's minimum, which reclaim goes by from the next request on.
pub fn Arbiter.set_minimum(edit self, group: Group, minimum: Size) fails Refusal {
  claim never allocates
  claim succeeds == (old self).is_resizable(group)
  claim if succeeds {
    @groups.minimum_of(group.index) == minimum
  } else {
    identical(self, old self)
  }

  claim @groups.limit_of(group.index) == old @groups.limit_of(group.index)
  claim @has_only_resized(group, old self)

  @groups.set_minimum(@find_resizable(group), minimum)
}

spec fn Arbiter.is_resizable(self, group: Group) -> Bool {
  @groups.tree.find(group) is not none and group.index != tree.root
}

// Whether every page, process and job is as it was, and so is each other group's limit and minimum.
spec fn Arbiter.has_only_resized(self, group: Group, before: Arbiter) -> Bool {
  identical(self, Arbiter { ..before, groups: @groups })
    and @groups.has_usage_of(before.groups)
    and @groups.resizes_only(group.index, before.groups)
}

// Adds a process. One that's exempt is never killed, but its disposable pages can be reclaimed.
pub fn Arbiter.add_process(edit self, group: Group, is_exempt: Bool = false) -> Process
    fails Refusal {
  claim never allocates
  claim if succeeds {
    @processes[result.index].group == group.index
      and @processes[result.index].is_exempt == is_exempt
  }

  group_slot = @find_group(group)
  slot = @vacant_processes.get() else fail Refusal.too_many_processes
  @last_process_serial += 1
  @processes[slot] = ProcessSlot { serial: @last_process_serial, group: group_slot, is_exempt }
  @processes_by_group.push(group_slot, slot)
  @scores.clear(slot, @groups.tree.depth(group_slot))
  @stakes.clear(:lone(slot))
  @ranking.prepare(slot, blank: Rank {})
  @doomed.prepare(slot, blank: 0)
  @pages.admit(slot)
  @process_handle(slot)
}

// Releases all that a process holds, and forgets it.
pub fn Arbiter.exit(edit self, process: Process) fails Refusal {
  claim never allocates

  slot = @find_process(process)
  var walk = @pages.walk(slot)
  while @pages.next_entries(edit walk) is some(entries) { @release_all(slot, entries) }
  @pages.retire(slot)
  @processes_by_group.remove(slot)
  @processes[slot] = ProcessSlot {}
  @vacant_processes.put(slot)
}

// Gives a process a new page, and charges it to the process's group. If a limit is in the way,
// it makes room first, and calls `notify` with each thing that it does. It allocates nothing
// unless `notify` does, as proved.stet shows.
pub fn Arbiter.take_page(edit self, process: Process, kind: Kind, notify: fn(Event)) -> Page
    fails Refusal {
  spec asker = old @processes.get(process.index)?.group else tree.root
  spec was = old @groups

  // Nothing is taken from anyone, and nobody is refused for want of memory, unless pages that are
  // in use fill a group that the process is in. The shortage is then the lowest such group's.
  claim before Arbiter.relieve(_, full, _) { was.is_shortage(full, asker) }
  claim if fails :out_of_memory(full) { was.is_shortage(full.index, asker) }
  claim if (old self).find_living(process) succeeds
      and every top: u32 { not was.is_in_the_way(top, asker) } {
    succeeds and @pages.has_gained(old @pages, asker, 1)
  }

  // Nor is it refused while the full group has anything to give, or after killing anyone.
  claim if fails :out_of_memory(full) {
    @has_nothing_to_give(full.index) and @is_top_score(0, full.index)
  }

  claim if fails :out_of_memory(_) { identical(@processes, old @processes) }

  // The page is charged to the process's own group.
  claim if succeeds { @charged_to(result)?.index == asker }

  // One request kills at most one candidate, unless it comes to killing sharers. It only kills for
  // a limit that stood in its way.
  claim Arbiter.kill.calls.size <= 1 or Arbiter.kill_sharers called
  claim before Arbiter.kill(_, _, full, _) { was.is_shortage(full, asker) }
  claim before Arbiter.kill(_, _, full, _) {
    last Groups.charge(group: old @processes[process.index].group) returned :full(full)
  }

  slot = @find_living(process)
  group = @processes[slot].group
  if @groups.charge(group) is :full(full) {
    if not @relieve(full, notify) { fail Refusal.out_of_memory(@groups.tree.handle(full)) }
    if @processes[slot].is_killed { fail Refusal.killed }
    if @groups.charge(group) is :full(_) { panic("the freed page made room in every ancestor too") }
  }

  @scores.add(slot, height: 0)
  @groups.adjust_disposable(group, Int(kind is :disposable))
  @pages.add(slot, group, kind)
}

// Lets another process hold a page. The page stays charged to the group that took it.
pub fn Arbiter.share_page(edit self, process: Process, page: Page) fails Refusal {
  claim never allocates

  slot = @find_living(process)
  place = @find_page(page)
  if @pages.find_hold(slot, place) is not none { fail Refusal.already_held }
  if not @pages.can_add_share() { fail Refusal.too_many_shares }

  if @pages.is_plain(place) {
    @scores.remove(@pages.taker(place.block), height: 0)
  } else {
    match @pages.living(place) {
      :nobody => {
        @scores.add(slot, @height(slot, place))
        @change_standing(place, @pages.revive(place))
      }
      :one(holder) => @scores.remove(holder, @height(holder, place))
      :several => {}
    }
  }

  @pages.add_share(slot, @processes[slot].group, place)
}

// Ends a process's hold on a page, and frees the page if that was the last.
pub fn Arbiter.release_page(edit self, process: Process, page: Page) fails Refusal {
  claim never allocates

  slot = @find_process(process)
  place = @find_page(page)
  if @pages.is_plain(place) and @pages.taker(place.block) == slot {
    @pages.recycle(place)
    @free_plain(slot, @processes[slot].group, place.span())
  } else {
    @release(slot, @pages.find_hold(slot, place) else fail Refusal.not_held)
  }
}

// The pages in use that are charged to a group or to those below it. It visits each such group.
pub fn Arbiter.usage(self, group: Group) -> Int fails Refusal {
  // It's exact, whatever has been batched, and is never over the limit.
  claim if succeeds {
    result == @groups.used_within(group.index) and result <= @groups.limit_of(group.index)
  }

  @groups.usage(@find_group(group))
}

// A group's own limit, if it has one. The root's is the machine's pages.
pub fn Arbiter.limit(self, group: Group) -> Size? fails Refusal {
  claim succeeds == (@groups.tree.find(group) is not none)
  claim if succeeds { @groups.has_limit(group.index, result) }

  pages = @groups.limit(@find_group(group))
  if pages == unlimited { none } else { pages }
}

// A group's own minimum. The root's is 0.
pub fn Arbiter.minimum(self, group: Group) -> Size fails Refusal {
  claim succeeds == (@groups.tree.find(group) is not none)
  claim if succeeds { result == @groups.minimum_of(group.index) }

  @groups.minimum(@find_group(group))
}

// The group that a page is charged to, or none if the page has been freed.
pub fn Arbiter.charged_to(self, page: Page) -> Group? {
  // A page's group is still there, and is paying for it.
  claim if result is some(group) {
    @groups.tree.has(group.index) and @groups.used_by(group.index) > 0
  }

  @groups.tree.handle(@pages.group(try @pages.find(page)))
}

// Whether a process still holds a page.
pub fn Arbiter.holds(self, process: Process, page: Page) -> Bool {
  place = @pages.find(page) else return false
  @has_process(process) and @pages.find_hold(process.index, place) is not none
}

// Whether a process has been killed, and has yet to exit.
pub fn Arbiter.is_dying(self, process: Process) -> Bool {
  @has_process(process) and @processes[process.index].is_killed
}

// How many pages a process's death would free for a group, or none if it couldn't be the victim of
// that group's shortage. Being in a job makes no difference to this.
pub fn Arbiter.score(self, process: Process, group: Group) -> Int? fails Refusal {
  slot = @find_process(process)
  group_slot = @find_group(group)
  if @is_member(slot, group_slot) { @private_within(slot, group_slot) } else { none }
}

// How many pages the deaths of all a job's members would free for a group, or none if the job
// couldn't be the victim of that group's shortage. It visits each hold that they have on a page
// that has been shared.
pub fn Arbiter.job_score(self, job: Group, group: Group) -> Int? fails Refusal {
  claim if succeeds {
    (result is none)
      == (@jobs.highest_of(@groups.tree, job.index, group.index) != job.index
        or @has_no_members(job.index))
  }

  slot = @find_group(job)
  full = @find_group(group)
  if @job_of(slot, full) != slot { return none }
  @count_score(slot, full)
}

// How many of a process's private pages are charged within a group that it's in.
fn Arbiter.private_within(self, process: u32, top: u32) -> Int {
  claim result == @score_of(process, top)

  @scores.within(process, @groups.tree.depth(@processes[process].group) - @groups.tree.depth(top))
}

// Ends the holds that some of a process's entries stand for.
fn Arbiter.release_all(edit self, process: u32, entries: Span) {
  plain = @pages.plain(entries)
  for entry in entries {
    if plain.includes(entry) {
      @pages.recycle(entry)
    } else if @pages.hold_at(entry) is some(hold) {
      @release(process, hold)
    }
  }

  @free_plain(process, @processes[process].group, plain)
}

// Ends a process's hold on a page that isn't plain.
fn Arbiter.release(edit self, process: u32, hold: Hold) {
  page = hold.page
  @pages.remove_hold(hold)
  is_held = @pages.is_held(page)
  if not @processes[process].is_killed {
    match @pages.living(page) {
      :nobody => {
        @scores.remove(process, @height(process, page))
        if is_held { @change_standing(page, @pages.abandon(page)) }
      }
      :one(holder) => @scores.add(holder, @height(holder, page))
      :several => {}
    }
  }

  if not is_held {
    @free(page, @pages.group(page), (_, _) => {})
  }
}

// The height at which a page counts in a process's score.
inline fn Arbiter.height(self, process: u32, page: Place) -> Size {
  group = @processes[process].group
  @groups.tree.depth(group) - @groups.tree.common_depth(group, @pages.group(page))
}

// Frees some of a process's plain pages, once they've been recycled.
inline fn Arbiter.free_plain(edit self, process: u32, group: u32, plain: Span) {
  claim @groups.has_lost(old @groups, group, plain.size())
  claim @groups.has_only_freed(old @groups)

  if plain.mask == 0 { return }
  prove plain.size() > 0 by bits
  @scores.remove(process, height: 0, pages: plain.size())
  @groups.adjust_disposable(group, -@pages.remove_plain(plain, group))
  @groups.uncharge(group, plain.size())
}

// Takes a page that isn't plain from any holders that it has left, and frees it.
inline fn Arbiter.free(edit self, page: Place, group: u32, on_loss: fn(Process, Page)) {
  claim @groups.has_lost(old @groups, group, 1) and @groups.differs_only_at(group, old @groups)
  claim @abandoned.has_only_shrunk(old @abandoned)

  standing = @pages.remove(page, group, (holder, lost) => {
    on_loss(Process { index: holder, serial: @processes[holder].serial }, lost)
  })

  @groups.uncharge(group)
  @adjust_counts(group, standing, -1)
}

// Moves a page from one of its group's counts to another.
fn Arbiter.change_standing(edit self, page: Place, change: Change) {
  @adjust_counts(@pages.group(page), change.from, -1)
  @adjust_counts(@pages.group(page), change.to, 1)
}

// Adds a page to its group's disposable or abandoned ones, or takes it out if `change` is -1.
inline fn Arbiter.adjust_counts(edit self, group: u32, standing: Standing, change: Int) {
  claim @groups.has_usage_of(old @groups) and @groups.differs_only_at(group, old @groups)
  claim change > 0 or @abandoned.has_only_shrunk(old @abandoned)

  @groups.adjust_disposable(group, if standing is :disposable { change } else { 0 })
  :abandoned(page) = standing else return
  if change > 0 {
    @abandoned.add(@groups.tree, group, page)
  } else {
    @abandoned.remove(@groups.tree, page)
  }
}

fn Arbiter.find_group(self, group: Group) -> u32 {
  @groups.tree.find(group) else fail Refusal.unknown_group
}

fn Arbiter.find_resizable(self, group: Group) -> u32 {
  slot = @find_group(group)
  if slot == tree.root { fail Refusal.root_is_fixed }
  slot
}

fn Arbiter.find_page(self, page: Page) -> Place { @pages.find(page) else fail Refusal.unknown_page }

fn Arbiter.find_process(self, process: Process) -> u32 {
  if not @has_process(process) { fail Refusal.unknown_process }
  process.index
}

fn Arbiter.find_living(self, process: Process) -> u32 {
  slot = @find_process(process)
  if @processes[slot].is_killed { fail Refusal.killed }
  slot
}

fn Arbiter.has_process(self, process: Process) -> Bool {
  process.serial != vacant and @processes.get(process.index)?.serial == process.serial
}

fn Arbiter.process_handle(self, process: u32) -> Process {
  Process { index: process, serial: @processes[process].serial }
}
