// A plain arbiter, which searches lists for everything and calls none of the package's code.
//
// model.tests judges answers by the rules. This one also fixes what the rules leave open: which
// index a page gets, how reclaim rounds, and the order of events. Everything is named by its index.
import arbiter { Kind }

pub type Note = reclaimed(Int, Int) | stripped(Int, Int) | killed(Int, Int, Int, Int?)
pub type Answer = page(Int) | out_of_memory(Int) | killed

type PlainGroup {
  // The group and then each of its ancestors.
  path: List<Int>,
  limit: Size?,
  minimum: Int,
  is_job: Bool = false,
  children: List<Int> = [],
  turn: u32 = 0,
  usage: Int = 0,
  disposable: List<Int> = [],
  abandoned: List<Int> = [],
}

type PlainProcess {
  group: Int,
  is_exempt: Bool,
  born: Int,
  is_killed: Bool = false,
  held: List<Int> = [],
}

type PlainPage { group: Int, kind: Kind, holders: List<Int> }

type Candidate = lone(Int) | job(Int)

// Each list is oldest first.
pub type PlainArbiter {
  reclaim_divisor: Int,
  groups: Map<Int, PlainGroup>,
  processes: Map<Int, PlainProcess> = Map(),
  pages: Map<Int, PlainPage> = Map(),
  freed: List<Int> = [],
  births: Int = 0,
}

pub fn PlainArbiter.new(pages: Size, reclaim_divisor: Int) -> PlainArbiter {
  root = PlainGroup { path: [0], limit: pages, minimum: 0 }
  PlainArbiter { reclaim_divisor, groups: Map.of_pairs([(0, root)]) }
}

fn PlainArbiter.group(self, index: Int) -> edit PlainGroup {
  @groups.get(index) else panic("no such group")
}

fn PlainArbiter.process(self, index: Int) -> edit PlainProcess {
  @processes.get(index) else panic("no such process")
}

fn PlainArbiter.page(self, index: Int) -> edit PlainPage {
  @pages.get(index) else panic("no such page")
}

pub fn PlainArbiter.add_group(
  edit self,
  group: Int,
  parent: Int,
  limit: Size?,
  minimum: Int,
  is_job: Bool,
) {
  var path: List<Int> = [group]
  path.extend(@group(parent).path)
  @groups[group] = PlainGroup { path, limit, minimum, is_job }
  @group(parent).children.push(group)
}

// Returns false if the group uses more than that.
pub fn PlainArbiter.set_limit(edit self, group: Int, limit: Size?) -> Bool {
  if limit is some(pages) and @usage(group) > pages { return false }
  @group(group).limit = limit
  true
}

pub fn PlainArbiter.set_minimum(edit self, group: Int, minimum: Int) {
  @group(group).minimum = minimum
}

pub fn PlainArbiter.add_process(edit self, process: Int, group: Int, is_exempt: Bool) {
  @births += 1
  @processes[process] = PlainProcess { group, is_exempt, born: @births }
}

pub fn PlainArbiter.exit(edit self, process: Int) {
  for page in copy @process(process).held { @release(process, page) }
  _ = @processes.swap_remove(process)
}

pub fn PlainArbiter.usage(self, group: Int) -> Int { @group(group).usage }

pub fn PlainArbiter.held(self, process: Int) -> [Int] { @process(process).held }

pub fn PlainArbiter.is_killed(self, process: Int) -> Bool { @process(process).is_killed }

pub fn PlainArbiter.score(self, process: Int, top: Int) -> Int? {
  found = @process(process)
  if found.is_exempt or found.is_killed or not @group(found.group).path.has(top) { return none }
  found.held.count(page => @living(page) == 1 and @group(@page(page).group).path.has(top))
}

pub fn PlainArbiter.take_page(
  edit self,
  process: Int,
  kind: Kind,
  edit notes: List<Note>,
) -> Answer {
  if @is_killed(process) { return :killed }
  group = @process(process).group
  path = copy @group(group).path
  if path.first_where(at => @group(at).limit == @usage(at)) is some(full) {
    if not (@strip_abandoned(full, edit notes)
        or @reclaim(full, edit notes)
        or @kill_by_score(full, edit notes)
        or @kill_sharers(full, edit notes)) {
      return :out_of_memory(full)
    }

    if @is_killed(process) { return :killed }
  }

  page = @freed.pop() else @pages.size
  @pages[page] = PlainPage { group, kind, holders: [] }
  for at in path { @group(at).usage += 1 }
  @share(process, page)
  :page(page)
}

pub fn PlainArbiter.share(edit self, process: Int, page: Int) {
  if @living(page) == 0 {
    is_disposable = @page(page).kind is :disposable
    home = @page(page).group
    @group(home).abandoned.retain(other => other != page)
    if is_disposable { @group(home).disposable.push(page) }
  }

  @page(page).holders.push(process)
  @process(process).held.push(page)
}

pub fn PlainArbiter.release(edit self, process: Int, page: Int) {
  @page(page).holders.retain(holder => holder != process)
  @process(process).held.retain(other => other != page)
  @abandon_if_unused(page)
  if not @page(page).holders.is_empty() { return }

  home = @page(page).group
  @group(home).abandoned.retain(other => other != page)
  for at in copy @group(home).path { @group(at).usage -= 1 }
  _ = @pages.swap_remove(page)
  @freed.push(page)
}

fn PlainArbiter.living(self, page: Int) -> Int {
  @page(page).holders.count(holder => not @is_killed(holder))
}

fn PlainArbiter.abandon_if_unused(edit self, page: Int) {
  if @living(page) > 0 { return }
  home = @page(page).group
  @group(home).disposable.retain(other => other != page)
  @group(home).abandoned.push_unique(page)
}

fn PlainArbiter.evict(edit self, page: Int, edit notes: List<Note>) {
  is_stripped = @living(page) == 0
  for holder in copy @page(page).holders {
    notes.push(if is_stripped { :stripped(holder, page) } else { :reclaimed(holder, page) })
    @release(holder, page)
  }
}

fn PlainArbiter.strip_abandoned(edit self, top: Int, edit notes: List<Note>) -> Bool {
  for page in copy @group(top).abandoned { @evict(page, edit notes) }
  for child in copy @group(top).children { _ = @strip_abandoned(child, edit notes) }
  not notes.is_empty()
}

fn PlainArbiter.available(self, top: Int) -> Int {
  @group(top).disposable.size + @group(top).children.sum(child => @spare(child))
}

fn PlainArbiter.spare(self, top: Int) -> Int {
  min(@available(top), max(@usage(top) - @group(top).minimum, 0))
}

fn PlainArbiter.reclaim(edit self, full: Int, edit notes: List<Note>) -> Bool {
  quota = min(@usage(full).ceil_div(@reclaim_divisor), @available(full))
  @give_up(full, quota, edit notes)
  quota > 0
}

fn PlainArbiter.give_up(edit self, top: Int, quota: Int, edit notes: List<Note>) {
  if quota == 0 { return }
  total = @available(top)
  turn = @group(top).turn +% 0x9e37_79b9
  @group(top).turn = turn

  var due = Int(turn) * total / (1 << 32), own = quota, parts = List<(Int, Int)>()
  for child in @group(top).children {
    due += @spare(child) * quota
    parts.push((child, due / total))
    own -= due / total
    due %= total
  }

  for page in copy @group(top).disposable[..own] { @evict(page, edit notes) }
  for (child, pages) in reverse parts { @give_up(child, pages, edit notes) }
}

// The candidate that a process belongs to, or none if it may not be killed.
fn PlainArbiter.candidate(self, process: Int, full: Int) -> Candidate? {
  found = @process(process)
  if found.is_exempt or found.is_killed { return none }
  path = @group(found.group).path
  job = path[..(try path.find(full)) + 1].last_where(at => @group(at).is_job)
    else return :lone(process)
  :job(job)
}

// The candidates that hold each winnable page.
fn PlainArbiter.holders(self, full: Int) -> List<Set<Candidate>> {
  @pages.keys().filter(page => @is_winnable(page, full)).map(page => {
    Set.of(@page(page).holders.filter_map(holder => @candidate(holder, full)))
  })
}

pub fn PlainArbiter.job_score(self, job: Int, full: Int) -> Int? {
  if not @processes.keys().any(process => @candidate(process, full) == :job(job)) { return none }
  @holders(full).count(holders => holders.size == 1 and holders.has(:job(job)))
}

fn PlainArbiter.kill_by_score(edit self, full: Int, edit notes: List<Note>) -> Bool {
  private = @holders(full).filter(holders => holders.size == 1)
  if not private.is_empty() { @kill_top_holder(private, full, edit notes) }
  not private.is_empty()
}

fn PlainArbiter.kill_sharers(edit self, full: Int, edit notes: List<Note>) -> Bool {
  while @group(full).limit == @usage(full) {
    winnable = @holders(full)
    fewest = winnable.map(holders => holders.size).min() else return false
    @kill_top_holder(winnable.filter(holders => holders.size == fewest), full, edit notes)
  }

  true
}

// Kills the candidate that holds the most of some pages.
fn PlainArbiter.kill_top_holder(
  edit self,
  pages: [Set<Candidate>],
  full: Int,
  edit notes: List<Note>,
) {
  var held = Map<Candidate, Int>()
  for holders in pages {
    for holder in holders { held.increment(holder) }
  }

  by_age = @processes.keys().sorted_by(process => @process(process).born)
  candidates = by_age.filter_map(process => @candidate(process, full))
  most = held.values().max()
  chosen =
    candidates.last_where(candidate => held.get(candidate) == most) else panic("nobody is left")
  job: Int? = if chosen is :job(group) { group } else { none }
  for process in reverse by_age {
    if @candidate(process, full) == chosen { @kill(process, job, full, edit notes) }
  }
}

fn PlainArbiter.is_winnable(self, page: Int, full: Int) -> Bool {
  @group(@page(page).group).path.has(full) and @page(page).holders.all(holder => {
    found = @process(holder)
    found.is_killed or (not found.is_exempt and @group(found.group).path.has(full))
  })
}

fn PlainArbiter.kill(edit self, victim: Int, job: Int?, full: Int, edit notes: List<Note>) {
  notes.push(:killed(victim, full, @score(victim, full) else panic("it may not be killed"), job))
  @process(victim).is_killed = true
  for page in copy @process(victim).held {
    if @living(page) == 0 { @evict(page, edit notes) }
  }
}
