// A slow, plain model of the rules. It keeps no counts, works out each answer from a list of all
// the pages, and calls none of the package's code.
import arbiter { Event, Group, Kill, Kind, Page, Process, Refusal }

pub data ModelGroup {
  handle: Group,
  parent: Group?,
  limit: Size?,
  minimum: Size,
  is_job: Bool = false,
}

pub data ModelProcess { handle: Process, group: Group, is_exempt: Bool, is_killed: Bool = false }

pub data ModelPage {
  handle: Page,
  group: Group,
  kind: Kind,
  taker: Process?,
  holders: List<Process>,
}

// The holders that count against Options.shares.
pub fn ModelPage.sharers(self) -> List<Process> { @holders.filter(holder => @taker != holder) }

// Each list is oldest first.
pub data Model {
  groups: List<ModelGroup>,
  reclaim_divisor: Int,
  processes: List<ModelProcess> = [],
  pages: List<ModelPage> = [],
}

pub fn Model.group(self, handle: Group) -> edit ModelGroup {
  @groups.first_where(group => group.handle == handle) else panic("no such group")
}

pub fn Model.process(self, handle: Process) -> edit ModelProcess {
  @processes.first_where(process => process.handle == handle) else panic("no such process")
}

// A group and then each of its ancestors.
pub fn Model.path(self, group: Group) -> List<Group> {
  var path: List<Group> = [group]
  while @group(path[path.size - 1]).parent is some(parent) { path.push(parent) }
  path
}

fn Model.within(self, pages: [ModelPage], top: Group) -> List<ModelPage> {
  pages.filter(page => @path(page.group).has(top))
}

pub fn Model.usage(self, top: Group) -> Int { @pages.count(page => @path(page.group).has(top)) }

// Each of these makes a change, or else says why it's refused.
pub fn Model.set_limit(edit self, group: Group, limit: Size?) -> Refusal? {
  if @group(group).parent is none { return :root_is_fixed }
  if limit is some(pages) and @usage(group) > pages { return :limit_below_usage }
  @group(group).limit = limit
  none
}

pub fn Model.set_minimum(edit self, group: Group, minimum: Size) -> Refusal? {
  if @group(group).parent is none { return :root_is_fixed }
  @group(group).minimum = minimum
  none
}

fn Model.living(self, page: ModelPage) -> List<Process> {
  page.holders.filter(holder => not @process(holder).is_killed)
}

pub fn Model.score(self, process: ModelProcess, top: Group) -> Int? {
  if process.is_exempt or process.is_killed or not @path(process.group).has(top) { return none }
  @within(@pages, top).count(page => @living(page) == [process.handle])
}

// Its members are oldest first.
data Candidate { job: Group?, members: List<Process> }

fn Model.members(self, top: Group) -> List<Process> {
  @processes
    .filter(
      process => not process.is_exempt and not process.is_killed and @path(process.group).has(top)
    )
    .map(process => process.handle)
}

// The candidates for a group's shortage. The one with the newest member is last.
fn Model.candidates(self, full: Group) -> List<Candidate> {
  var found = List<Candidate>()
  for process in @members(full) {
    job = @path(@process(process).group)
      .filter(at => @group(at).is_job and @path(at).has(full))
      .last()
    members: List<Process> = if job is some(top) { @members(top) } else { [process] }
    if members.last() == process { found.push(Candidate { job, members }) }
  }

  found
}

fn Model.candidate_score(self, candidate: Candidate, full: Group) -> Int {
  @within(@pages, full).count(page => {
    @is_holder(candidate, page) and @living(page).all(holder => candidate.members.has(holder))
  })
}

fn Model.is_holder(self, candidate: Candidate, page: ModelPage) -> Bool {
  @living(page).any(holder => candidate.members.has(holder))
}

pub fn Model.job_score(self, job: Group, full: Group) -> Int? {
  @candidate_score(try @candidates(full).first_where(candidate => candidate.job == job), full)
}

pub fn Model.share(edit self, process: Process, page: ModelPage) {
  at = @pages.find(page) else panic("no such page")
  @pages[at].holders.push(process)

  // A page that only victims held counts as new again.
  if @living(page).is_empty() {
    revived = @pages.remove(at)
    @pages.push(revived)
  }
}

pub fn Model.release(edit self, process: Process, released: fn(Page) -> Bool) {
  for edit page in @pages {
    if not released(page.handle) { continue }
    page.holders.retain(holder => holder != process)
    if page.taker == process { page.taker = none }
  }

  @pages.retain(page => not page.holders.is_empty())
}

pub type Outcome = had_room | stripped | reclaimed | killed | killed_sharers | refused(Group)

// Checks that the events are what the rules call for when a group needs a page, and applies them.
pub fn Model.make_room(edit self, group: Group, events: [Event]) -> Outcome {
  full = @path(group).first_where(at => @group(at).limit == @usage(at)) else {
    expect events.is_empty()
    return :had_room
  }

  abandoned = @within(@pages, full).filter(page => @living(page).is_empty())
  if not abandoned.is_empty() {
    @lose(abandoned, events, (process, page) => :stripped(process, page))
    return :stripped
  }

  if @reclaimable(full) > 0 {
    dropped = @pages.filter(page => events.has(:reclaimed(page.holders[0], page.handle)))
    @check_reclaim(full, dropped)
    @lose(dropped, events, (process, page) => :reclaimed(process, page))
    return :reclaimed
  }

  if @winnable(full).is_empty() {
    expect events.is_empty()
    return :refused(full)
  }

  @check_the_harm(full, events)
  candidates = @candidates(full)
  scores = candidates.map(candidate => @candidate_score(candidate, full))
  if scores.any(score => score > 0) {
    expect @kill_whole(highest(candidates, scores), full, events) == events.size
    return :killed
  }

  var told = 0
  while @group(full).limit == @usage(full) {
    told += @kill_whole(@next_sharer(full), full, events[told..])
  }

  expect told == events.size
  :killed_sharers
}

fn highest(candidates: [Candidate], counts: [Int]) -> Candidate {
  candidates[counts.find_last_where(count => count == counts.max()) else panic("nobody is left")]
}

fn Model.winnable(self, full: Group) -> List<ModelPage> {
  @within(@pages, full).filter(page => @living(page).all(holder => {
    not @process(holder).is_exempt and @path(@process(holder).group).has(full)
  }))
}

fn Model.next_sharer(self, full: Group) -> Candidate {
  candidates = @candidates(full)
  holders = @winnable(full).map(page => candidates.filter(candidate => @is_holder(candidate, page)))
  fewest = holders.map(sharers => sharers.size).min()
  held = candidates.map(candidate => {
    holders.count(sharers => sharers.size == fewest and sharers.has(candidate))
  })

  highest(candidates, held)
}

// Judges a request's victims by the harm, and not by how they're chosen.
fn Model.check_the_harm(self, full: Group, events: [Event]) {
  victims = events.filter_map(event => if event is :killed(kill) { kill.victim } else { none })
  expect victims.all(victim => @members(full).has(victim))

  // No job is left broken.
  for group in @groups.filter(group => group.is_job and @path(group.handle).has(full)) {
    members = @members(group.handle)
    expect members.all(member => victims.has(member) == victims.has(members[0]))
  }

  // No survivor loses a page.
  for event in events {
    expect event is not :stripped(holder, _) or victims.has(holder) or @process(holder).is_killed
  }

  // No candidate dies for nothing.
  candidates = @candidates(full)
  dead = candidates.filter(candidate => victims.has(candidate.members[0]))
  expect @within(@pages, full).any(page => {
    dead.all(candidate => @is_holder(candidate, page))
      and page.holders.all(holder => events.has(:stripped(holder, page.handle)))
  })

  expect @winnable(full).all(page => {
    candidates.count(candidate => @is_holder(candidate, page)) >= dead.size
  })
}

// Checks that the events start with a candidate's death, and returns how many of them that took.
fn Model.kill_whole(edit self, candidate: Candidate, full: Group, events: [Event]) -> Size {
  var told = 0
  for member in reverse candidate.members {
    size =
      1 + (events[told + 1..].find_where(event => event is :killed(_)) else events.size - told - 1)
    @kill(member, candidate.job, full, events[told..told + size])
    told += size
  }

  told
}

// Checks the events of one death, and applies them.
fn Model.kill(edit self, victim: Process, job: Group?, full: Group, events: [Event]) {
  pages = @score(@process(victim), full) else panic("that process may not be killed")
  expect events.first() == :killed(Kill { victim, group: full, pages, job })
  private = @pages.filter(page => @living(page) == [victim])
  @process(victim).is_killed = true
  @lose(private, events[1..], (process, page) => :stripped(process, page))
}

// Removes pages. Each of their holders has to have been told once, and nobody else.
fn Model.lose(edit self, lost: [ModelPage], events: [Event], event: fn(Process, Page) -> Event) {
  expect events.size == lost.sum(page => page.holders.size)
  for page in lost {
    expect page.holders.all(holder => events.has(event(holder, page.handle)))
  }

  @pages.retain(page => not lost.has(page))
}

// Whether every group below `top` that loses any of these pages keeps its minimum.
fn Model.keeps_minimums(self, top: Group, dropped: [ModelPage]) -> Bool {
  @groups.all(group => {
    if group.handle == top or not @path(group.handle).has(top) { return true }
    lost = @within(dropped, group.handle).size
    lost == 0 or @usage(group.handle) - lost >= group.minimum
  })
}

// Counts what reclaim could take for a shortage in `top`, by trying one page after another.
fn Model.reclaimable(self, top: Group) -> Int {
  var dropped = List<ModelPage>()
  for page in @within(@pages, top) {
    if page.kind is :disposable and @keeps_minimums(top, dropped + [page]) { dropped.push(page) }
  }

  dropped.size
}

// The rules leave the rounding open, so this judges a choice of pages instead of making one.
fn Model.check_reclaim(self, full: Group, dropped: [ModelPage]) {
  expect dropped.size == min(@usage(full).ceil_div(@reclaim_divisor), @reclaimable(full))
  expect dropped.all(page => page.kind is :disposable and @path(page.group).has(full))
  expect @keeps_minimums(full, dropped)
  for group in @groups {
    own = @pages.filter(page => page.group == group.handle and page.kind is :disposable)
    own_dropped = dropped.filter(page => page.group == group.handle)
    expect own[..own_dropped.size] == own_dropped

    quota = @within(dropped, group.handle).size
    if quota == 0 or not @path(group.handle).has(full) { continue }

    total = @reclaimable(group.handle)
    expect is_proportional(own_dropped.size, quota, own.size, total)
    for child in @groups.filter(child => child.parent == group.handle) {
      spare = min(@reclaimable(child.handle), max(@usage(child.handle) - child.minimum, 0))
      expect is_proportional(@within(dropped, child.handle).size, quota, spare, total)
    }
  }
}

fn is_proportional(given: Int, quota: Int, weight: Int, total: Int) -> Bool {
  (quota * weight).floor_div(total) <= given <= (quota * weight).ceil_div(total)
}
