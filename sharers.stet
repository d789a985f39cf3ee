// Decides who dies when no single death would free a page.
//
// The targets are the winnable pages that have the fewest living holders, and a process's stake is
// how many of them it holds. A death leaves the victim's targets with one holder fewer, and makes
// no other page winnable, so the next targets are just those. Stakes are therefore counted once,
// and then lowered for the pages that each victim doesn't hold.
//
// Each target is marked. In the end, only victims hold one, and it's freed. So between requests, no
// page has a mark, and no living process has a stake.

part of arbiter

// How many living holders each target has, how many targets there are, their mark, and the last
// victim, which holds them all.
type Targets { holders: Int, count: Int, mark: Mark = :red, victim: u32? = none }

// Comes once to each page that a victim holds, or else to each that might be winnable, by way of
// the processes that may be killed.
type Search { process: u32?, is_for_victim: Bool, blocks: Walk, entries: Span = Span {} }

// Finds the first targets and counts everyone's stake, or returns none if no page is winnable.
fn Arbiter.find_targets(edit self, full: u32) -> Targets? {
  var targets = Targets { holders: Int.max_value(), count: 0 }, search = @search(none)
  while @next_page(edit search, full) is some(page) {
    holders = @pages.count_living(page)
    if holders > targets.holders or not @is_winnable(page, full) { continue }
    if holders < targets.holders { targets = Targets { holders, count: 0 } }
    targets.count += 1
  }

  if targets.count == 0 { return none }
  search = @search(none)
  while @next_page(edit search, full) is some(page) {
    if @pages.count_living(page) == targets.holders and @is_winnable(page, full) {
      @pages.set_mark(page, targets.mark)
      @add_stakes(page, 1)
    }
  }

  targets
}

// Gives up the targets that the next victim doesn't hold, and returns what its death will leave.
fn Arbiter.narrow(edit self, targets: Targets, victim: u32, full: u32) -> Targets {
  kept = Targets { ..targets, holders: targets.holders - 1, count: @stakes[victim], victim }
  if kept.count == targets.count { return kept }

  // The victim's targets get the other mark, so those that still have the old one are the rest.
  mark: Mark = if targets.mark is :red { :blue } else { :red }
  var search = @search(victim)
  while @next_page(edit search, full) is some(page) {
    if @pages.mark(page) == targets.mark { @pages.set_mark(page, mark) }
  }

  search = @search(targets.victim)
  while @next_page(edit search, full) is some(page) {
    if @pages.mark(page) == targets.mark {
      @pages.set_mark(page, :blank)
      @add_stakes(page, -1)
    }
  }

  Targets { ..kept, mark }
}

// Whether a page is charged within the full group, and all its living holders may be killed.
fn Arbiter.is_winnable(self, page: Place, full: u32) -> Bool {
  @groups.tree.is_within(@pages.group(page), full) and @is_held_only_by_members(page, full)
}

fn Arbiter.add_stakes(edit self, page: Place, change: Int) {
  var next = @pages.first_living(page)
  while next is some(hold) {
    edit stake = @stakes[@pages.holder(hold)]
    stake = u32(stake + change)
    next = @pages.next_living(hold)
  }
}

// Starts a search of a victim's pages, or else of those that might be winnable.
fn Arbiter.search(self, victim: u32?) -> Search {
  blocks = if victim is some(process) { @pages.walk(process) } else { Walk { block: none } }
  Search { process: victim, is_for_victim: victim is not none, blocks }
}

fn Arbiter.next_page(edit self, edit search: Search, full: u32) -> Place? {
  proved require @can_resume(search, full)
  claim @can_resume(search, full)

  loop {
    if search.entries.next() is some(entry) {
      hold = @pages.hold_at(entry) else continue
      if search.is_for_victim or @pages.stands_for_page(hold) { return hold.page }
    } else if @pages.next_entries(edit search.blocks) is some(entries) {
      search.entries = entries
    } else {
      if search.is_for_victim { return none }
      process = try @next_member(search.process, full)
      search.process = process
      search.blocks = @pages.walk(process)
    }
  }
}

spec fn Arbiter.can_resume(self, search: Search, full: u32) -> Bool {
  search.is_for_victim or search.process is none or @is_inside(search.process, full)
}
