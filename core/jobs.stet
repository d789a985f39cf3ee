// Which groups are jobs, and what the current shortage has worked out about each.

import ./tree { Tree, add_along_path }

type Tally {
  score: u32 = 0,
  stake: u32 = 0,
  // The last visit in which the job was met.
  visit: Int = 0,
}

pub type Jobs {
  is_job: List<Bool>,
  // How many there are in each group and below it, so that a shortage with none needn't search.
  totals: List<u32>,
  tallies: List<Tally>,
  last_visit: Int = 0,
}

pub fn Jobs.new(tree: Tree) -> Jobs {
  Jobs {
    is_job: List.filled(tree.room(), false),
    totals: List.filled(tree.room(), u32(0)),
    tallies: List.filled(tree.room(), Tally {}),
  }
}

// Marks a new group as a job. Its tally is written now, so that an emergency isn't the first to.
pub fn Jobs.add(edit self, tree: Tree, group: u32) {
  @is_job[group] = true
  @tallies[group] = Tally {}
  add_along_path(edit @totals, tree, group, 1)
}

// Forgets a job that's about to leave the tree.
pub fn Jobs.remove(edit self, tree: Tree, job: u32) {
  @is_job[job] = false
  add_along_path(edit @totals, tree, job, -1)
}

pub fn Jobs.has(self, group: u32) -> Bool { @is_job[group] }

pub fn Jobs.has_any_within(self, top: u32) -> Bool { @totals[top] > 0 }

pub fn Jobs.score(self, job: u32) -> Int { @tallies[job].score }

pub fn Jobs.set_score(edit self, job: u32, pages: Int) { @tallies[job].score = u32(pages) }

pub fn Jobs.stake(self, job: u32) -> Int { @tallies[job].stake }

pub fn Jobs.add_stake(edit self, job: u32, change: Int) {
  @tallies[job].stake = u32(@tallies[job].stake + change)
}

// Starts a visit to a page's holders, in which no job has been met yet.
pub fn Jobs.start_visit(edit self) { @last_visit += 1 }

// Returns whether this is the first time that the visit has met the job.
pub fn Jobs.meet(edit self, job: u32) -> Bool {
  replace(edit @tallies[job].visit, @last_visit) != @last_visit
}

// The highest job on the way from a group up to `top`, counting both. It's none if there's no such
// job, or the group isn't within `top`.
pub inline fn Jobs.highest(self, tree: Tree, group: u32, top: u32) -> u32? {
  if not @has_any_within(top) { return none }

  var found: u32? = none, at = group
  loop {
    if @is_job[at] { found = at }
    if at == top { return found }
    at = try tree.above(at)
  }
}
