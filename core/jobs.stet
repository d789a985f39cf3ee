// Which groups are jobs.

import ./tree { Tree, add_along_path }

// What a shortage chooses among: a process by itself, or a job.
pub type Candidate = lone(u32) | job(u32)

pub type Jobs {
  is_job: List<Bool>,
  // How many there are in each group and below it, so that a shortage with none needn't search.
  totals: List<u32>,
}

pub fn Jobs.new(tree: Tree) -> Jobs {
  Jobs { is_job: List.filled(tree.room(), false), totals: List.filled(tree.room(), u32(0)) }
}

// Marks a new group as a job.
pub fn Jobs.add(edit self, tree: Tree, group: u32) {
  @is_job[group] = true
  add_along_path(edit @totals, tree, group, 1)
}

// Forgets a job that's about to leave the tree.
pub fn Jobs.remove(edit self, tree: Tree, job: u32) {
  @is_job[job] = false
  add_along_path(edit @totals, tree, job, -1)
}

pub fn Jobs.has(self, group: u32) -> Bool { @is_job[group] }

pub fn Jobs.has_any_within(self, top: u32) -> Bool { @totals[top] > 0 }

// The highest job on the way from a group up to `top`, counting both. It's none if there's no such
// job, or the group isn't within `top`.
pub inline fn Jobs.highest(self, tree: Tree, group: u32, top: u32) -> u32? {
  if not @has_any_within(top) { return none }

  var found: u32? = none, at = group
  loop {
    if @is_job[at] { found = at }
    if at == top { return found }
    at = try tree.above(at)
  }
}
