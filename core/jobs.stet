// Which groups are jobs.

part proofs/jobs

import ./totals { Totals }
import ./tree { Tree, climbs, nests }

// What a shortage chooses among: a process by itself, or a job.
pub type Candidate = lone(u32) | job(u32)

pub type Jobs { is_job: List<Bool>, pub readonly totals: Totals }
  claim @is_job.size == @totals.room()
  claim every group: u32 { @totals.of(group) == Int(@includes(group)) }

pub fn Jobs.new(tree: Tree) -> Jobs {
  claim result.totals.fits(tree) and every group: u32 { not result.includes(group) }

  Jobs { is_job: List.filled(tree.room(), false), totals: Totals.new(tree) }
}

// Marks a new group as a job.
pub fn Jobs.add(edit self, tree: Tree, group: u32) {
  proved require tree.is_sound() and @totals.fits(tree) and tree.has(group) and not @includes(group)
  claim @totals.fits(tree) and @extends(old self, group)

  @is_job[group] = true
  @totals.adjust(tree, group, 1)
}

// Forgets a job that's about to leave the tree.
pub fn Jobs.remove(edit self, tree: Tree, job: u32) {
  proved require tree.is_sound() and @totals.fits(tree) and @includes(job)
  claim @totals.fits(tree) and (old self).extends(self, job)

  @is_job[job] = false
  @totals.adjust(tree, job, -1)
}

pub fn Jobs.has(self, group: u32) -> Bool {
  claim result == @includes(group)

  @is_job[group]
}

// The highest job on the way from a group up to `top`, counting both. It's none if there's no such
// job, or the group isn't within `top`.
pub inline fn Jobs.highest(self, tree: Tree, group: u32, top: u32) -> u32? {
  proved require tree.is_sound() and @totals.fits(tree)
  claim result == @highest_of(tree, group, top)

  proof is_highest(self, tree, group, top)
  if not @totals.has_any_within(tree, top) { return none }

  var found: u32? = none, at = group
  loop {
    invariant tree.contains(top, at) == tree.contains(top, group)
    invariant if tree.contains(top, group) {
      @highest_of(tree, group, top) == (@highest_of(tree, at, top) else found)
    }

    if @is_job[at] { found = at }
    if at == top { return found }
    at = try tree.above(at)
  }
}

pub spec fn Jobs.includes(self, group: u32) -> Bool { group < @is_job.size and @is_job[group] }

pub spec fn Jobs.highest_of(self, tree: Tree, group: u32, top: u32) -> u32? {
  decreases tree.level(group)

  if not tree.contains(top, group) { return none }
  if group != top
      and tree.parent_of(group) is some(parent)
      and tree.level(parent) < tree.level(group)
      and @highest_of(tree, parent, top) is some(job) {
    return job
  }

  if @includes(group) { group } else { none }
}

// Whether these are the other's jobs, but for that new one, if there is one.
pub spec fn Jobs.extends(self, other: Jobs, job: u32?) -> Bool {
  every group: u32 {
    if job == group {
      @includes(group) and not other.includes(group)
    } else {
      @includes(group) == other.includes(group)
    }
  }
}
