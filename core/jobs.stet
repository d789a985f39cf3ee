// Which groups are jobs.

part proofs/jobs

import ./counts { Counts, ignores_an_empty_leaf }
import ./tree { Tree, add_along_path, climbs, nests }

// What a shortage chooses among: a process by itself, or a job.
pub type Candidate = lone(u32) | job(u32)

pub type Jobs {
  is_job: List<Bool>,
  // How many there are in each group and below it, so that a shortage with none needn't search.
  totals: List<u32>,
  counts: ProofOnly<Counts>,
}
  claim @is_job.size == @totals.size
  claim every group: u32 { @counts.of(group) == Int(@includes(group)) }

pub fn Jobs.new(tree: Tree) -> Jobs {
  claim result.fits(tree) and every group: u32 { not result.includes(group) }

  Jobs {
    is_job: List.filled(tree.room(), false),
    totals: List.filled(tree.room(), u32(0)),
    counts: proof_only(Counts.zero(tree.room())),
  }
}

// Marks a new group as a job.
pub fn Jobs.add(edit self, tree: Tree, group: u32) {
  proved require tree.is_sound() and @fits(tree) and tree.has(group) and not @includes(group)
  claim @fits(tree) and @extends(old self, group)

  @is_job[group] = true
  add_along_path(edit @totals, tree, group, 1)
  @counts = proof_only(@counts.plus(group, 1))
}

// Forgets a job that's about to leave the tree.
pub fn Jobs.remove(edit self, tree: Tree, job: u32) {
  proved require tree.is_sound() and @fits(tree) and @includes(job)
  claim @fits(tree) and (old self).extends(self, job)

  @is_job[job] = false
  add_along_path(edit @totals, tree, job, -1)
  @counts = proof_only(@counts.plus(job, -1))
}

pub fn Jobs.has(self, group: u32) -> Bool {
  claim result == @includes(group)

  @is_job[group]
}

pub fn Jobs.has_any_within(self, tree: Tree, top: u32) -> Bool {
  proved require @fits(tree)

  // The stored total hides nothing.
  claim result or @has_none_within(tree, top)

  @totals[top] > 0
}

// The highest job on the way from a group up to `top`, counting both. It's none if there's no such
// job, or the group isn't within `top`.
pub inline fn Jobs.highest(self, tree: Tree, group: u32, top: u32) -> u32? {
  proved require tree.is_sound() and @fits(tree)
  claim result == @highest_of(tree, group, top)

  proof is_highest(self, tree, group, top)
  if not @has_any_within(tree, top) { return none }

  var found: u32? = none, at = group
  loop {
    invariant tree.contains(top, at) == tree.contains(top, group)
    invariant if tree.contains(top, group) {
      @highest_of(tree, group, top) == (@highest_of(tree, at, top) else found)
    }

    if @is_job[at] { found = at }
    if at == top { return found }
    at = try tree.above(at)
  }
}

pub spec fn Jobs.includes(self, group: u32) -> Bool { group < @is_job.size and @is_job[group] }

pub spec fn Jobs.has_none_within(self, tree: Tree, top: u32) -> Bool {
  every group: u32 { not (tree.contains(top, group) and @includes(group)) }
}

pub spec fn Jobs.highest_of(self, tree: Tree, group: u32, top: u32) -> u32? {
  decreases tree.level(group)

  if not tree.contains(top, group) { return none }
  if group != top
      and tree.parent_of(group) is some(parent)
      and tree.level(parent) < tree.level(group)
      and @highest_of(tree, parent, top) is some(job) {
    return job
  }

  if @includes(group) { group } else { none }
}

// Whether these are the other's jobs, but for that new one, if there is one.
pub spec fn Jobs.extends(self, other: Jobs, job: u32?) -> Bool {
  every group: u32 {
    if job == group {
      @includes(group) and not other.includes(group)
    } else {
      @includes(group) == other.includes(group)
    }
  }
}

// Whether every job is in this tree, and the totals are right for it.
pub spec fn Jobs.fits(self, tree: Tree) -> Bool {
  opaque

  @counts.fits(tree) and @totals.size == tree.room() and every top: u32 {
    top >= @totals.size or @totals[top] == @counts.within(tree, top)
  }
}
