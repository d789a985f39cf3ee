// Facts about which job a group belongs to.

part of jobs

// The job that's found is on the way up to `top`, and contains every other that is.
pub proof fn is_highest(jobs: Jobs, tree: Tree, group: u32, top: u32) {
  require tree.is_sound()
  decreases tree.level(group)
  claim if jobs.highest_of(tree, group, top) is some(job) {
    jobs.includes(job)
      and tree.contains(top, job)
      and tree.contains(job, group)
      and jobs.highest_of(tree, job, top) == job
  }

  claim every other: u32 {
    if jobs.includes(other) and tree.contains(top, other) and tree.contains(other, group) {
      jobs.highest_of(tree, group, top) is some(job) and tree.contains(job, other)
    }
  } by {
    if tree.parent_of(other) is some(parent) { climbs(tree, other) }
  }

  if tree.parent_of(group) is some(parent) { is_highest(jobs, tree, parent, top) }
}

// All that's within a job belongs to the same highest one.
pub proof fn shares_highest(jobs: Jobs, tree: Tree, job: u32, group: u32, top: u32) {
  require tree.is_sound()
  decreases tree.level(group)
  claim if jobs.includes(job) and tree.contains(top, job) and tree.contains(job, group) {
    tree.contains(top, group)
      and jobs.highest_of(tree, job, top) is not none
      and jobs.highest_of(tree, group, top) == jobs.highest_of(tree, job, top)
  }

  climbs(tree, group)
  if tree.parent_of(group) is some(parent) { shares_highest(jobs, tree, job, parent, top) }
}
