// Decides how many disposable pages each group gives up in a shortage.
//
// The pages that are wanted are divided from the top down, in proportion to what each group can
// spare.

import ./groups { Groups }
import ./split { Phase, Split }
import ./stack { Stack }

type Row {
  // What the group and those below it have to give up.
  quota: Int = 0,
  // This lasts from one plan to the next.
  phase: Phase,
}

pub type Planner { rows: List<Row>, pending: Stack }

// A number of pages to drop, from those that are charged to this very group.
pub data Quota { group: u32, pages: Int }

pub fn Planner.new(groups: Size) -> Planner {
  Planner { rows: List.filled(groups, Row { phase: Phase.new() }), pending: Stack.empty(groups) }
}

// Has the system back a new group's part of the tables, so that planning takes no memory.
pub fn Planner.prepare(edit self, group: u32) {
  @rows[group].quota = 0
  @pending.prepare(group)
}

// Plans to reclaim up to `wanted` pages within `top`, which has been drained, and returns how many
// it found. The caller then has to call `next` until that returns none.
pub fn Planner.plan(edit self, groups: Groups, top: u32, wanted: Int) -> Int {
  found = min(wanted, groups.available(top))
  @assign(top, found)
  found
}

pub fn Planner.next(edit self, groups: Groups) -> Quota? {
  group = try @pending.pop()
  var split = Split.new(@rows[group].quota, groups.available(group), edit @rows[group].phase)
  var next = groups.tree.first_child(group)
  while next is some(child) {
    @assign(child, split.next(groups.spare(child)))
    next = groups.tree.next_sibling(child)
  }

  Quota { group, pages: split.next(groups.disposable(group)) }
}

fn Planner.assign(edit self, group: u32, quota: Int) {
  if quota == 0 { return }
  @rows[group].quota = quota
  @pending.push(group)
}
