// Decides how many disposable pages each group gives up in a shortage.
//
// What a group can spare is its own disposable pages plus what its children can spare, but no more
// than it has above its minimum. That's added up from the leaves. The pages that are wanted are
// then divided from the top down, in proportion to it.

import ./groups { Groups }
import ./split { Phase, Split }
import ./stack { Stack }

type Row {
  // The disposable pages that are charged to the group itself.
  own: Int = 0,
  // Those, and what its children can spare.
  available: Int = 0,
  spare: Int = 0,
  // What the group and those below it have to give up.
  quota: Int = 0,
  // This is the only field that lasts from one plan to the next.
  phase: Phase,
}

pub type Planner { rows: List<Row>, pending: Stack }

// A number of pages to drop, from those that are charged to this very group.
pub data Quota { group: u32, pages: Int }

pub fn Planner.new(groups: Size) -> Planner {
  Planner { rows: List.filled(groups, Row { phase: Phase.new() }), pending: Stack.empty(groups) }
}

// Plans to reclaim up to `wanted` pages within `top`, and returns how many it found. The caller
// then has to call `next` until that returns none.
pub fn Planner.plan(edit self, groups: Groups, top: u32, wanted: Int) -> Int {
  var next: u32? = top
  while next is some(group) {
    edit row = @rows[group]
    row.own = groups.disposable(group)
    row.available = row.own
    @pending.push(group)
    next = groups.next_within(group, top)
  }

  // Children come off the stack before their parents. The top's own minimum is left out, since a
  // minimum doesn't protect a group from its own limit.
  while @pending.pop() is some(group) and group != top {
    spare = min(@rows[group].available, groups.pages_above_minimum(group))
    @rows[group].spare = spare
    @rows[groups.parent(group)].available += spare
  }

  found = min(wanted, @rows[top].available)
  @assign(top, found)
  found
}

pub fn Planner.next(edit self, groups: Groups) -> Quota? {
  group = try @pending.pop()
  var split = Split.new(@rows[group].quota, @rows[group].available, edit @rows[group].phase)
  var next = groups.first_child(group)
  while next is some(child) {
    @assign(child, split.next(@rows[child].spare))
    next = groups.next_sibling(child)
  }

  Quota { group, pages: split.next(@rows[group].own) }
}

fn Planner.assign(edit self, group: u32, quota: Int) {
  if quota == 0 { return }
  @rows[group].quota = quota
  @pending.push(group)
}
