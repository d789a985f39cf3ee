// Decides how many disposable pages each group gives up in a shortage.
//
// The pages that are wanted are divided from the top down, in proportion to what each group can
// spare.

import ./groups { Groups }
import ./split { Phase, Split }
import ./stack { Stack }
import ./tree { Tree, children_nest, root }

// A number of pages for a group to give up.
pub data Quota { group: u32 = 0, pages: u32 = 0 }

// A group's phase lasts from one plan to the next. The flag is only there to be written.
type Row { phase: Phase, is_prepared: Bool = false }

pub type Planner {
  rows: List<Row>,
  // What has yet to be divided between a group and those below it.
  pending: Stack<Quota>,
  // The latest plan. Each quota is for the pages that are charged to that very group.
  pub readonly due: Stack<Quota>,
}

pub fn Planner.new(groups: Size) -> Planner {
  var planner = Planner {
    rows: List.filled(groups, Row { phase: Phase.new() }),
    pending: Stack.empty(groups, Quota {}),
    due: Stack.empty(groups, Quota {}),
  }

  planner.prepare(root)
  planner
}

// Has the system back a new group's part of the tables, so that planning takes no memory.
pub fn Planner.prepare(edit self, group: u32) {
  @rows[group].is_prepared = true
  @pending.prepare(group, Quota {})
  @due.prepare(group, Quota {})
}

// Plans to reclaim up to `wanted` pages within `full`, and returns how many it found.
pub fn Planner.plan(edit self, groups: Groups, full: u32, wanted: Int) -> Size {
  // No stock is left anywhere within the group, where it would pass for pages in use.
  proved require groups.is_drained(full)
  claim result == min(wanted, groups.available(full))
  claim is_fair(@due.list(), [], groups, full, result)

  found = min(wanted, groups.available(full))
  @due.clear()
  @pending.clear()
  if found == 0 { return 0 }

  @pending.push(Quota { group: full, pages: u32(found) })
  while @pending.size > 0 { @divide(groups, proof_only(full), proof_only(found)) }

  found
}

// Divides the last pending quota between the group's children and its own pages.
fn Planner.divide(edit self, groups: Groups, full: ProofOnly<u32>, found: ProofOnly<Int>) {
  spec tree = groups.tree
  proved require groups.is_drained(full)
    and is_fair(@due.list(), @pending.list(), groups, full, found)
  proved require is_undivided(@due.list(), @pending.list(), tree)
  claim is_fair(@due.list(), @pending.list(), groups, full, found)
  claim is_undivided(@due.list(), @pending.list(), tree)

  var own = @pending.pop() else panic("a quota is pending")
  group = own.group
  var split = Split.new(own.pages, groups.available(group), edit @rows[group].phase)
  proof children_nest(tree, group)
  var next = groups.tree.first_child(group)
  while next is some(child) {
    invariant own.group == group
      and if next is some(at) { tree.parent_of(at) == group } else { true }
    invariant is_fair(@due.list() + [own], @pending.list(), groups, full, found)
    invariant is_undivided(@due.list() + [own], @pending.list(), tree)
    invariant every later: u32 {
      if tree.is_sibling_from(next, later) {
        has_none_within(@due.list() + [own], tree, later) and is_apart(@pending.list(), tree, later)
      }
    }

    pages = u32(split.next(groups.spare(child)))
    own.pages -= pages
    if pages > 0 { @pending.push(Quota { group: child, pages }) }
    next = groups.tree.next_sibling(child)
  }

  if own.pages > 0 { @due.push(own) }
}

// How many pages these quotas take from a group and those below it.
pub spec fn taken_within(quotas: [Quota], tree: Tree, top: u32) -> Int {
  quotas.sum(quota => if tree.contains(top, quota.group) { Int(quota.pages) } else { 0 })
}

// Whether the quotas are all within the full group and add up to what was found, and leave each
// group that's below it or beside it with its minimum.
pub spec fn is_fair(due: [Quota], pending: [Quota], groups: Groups, full: u32, found: Int) -> Bool {
  tree = groups.tree
  (every quota in due { tree.contains(full, quota.group) })
    and (every quota in pending { tree.contains(full, quota.group) })
    and every top: u32 {
      taken = taken_within(due, tree, top) + taken_within(pending, tree, top)
      if tree.contains(top, full) { taken == found } else { taken <= groups.above_minimum(top) }
    }
}

// Whether each pending quota is the only one within its group.
spec fn is_undivided(due: [Quota], pending: [Quota], tree: Tree) -> Bool {
  every at, quota in pending {
    has_none_within(due, tree, quota.group) and every other in 0..pending.size {
      other == at or not tree.contains(quota.group, pending[other].group)
    }
  }
}

spec fn has_none_within(quotas: [Quota], tree: Tree, top: u32) -> Bool {
  every quota in quotas { not tree.contains(top, quota.group) }
}

spec fn is_apart(quotas: [Quota], tree: Tree, group: u32) -> Bool {
  has_none_within(quotas, tree, group)
    and every quota in quotas { not tree.contains(quota.group, group) }
}
