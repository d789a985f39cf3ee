// A number for each group, and its totals up the tree. Only proofs use this.

import ./tree { Tree, only_groups_nest, moves_no_group }

pub spec type Counts { values: List<Int> }

pub spec fn Counts.zero(room: Int) -> Counts {
  opaque

  claim result.room() == max(room, 0)
  claim every group: u32 { result.of(group) == 0 }

  Counts { values: range_list(0, room).map(_ => 0) }
}

pub spec fn Counts.room(self) -> Int { @values.size }

pub spec fn Counts.of(self, group: u32) -> Int {
  if group < @room() { @values[group] } else { 0 }
}

pub spec fn Counts.plus(self, group: u32, amount: Int) -> Counts {
  opaque

  claim result.room() == @room()
  claim every other: u32 {
    result.of(other) == @of(other) + if other == group and group < @room() { amount } else { 0 }
  }

  if group >= @room() { return self }
  Counts { values: @values.with_item_at(group, @of(group) + amount) }
}

// The total for a group and all those below it.
pub spec fn Counts.within(self, tree: Tree, top: u32) -> Int {
  opaque

  range_list(0, @room()).sum(at => @part_within(tree, top, at))
}

spec fn Counts.part_within(self, tree: Tree, top: u32, at: Int) -> Int {
  if 0 <= at <= u32.max_value() and tree.contains(top, u32(at)) { @of(u32(at)) } else { 0 }
}

// The total for a group's children.
pub spec fn Counts.below(self, tree: Tree, parent: u32) -> Int {
  opaque

  range_list(0, @room()).sum(at => @part_below(tree, parent, at))
}

spec fn Counts.part_below(self, tree: Tree, parent: u32, at: Int) -> Int {
  if 0 <= at <= u32.max_value() and tree.parent_of(u32(at)) == parent { @of(u32(at)) } else { 0 }
}

// Whether no count is negative, and only the tree's groups have any.
pub spec fn Counts.fits(self, tree: Tree) -> Bool {
  @room() == tree.room()
    and every group: u32 { @of(group) == 0 or (@of(group) > 0 and tree.has(group)) }
}

// A change to one group changes the totals of just the groups that contain it.
pub proof fn adds_along_path(counts: Counts, tree: Tree, group: u32, amount: Int, top: u32) {
  about counts.plus(group, amount).within(tree, top)
  claim counts.plus(group, amount).within(tree, top)
    == counts.within(tree, top)
      + if group < counts.room() and tree.contains(top, group) { amount } else { 0 }

  if group < counts.room() {
    sum_differs_at(
      range_list(0, counts.room()),
      group,
      at => counts.part_within(tree, top, at),
      at => counts.plus(group, amount).part_within(tree, top, at),
    )
  }
}

pub proof fn adds_to_parent(counts: Counts, tree: Tree, group: u32, amount: Int, top: u32) {
  about counts.plus(group, amount).below(tree, top)
  claim counts.plus(group, amount).below(tree, top)
    == counts.below(tree, top)
      + if group < counts.room() and tree.parent_of(group) == top { amount } else { 0 }

  if group < counts.room() {
    sum_differs_at(
      range_list(0, counts.room()),
      group,
      at => counts.part_below(tree, top, at),
      at => counts.plus(group, amount).part_below(tree, top, at),
    )
  }
}

pub proof fn starts_at_zero(tree: Tree) {
  claim every top: u32 { Counts.zero(tree.room()).within(tree, top) == 0 }
  claim every top: u32 { Counts.zero(tree.room()).below(tree, top) == 0 }
}

pub proof fn is_zero_if_all_are(counts: Counts, tree: Tree, top: u32) {
  require counts.fits(tree)
  claim counts.within(tree, top) >= 0
  claim if counts.within(tree, top) == 0 {
    every group: u32 { not tree.contains(top, group) or counts.of(group) == 0 }
  }

  claim if every group: u32 { not tree.contains(top, group) or counts.of(group) == 0 } {
    counts.within(tree, top) == 0
  }
}

pub proof fn ignores_an_empty_leaf(counts: Counts, larger: Tree, smaller: Tree, leaf: u32?) {
  require smaller.is_sound(), larger.extends(smaller, leaf), counts.fits(smaller)
  claim every top: u32 { counts.within(larger, top) == counts.within(smaller, top) }
  claim every top: u32 { counts.below(larger, top) == counts.below(smaller, top) }
  claim if leaf is some(top) {
    counts.within(smaller, top) == 0 and counts.below(smaller, top) == 0
  }

  moves_no_group(larger, smaller, leaf)
  if leaf is some(top) {
    prove every group: u32 { not smaller.contains(top, group) or counts.of(group) == 0 } by {
      only_groups_nest(smaller, top, group)
    }

    is_zero_if_all_are(counts, smaller, top)
  }
}
