// Facts about how groups nest.

part of tree

spec fn Tree.node(self, group: u32) -> Node {
  if group < @nodes.size { @nodes[group] } else { Node {} }
}

pub spec fn Tree.level(self, group: u32) -> Int { @node(group).depth }

spec fn Node.is_placed_as(self, other: Node) -> Bool {
  @serial == other.serial and @parent == other.parent and @depth == other.depth
}

// The child of `top` that contains a group, if any does.
pub spec fn Tree.branch(self, top: u32, group: u32) -> u32? {
  decreases @level(group)

  parent = try @parent_of(group)
  if parent == top { return group }
  if @level(parent) < @level(group) { @branch(top, parent) } else { none }
}

// Whether a walk of `top` comes to a group after all that's within `at`.
spec fn Tree.is_later(self, top: u32, at: u32, group: u32) -> Bool {
  decreases @level(at)

  if at == top { return false }
  parent = @parent_of(at) else return false
  (@branch(parent, group) is some(child) and child != at and @is_sibling_from(at, child))
    or (@level(parent) < @level(at) and @is_later(top, parent, group))
}

proof fn is_deeper(tree: Tree, top: u32, group: u32) {
  decreases tree.level(group)
  claim if tree.contains(top, group) { group == top or tree.level(top) < tree.level(group) }
}

// The groups that contain one are itself, and those that contain its parent.
pub proof fn climbs(tree: Tree, group: u32) {
  require tree.is_sound()
  claim if tree.parent_of(group) is some(parent) {
    tree.has(group) and tree.has(parent) and not tree.contains(group, parent)
  }

  claim every top: u32 {
    tree.contains(top, group)
      == (top == group or (tree.parent_of(group) is some(parent) and tree.contains(top, parent)))
  }

  if tree.parent_of(group) is some(parent) { is_deeper(tree, group, parent) }
}

pub proof fn nests(tree: Tree, top: u32, middle: u32, group: u32) {
  decreases tree.level(group)
  claim if tree.contains(middle, group) {
    (if tree.contains(top, middle) { tree.contains(top, group) } else { true })
      and (not tree.contains(top, group)
        or tree.contains(top, middle)
        or tree.contains(middle, top))
  }
}

pub proof fn children_nest(tree: Tree, parent: u32) {
  require tree.is_sound()
  claim every child: u32 {
    every other: u32 {
      if tree.parent_of(child) == parent {
        not tree.contains(child, parent)
          and tree.contains(other, child) == (other == child or tree.contains(other, parent))
          and (tree.contains(parent, other) or not tree.contains(child, other))
      }
    }
  } by {
    climbs(tree, child)
    nests(tree, parent, child, other)
  }
}

// A vacant slot is within nothing else, and nothing else is within it.
pub proof fn only_groups_nest(tree: Tree, top: u32, group: u32) {
  require tree.is_sound()
  decreases tree.level(group)
  claim if tree.contains(top, group) { top == group or (tree.has(top) and tree.has(group)) }

  if tree.parent_of(group) is some(parent) { only_groups_nest(tree, top, parent) }
}

// Every group is within the root, so every page counts against the machine's limit.
pub proof fn root_contains(tree: Tree, group: u32) {
  require tree.is_sound()
  decreases tree.level(group)
  claim tree.contains(root, group) == tree.has(group)

  if tree.parent_of(group) is some(parent) { root_contains(tree, parent) }
}

pub proof fn moves_no_group(larger: Tree, smaller: Tree, leaf: u32?) {
  require smaller.is_sound(), larger.extends(smaller, leaf)
  claim every top: u32 {
    every group: u32 {
      leaf == group or larger.contains(top, group) == smaller.contains(top, group)
    }
  } by {
    stays_put(larger, smaller, leaf, top, group)
  }
}

proof fn stays_put(larger: Tree, smaller: Tree, leaf: u32?, top: u32, group: u32) {
  require smaller.is_sound(), larger.extends(smaller, leaf)
  decreases smaller.level(group)
  claim leaf == group or larger.contains(top, group) == smaller.contains(top, group)

  if smaller.parent_of(group) is some(parent) { stays_put(larger, smaller, leaf, top, parent) }
}

// A group that's below `top` is within exactly one of its children.
pub proof fn has_one_branch(tree: Tree, top: u32, group: u32) {
  require tree.is_sound()
  decreases tree.level(group)
  claim (tree.branch(top, group) is not none) == (group != top and tree.contains(top, group))
  claim every child: u32 {
    (tree.branch(top, group) == child)
      == (tree.parent_of(child) == top and tree.contains(child, group))
  }

  climbs(tree, group)
  if tree.parent_of(group) is some(parent) { has_one_branch(tree, top, parent) }
}

proof fn splits_among_children(tree: Tree, top: u32) {
  require tree.is_sound()
  claim every group: u32 {
    match tree.branch(top, group) {
      some(child) => tree.parent_of(child) == top and group != top and tree.contains(top, group)
      none => group == top or not tree.contains(top, group)
    }
  } by {
    has_one_branch(tree, top, group)
  }
}

proof fn ahead_of_child(tree: Tree, top: u32, child: u32, parent: u32) {
  require tree.is_sound(), tree.parent_of(child) == parent, tree.contains(top, parent)
  claim tree.contains(top, child)
  claim every group: u32 {
    tree.is_ahead(top, child, group)
      == (tree.is_later(top, parent, group)
        or (tree.branch(parent, group) is some(other) and tree.is_sibling_from(child, other)))
  } by {
    has_one_branch(tree, parent, group)
  }

  climbs(tree, child)
}

proof fn later_is_outside(tree: Tree, top: u32, at: u32) {
  require tree.is_sound()
  decreases tree.level(at)
  claim every group: u32 {
    not (tree.is_later(top, at, group) and tree.contains(at, group))
  }

  if at != top and tree.parent_of(at) is some(parent) {
    later_is_outside(tree, top, parent)
    prove every group: u32 {
      not (tree.is_later(top, at, group) and tree.contains(at, group))
    } by {
      has_one_branch(tree, parent, group)
    }
  }
}
