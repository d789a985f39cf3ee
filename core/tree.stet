// Which groups there are, and how they nest.

part proofs/tree

import ./chains { Chains, no_list }
import ./pool { Pool }

pub const root: u32 = 0

// The serial of a slot that has nothing in it. Real serials count up from 1, and are never reused.
pub const vacant = 0

// Refers to a group. Once that's removed, the handle never refers to another.
pub type Group { pub readonly index: u32, serial: Int }

Group is Equal

type Node {
  serial: Int = vacant,
  parent: u32? = none,
  depth: u32 = 0,
  // How many groups are below it.
  descendants: u32 = 0,
}

pub type Tree { nodes: List<Node>, vacant_slots: Pool, children: Chains, last_serial: Int }

// Makes a tree that has only its root, and room for `room` groups in all.
pub fn Tree.new(room: Size) -> Tree {
  require room >= 1
  claim result.is_sound() and result.room() == room
  claim every group: u32 { result.has(group) == (group == root) }

  var tree = Tree {
    nodes: List.filled(room, Node {}),
    vacant_slots: Pool.new(room),
    children: Chains.new(room, room),
    last_serial: 1,
  }

  _ = tree.vacant_slots.get()
  tree.nodes[root] = Node { serial: 1 }
  tree
}

// Returns the new group's slot, or none if there's no room for it.
pub fn Tree.add(edit self, parent: u32) -> u32? {
  proved require @is_sound() and @has(parent)
  claim @is_sound()
  claim if result is some(group) { @parent_of(group) == parent and group < @room() }
  claim @extends(old self, result)

  group = try @vacant_slots.get()
  @last_serial += 1
  @nodes[group] = Node { serial: @last_serial, parent, depth: @nodes[parent].depth + 1 }
  @children.push(parent, group)
  adjust_descendants(edit @nodes, parent, 1)
  group
}

// Removes a group that isn't the root, and has no children.
pub fn Tree.remove(edit self, group: u32) {
  proved require @is_sound() and @is_leaf(group)
  claim @is_sound()
  claim (old self).extends(self, group)

  parent = @parent(group)
  adjust_descendants(edit @nodes, parent, -1)
  @children.remove(group)
  @nodes[group] = Node {}
  @vacant_slots.put(group)
}

fn adjust_descendants(edit nodes: [Node], parent: u32, change: Int) {
  claim every at, node in nodes { node.is_placed_as((old nodes)[at]) }

  var next: u32? = parent
  while next is some(group) {
    nodes[group].descendants = u32(nodes[group].descendants + change)
    next = nodes[group].parent
  }
}

pub fn Tree.room(self) -> Size { @nodes.size }

pub fn Tree.has(self, group: u32) -> Bool { group < @nodes.size and @nodes[group].serial != vacant }

pub fn Tree.handle(self, group: u32) -> Group {
  Group { index: group, serial: @nodes[group].serial }
}

// Returns the group's slot, or none if it has been removed.
pub fn Tree.find(self, group: Group) -> u32? {
  claim if result is some(slot) { slot == group.index and @has(slot) }

  if @has(group.index) and @nodes[group.index].serial == group.serial { group.index } else { none }
}

pub fn Tree.depth(self, group: u32) -> Size { @nodes[group].depth }

pub fn Tree.descendants(self, group: u32) -> Size { @nodes[group].descendants }

// A group's parent, or none for the root.
pub fn Tree.above(self, group: u32) -> u32? {
  claim result == @parent_of(group)

  @nodes[group].parent
}

fn Tree.parent(self, group: u32) -> u32 { @above(group) else panic("nothing is above the root") }

pub fn Tree.first_child(self, group: u32) -> u32? {
  proved require @is_sound()
  claim if result is some(child) { @parent_of(child) == group }
  claim every other: u32 {
    @is_sibling_from(result, other) == (@parent_of(other) == group)
  }

  @children.first(group)
}

pub fn Tree.next_sibling(self, group: u32) -> u32? {
  proved require @is_sound() and @parent_of(group) is not none
  claim if result is some(sibling) { @parent_of(sibling) == @parent_of(group) }
  claim every other: u32 {
    @is_sibling_from(result, other) == (other != group and @is_sibling_from(group, other))
  }

  @children.next(group)
}

// Whether a group is `top`, or is somewhere below it.
pub fn Tree.is_within(self, group: u32, top: u32) -> Bool {
  proved require @is_sound()
  claim result == @contains(top, group)

  var at = group
  while at != top {
    invariant @contains(top, at) == @contains(top, group)

    at = @above(at) else return false
  }

  true
}

// The depth of the lowest group that contains both.
pub fn Tree.common_depth(self, first: u32, second: u32) -> Size {
  var left = first, right = second
  while left != right {
    if @depth(left) >= @depth(right) { left = @parent(left) } else { right = @parent(right) }
  }

  @depth(left)
}

// Returns the group after this one, in a walk of `top` and all that's below it. The walk starts at
// `top`, and comes to each group before its children.
pub fn Tree.next_within(self, group: u32, top: u32) -> u32? {
  proved require @is_sound() and @contains(top, group)

  // The walk stays within `top`, and meets each group there once.
  claim if result is some(next) { @contains(top, next) }
  claim every other: u32 {
    @is_ahead(top, result, other) == (other != group and @is_ahead(top, group, other))
  }

  proof splits_among_children(self, group)
  proof later_is_outside(self, top, group)
  if @first_child(group) is some(child) {
    proof ahead_of_child(self, top, child, group)
    return child
  }

  var at = group
  while at != top {
    invariant @contains(top, at)
    invariant every other: u32 { @is_later(top, at, other) == @is_later(top, group, other) }

    parent = @parent(at)
    if @next_sibling(at) is some(sibling) {
      proof ahead_of_child(self, top, sibling, parent)
      return sibling
    }

    at = parent
  }

  none
}

pub spec fn Tree.parent_of(self, group: u32) -> u32? { @node(group).parent }

// Whether going from parent to parent leads from a group to `top`.
pub spec fn Tree.contains(self, top: u32, group: u32) -> Bool {
  decreases @level(group)

  group == top
    or (@parent_of(group) is some(parent)
      and @level(parent) < @level(group)
      and @contains(top, parent))
}

// Whether a climb to the root has yet to deal with `top`, when it comes to `next`.
pub spec fn Tree.is_on_path(self, top: u32, next: u32?) -> Bool {
  next is some(at) and @contains(top, at)
}

pub spec fn Tree.is_passed(self, top: u32, start: u32, next: u32?) -> Bool {
  @contains(top, start) and not @is_on_path(top, next)
}

// Whether a group is `next`, or one of its later siblings.
pub spec fn Tree.is_sibling_from(self, next: u32?, group: u32) -> Bool {
  next is some(first)
    and @parent_of(group) == @parent_of(first)
    and (group == first or @children.rank(group) > @children.rank(first))
}

// Whether a walk of `top` has yet to deal with a group, when it comes to `next`.
pub spec fn Tree.is_ahead(self, top: u32, next: u32?, group: u32) -> Bool {
  next is some(at) and (@contains(at, group) or @is_later(top, at, group))
}

// Whether this is the other tree, but for that new leaf, if there is one.
pub spec fn Tree.extends(self, other: Tree, leaf: u32?) -> Bool {
  @room() == other.room() and every group: u32 {
    if leaf == group {
      @has(group) and not other.has(group)
    } else {
      @node(group).is_placed_as(other.node(group))
    }
  }
}

pub spec fn Tree.is_leaf(self, group: u32) -> Bool {
  every other: u32 { @parent_of(other) != group }
}

// Whether each group leads up to the root, and is listed as its parent's child.
pub spec fn Tree.is_sound(self) -> Bool {
  opaque

  @children.is_sound()
    and @children.node_count == @nodes.size
    and @vacant_slots.is_sound()
    and @last_serial > 0
    and @has(root)
    and (every group: u32 { @vacant_slots.is_out(group) == @has(group) })
    and (every group: u32 {
      (@parent_of(group) is none) == (group == root or not @has(group))
    })
    and every group: u32 {
      match @parent_of(group) {
        some(parent) =>
          @children.list_of(group) == parent and @has(parent) and @level(parent) < @level(group)
        none => @children.list_of(group) == no_list
      }
    }
}
