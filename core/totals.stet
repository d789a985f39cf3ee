// Counts something for each group together with those below it, so that a shortage can tell at once
// that there's none within the full group.

import ./counts { Counts, ignores_an_empty_leaf }
import ./tree { Tree, climbs }

// Only proofs need each group's own count.
pub type Totals { within: List<u32>, counts: ProofOnly<Counts> }

pub fn Totals.new(tree: Tree) -> Totals {
  claim result.fits(tree) and result.room() == tree.room()
  claim every group: u32 { result.of(group) == 0 }

  Totals { within: List.filled(tree.room(), u32(0)), counts: proof_only(Counts.zero(tree.room())) }
}

// Changes a group's own count, and so its total and each of its ancestors'.
pub fn Totals.adjust(edit self, tree: Tree, group: u32, change: Int) {
  proved require tree.is_sound() and @fits(tree)
  proved require if change > 0 { tree.has(group) } else { @of(group) + change >= 0 }
  claim @fits(tree) and @room() == old @room()
  claim every other: u32 {
    @of(other) == (old self).of(other) + if other == group { change } else { 0 }
  }

  add_along_path(edit @within, tree, group, change)
  @counts = proof_only(@counts.plus(group, change))
}

pub fn Totals.has_any_within(self, tree: Tree, top: u32) -> Bool {
  proved require @fits(tree)

  // The stored total hides nothing.
  claim result or every group: u32 { not tree.contains(top, group) or @of(group) == 0 }

  @within[top] > 0
}

fn add_along_path(edit totals: [u32], tree: Tree, group: u32, change: Int) {
  proved require tree.is_sound()
  claim every top: u32 {
    top >= totals.size
      or totals[top] == (old totals)[top] + if tree.contains(top, group) { change } else { 0 }
  }

  var next: u32? = group
  while next is some(at) {
    invariant every top: u32 { not tree.is_on_path(top, next) or tree.contains(top, group) }
    invariant every top: u32 {
      top >= totals.size
        or totals[top]
          == (old totals)[top] + if tree.is_passed(top, group, next) { change } else { 0 }
    }

    proof climbs(tree, at)
    totals[at] = u32(totals[at] + change)
    next = tree.above(at)
  }
}

// A group's own count.
pub spec fn Totals.of(self, group: u32) -> Int { @counts.of(group) }

pub spec fn Totals.room(self) -> Int { @within.size }

// Whether only this tree's groups have counts, and the totals are right for it.
pub spec fn Totals.fits(self, tree: Tree) -> Bool {
  opaque

  @counts.fits(tree)
    and @room() == tree.room()
    and every top: u32 { top >= @room() or @within[top] == @counts.within(tree, top) }
}

// The totals stay right as a group is added, and it starts with a count of 0.
pub proof fn survives_adding(totals: Totals, larger: Tree, smaller: Tree, leaf: u32?) {
  require smaller.is_sound(), larger.extends(smaller, leaf), totals.fits(smaller)
  claim totals.fits(larger) and if leaf is some(group) { totals.of(group) == 0 }

  ignores_an_empty_leaf(totals.counts, larger, smaller, leaf)
}

// They stay right as a group whose count is 0 is removed.
pub proof fn survives_removing(totals: Totals, larger: Tree, smaller: Tree, leaf: u32) {
  require smaller.is_sound(), larger.extends(smaller, leaf), totals.fits(larger)
  require totals.of(leaf) == 0
  claim totals.fits(smaller)

  ignores_an_empty_leaf(totals.counts, larger, smaller, leaf)
}
