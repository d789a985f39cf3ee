// The pages that only victims hold, by group and oldest first. Each is known by its detail's
// number.

import ./chains { Chains, no_list }
import ./counts { Counts, ignores_an_empty_leaf, is_zero_if_all_are, starts_at_zero }
import ./tree { Tree, add_along_path }

// The group whose list a page is on, if it's on one.
type Home { is_listed: Bool = false, group: u32 = 0 }

pub type Abandoned {
  lists: Chains,
  homes: List<Home>,
  // How many are listed in each group and those below it, so that most shortages needn't search.
  totals: List<u32>,
  counts: ProofOnly<Counts>,
}
  claim @lists.is_sound() and @lists.node_count == @homes.size
  claim every page: u32 {
    page >= @homes.size or @lists.list_of(page) == @homes[page].list()
  }
  claim every group: u32 {
    @counts.of(group) == @homes.count(home => home.list() == group)
  }

pub fn Abandoned.new(pages: Size, tree: Tree) -> Abandoned {
  claim result.fits(tree)

  proof starts_at_zero(tree)
  Abandoned {
    lists: Chains.new(pages, tree.room()),
    homes: List.filled(pages, Home {}),
    totals: List.filled(tree.room(), u32(0)),
    counts: proof_only(Counts.zero(tree.room())),
  }
}

pub fn Abandoned.add(edit self, tree: Tree, group: u32, page: u32) {
  proved require tree.is_sound() and @fits(tree)
  claim @fits(tree) and @group_of(page) == group and @lists.differs_only_at(page, old @lists)

  if @homes[page].is_listed or not tree.has(group) { panic("a page is listed once, in its group") }
  @homes[page] = Home { is_listed: true, group }
  @lists.push(group, page)
  add_along_path(edit @totals, tree, group, 1)
  @counts = proof_only(@counts.plus(group, 1))
}

pub fn Abandoned.remove(edit self, tree: Tree, page: u32) {
  proved require tree.is_sound() and @fits(tree)
  claim @fits(tree) and @group_of(page) == no_list and @lists.differs_only_at(page, old @lists)

  home = replace(edit @homes[page], Home {})
  if not home.is_listed { panic("an abandoned page is listed") }
  @lists.remove(page)
  add_along_path(edit @totals, tree, home.group, -1)
  @counts = proof_only(@counts.plus(home.group, -1))
}

// The oldest that's charged to the group itself.
pub fn Abandoned.first(self, group: u32) -> u32? {
  claim if result is none { @has_none_in(group) }

  @lists.first(group)
}

pub fn Abandoned.has_any_within(self, tree: Tree, top: u32) -> Bool {
  proved require @fits(tree)

  // The stored total hides nothing.
  claim result or @has_none_within(tree, top)

  proof is_zero_if_all_are(@counts, tree, top)
  @totals[top] > 0
}

spec fn Home.list(self) -> Int {
  if @is_listed { @group } else { no_list }
}

pub spec fn Abandoned.group_of(self, page: u32) -> Int { @lists.list_of(page) }

pub spec fn Abandoned.has_none_in(self, group: u32) -> Bool {
  every page: u32 { @group_of(page) != group }
}

pub spec fn Abandoned.has_none_within(self, tree: Tree, top: u32) -> Bool {
  every group: u32 { not tree.contains(top, group) or @has_none_in(group) }
}

// Whether no page has been listed since.
pub spec fn Abandoned.has_only_shrunk(self, before: Abandoned) -> Bool {
  every page: u32 {
    @group_of(page) == no_list or @group_of(page) == before.group_of(page)
  }
}

// Whether the totals are right for this tree.
pub spec fn Abandoned.fits(self, tree: Tree) -> Bool {
  @counts.fits(tree) and @totals.size == tree.room() and every top: u32 {
    top >= @totals.size or @totals[top] == @counts.within(tree, top)
  }
}

pub proof fn fits_larger(abandoned: Abandoned, larger: Tree, smaller: Tree, leaf: u32?) {
  require smaller.is_sound(), larger.extends(smaller, leaf), abandoned.fits(smaller)
  claim abandoned.fits(larger)

  ignores_an_empty_leaf(abandoned.counts, larger, smaller, leaf)
}

pub proof fn fits_smaller(abandoned: Abandoned, larger: Tree, smaller: Tree, leaf: u32?) {
  require smaller.is_sound(), larger.extends(smaller, leaf), abandoned.fits(larger)
  require if leaf is some(group) { abandoned.has_none_in(group) }
  claim abandoned.fits(smaller)

  if leaf is some(group) {
    prove every at, home in abandoned.homes { abandoned.group_of(u32(at)) == home.list() }
  }

  ignores_an_empty_leaf(abandoned.counts, larger, smaller, leaf)
}
