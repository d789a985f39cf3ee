// The pages that only victims hold, by group and oldest first. Each is known by its detail's
// number.

import ./chains { Chains, no_list }
import ./totals { Totals }
import ./tree { Tree }

// The group whose list a page is on, if it's on one.
type Home { is_listed: Bool = false, group: u32 = 0 }

pub type Abandoned { lists: Chains, homes: List<Home>, pub readonly totals: Totals }
  claim @lists.is_sound() and @lists.node_count == @homes.size
  claim every page: u32 {
    page >= @homes.size or @lists.list_of(page) == @homes[page].list()
  }
  claim every group: u32 {
    @totals.of(group) == @homes.count(home => home.list() == group)
  }

pub fn Abandoned.new(pages: Size, tree: Tree) -> Abandoned {
  claim result.totals.fits(tree)

  Abandoned {
    lists: Chains.new(pages, tree.room()),
    homes: List.filled(pages, Home {}),
    totals: Totals.new(tree),
  }
}

pub fn Abandoned.add(edit self, tree: Tree, group: u32, page: u32) {
  proved require tree.is_sound() and @totals.fits(tree)
  claim @totals.fits(tree) and @group_of(page) == group and @lists.differs_only_at(page, old @lists)

  if @homes[page].is_listed or not tree.has(group) { panic("a page is listed once, in its group") }
  @homes[page] = Home { is_listed: true, group }
  @lists.push(group, page)
  @totals.adjust(tree, group, 1)
}

pub fn Abandoned.remove(edit self, tree: Tree, page: u32) {
  proved require tree.is_sound() and @totals.fits(tree)
  claim @totals.fits(tree)
    and @group_of(page) == no_list
    and @lists.differs_only_at(page, old @lists)

  home = replace(edit @homes[page], Home {})
  if not home.is_listed { panic("an abandoned page is listed") }
  @lists.remove(page)
  @totals.adjust(tree, home.group, -1)
}

// The oldest that's charged to the group itself.
pub fn Abandoned.first(self, group: u32) -> u32? {
  claim if result is none { @has_none_in(group) }

  @lists.first(group)
}

spec fn Home.list(self) -> Int {
  if @is_listed { @group } else { no_list }
}

pub spec fn Abandoned.group_of(self, page: u32) -> Int { @lists.list_of(page) }

pub spec fn Abandoned.has_none_in(self, group: u32) -> Bool {
  every page: u32 { @group_of(page) != group }
}

pub spec fn Abandoned.has_none_within(self, tree: Tree, top: u32) -> Bool {
  every group: u32 { not tree.contains(top, group) or @has_none_in(group) }
}

// Whether no page has been listed since.
pub spec fn Abandoned.has_only_shrunk(self, before: Abandoned) -> Bool {
  every page: u32 {
    @group_of(page) == no_list or @group_of(page) == before.group_of(page)
  }
}
