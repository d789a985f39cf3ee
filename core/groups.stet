// The tree of groups, and the pages that are charged to each.
//
// A charge counts against a group and all its ancestors. So that most charges needn't walk the
// tree, a group charges a batch at a time, and keeps what it hasn't used yet as its stock.
//
// What a group can spare for reclaim is its own disposable pages plus what its children can spare,
// but no more than it has above its minimum. That's brought up to date when stocks are drained, so
// a shortage only visits the groups that have changed.

part proofs/groups

import ./counts { Counts, ignores_an_empty_leaf, is_zero_if_all_are, starts_at_zero }
import ./stack { Stack }
import ./tree { Tree, climbs, root, moves_no_group }

// The limit of a group that has none. It's more than any Size.
pub const unlimited = Int.max_value()

// The sum of what a group's children can spare. Each may have last been settled at a different
// time, so each of up to 2^30 children may count the whole of a machine of 2^30 pages.
type SpareSum = Int where 0 <= it <= 1 << 60

type Node {
  limit: Int = 0,
  minimum: Size = 0,
  // The pages in use by this group and those below it, plus all of their stocks.
  charged: Int = 0,
  spare: u32 = 0,
  spare_below: SpareSum = 0,
} where 0 <= charged <= limit

// All that most calls need of a group. It's kept apart and small, to stay in the cache.
type Account {
  stock: u32 = 0,
  // The disposable pages that are charged to the group itself.
  disposable: u32 = 0,
  // Whether those, or its minimum, have changed since the group was settled.
  has_changed: Bool = false,
  // Whether this slot is on the `changed` stack.
  is_listed: Bool = false,
}

pub type Groups {
  pub readonly tree: Tree,
  nodes: List<Node>,
  accounts: List<Account>,
  // Every group that has changed is here, so that draining doesn't have to visit the others.
  changed: Stack<u32>,
  // How many descendants draining has walked past since that stack was last emptied.
  walked: Size = 0,
  batch: Size,
  // The pages that each group has been charged for and hasn't given back, its stock, and what it
  // can spare.
  in_use: ProofOnly<Counts>,
  stocks: ProofOnly<Counts>,
  spares: ProofOnly<Counts>,
}
  claim @tree.is_sound() and @nodes.size == @tree.room() and @accounts.size == @tree.room()
  claim @in_use.fits(@tree) and @stocks.fits(@tree)
  claim every group: u32 { @stocks.of(group) == account_in(@accounts, group).stock }
  claim every top: u32 {
    top >= @nodes.size
      or @nodes[top].charged == @in_use.within(@tree, top) + @stocks.within(@tree, top)
  }
  // Draining finds every stock.
  claim every account in @accounts { account.stock == 0 or account.has_changed }
  claim every account in @accounts { account.is_listed or not account.has_changed }
  claim every group: u32 {
    not account_in(@accounts, group).is_listed or @changed.list().has(group)
  }
  // What a group can spare is up to date, unless something within it has changed.
  claim @spares.fits(@tree) and has_spares(@nodes, @spares, @tree, none, 0)
  claim every top: u32 {
    not @is_drained(top) or is_up_to_date(@nodes, @accounts, top)
  }
  claim every group: u32 { @tree.has(group) or node_in(@nodes, group).limit == 0 }
  claim every method except [add, remove, set_limit, set_minimum] { @has_settings_of(old self) }
  claim every method except [charge, uncharge] { @has_usage_of(old self) }

// Makes a tree that has only its root, and room for `room` groups in all.
pub fn Groups.new(room: Size, root_limit: Size, batch: Size) -> Groups {
  require room >= 1, batch >= 1
  claim result.limit_of(root) == root_limit and result.minimum_of(root) == 0
  claim every group: u32 { result.used_by(group) == 0 }

  tree = Tree.new(room)
  var nodes = List.filled(room, Node {})
  nodes[root] = Node { limit: root_limit }
  proof starts_at_zero(tree)
  Groups {
    tree,
    nodes,
    accounts: List.filled(room, Account {}),
    changed: Stack.empty(room, blank: u32(0)),
    batch,
    in_use: proof_only(Counts.zero(room)),
    stocks: proof_only(Counts.zero(room)),
    spares: proof_only(Counts.zero(room)),
  }
}

// Returns none if there's no room for another group.
pub fn Groups.add(edit self, parent: u32, limit: Size?, minimum: Size) -> u32? {
  proved require @tree.has(parent)
  claim @extends(old self, result)
  claim if result is some(leaf) {
    @tree.parent_of(leaf) == parent and @minimum_of(leaf) == minimum and @has_limit(leaf, limit)
  }

  spec smaller = @tree
  added = @tree.add(parent)
  proof ignores_an_empty_leaf(@in_use, @tree, smaller, added)
  proof ignores_an_empty_leaf(@stocks, @tree, smaller, added)
  proof ignores_an_empty_leaf(@spares, @tree, smaller, added)
  proof moves_no_group(@tree, smaller, added)
  group = try added
  @nodes[group] = Node { limit: if limit is some(pages) { pages } else { unlimited }, minimum }
  @changed.prepare(group, blank: 0)
  group
}

// Whether a group isn't the root, and has no children or pages.
pub fn Groups.can_remove(self, group: u32) -> Bool {
  claim if result { @is_unused(group) }

  group != root and @tree.first_child(group) is none and @usage(group) == 0
}

pub fn Groups.remove(edit self, group: u32) {
  proved require @is_unused(group)
  claim (old self).extends(self, group)

  @drain_all()
  spec larger = @tree
  proof is_zero_if_all_are(@in_use, larger, group)
  proof is_zero_if_all_are(@stocks, larger, group)
  prove @spares.of(group) == 0
  @tree.remove(group)
  proof ignores_an_empty_leaf(@in_use, larger, @tree, group)
  proof ignores_an_empty_leaf(@stocks, larger, @tree, group)
  proof ignores_an_empty_leaf(@spares, larger, @tree, group)
  @nodes[group] = Node {}
}

pub fn Groups.limit(self, group: u32) -> Int { @nodes[group].limit }

// Changes a group's limit, or else returns false if it has more pages in use than that.
pub fn Groups.set_limit(edit self, group: u32, limit: Size?) -> Bool {
  proved require @tree.has(group)
  claim result == (old self).is_within_limit(group, limit)
  claim result or identical(self, old self)
  claim if result { @has_limit(group, limit) }
  claim @minimum_of(group) == (old self).minimum_of(group) and @resizes_only(group, old self)

  pages = if limit is some(given) { given } else { unlimited }
  if pages < @nodes[group].charged {
    if pages < @usage(group) { return false }

    // Only stocks are in the way, and they mustn't be used up past the new limit.
    @drain_all()
  }

  @nodes[group].limit = pages
  true
}

pub fn Groups.minimum(self, group: u32) -> Size { @nodes[group].minimum }

pub fn Groups.set_minimum(edit self, group: u32, minimum: Size) {
  claim @minimum_of(group) == minimum
  claim @limit_of(group) == (old self).limit_of(group) and @resizes_only(group, old self)

  // What it and its ancestors can spare has to be worked out again.
  @note_change(group)
  @nodes[group].minimum = minimum
}

// The pages that are really in use by a group and those below it.
pub fn Groups.usage(self, top: u32) -> Int {
  claim result == @used_within(top) and result <= @limit_of(top)

  var pages = @nodes[top].charged, next: u32? = top
  spec var left = @stocks
  while next is some(group) {
    invariant left.fits(@tree) and pages == @used_within(top) + left.within(@tree, top)
    invariant every other: u32 {
      if @tree.contains(top, other) {
        left.of(other) == if @tree.is_ahead(top, next, other) { @stocks.of(other) } else { 0 }
      }
    }

    pages -= @accounts[group].stock
    spec left = left.plus(group, -@stocks.of(group))
    next = @tree.next_within(group, top)
  }

  proof is_zero_if_all_are(left, @tree, top)
  pages
}

pub fn Groups.spare(self, group: u32) -> Int {
  // A stock would pass for pages in use, and let reclaim cut into the minimum.
  require not @accounts[group].has_changed
  proved require @is_drained(group)
  claim result == @spares.of(group) and result == min(@available(group), @above_minimum(group))

  proof is_zero_if_all_are(@stocks, @tree, group)
  @nodes[group].spare
}

// What a group could spare but for its own minimum, which doesn't protect it from its own limit.
pub fn Groups.available(self, group: u32) -> Int {
  claim result == @disposable(group) + @spares.below(@tree, group)

  @disposable(group) + @nodes[group].spare_below
}

pub fn Groups.disposable(self, group: u32) -> Int { @accounts[group].disposable }

pub inline fn Groups.adjust_disposable(edit self, group: u32, pages: Int) {
  claim @differs_only_at(group, old self)

  @note_change(group)
  @accounts[group].disposable = u32(@accounts[group].disposable + pages)
}

pub type Charge = charged | full(u32)

// Charges a page to a group. If there's no room, it returns the nearest group that's at its limit
// instead, and leaves every stock within that one empty.
pub inline fn Groups.charge(edit self, group: u32) -> Charge {
  proved require @tree.has(group)
  claim match result {
    :charged => @has_gained(old self, group, 1)
    :full(full) => @has_usage_of(old self) and @is_shortage(full, group) and @is_drained(full)
  }

  if @accounts[group].stock == 0 and @restock(group) is some(full) { return :full(full) }
  @accounts[group].stock -= 1
  @stocks = proof_only(@stocks.plus(group, -1))
  @in_use = proof_only(@in_use.plus(group, 1))
  :charged
}

pub inline fn Groups.uncharge(edit self, group: u32, pages: Int = 1) {
  proved require pages <= @used_by(group)
  claim @has_gained(old self, group, -pages) and @has_lost(old self, group, pages)
  claim @differs_only_at(group, old self)

  @note_change(group)
  @accounts[group].stock += u32(pages)
  @stocks = proof_only(@stocks.plus(group, pages))
  @in_use = proof_only(@in_use.plus(group, -pages))

  // One batch is kept, so that a group which takes and releases in turn never walks the tree.
  if @accounts[group].stock >= 2 * @batch { @add_stock(group, @batch - @accounts[group].stock) }
}

// Empties the stocks within a group, so that it's only charged for pages which are in use.
fn Groups.drain(edit self, top: u32) {
  claim @is_drained(top)

  // A walk leaves other groups their stocks, but doesn't shorten the stack, and may pass the same
  // idle groups every time. So walks stop once they'd have cost as much as emptying the stack.
  @walked += @tree.descendants(top)
  if @changed.size <= @walked { return @drain_all() }

  var next: u32? = top
  while next is some(group) {
    invariant every other: u32 {
      if @tree.contains(top, other) and @has_changed(other) { @tree.is_ahead(top, next, other) }
    }

    @settle(group)
    next = @tree.next_within(group, top)
  }
}

fn Groups.drain_all(edit self) {
  claim every group: u32 { not @has_changed(group) }

  @walked = 0
  while @changed.peek() is some(group) {
    @settle(group)
    @accounts[group].is_listed = false
    _ = @changed.pop()
  }
}

// Gives back a group's stock, and works out again what it and its ancestors can spare.
fn Groups.settle(edit self, group: u32) {
  claim every other: u32 {
    @has_changed(other) == (other != group and (old self).has_changed(other))
  }

  // An idle group's account may never have been written, and an emergency mustn't be the first.
  if not @accounts[group].has_changed { return }

  @accounts[group].has_changed = false
  stock = replace(edit @accounts[group].stock, 0)
  @stocks = proof_only(@stocks.plus(group, -Int(stock)))
  settle_path(edit @nodes, edit @spares, @accounts, @tree, group, stock)
}

// The nodes are a List. If they're a slice, a program that adds the package can't prove what
// draining leaves unchanged, and so can't be released (test/hosts.py).
inline fn settle_path(
  edit nodes: List<Node>,
  edit spares: ProofOnly<Counts>,
  accounts: [Account],
  tree: Tree,
  group: u32,
  stock: u32,
) {
  proved require tree.is_sound() and spares.fits(tree) and has_spares(nodes, spares, tree, none, 0)
  proved require every other: u32 { tree.has(other) or node_in(nodes, other).limit == 0 }
  claim spares.fits(tree) and has_spares(nodes, spares, tree, none, 0)
  claim every top: u32 {
    if tree.contains(top, group) or is_up_to_date(old nodes, accounts, top) {
      is_up_to_date(nodes, accounts, top)
    }
  }

  claim every top: u32 {
    node_in(nodes, top).is_moved(node_in(old nodes, top), tree.contains(top, group), -Int(stock))
  }

  var next: u32? = group, gained = 0
  while next is some(at) {
    invariant spares.fits(tree) and has_spares(nodes, spares, tree, next, gained)
    invariant every top: u32 {
      if tree.is_passed(top, group, next) or is_up_to_date(old nodes, accounts, top) {
        is_up_to_date(nodes, accounts, top)
      }
    }

    invariant every top: u32 { not tree.is_on_path(top, next) or tree.contains(top, group) }
    invariant every top: u32 {
      node_in(nodes, top)
        .is_moved(node_in(old nodes, top), tree.is_passed(top, group, next), -Int(stock))
    }

    proof climbs(tree, at)
    edit node = nodes[at]
    node.charged -= stock
    node.spare_below += gained
    available = Int(accounts[at].disposable) + node.spare_below
    spare = min(available, max(node.charged - node.minimum, 0))
    gained = spare - node.spare
    node.spare = u32(spare)
    spares = proof_only(spares.plus(at, gained))
    next = tree.above(at)
  }
}

// Charges as much of a batch as fits, or else returns the group that's in the way.
fn Groups.restock(edit self, group: u32) -> u32? {
  proved require @tree.has(group)
  claim if result is some(full) { @is_shortage(full, group) and @is_drained(full) }

  var tightest = @tightest(group)
  if tightest.headroom == 0 {
    // A lower group that has headroom even with its stocks can't be at its limit.
    prove every top: u32 { @stocks.within(@tree, top) >= 0 } by {
      is_zero_if_all_are(@stocks, @tree, top)
    }

    @drain(tightest.group)
    proof is_zero_if_all_are(@stocks, @tree, tightest.group)
    if @headroom(tightest.group) == 0 { return tightest.group }
    tightest = @tightest(group)
  }

  @add_stock(group, min(@batch, tightest.headroom))
  none
}

data Bottleneck { group: u32, headroom: Int }

// Finds which of a group and its ancestors is closest to its limit. A tie goes to the nearest.
fn Groups.tightest(self, group: u32) -> Bottleneck {
  claim @is_tightest(result, group, none)

  var tightest = Bottleneck { group, headroom: @headroom(group) }, next = @tree.above(group)
  while next is some(at) {
    invariant @is_tightest(tightest, group, next)
    invariant every top: u32 {
      if @tree.is_on_path(top, next) {
        @tree.contains(top, group) and @tree.contains(top, tightest.group)
      }
    }

    headroom = @headroom(at)
    if headroom < tightest.headroom { tightest = Bottleneck { group: at, headroom } }
    next = @tree.above(at)
  }

  tightest
}

fn Groups.headroom(self, group: u32) -> Int { @nodes[group].limit - @nodes[group].charged }

// Charges a group and its ancestors for more stock, or for less.
fn Groups.add_stock(edit self, group: u32, pages: Int) {
  proved require pages <= 0 or @tree.has(group)

  @note_change(group)
  @accounts[group].stock = u32(@accounts[group].stock + pages)
  @stocks = proof_only(@stocks.plus(group, pages))
  charge_path(edit @nodes, @tree, group, pages)
}

inline fn Groups.note_change(edit self, group: u32) {
  claim @has_changed(group)

  edit account = @accounts[group]
  if account.has_changed { return }
  account.has_changed = true
  if not replace(edit account.is_listed, true) { @changed.push(group) }
}

// Charges a group, and each of its ancestors.
inline fn charge_path(edit nodes: [Node], tree: Tree, group: u32, pages: Int) {
  proved require tree.is_sound()
  claim every top: u32 {
    node_in(nodes, top).is_moved(node_in(old nodes, top), tree.contains(top, group), pages)
  }

  var next: u32? = group
  while next is some(at) {
    invariant every top: u32 { not tree.is_on_path(top, next) or tree.contains(top, group) }
    invariant every top: u32 {
      node_in(nodes, top).is_moved(node_in(old nodes, top), tree.is_passed(top, group, next), pages)
    }

    proof climbs(tree, at)
    nodes[at].charged += pages
    next = tree.above(at)
  }
}

pub spec fn Groups.used_by(self, group: u32) -> Int { @in_use.of(group) }

pub spec fn Groups.used_within(self, top: u32) -> Int { @in_use.within(@tree, top) }

pub spec fn Groups.is_unused(self, group: u32) -> Bool {
  group != root and @tree.is_leaf(group) and @used_within(group) == 0
}

pub spec fn Groups.limit_of(self, group: u32) -> Int { node_in(@nodes, group).limit }

pub spec fn Groups.has_limit(self, group: u32, limit: Size?) -> Bool {
  @limit_of(group) == if limit is some(pages) { pages } else { unlimited }
}

pub spec fn Groups.is_within_limit(self, group: u32, limit: Size?) -> Bool {
  pages = limit else return true
  @used_within(group) <= pages
}

pub spec fn Groups.minimum_of(self, group: u32) -> Int { node_in(@nodes, group).minimum }

pub spec fn Groups.available_in(self, group: u32) -> Int {
  account_in(@accounts, group).disposable + @spares.below(@tree, group)
}

pub spec fn Groups.above_minimum(self, group: u32) -> Int {
  max(@used_within(group) - @minimum_of(group), 0)
}

// Whether `top` contains a group, and has as many pages in use as it may. Stocks don't count.
pub spec fn Groups.is_in_the_way(self, top: u32, group: u32) -> Bool {
  @tree.contains(top, group) and @used_within(top) == @limit_of(top)
}

// Whether `full` is the lowest of the groups whose limits keep a group from having another page.
pub spec fn Groups.is_shortage(self, full: u32, group: u32) -> Bool {
  @is_in_the_way(full, group)
    and every top: u32 { not @is_in_the_way(top, group) or @tree.contains(top, full) }
}

pub spec fn Groups.is_drained(self, top: u32) -> Bool {
  every group: u32 { not (@tree.contains(top, group) and @has_changed(group)) }
}

pub spec fn Groups.has_settings_of(self, other: Groups) -> Bool {
  identical(@tree, other.tree) and @has_limits_of(other, but_for: none)
}

// Whether these are the other's groups, but for that new leaf, if there is one.
pub spec fn Groups.extends(self, other: Groups, leaf: u32?) -> Bool {
  @tree.extends(other.tree, leaf) and @has_limits_of(other, but_for: leaf)
}

// Whether these are the same groups as before, and no other has a new limit or minimum.
pub spec fn Groups.resizes_only(self, group: u32, before: Groups) -> Bool {
  identical(@tree, before.tree) and @has_limits_of(before, but_for: group)
}

spec fn Groups.has_limits_of(self, other: Groups, but_for: u32?) -> Bool {
  every group: u32 {
    but_for == group
      or (@limit_of(group) == other.limit_of(group)
        and @minimum_of(group) == other.minimum_of(group))
  }
}

pub spec fn Groups.has_usage_of(self, other: Groups) -> Bool { identical(@in_use, other.in_use) }

// Whether one group uses that many more pages than before, and each other uses as many.
pub spec fn Groups.has_gained(self, before: Groups, group: u32, pages: Int) -> Bool {
  group < @tree.room() and identical(@in_use, before.in_use.plus(group, pages))
}

// Whether the totals are lower than before by that many of one group's pages.
pub spec fn Groups.has_lost(self, before: Groups, group: u32, pages: Int) -> Bool {
  every top: u32 {
    @used_within(top)
      == before.used_within(top) - if before.tree.contains(top, group) { pages } else { 0 }
  }
}

// Whether no group uses more than before, and any that uses as much has had no change within it.
pub spec fn Groups.has_only_freed(self, before: Groups) -> Bool {
  identical(@spares, before.spares) and every top: u32 {
    @used_within(top) < before.used_within(top)
      or (@used_within(top) == before.used_within(top) and @has_accounts_of(before, top))
  }
}

// Whether just one group's account has changed, and nothing has been settled.
pub spec fn Groups.differs_only_at(self, group: u32, before: Groups) -> Bool {
  identical(@spares, before.spares) and every other: u32 {
    other == group or account_in(@accounts, other) == account_in(before.accounts, other)
  }
}
