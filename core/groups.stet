// The tree of groups, and the pages that are charged to each.
//
// A charge counts against a group and all its ancestors. So that most charges needn't walk the
// tree, a group charges a batch at a time, and keeps what it hasn't used yet as its stock.
//
// What a group can spare for reclaim is its own disposable pages plus what its children can spare,
// but no more than it has above its minimum. That's brought up to date when stocks are drained, so
// a shortage only visits the groups that have changed.

import ./stack { Stack }
import ./tree { Tree, root }

type Node {
  limit: Int = 0,
  minimum: Size = 0,
  // The pages in use by this group and those below it, plus all of their stocks.
  charged: Int = 0,
  // The pages that only victims hold, in this group and those below it.
  abandoned: u32 = 0,
  spare: u32 = 0,
  // The sum of its children's.
  spare_below: u32 = 0,
} where 0 <= charged <= limit

// All that most calls need of a group. It's kept apart and small, to stay in the cache.
type Account {
  stock: u32 = 0,
  // The disposable pages that are charged to the group itself.
  disposable: u32 = 0,
  // Whether those have changed since the group was settled.
  has_changed: Bool = false,
  // Whether this slot is on the `changed` stack.
  is_listed: Bool = false,
}

pub type Groups {
  pub readonly tree: Tree,
  nodes: List<Node>,
  accounts: List<Account>,
  // Every group that has changed is here, so that draining doesn't have to visit the others.
  changed: Stack,
  batch: Size,
}
  claim @tree.is_sound()

// Makes a tree that has only its root, and room for `room` groups in all.
pub fn Groups.new(room: Size, root_limit: Size, batch: Size) -> Groups {
  require room >= 1, batch >= 1

  var groups = Groups {
    tree: Tree.new(room),
    nodes: List.filled(room, Node {}),
    accounts: List.filled(room, Account {}),
    changed: Stack.empty(room),
    batch,
  }

  groups.nodes[root] = Node { limit: root_limit }
  groups
}

// Returns none if there's no room for another group.
pub fn Groups.add(edit self, parent: u32, limit: Size?, minimum: Size) -> u32? {
  proved require @tree.has(parent)

  group = try @tree.add(parent)
  @nodes[group] = Node {
    limit: if limit is some(pages) { pages } else { Int.max_value() },
    minimum,
  }

  @changed.prepare(group)
  group
}

// Returns false, and leaves the group alone, if it's the root or has children or pages.
pub fn Groups.remove(edit self, group: u32) -> Bool {
  if group == root or @tree.first_child(group) is not none or @usage(group) > 0 { return false }
  @drain_all()
  @tree.remove(group)
  @nodes[group] = Node {}
  true
}

pub fn Groups.limit(self, group: u32) -> Int { @nodes[group].limit }

// The pages that are really in use by a group and those below it.
pub fn Groups.usage(self, top: u32) -> Int {
  var pages = @nodes[top].charged, next: u32? = top
  while next is some(group) {
    invariant if next is some(at) { @tree.contains(top, at) }

    pages -= @accounts[group].stock
    next = @tree.next_within(group, top)
  }

  pages
}

pub fn Groups.spare(self, group: u32) -> Int {
  // A stock would pass for pages in use, and let reclaim cut into the minimum.
  require not @accounts[group].has_changed

  @nodes[group].spare
}

// What a group could spare but for its own minimum, which doesn't protect it from its own limit.
pub fn Groups.available(self, group: u32) -> Int { @disposable(group) + @nodes[group].spare_below }

pub fn Groups.disposable(self, group: u32) -> Int { @accounts[group].disposable }

pub inline fn Groups.count_disposable(edit self, group: u32, pages: Int) {
  @accounts[group].disposable = u32(@accounts[group].disposable + pages)
  @note_change(group)
}

pub fn Groups.abandoned_within(self, top: u32) -> Int { @nodes[top].abandoned }

pub fn Groups.count_abandoned(edit self, group: u32, pages: Int) {
  @edit_path(group, (edit node) => { node.abandoned = u32(node.abandoned + pages) })
}

pub type Charge = charged | full(u32)

// Charges a page to a group. If there's no room, it returns the nearest group that's at its limit
// instead, and leaves every stock within that one empty.
pub inline fn Groups.charge(edit self, group: u32) -> Charge {
  if @accounts[group].stock == 0 and @restock(group) is some(full) { return :full(full) }
  @accounts[group].stock -= 1
  :charged
}

pub inline fn Groups.uncharge(edit self, group: u32, pages: Int = 1) {
  @add_stock(group, pages)

  // One batch is kept, so that a group which takes and releases in turn never walks the tree.
  if @accounts[group].stock >= 2 * @batch { @return_stock(group, @accounts[group].stock - @batch) }
}

// Empties the stocks within a group, so that it's only charged for pages which are in use.
fn Groups.drain(edit self, top: u32) {
  if @changed.size <= @tree.descendants(top) { return @drain_all() }

  var next: u32? = top
  while next is some(group) {
    invariant if next is some(at) { @tree.contains(top, at) }

    @settle(group)
    next = @tree.next_within(group, top)
  }
}

fn Groups.drain_all(edit self) {
  while @changed.pop() is some(group) {
    @settle(group)
    @accounts[group].is_listed = false
  }
}

// Gives back a group's stock, and works out again what it and its ancestors can spare.
fn Groups.settle(edit self, group: u32) {
  if not replace(edit @accounts[group].has_changed, false) { return }

  stock = replace(edit @accounts[group].stock, 0)
  var next: u32? = group, gained = 0
  while next is some(at) {
    edit node = @nodes[at]
    node.charged -= stock
    node.spare_below = u32(node.spare_below + gained)
    available = Int(@accounts[at].disposable) + node.spare_below
    spare = min(available, max(node.charged - node.minimum, 0))
    gained = spare - node.spare
    node.spare = u32(spare)
    next = @tree.above(at)
  }
}

// Charges as much of a batch as fits, or else returns the group that's in the way.
fn Groups.restock(edit self, group: u32) -> u32? {
  var tightest = @tightest(group)
  if tightest.headroom == 0 {
    @drain(tightest.group)
    if @headroom(tightest.group) == 0 { return tightest.group }
    tightest = @tightest(group)
  }

  pages = min(@batch, tightest.headroom)
  @add_charge(group, pages)
  @add_stock(group, pages)
  none
}

data Bottleneck { group: u32, headroom: Int }

// Finds which of a group and its ancestors is closest to its limit. A tie goes to the nearest.
fn Groups.tightest(self, group: u32) -> Bottleneck {
  var tightest = Bottleneck { group, headroom: @headroom(group) }, at = group
  while @tree.above(at) is some(parent) {
    at = parent
    headroom = @headroom(at)
    if headroom < tightest.headroom { tightest = Bottleneck { group: at, headroom } }
  }

  tightest
}

fn Groups.headroom(self, group: u32) -> Int { @nodes[group].limit - @nodes[group].charged }

inline fn Groups.add_stock(edit self, group: u32, pages: Int) {
  @accounts[group].stock += u32(pages)
  @note_change(group)
}

inline fn Groups.note_change(edit self, group: u32) {
  edit account = @accounts[group]
  if account.has_changed { return }
  account.has_changed = true
  if not replace(edit account.is_listed, true) { @changed.push(group) }
}

fn Groups.return_stock(edit self, group: u32, pages: Int) {
  @accounts[group].stock -= u32(pages)
  @add_charge(group, -pages)
}

fn Groups.add_charge(edit self, group: u32, pages: Int) {
  @edit_path(group, (edit node) => { node.charged += pages })
}

// Changes a group, and then each of its ancestors.
inline fn Groups.edit_path(edit self, group: u32, change: fn(edit Node)) {
  var next: u32? = group
  while next is some(at) {
    change(edit @nodes[at])
    next = @tree.above(at)
  }
}
