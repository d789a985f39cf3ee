// Terms that only the proofs within groups.stet use.

part of groups

spec fn Groups.is_tightest(self, found: Bottleneck, group: u32, next: u32?) -> Bool {
  @tree.contains(found.group, group)
    and found.group < @nodes.size
    and found.headroom == @nodes[found.group].limit - @nodes[found.group].charged
    and every top: u32 {
      headroom = @limit_of(top) - node_in(@nodes, top).charged
      if @tree.is_passed(top, group, next) {
        top < @nodes.size and headroom >= found.headroom + Int(not @tree.contains(top, found.group))
      }
    }
}

spec fn Groups.has_changed(self, group: u32) -> Bool { account_in(@accounts, group).has_changed }

spec fn Groups.has_accounts_of(self, other: Groups, top: u32) -> Bool {
  every group: u32 {
    not other.tree.contains(top, group)
      or account_in(@accounts, group) == account_in(other.accounts, group)
  }
}

spec fn node_in(nodes: [Node], group: u32) -> Node {
  if group < nodes.size { nodes[group] } else { Node {} }
}

spec fn account_in(accounts: [Account], group: u32) -> Account {
  if group < accounts.size { accounts[group] } else { Account {} }
}

// Whether a node has the settings that it had, and its charge has grown just if it's on the path.
spec fn Node.is_moved(self, before: Node, is_on_path: Bool, charged: Int) -> Bool {
  @limit == before.limit
    and @minimum == before.minimum
    and @charged == before.charged + (if is_on_path { charged } else { 0 })
}

// Whether each node has its own and its children's spares, except that `next` has yet to gain some.
spec fn has_spares(nodes: [Node], spares: Counts, tree: Tree, next: u32?, gained: Int) -> Bool {
  nodes.size == tree.room() and every top: u32 {
    top >= nodes.size
      or (nodes[top].spare == spares.of(top)
        and nodes[top].spare_below + (if next == top { gained } else { 0 })
          == spares.below(tree, top))
  }
}

spec fn is_up_to_date(nodes: [Node], accounts: [Account], group: u32) -> Bool {
  node = node_in(nodes, group)
  available = Int(account_in(accounts, group).disposable) + node.spare_below
  node.spare == min(available, max(node.charged - node.minimum, 0))
}
