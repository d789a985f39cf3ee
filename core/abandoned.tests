import ./tree { root }

test "a page counts for its group and those above it, and the oldest is first" {
  var tree = Tree.new(3)
  home = tree.add(root) else panic("the test left room")
  other = tree.add(root) else panic("the test left room")
  var abandoned = Abandoned.new(pages: 2, tree: tree)
  for page in [u32(1), 0] { abandoned.add(tree, home, page) }
  for page in [u32(1), 0] {
    expect abandoned.totals.has_any_within(tree, root)
      and not abandoned.totals.has_any_within(tree, other)
    expect abandoned.first(home) == page and abandoned.first(root) is none
    abandoned.remove(tree, page)
  }

  expect not abandoned.totals.has_any_within(tree, root)
}
