test "a group counts its descendants as they come and go" {
  var tree = Tree.new(3)
  parent = tree.add(root) else panic("the test left room")
  child = tree.add(parent) else panic("the test left room")
  expect tree.descendants(root) == 2 and tree.descendants(parent) == 1 and tree.depth(child) == 2

  tree.remove(child)
  expect tree.descendants(root) == 1 and tree.descendants(parent) == 0
}
