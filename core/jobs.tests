import ./tree { root }

test "the highest job is found from any group, and a removed one leaves no trace" {
  var tree = Tree.new(4)
  outer = tree.add(root) else panic("the test left room")
  middle = tree.add(outer) else panic("the test left room")
  inner = tree.add(middle) else panic("the test left room")
  var jobs = Jobs.new(tree)
  for job in [outer, inner] { jobs.add(tree, job) }
  expect jobs.highest(tree, inner, root) == outer and jobs.highest(tree, inner, outer) == outer
  expect jobs.highest(tree, inner, middle) == inner and jobs.highest(tree, middle, middle) is none
  expect jobs.highest(tree, outer, inner) is none and jobs.highest(tree, root, root) is none

  jobs.remove(tree, inner)
  expect jobs.totals.has_any_within(tree, outer)
    and not jobs.totals.has_any_within(tree, middle)
    and not jobs.has(inner)
}
