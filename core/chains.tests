type Node = u32 where it < 5
type ListNumber = u32 where it < 3

fn Chains.items(self, list: u32) -> List<u32> {
  var items = List<u32>(), next = @first(list)
  while next is some(node) {
    items.push(node)
    next = @next(node)
  }

  items
}

// Each step takes a node off its list if it's on one, and otherwise adds it to the given list.
test "chains agree with plain lists" (steps: List<(Node, ListNumber)>) {
  var chains = Chains.new(5, 3), model = List.filled(3, List<u32>())
  for (node, list) in steps {
    if model.find_where(items => items.has(node)) is some(at) {
      chains.remove(node)
      model[at].retain(item => item != node)
    } else {
      chains.push(list, node)
      model[list].push(node)
    }

    for at, items in model { expect chains.items(u32(at)) == items }
  }
}
