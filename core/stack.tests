test "an empty stack has nothing to give" {
  var stack = Stack.empty(2, blank: 0)
  expect stack.pop() is none
}

test "sorting orders what's on the stack, and nothing beyond it" (items: List<u8>) {
  var stack = Stack.empty(items.size + 2, blank: u8(0))
  for item in items { stack.push(item) }
  stack.sort_by(item => Int(item))
  expect stack.list() == items.sorted()
}

test "a heap's first item is its highest, whatever replaces it" (items: List<u8>, later: List<u8>) {
  var stack = Stack.empty(items.size + 2, blank: u8(255)), model = items.sorted()
  for item in items { stack.push(item) }
  stack.make_heap(item => item)
  for item in later {
    highest = model.pop() else return
    expect stack.list()[0] == highest
    stack.replace_first(item, other => other)
    model.push(item)
    model.sort()
  }

  expect stack.list().sorted() == model
}
