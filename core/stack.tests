test "an empty stack has nothing to give" {
  var stack = Stack.empty(2, blank: 0)
  expect stack.pop() is none
}

test "sorting orders what's on the stack, and nothing beyond it" (items: List<u8>) {
  var stack = Stack.empty(items.size + 2, blank: u8(0))
  for item in items { stack.push(item) }
  stack.sort_by(item => Int(item))
  expect stack.list() == items.sorted()
}
