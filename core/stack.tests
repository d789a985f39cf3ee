test "a full stack gives out each number once, and then what was put back" {
  var stack = Stack.full(2)
  expect stack.pop() == 0
  expect stack.pop() == 1
  expect stack.pop() is none
  stack.push(0)
  expect stack.pop() == 0
}

test "an empty stack has nothing to give" {
  var stack = Stack.empty(2)
  expect stack.pop() is none
}
