test "an empty stack has nothing to give" {
  var stack = Stack.empty(2, blank: 0)
  expect stack.pop() is none
}
