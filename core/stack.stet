// A stack whose room is all set aside at the start.

import sorted

pub type Stack<T: Plain + Equal> { items: List<T>, pub readonly size: Int }
  where 0 <= size <= items.size

pub fn Stack.empty(room: Size, blank: T) -> Stack<T> {
  Stack { items: List.filled(room, blank), size: 0 }
}

// Has the system back a slot now, so that pushing to it in an emergency takes no memory.
pub fn Stack.prepare(edit self, slot: u32, blank: T) {
  claim @list() == (old self).list()

  if slot >= @size { @items[slot] = blank }
}

pub fn Stack.push(edit self, item: T) {
  claim @list() == (old self).list() + [item]

  @items[@size] = item
  @size += 1
}

pub fn Stack.peek(self) -> T? { @items.get(@size - 1) }

pub fn Stack.pop(edit self) -> T? {
  claim match result {
    some(item) => (old self).list() == @list() + [item]
    none => @size == 0 and old @size == 0
  }

  if @size == 0 { return none }
  @size -= 1
  @items[@size]
}

// Puts the items in order, from the bottom up.
pub fn Stack.sort(edit self, before: fn(T, T) -> Bool) {
  sorted.sort_unstable(edit @items[..@size], before)
}

pub fn Stack.clear(edit self) { @size = 0 }

// What's on the stack, from the bottom up.
pub fn Stack.list(self) -> [T] { @items[..@size] }
