// A stack of slot numbers, whose room is all set aside at the start.

pub type Stack { items: List<u32>, pub readonly size: Int } where 0 <= size <= items.size

pub fn Stack.empty(room: Size) -> Stack { Stack { items: List.filled(room, u32(0)), size: 0 } }

// Has the system back a slot now, so that pushing to it in an emergency takes no memory.
pub fn Stack.prepare(edit self, slot: u32) {
  claim @list() == (old self).list()

  if slot >= @size { @items[slot] = 0 }
}

pub fn Stack.push(edit self, item: u32) {
  claim @list() == (old self).list() + [item]

  @items[@size] = item
  @size += 1
}

pub fn Stack.peek(self) -> u32? { @items.get(@size - 1) }

pub fn Stack.pop(edit self) -> u32? {
  claim match result {
    some(item) => (old self).list() == @list() + [item]
    none => @size == 0 and old @size == 0
  }

  if @size == 0 { return none }
  @size -= 1
  @items[@size]
}

// What's on the stack, from the bottom up.
pub spec fn Stack.list(self) -> [u32] { @items[..@size] }
