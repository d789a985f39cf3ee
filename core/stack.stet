// A stack whose room is all set aside at the start.

pub type Stack<T: Plain + Equal> { items: List<T>, pub readonly size: Int }
  where 0 <= size <= items.size

pub fn Stack.empty(room: Size, blank: T) -> Stack<T> {
  Stack { items: List.filled(room, blank), size: 0 }
}

// Has the system back a slot now, so that pushing to it in an emergency takes no memory.
pub fn Stack.prepare(edit self, slot: u32, blank: T) {
  claim @list() == (old self).list()

  if slot >= @size { @items[slot] = blank }
}

pub fn Stack.push(edit self, item: T) {
  claim @list() == (old self).list() + [item]

  @items[@size] = item
  @size += 1
}

pub fn Stack.peek(self) -> T? { @items.get(@size - 1) }

pub fn Stack.pop(edit self) -> T? {
  claim match result {
    some(item) => (old self).list() == @list() + [item]
    none => @size == 0 and old @size == 0
  }

  if @size == 0 { return none }
  @size -= 1
  @items[@size]
}

// Puts the items in order, so that the one with the highest key is on top. This is a heapsort,
// which needs no memory, even for recursion.
pub fn Stack.sort_by(edit self, key: fn(T) -> Int) {
  claim is_permutation(@list(), (old self).list())

  heapsort(edit @items[..@size], key)
}

// Arranges the items as a heap, whose first item has the highest key.
pub fn Stack.make_heap<T: Plain + Equal, K: Ordered>(edit self, key: fn(T) -> K) {
  heapify(edit @items[..@size], key)
}

// Replaces a heap's first item, and keeps it a heap.
pub fn Stack.replace_first<T: Plain + Equal, K: Ordered>(edit self, item: T, key: fn(T) -> K) {
  require @size > 0

  @items[0] = item
  sift_down(edit @items, 0, @size, key)
}

fn heapsort<T: Plain>(edit items: [T], key: fn(T) -> Int) {
  claim is_permutation(items, old items)

  heapify(edit items, key)
  for end in reverse 1..items.size {
    items.swap(0, end)
    sift_down(edit items, 0, end, key)
  }
}

fn heapify<T: Plain, K: Ordered>(edit items: [T], key: fn(T) -> K) {
  claim is_permutation(items, old items)

  for start in reverse 0..items.size / 2 { sift_down(edit items, start, items.size, key) }
}

// Moves an item down the heap that ends at `end`, until neither child has a higher key.
fn sift_down<T: Plain, K: Ordered>(edit items: [T], start: Size, end: Size, key: fn(T) -> K) {
  claim is_permutation(items, old items)

  var at = start
  while 2 * at + 1 < end {
    var child = 2 * at + 1
    if child + 1 < end and key(items[child + 1]) > key(items[child]) { child += 1 }
    if key(items[child]) <= key(items[at]) { return }
    items.swap(at, child)
    at = child
  }
}

pub fn Stack.clear(edit self) { @size = 0 }

// What's on the stack, from the bottom up.
pub fn Stack.list(self) -> [T] { @items[..@size] }
