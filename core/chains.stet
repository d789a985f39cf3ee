// A fixed number of doubly linked lists, over a fixed number of nodes.
//
// Nodes and lists are both numbered from 0, and a node is on at most one list at a time. Each list
// is a ring through a head link of its own, so adding and removing take no branches.

// Each is stored XORed with the link's own number. Zeros then make an empty ring, so nothing has to
// be written until it's used.
type Link { previous: u32 = 0, next: u32 = 0 }

// The nodes' links come first, and then the lists' heads.
pub type Chains { links: List<Link>, node_count: u32 }

pub fn Chains.new(nodes: Size, lists: Size) -> Chains {
  Chains { links: List.filled(nodes + lists, Link {}), node_count: u32(nodes) }
}

// Adds a node, which must not be on any list, to the end of a list.
pub fn Chains.push(edit self, list: u32, node: u32) {
  head = @node_count + list
  @join(@links[head].previous ^ head, node)
  @join(node, head)
}

// Takes a node off the list that it's on.
pub fn Chains.remove(edit self, node: u32) {
  @join(@links[node].previous ^ node, @links[node].next ^ node)
}

// Takes a node off its list, in such a way that removing it later does nothing.
pub fn Chains.detach(edit self, node: u32) {
  @remove(node)
  @links[node] = Link {}
}

pub fn Chains.first(self, list: u32) -> u32? { @next(@node_count + list) }

pub fn Chains.next(self, node: u32) -> u32? {
  next = @links[node].next ^ node
  if next < @node_count { next } else { none }
}

fn Chains.join(edit self, first: u32, second: u32) {
  @links[first].next = first ^ second
  @links[second].previous = first ^ second
}
