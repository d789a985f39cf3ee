// A fixed number of doubly linked lists, over a fixed number of nodes.
//
// Nodes and lists are both numbered from 0, and a node is on at most one list at a time. Each list
// is a ring through a head link of its own, so adding and removing take no branches.

type Link { previous: u32, next: u32 }

// The nodes' links come first, and then the lists' heads.
pub type Chains { links: List<Link>, node_count: u32 }

pub fn Chains.new(nodes: Size, lists: Size) -> Chains {
  links = List.filled_by(nodes + lists, at => Link { previous: u32(at), next: u32(at) })
  Chains { links, node_count: u32(nodes) }
}

// Adds a node, which must not be on any list, to the end of a list.
pub fn Chains.push(edit self, list: u32, node: u32) {
  head = @node_count + list
  last = @links[head].previous
  @links[node] = Link { previous: last, next: head }
  @links[last].next = node
  @links[head].previous = node
}

// Takes a node off the list that it's on.
pub fn Chains.remove(edit self, node: u32) {
  link = @links[node]
  @links[link.previous].next = link.next
  @links[link.next].previous = link.previous
}

pub fn Chains.first(self, list: u32) -> u32? { @next(@node_count + list) }

pub fn Chains.next(self, node: u32) -> u32? {
  next = @links[node].next
  if next < @node_count { next } else { none }
}
