// A fixed number of doubly linked lists, over a fixed number of nodes.
//
// Nodes and lists are both numbered from 0, and a node is on at most one list at a time. Each list
// is a ring through a head link of its own, so adding and removing take no branches.

// Each is stored XORed with the link's own number. Zeros then make an empty ring, so nothing has to
// be written until it's used.
type Link { previous: u32 = 0, next: u32 = 0 }

// The nodes' links come first, and then the lists' heads.
pub type Chains { links: List<Link>, pub readonly node_count: u32, order: ProofOnly<Order> }

pub fn Chains.new(nodes: Size, lists: Size) -> Chains {
  claim result.is_sound() and result.node_count == nodes and result.list_count() == lists
  claim every node: u32 { result.list_of(node) == no_list }

  Chains {
    links: List.filled(nodes + lists, Link {}),
    node_count: u32(nodes),
    order: proof_only(
      Order {
        seats: range_list(0, nodes + lists)
          .map(at => Seat { list: max(at - nodes, no_list), rank: 0 }),
        last_rank: 0,
      }
    ),
  }
}

// Adds a node, which must not be on any list, to the end of a list.
pub fn Chains.push(edit self, list: u32, node: u32) {
  claim @differs_only_at(node, old self)
  claim if (old self).is_sound() and node < @node_count and (old self).list_of(node) == no_list {
    @is_sound() and @list_of(node) == list
  }

  head = @node_count + list
  @join(@links[head].previous ^ head, node)
  @join(node, head)
  @order = proof_only(@order.with_seat(node, list))
}

// Takes a node off the list that it's on.
pub fn Chains.remove(edit self, node: u32) {
  claim @differs_only_at(node, old self)
  claim if (old self).is_sound() and (old self).list_of(node) != no_list {
    @is_sound() and @list_of(node) == no_list
  }

  @join(@links[node].previous ^ node, @links[node].next ^ node)
  @order = proof_only(@order.with_seat(node, no_list))
}

// Takes a node off its list, in such a way that removing it later does nothing.
pub fn Chains.detach(edit self, node: u32) {
  @remove(node)
  @links[node] = Link {}
}

pub fn Chains.first(self, list: u32) -> u32? {
  claim if @is_sound() { @is_first_after(result, list, 0) }

  @follower(@node_count + list)
}

pub fn Chains.next(self, node: u32) -> u32? {
  claim if @is_sound() and @list_of(node) != no_list {
    @is_first_after(result, @list_of(node), @rank(node))
  }

  @follower(node)
}

fn Chains.follower(self, link: u32) -> u32? {
  next = @links[link].next ^ link
  if next < @node_count { next } else { none }
}

fn Chains.join(edit self, first: u32, second: u32) {
  claim @links.size == old @links.size and first < @links.size and second < @links.size
  claim every link: u32 {
    @after(link) == if link == first { second } else { (old self).after(link) }
  }

  claim every link: u32 {
    @before(link) == if link == second { first } else { (old self).before(link) }
  }

  @links[first].next = first ^ second
  @links[second].previous = first ^ second
}

// Proofs don't follow links. They know which list each link is on, and its rank, which is 0 for a
// head and rises along the list.
spec data Seat { list: Int, rank: Int }
spec data Order { seats: List<Seat>, last_rank: Int }

pub const no_list = -1

spec fn Order.seat(self, link: u32) -> Seat {
  if link < @seats.size { @seats[link] } else { Seat { list: no_list, rank: 0 } }
}

spec fn Order.with_seat(self, node: u32, list: Int) -> Order {
  if node >= @seats.size { return self }
  rank = @last_rank + 1
  Order { seats: @seats.with_item_at(node, Seat { list, rank }), last_rank: rank }
}

pub spec fn Chains.list_count(self) -> Int { @links.size - @node_count }

pub spec fn Chains.list_of(self, node: u32) -> Int {
  if node < @node_count { @order.seat(node).list } else { no_list }
}

pub spec fn Chains.rank(self, node: u32) -> Int { @order.seat(node).rank }

// Whether `found` is the first node of a list to come after that rank, or is none if no node does.
pub spec fn Chains.is_first_after(self, found: u32?, list: Int, rank: Int) -> Bool {
  (if found is some(node) { @list_of(node) == list and @rank(node) > rank } else { true })
    and every other: u32 {
      if @list_of(other) == list and (rank == 0 or @rank(other) > rank) {
        found is some(node) and (other == node or @rank(other) > @rank(node))
      }
    }
}

pub spec fn Chains.differs_only_at(self, node: u32, other: Chains) -> Bool {
  @node_count == other.node_count and @list_count() == other.list_count() and every kept: u32 {
    kept == node or (@list_of(kept) == other.list_of(kept) and @rank(kept) == other.rank(kept))
  }
}

// Whether the links agree with the order. They do until a caller pushes a node that's on a list, or
// removes one that isn't.
pub spec fn Chains.is_sound(self) -> Bool {
  opaque

  @node_count <= @links.size
    and @order.seats.size == @links.size
    and @order.last_rank >= 0
    and (every link: u32 { @is_seated(link) })
    and (every link: u32 {
      if @order.seat(link).list != no_list { @is_joined(link) }
    })
    and every link: u32 {
      every later: u32 { @skips_nothing(link, later) }
    }
}

spec fn Chains.is_seated(self, link: u32) -> Bool {
  seat = @order.seat(link)
  if @node_count <= link < @links.size {
    seat.list == Int(link) - @node_count and seat.rank == 0
  } else {
    seat.list == no_list or 0 < seat.rank <= @order.last_rank
  }
}

spec fn Chains.is_joined(self, link: u32) -> Bool {
  @before(@after(link)) == link
    and @after(@before(link)) == link
    and @order.seat(@after(link)).list == @order.seat(link).list
    and @order.seat(@before(link)).list == @order.seat(link).list
    and (@after(link) >= @node_count or @rank(@after(link)) > @rank(link))
}

spec fn Chains.skips_nothing(self, link: u32, later: u32) -> Bool {
  seat = @order.seat(link)
  next = @after(link)
  seat.list == no_list
    or @order.seat(later).list != seat.list
    or @rank(later) <= seat.rank
    or (next < @node_count and (later == next or @rank(later) > @rank(next)))
}

spec fn Chains.after(self, link: u32) -> u32 {
  opaque

  if link < @links.size { @links[link].next ^ link } else { link }
}

spec fn Chains.before(self, link: u32) -> u32 {
  opaque

  if link < @links.size { @links[link].previous ^ link } else { link }
}
