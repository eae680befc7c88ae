// Doubly linked rings whose nodes share one list, so that an item can join or leave any ring in
// constant time and with no allocation of its own.
//
// The claims name a ring by its first node, and say which ring each node is in. The order of a
// ring's nodes is only tested.

// Stands for "no node", where an optional would double the size of a field.
pub const no_node: u32 = 0xffff_ffff

const freed: u32 = no_node - 1

// One ring, which is only its first node. The rest of it is in a Rings.
pub type Ring { pub readonly first: u32 }

pub fn Ring.new() -> Ring { Ring { first: no_node } }

pub fn Ring.is_empty(self) -> Bool { @first == no_node }

// `previous` is no_node if the node is in no ring, and `freed` if it's free. A free node's `next`
// is the next free one.
type Node<T: Plain> { item: T, previous: u32, next: u32 }

pub type Rings<T: Plain> {
  nodes: List<Node<T>>,
  first_free: u32,
  pub readonly size: Size,
  shape: ProofOnly<Shape>,
}

// For each node, the first node of its ring, and a rank that rises from there around the ring.
spec data Shape { firsts: List<u32>, ranks: List<Int> }

pub fn Rings.new() -> Rings<T> {
  claim result.is_valid() and every id: u32 { not result.is_in_use(id) }

  Rings {
    nodes: [],
    first_free: no_node,
    size: 0,
    shape: proof_only(Shape { firsts: [], ranks: [] }),
  }
}

// Stores an item in a node that isn't in any ring yet.
pub fn Rings.add(edit self, item: T) -> u32 {
  claim if (old self).is_valid() {
    @is_valid()
      and not (old self).is_in_use(result)
      and @is_in_use(result)
      and identical(@at(result), item)
      and @keeps_items(old self, result)
      and every id: u32 { @ring_of(id) == (old self).ring_of(id) }
  }

  node = Node { item, previous: no_node, next: no_node }
  @size += 1
  id = @first_free
  if id != no_node {
    @first_free = @nodes[id].next
    @nodes[id] = node
    return id
  }

  if @nodes.size == freed { panic("every 32-bit node number is in use") }
  @nodes.push(node)
  @shape = proof_only(Shape { firsts: @shape.firsts + [no_node], ranks: @shape.ranks + [0] })
  u32(@nodes.size - 1)
}

// Recycles a node.
pub fn Rings.free(edit self, id: u32) {
  require @is_in_use(id) and not @is_in_a_ring(id)
  claim if (old self).is_valid() {
    @is_valid()
      and not @is_in_use(id)
      and @keeps_items(old self, id)
      and every other: u32 { @ring_of(other) == (old self).ring_of(other) }
  }

  @nodes[id].previous = freed
  @nodes[id].next = @first_free
  @first_free = id
  @size -= 1
}

pub fn Rings.at(self, id: u32) -> T { @nodes[id].item }

pub fn Rings.set(edit self, id: u32, item: T) {
  claim if (old self).is_valid() and (old self).is_in_use(id) {
    @is_valid()
      and @is_in_use(id)
      and identical(@at(id), item)
      and @keeps_items(old self, id)
      and every other: u32 { @ring_of(other) == (old self).ring_of(other) }
  }

  @nodes[id].item = item
}

// Every node's id is less than this.
pub fn Rings.capacity(self) -> Size { @nodes.size }

pub fn Rings.is_in_use(self, id: u32) -> Bool { id < @nodes.size and @nodes[id].previous != freed }

pub fn Rings.is_in_a_ring(self, id: u32) -> Bool {
  id < @nodes.size and @nodes[id].previous < freed
}

pub fn Rings.push_back(edit self, edit ring: Ring, id: u32) {
  claim if (old self).is_valid() and (old self).has_ring(old ring) and (old self).is_spare(id) {
    @is_valid()
      and @keeps_items(old self, no_node)
      and ring.first == (if (old ring).is_empty() { id } else { old ring.first })
      and every other: u32 {
        @ring_of(other) == if other == id { ring.first } else { (old self).ring_of(other) }
      }
  }

  if ring.is_empty() {
    @connect(id, id)
    ring.first = id
    @shape = proof_only(@shape.with_node(id, id, 0))
  } else {
    @insert_before(ring.first, id)
    @shape = proof_only(@shape.with_node(id, ring.first, @shape.rank(@nodes[id].previous) + 1))
  }
}

pub fn Rings.pop_front(edit self, edit ring: Ring) -> u32? {
  if ring.is_empty() { return none }
  id = ring.first
  @remove(edit ring, id)
  id
}

// Takes a node out of `ring`, which has to be the one that it's in.
pub fn Rings.remove(edit self, edit ring: Ring, id: u32) {
  claim if (old self).is_valid() and (old self).is_in(old ring, id) {
    @is_valid()
      and @keeps_items(old self, no_node)
      and @ring_of(id) == no_node
      and (ring.is_empty()
        or (ring.first != id and (old self).ring_of(ring.first) == old ring.first))
      and every other: u32 {
        if other != id {
          if (old self).ring_of(other) == old ring.first {
            @is_in(ring, other)
          } else {
            @ring_of(other) == (old self).ring_of(other)
          }
        }
      }
  }

  spec was_first = ring.first
  prove every other: u32 {
    if @is_valid()
        and @is_in_a_ring(id)
        and @ring_of(other) == @ring_of(id)
        and @nodes[id].next == id {
      other == id
    }
  } by {
    lone_node(self, id, other)
  }

  Node { previous, next, .. } = @nodes[id]
  @connect(previous, next)
  @nodes[id].previous = no_node
  if ring.first == id {
    ring.first = if next == id { no_node } else { next }
  }

  @shape = proof_only(@shape.with_first(was_first, ring.first).with_node(id, no_node, 0))
}

pub fn Rings.move_to_back(edit self, edit ring: Ring, id: u32) {
  claim if (old self).is_valid() and (old self).is_in(old ring, id) {
    @is_valid()
      and @keeps_items(old self, no_node)
      and (old self).is_in(old ring, ring.first)
      and every other: u32 {
        @ring_of(other)
          == if (old self).is_in(old ring, other) { ring.first } else { (old self).ring_of(other) }
      }
  }

  @remove(edit ring, id)
  @push_back(edit ring, id)
}

// Gives the position of `leaving` to `joining`, which mustn't be in a ring.
pub fn Rings.substitute(edit self, edit ring: Ring, leaving: u32, joining: u32) {
  claim if (old self).is_valid()
      and (old self).is_in(old ring, leaving)
      and (old self).is_spare(joining) {
    @is_valid()
      and @keeps_items(old self, no_node)
      and ring.first == (if old ring.first == leaving { joining } else { old ring.first })
      and every other: u32 {
        @ring_of(other)
          == if other == leaving {
            no_node
          } else if other == joining or (old self).ring_of(other) == old ring.first {
            ring.first
          } else {
            (old self).ring_of(other)
          }
      }
  }

  spec was_first = ring.first
  @insert_before(leaving, joining)
  @connect(joining, @nodes[leaving].next)
  @nodes[leaving].previous = no_node
  if ring.first == leaving { ring.first = joining }
  @shape = proof_only(
    @shape.with_first(was_first, ring.first)
      .with_node(joining, ring.first, @shape.rank(leaving))
      .with_node(leaving, no_node, 0)
  )
}

fn Rings.insert_before(edit self, next: u32, id: u32) {
  @connect(@nodes[next].previous, id)
  @connect(id, next)
}

fn Rings.connect(edit self, previous: u32, next: u32) {
  @nodes[previous].next = next
  @nodes[next].previous = previous
}

// The rest is only for the claims, and is never compiled.

// The first node of the ring that a node is in, or no_node.
pub spec fn Rings.ring_of(self, id: u32) -> u32 { @shape.firsts.get(id) else no_node }

pub spec fn Rings.has_ring(self, ring: Ring) -> Bool { @ring_of(ring.first) == ring.first }

pub spec fn Rings.is_in(self, ring: Ring, id: u32) -> Bool {
  @ring_of(id) == ring.first and ring.first != no_node
}

pub spec fn Rings.is_spare(self, id: u32) -> Bool { @is_in_use(id) and @ring_of(id) == no_node }

pub spec fn Rings.keeps_items(self, before: Rings<T>, changed: u32) -> Bool {
  every id: u32 {
    if id != changed {
      @is_in_use(id) == before.is_in_use(id)
        and if @is_in_use(id) { identical(@at(id), before.at(id)) }
    }
  }
}

pub spec fn Rings.is_valid(self) -> Bool {
  opaque

  claim if result {
    not @is_in_use(no_node) and every id: u32 {
      @is_in_a_ring(id) == (@ring_of(id) != no_node) and @ring_of(@ring_of(id)) == @ring_of(id)
    }
  }

  @shape.firsts.size == @shape.ranks.size == @nodes.size
    and @nodes.size <= freed
    and (every id: u32 { @is_in_a_ring(id) == (@ring_of(id) != no_node) })
    and (every id: u32 {
      if @is_in_a_ring(id) { @is_linked(id) }
    })
    and @has_free_list()
}

spec fn Rings.is_linked(self, id: u32) -> Bool {
  require @is_in_a_ring(id)

  Node { previous, next, .. } = @nodes[id]
  first = @ring_of(id)
  @is_in_a_ring(previous)
    and @nodes[previous].next == id
    and @ring_of(previous) == first
    and @is_in_a_ring(next)
    and @nodes[next].previous == id
    and @ring_of(next) == first
    and @ring_of(first) == first
    and @shape.rank(id) >= 0
    and (id == first or @shape.rank(previous) < @shape.rank(id))
}

// The list has only free nodes, and never leads to one twice.
spec fn Rings.has_free_list(self) -> Bool {
  (@first_free == no_node or @is_free(@first_free))
    and (every id: u32 {
      if @is_free(id) and @nodes[id].next != no_node {
        @is_free(@nodes[id].next) and @nodes[id].next != @first_free
      }
    })
    and every one: u32 {
      every other: u32 {
        if @is_free(one) and @is_free(other) and @nodes[one].next == @nodes[other].next {
          one == other or @nodes[one].next == no_node
        }
      }
    }
}

spec fn Rings.is_free(self, id: u32) -> Bool { id < @nodes.size and @nodes[id].previous == freed }

spec fn Shape.rank(self, id: u32) -> Int { @ranks.get(id) else 0 }

spec fn Shape.with_node(self, id: u32, first: u32, rank: Int) -> Shape {
  if id >= @firsts.size or id >= @ranks.size { return self }
  Shape { firsts: @firsts.with_item_at(id, first), ranks: @ranks.with_item_at(id, rank) }
}

spec fn Shape.with_first(self, before: u32, after: u32) -> Shape {
  Shape { ..self, firsts: @firsts.map(first => if first == before { after } else { first }) }
}

// A node that leads to itself is the only one in its ring.
proof fn lone_node<T: Plain>(rings: Rings<T>, id: u32, other: u32) {
  require rings.is_valid() and rings.is_in_a_ring(id) and rings.nodes[id].next == id
  require rings.ring_of(other) == rings.ring_of(id)
  decreases rings.shape.rank(other)
  claim other == id

  if other != rings.ring_of(id) { lone_node(rings, id, rings.nodes[other].previous) }
}
