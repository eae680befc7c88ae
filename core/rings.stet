// Doubly linked rings whose nodes share one list, so that an item can join or leave any ring in
// constant time and with no allocation of its own.

// Stands for "no node", where an optional would double the size of a field.
pub const no_node: u32 = 0xffff_ffff

// One ring, which is only its first node. The rest of it is in a Rings.
pub type Ring { pub readonly first: u32 }

pub fn Ring.new() -> Ring { Ring { first: no_node } }

pub fn Ring.is_empty(self) -> Bool { @first == no_node }

// `previous` is no_node if the node is in no ring. A free node's `next` is the next free one.
type Node<T: Plain> { item: T, previous: u32, next: u32 }

pub type Rings<T: Plain> { nodes: List<Node<T>>, first_free: u32, pub readonly size: Size }

pub fn Rings.new() -> Rings<T> { Rings { nodes: [], first_free: no_node, size: 0 } }

// Stores an item in a node that isn't in any ring yet.
pub fn Rings.add(edit self, item: T) -> u32 {
  node = Node { item, previous: no_node, next: no_node }
  @size += 1
  id = @first_free
  if id != no_node {
    @first_free = @nodes[id].next
    @nodes[id] = node
    return id
  }

  if @nodes.size == no_node { panic("every 32-bit node number is in use") }
  @nodes.push(node)
  u32(@nodes.size - 1)
}

// Recycles a node.
pub fn Rings.free(edit self, id: u32) {
  require not @is_in_a_ring(id)

  @nodes[id].next = @first_free
  @first_free = id
  @size -= 1
}

pub fn Rings.at(self, id: u32) -> edit T { @nodes[id].item }

pub fn Rings.is_in_a_ring(self, id: u32) -> Bool { @nodes[id].previous != no_node }

pub fn Rings.push_back(edit self, edit ring: Ring, id: u32) {
  if ring.is_empty() {
    @connect(id, id)
    ring.first = id
  } else {
    @insert_before(ring.first, id)
  }
}

pub fn Rings.pop_front(edit self, edit ring: Ring) -> u32? {
  if ring.is_empty() { return none }
  id = ring.first
  @remove(edit ring, id)
  id
}

// Takes a node out of `ring`, which has to be the one that it's in.
pub fn Rings.remove(edit self, edit ring: Ring, id: u32) {
  Node { previous, next, .. } = @nodes[id]
  @connect(previous, next)
  @nodes[id].previous = no_node
  if ring.first == id {
    ring.first = if next == id { no_node } else { next }
  }
}

// Gives the position of `leaving` to `joining`, which mustn't be in a ring.
pub fn Rings.substitute(edit self, edit ring: Ring, leaving: u32, joining: u32) {
  @insert_before(leaving, joining)
  if ring.first == leaving { ring.first = joining }
  @remove(edit ring, leaving)
}

fn Rings.insert_before(edit self, next: u32, id: u32) {
  @connect(@nodes[next].previous, id)
  @connect(id, next)
}

fn Rings.connect(edit self, previous: u32, next: u32) {
  @nodes[previous].next = next
  @nodes[next].previous = previous
}
