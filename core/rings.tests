// The number picks one of the ring's nodes.
type Change = push | pop | remove(u8) | substitute(u8) | move_to_back(u8)

fn Rings.ids(self, ring: Ring) -> List<u32> {
  var ids = List<u32>(), id = ring.first
  while id != no_node {
    ids.push(id)
    next = @nodes[id].next
    expect @nodes[next].previous == id
    id = if next == ring.first { no_node } else { next }
  }

  ids
}

test "two rings that share their nodes behave like two lists" (changes: List<(Bool, Change)>) {
  var rings = Rings<Int>.new(), heads = [Ring.new(); 2], lists = [List<Int>(), List<Int>()]
  var most_items = 0
  for item, (is_second, change) in changes {
    edit ring = heads[Int(is_second)]
    edit list = lists[Int(is_second)]
    match change {
      :push => {
        rings.push_back(edit ring, rings.add(item))
        list.push(item)
      }
      :pop => if rings.pop_front(edit ring) is some(id) {
        expect rings.at(id) == list.remove(0)
        rings.free(id)
      }
      :remove(pick) => if not list.is_empty() {
        at = Int(pick) % list.size
        id = rings.ids(ring)[at]
        rings.remove(edit ring, id)
        rings.free(id)
        _ = list.remove(at)
      }
      :substitute(pick) => if not list.is_empty() {
        at = Int(pick) % list.size
        id = rings.ids(ring)[at]
        rings.substitute(edit ring, id, rings.add(item))
        most_items = max(most_items, rings.size)
        rings.free(id)
        list[at] = item
      }
      :move_to_back(pick) => if not list.is_empty() {
        at = Int(pick) % list.size
        id = rings.ids(ring)[at]
        rings.move_to_back(edit ring, id)
        list.push(list.remove(at))
      }
    }

    for side in 0..2 {
      expect rings.ids(heads[side]).map(id => rings.at(id)) == lists[side]
    }

    expect rings.size == lists[0].size + lists[1].size
    most_items = max(most_items, rings.size)
    expect rings.nodes.size == most_items
  }
}
