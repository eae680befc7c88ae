// How work is abandoned. Dropping a slot's last link recycles the slot and drops the links to its
// own inputs, in a loop and not by recursion.

part of futures

fn Table.drop_link(edit self, first: u32) {
  var link = first
  while link != no_node {
    slot = @links.at(link).source
    if @links.is_in_a_ring(link) { @links.remove(edit @slots[slot].listeners, link) }
    @links.free(link)
    @slots[slot].holds -= 1
    if @slots[slot].holds > 0 { return @bypass_follower(slot) }
    link = @abandon(slot)
  }
}

// Recycles a slot that nothing waits for. Returns the link to its input, or no_node.
fn Table.abandon(edit self, slot: u32) -> u32 {
  match @vacate(slot) {
    :settled(_) | :empty | :promised(_, none) => no_node
    :promised(_, some(cleanup)) => {
      // This is `detach`, without the call back to `drop_link` that it doesn't need here.
      future = @start(cleanup)
      @links.at(future.link).role = :detached
      no_node
    }
    :chained(_, _, input) | :following(input) => input
    :queued(_, input, entry) => {
      @links.remove(edit @queue, entry)
      @links.free(entry)
      input
    }
    :vacant(_) => panic("no link leads to a vacant slot")
  }
}
