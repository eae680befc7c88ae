// How work is abandoned. Dropping a slot's last link recycles the slot and drops the links to its
// own inputs, in a loop and not by recursion.

part of futures

fn Graph.drop_link(edit self, link: u32) {
  @links.at(link).sibling = no_node
  @drop_links(link)
}

// Drops a link and the siblings after it.
fn Graph.drop_links(edit self, first: u32) {
  var link = first
  loop {
    if link == no_node { link = @dropping.pop() else return }
    Link { source, sibling, .. } = @links.at(link)
    if @links.is_in_a_ring(link) { @links.remove(edit @slots[source].listeners, link) }
    @links.free(link)
    link = sibling

    @slots[source].holds -= 1
    if @slots[source].holds > 0 {
      @bypass_follower(source)
    } else {
      inputs = @abandon(source)
      if inputs != no_node { @dropping.push(inputs) }
    }
  }
}

// Recycles a slot that nothing waits for. Returns the link to its first input, or no_node.
fn Graph.abandon(edit self, slot: u32) -> u32 {
  match @vacate(slot) {
    :settled(_) | :empty => no_node
    :promised(_, if_abandoned) => {
      @tell_owner(if_abandoned)
      @end_promise()
      no_node
    }
    :chained(_, _, input) | :following(input) | :combining(_, _, input) => input
    :queued(_, inputs, entry) => {
      @links.remove(edit @queue, entry)
      @links.free(entry)
      if inputs is :one(first) | :list(first) { first } else { no_node }
    }
    :vacant(_) => panic("no link leads to a vacant slot")
  }
}

fn Graph.tell_owner(edit self, take if_abandoned: IfAbandoned<S>) {
  match take if_abandoned {
    :nothing => {}
    :start(cleanup) => {
      // This is `detach`, without the call back to `drop_links` that it doesn't need here.
      future = @start(cleanup)
      @links.at(future.link).role = :detached
    }
    :interrupt(alarm) => {
      @abandoned_workers.add(alarm)
      alarm.wake_all()
    }
  }
}
