// How work is abandoned. Dropping a slot's last link recycles the slot and drops the links to its
// own inputs, in a loop and not by recursion.

part of futures

// Drops a link that isn't an input.
fn Graph.drop_link(edit self, link: u32) { @drop_links(link) }

// Drops a link and the siblings after it.
fn Graph.drop_links(edit self, first: u32) {
  var link = first
  loop {
    if link == no_node { link = @dropping.pop() else return }
    next = @cut(link)
    source = @unlink(link)
    link = next
    if @slots[source].holds > 0 {
      @bypass_follower(source)
    } else {
      inputs = @abandon(source)
      if inputs != no_node { @dropping.push(inputs) }
    }
  }
}

// Frees a link, and returns the slot that it led to.
inline fn Graph.unlink(edit self, link: u32) -> u32 {
  source = @links.at(link).source
  if @links.is_in_a_ring(link) { @links.remove(edit @slots[source].listeners, link) }
  @links.free(link)
  @slots[source].holds -= 1
  source
}

// Recycles a slot that nothing waits for. Returns the link to its first input, or no_node.
inline fn Graph.abandon(edit self, slot: u32) -> u32 {
  state = @take_state(slot)
  @vacate(slot)
  inputs = first_input(state)
  if take state is :promised(_, if_abandoned) {
    @tell_owner(if_abandoned)
    @end_promise()
  }

  inputs
}

fn Graph.tell_owner(edit self, take if_abandoned: IfAbandoned<S>) {
  match take if_abandoned {
    :nothing => {}
    :start(cleanup) => {
      // This is `detach`, without the call back to `drop_links` that it doesn't need here.
      @set_role(@start(cleanup).link, :detached)
    }
    :interrupt(alarm) => {
      @abandoned_workers.add(alarm)
      alarm.wake_all()
    }
  }
}
