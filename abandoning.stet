// How work is abandoned. Dropping a slot's last link recycles the slot and drops the links to its
// own inputs, in a loop and not by recursion.

part of futures

fn Graph.collect(edit self, link: u32) -> Outcome<V, E>? {
  proved require @is_at_rest() and @is_handle(link)
  claim @is_at_rest() and @does_only(old self, [link], no_node)
  claim identical(result, (old self).outcome_at(link))
  claim @only_abandons(old self)

  if not @has_settled(link) {
    @drop_link(link)
    return none
  }

  @let_go(link, proof_only(false))
  spec given_up = self
  proof did_only(old self, self, [link], no_node)
  outcome = @take_outcome(link)
  proof in_turn(old self, given_up, self, [link], no_node)
  outcome
}

// Drops a link that isn't an input.
fn Graph.drop_link(edit self, link: u32) {
  proved require @is_calm() and @can_let_go(link, false)
  claim @is_calm() and @adds_no_waiter(old self)
  claim @does_only(old self, [link], no_node)
  claim @only_abandons(old self)

  @let_go(link, proof_only(false))
  @drop_links(link)
}

// Records that whoever had a link has given it up. This is only for the proofs.
fn Graph.let_go(edit self, link: u32, is_stopping: ProofOnly<Bool>) {
  proved require @is_sound() and @can_let_go(link, is_stopping)
  claim @is_sound()
    and @anchor(link) == :loose
    and @sibling(link) == no_node
    and @keeps_anchors(old self, [link])

  @anchors = proof_only(@anchors.with_anchor(link, :loose))
}

// Drops a link and the siblings after it. `holds_without` predicts what this abandons, so a change
// to that has to be made in both.
fn Graph.drop_links(edit self, first: u32) {
  proved require @is_sound() and @has_loose([first]) and @has_told_all() and @dropping.is_empty()
  claim @is_calm() and @adds_no_waiter(old self)
  claim @follows_from(old self)
  claim @only_abandons(old self)
  claim @keeps_cleanups(old self) and @detaches_nothing(old self)
  claim @role(first) != :detached

  var link = first
  loop {
    invariant @is_sound() and @has_told_all() and @adds_no_waiter(old self)

    // However far the abandoning has spread, each future that remains is as it was.
    invariant @follows_from(old self) and @only_abandons(old self)
    invariant @keeps_cleanups(old self) and @detaches_nothing(old self)
    invariant @role(first) != :detached or link == first
    invariant every other: u32 {
      Int(@anchor(other) == :loose)
        == @dropping.count_of(other) + Int(other == link and link != no_node)
    }

    spec start = self
    if link == no_node { link = @dropping.pop() else return }
    proof sources_are_in_use(self)
    next = @cut(link)
    source = @unlink(link)
    link = next
    proof did_only(start, self, [], no_node)
    proof in_turn(old self, start, self, [], no_node)
    if @slots[source].holds > 0 {
      @bypass_follower(source)
    } else {
      inputs = @abandon(source)
      if inputs != no_node { @dropping.push(inputs) }
    }
  }
}

// Frees a link, and returns the slot that it led to.
fn Graph.unlink(edit self, link: u32) -> u32 {
  proved require @is_sound() and @anchor(link) == :loose and @sibling(link) == no_node
  claim @is_sound_but(result)
    and result == (old self).source(link)
    and @state(result) is not :vacant(_)
  claim @slots[result].holds == (old @slots)[result].holds - 1
  claim @role(link) == :queue_entry and @anchor(link) == :held
  claim @keeps_links(old self, [link])
    and @keeps_anchors(old self, [link])
    and @keeps_states(old self, [])
  claim not (old self).is_needed(link)

  proof unfold @is_well_linked()
  source = @links.at(link).source
  if @links.is_in_a_ring(link) { @links.remove(edit @slots[source].listeners, link) }
  @links.free(link)
  @slots[source].holds -= 1
  @anchors = proof_only(@anchors.with_anchor(link, :held))
  proof recount(old @links, @links, link)
  proof is_still_well_linked(self)
  source
}

// Recycles a slot that nothing waits for. Returns the link to its first input, or no_node.
fn Graph.abandon(edit self, slot: u32) -> u32 {
  proved require @is_sound_but(slot)
    and @has_told_all()
    and @state(slot) is not :vacant(_)
    and @slots[slot].holds == 0
  claim @is_sound()
    and @has_told_all()
    and @adds_no_waiter(old self)
    and @keeps_anchors(old self, [result])
  claim result == no_node or ((old self).anchor(result) == :first and @anchor(result) == :loose)
  claim @follows_from(old self)
  claim @only_abandons(old self)
  claim @keeps_cleanups(old self) and @detaches_nothing(old self)

  state = @take_state(slot)
  @vacate(slot)
  spec vacated = self
  proof did_only(old self, self, [], no_node)
  inputs = first_input(state)
  if take state is :promised(_, if_abandoned) {
    @tell_owner(if_abandoned)
    @end_promise()
    proof in_turn(old self, vacated, self, [], no_node)
  }

  inputs
}

fn Graph.tell_owner(edit self, take if_abandoned: IfAbandoned<S>) {
  proved require @is_sound() and @has_told_all()
  claim @is_sound()
    and @has_told_all()
    and @adds_no_waiter(old self)
    and @keeps_anchors(old self, [])
  claim @follows_from(old self)
  claim @only_abandons(old self)
  claim @keeps_cleanups(old self) and @detaches_nothing(old self)

  proof sources_are_in_use(self)
  match take if_abandoned {
    :nothing => {}
    :start(cleanup) => @set_role(@start(cleanup).link, :cleanup)
    :interrupt(worker) => @staff.abandon_step(worker)
  }

  proof did_only(old self, self, [], no_node)
}
