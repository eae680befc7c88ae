// The combinators. Each wants some number of its inputs to succeed, and its Tally decides.

part of futures

// Without a step, the future has the outcome of the input that decides it.
fn Graph.combine(edit self, wanted: Size, take futures: List<Future>, take step: S?) -> Future {
  proved require @is_at_rest()
  claim @is_at_rest() and @has_combined(old self, wanted, futures, step, result)
  claim every slot: u32 {
    slot == @source(result.link) or @quotas.at(slot) == (old @quotas).at(slot)
  }

  proof inputs_are_needed(self)
  proof sources_are_in_use(self)

  // The handles are checked first, so that a bad one can't pass for the handle that's made next.
  for at, future in futures {
    invariant every i in 0..at { @is_handle(futures[i].link) }

    _ = @link_of(future)
  }

  combined = @add_future(:empty)
  slot = @slot_of(combined)
  @set_quota(slot, wanted)
  inputs = @listen_to_all(slot, futures)
  prove not links_of(futures).has(combined.link) and slot != no_node
  prove @is_handle(combined.link) and @source(combined.link) == slot
  spec var listening = self
  if wanted > futures.size {
    @settle_slot(slot, :failure(:too_few_inputs))
    spec listening = self
    @drop_links(inputs)
  } else if wanted == 0 {
    @enqueue_counted(slot, step else panic("first_success wants one value"), inputs)
  } else {
    @start_waiting(slot, :combining(step, Tally.new(u32(wanted), u32(futures.size)), inputs))
    spec listening = self
    prove @has_told_all()
        or any link in links_of(futures) { (old self).has_outcome((old self).source(link)) } by {
      unfold (old self).is_well_linked()
    }

    @hear_settled(slot, inputs)
  }

  prove listening.is_handle(combined.link)
    and listening.source(combined.link) == slot
    and listening.anchor(combined.link) == :held
  prove listening.state(slot) is :empty | :settled(_) | :combining(_, _, _)
  spec heard = self
  @announce()
  proof did_only(old self, listening, links_of(futures), slot)
  proof in_turn(listening, heard, self, [], no_node)
  proof in_turn(old self, listening, self, links_of(futures), slot)
  prove @is_still_served(listening, combined.link, no_node)
      and @has_moved_on(listening, slot, no_node) by {
    unfold @does_only(listening, [], no_node)
  }

  prove if @is_waiting(slot) {
    every link in links_of(futures) {
      @waiter(link) == slot and @keeps_future(old self, link, no_node)
    }
  } by {
    unfold @does_only(listening, [], no_node)
    sources_are_in_use(listening)
  }

  proof inputs_are_needed(self)
  prove @is_handle(combined.link)
    and @source(combined.link) == slot
    and @is_same_future(listening, slot)
    and @state(slot) is not :drained
  prove @has_made(old self, combined, links_of(futures))
  combined
}

// This is only for the proofs.
fn Graph.set_quota(edit self, slot: u32, wanted: Size) {
  proved require @is_sound() and @state(slot) is :empty
  claim @is_sound()
  claim every other: u32 {
    @quotas.at(other) == if other == slot { wanted } else { (old @quotas).at(other) }
  }

  @quotas = proof_only(@quotas.with_number(slot, wanted))
}

// Makes the handles' links into inputs of `slot`, and returns the first, or no_node.
fn Graph.listen_to_all(edit self, slot: u32, futures: [Future]) -> u32 {
  proved require @is_calm() and @state(slot) is :empty and @has_none_drained()
  proved require every link: u32 { @waiter(link) != slot }
  claim @is_sound() and @has_told_all() and @has_none_drained() and @keeps_states(old self, [])
  claim @has_loose([result])
    and if futures.is_empty() { result == no_node } else { @waiter(result) == slot }
  claim every link: u32 { @waiter(link) != slot or @role(link) == :input(slot) }
  claim @keeps_links(old self, links_of(futures)) and @keeps_anchors(old self, links_of(futures))
  claim every link in links_of(futures) {
    (old self).is_handle(link)
      and @role(link) == :input(slot)
      and @source(link) == (old self).source(link)
  }

  claim @uncounted(slot) == futures.size and @successes(slot) == 0
  claim every link: u32 { @role(link) == :queue_entry or @keeps_source(old self, link) }

  var inputs = Siblings {}
  proof counts_none(@links, :input(slot))
  for at, future in futures {
    invariant @has_list(inputs, slot)
      and @has_loose([inputs.first])
      and (at == 0) == (inputs.first == no_node)
    invariant every link: u32 { @waiter(link) != slot or @role(link) == :input(slot) }
    invariant @keeps_links(old self, links_of(futures))
      and @keeps_anchors(old self, links_of(futures))
    invariant every link: u32 {
      @role(link) == (old self).role(link)
        or ((old self).is_handle(link) and @role(link) == :input(slot))
    }

    invariant every link: u32 { @role(link) == :queue_entry or @keeps_source(old self, link) }

    invariant every i in 0..at {
      (old self).is_handle(futures[i].link) and @role(futures[i].link) == :input(slot)
    }

    invariant @uncounted(slot) == at

    spec start = @links
    link = @link_of(future)
    @listen(slot, link)
    @join(edit inputs, link)
    proof recount_roles(start, @links, link)
  }

  inputs.first
}

// Counts the inputs that had settled before the combinator was made, until they decide it.
fn Graph.hear_settled(edit self, slot: u32, first: u32) {
  proved require @is_sound() and @has_loose([]) and @dropping.is_empty() and @announcing.is_empty()
  proved require @state(slot) is :combining(_, _, inputs) and inputs == first
  proved require every link: u32 {
    if @waiter(link) == slot { @role(link) == :input(slot) } else { not @is_due(link) }
  }

  claim @is_calm() and @adds_no_waiter(old self)
  claim @follows_from(old self)
  claim if (old self).has_told_all() { identical(self, old self) }

  var link = first
  spec var done = SpecSet<u32>()
  while link != no_node and @slots[slot].state is :combining(_, _, _) {
    invariant @is_sound() and @has_loose([]) and @dropping.is_empty() and @adds_no_waiter(old self)
    invariant if @state(slot) is :combining(_, _, _) {
      @announcing.is_empty() and @has_reached(slot, link, done) and every other: u32 {
        if @waiter(other) == slot and not done.has(other) {
          @role(other) == :input(slot)
        } else {
          not @is_due(other)
        }
      }
    } else {
      @has_told_all()
    }

    spec done = done.with_key(link)
    next = @links.at(link).sibling
    if @has_settled(link) { @count_input(slot, link) }

    link = next
  }

  proof if @state(slot) is :combining(_, _, _) { reached_the_end(self, slot, done) }
}

// Counts an input that has settled, and acts on the verdict.
fn Graph.count_input(edit self, slot: u32, link: u32) {
  proved require @can_hear(slot, link)
  claim @is_sound() and @has_loose([]) and @dropping.is_empty() and @adds_no_waiter(old self)
  claim @follows_from(old self)
  claim if @state(slot) is :combining(_, _, _) {
    not @is_due(link)
      and @waiter(link) == slot
      and @announcing == old @announcing
      and @keeps_links(old self, [link])
      and @keeps_siblings(old self, [])
      and @keeps_anchors(old self, [])
      and @keeps_states(old self, [slot])
  } else {
    @has_told_all()
  }

  claim (old self).state((old self).source(link)) is :settled(outcome)
    and @has_acted_on(old self, slot, outcome)

  proof inputs_are_needed(self)
  proof sources_are_in_use(self)
  prove @has_settled(link) and @has_its_inputs(slot) and @has_its_count(slot, @state(slot))

  has_succeeded = @has_succeeded(link)
  :combining(step, before, inputs) = @take_state(slot) else panic("only a combinator counts")
  var tally = before
  tally.record(has_succeeded)
  @mark_counted(slot, link, has_succeeded)
  proof recount_roles(old @links, @links, link)

  // The tally still agrees with the inputs' roles, so its verdict is about the real inputs.
  prove tally.missing == @quotas.at(slot) - @successes(slot) and tally.pending == @uncounted(slot)
  prove @keeps_links(old self, [link]) and @keeps_source(old self, link) and @waiter(link) == slot
  prove @has_told_all() and @has_none_drained()
  verdict = tally.verdict()

  // Only a success can satisfy it and only a failure can doom it, so this outcome can be passed on.
  prove verdict == :undecided or has_succeeded == (verdict == :satisfied)
  if verdict == :undecided {
    @start_waiting(slot, :combining(step, tally, inputs))
    prove @keeps_states(old self, [slot])
      and @keeps_anchors(old self, [])
      and can_become((old self).state(slot), @state(slot))
    proof did_only(old self, self, [], no_node)
    return
  }

  spec emptied = self
  proof did_only(old self, self, [], slot)
  if verdict == :satisfied and take step is some(next) {
    @enqueue_counted(slot, next, inputs)
  } else {
    @pass_on(slot, link, inputs)
  }

  proof finished_waiting(old self, emptied, self, slot)
}

fn Graph.mark_counted(edit self, slot: u32, link: u32, has_succeeded: Bool) {
  proved require @is_sound()
    and @state(slot) is :empty
    and @role(link) == :input(slot)
    and not @is_listening(link)
  proved require @state(@source(link)) is :settled(outcome)
    and has_succeeded == (outcome is :value(_))
  claim @is_sound()
    and @role(link) == if has_succeeded { Role.succeeded(slot) } else { :failed(slot) }
  claim @keeps_links(old self, [link])
    and @keeps_source(old self, link)
    and @keeps_siblings(old self, [])

  proof unfold @is_well_linked()
  role: Role = if has_succeeded { :succeeded(slot) } else { :failed(slot) }
  @links.set(link, Link { ..@links.at(link), role })
  proof recount(old @links, @links, link)
  proof is_still_well_linked(self)
}

// Queues a satisfied combinator's step with the inputs that it counted, and drops the others.
fn Graph.enqueue_counted(edit self, slot: u32, take step: S, first: u32) {
  proved require @successes(slot) == @quotas.at(slot)
  proved require @is_sound() and @has_told_all() and @has_none_drained() and @dropping.is_empty()
  proved require @state(slot) is :empty
    and @has_loose([first])
    and (first == no_node or @waiter(first) == slot)
  claim @is_calm()
    and @adds_no_waiter(old self)
    and @state(slot) is not :empty
    and not @is_waiting(slot)
  claim @follows_from(old self)
  claim not @is_same_future(old self, slot)
    or (@state(slot) is :queued(queued, :list(_), _) and identical(queued, step))

  var counted = Siblings {}, others = Siblings {}, link = first
  spec var done = SpecSet<u32>()
  while link != no_node {
    invariant @is_sound() and @keeps_links(old self, []) and @keeps_states(old self, [])
    invariant @has_loose([link, counted.first, others.first]) and @has_reached(slot, link, done)
    invariant every other: u32 {
      @waiter(other) == slot or @anchor(other) == (old self).anchor(other)
    }

    invariant @has_list(counted, slot) and @has_list(others, slot)
    invariant every end in [counted.first, counted.last] {
      end == no_node or (done.has(end) and @role(end) is :succeeded(_))
    }

    invariant every end in [others.first, others.last] {
      end == no_node or (done.has(end) and @role(end) is not :succeeded(_))
    }

    invariant every other: u32 {
      if @waiter(other) == slot and done.has(other) { @is_with_its_kind(other, counted.first) }
    }

    spec done = done.with_key(link)
    next = @cut(link)
    if @links.at(link).role is :succeeded(_) {
      @join(edit counted, link)
    } else {
      @join(edit others, link)
    }

    link = next
  }

  proof reached_the_end(self, slot, done)
  proof recount_roles(old @links, @links, no_node)
  @enqueue(slot, step, :list(counted.first))
  spec queued_all = self
  proof sources_are_in_use(old self)
  proof did_only(old self, self, [], no_node)
  @drop_links(others.first)
  proof in_turn(old self, queued_all, self, [], no_node)
}

fn Graph.take_values(edit self, slot: ProofOnly<u32>, first: u32) -> List<V> {
  proved require @has_values(slot, first)
  proved require @is_sound() and @has_told_all() and @has_loose([first])
  claim @is_sound() and @has_told_all() and @has_loose([]) and @adds_no_waiter(old self)
  claim @follows_from(old self)
  claim @keeps_unsettled(old self)
  claim result.size == (old self).successes(slot)

  var values = List<V>(), link = first
  proof sources_are_in_use(self)
  while link != no_node {
    invariant @is_sound() and @has_told_all() and @has_loose([link]) and @adds_no_waiter(old self)
    invariant @has_values(slot, link)
      and values.size + @successes(slot) == (old self).successes(slot)

    spec start = self
    prove @role(link) == :succeeded(slot)
    next = @links.at(link).sibling
    :value(value) = @take_outcome(link) else panic("only an input that succeeded is counted")
    proof recount_roles(start.links, @links, link)
    values.push(value)
    link = next
  }

  proof inputs_are_needed(self)
  proof sources_are_in_use(self)
  proof counts_none(@links, :succeeded(slot))
  values
}

// A list of links that's being joined by their `sibling` fields.
type Siblings { first: u32 = no_node, last: u32 = no_node }

// Adds a link that has no siblings to the end of a list.
fn Graph.join(edit self, edit list: Siblings, link: u32) {
  spec last = old list.last
  proved require @is_sound()
    and @anchor(link) == :loose
    and @sibling(link) == no_node
    and link != list.last
  proved require @state(@waiter(link)) is :empty and @has_list(list, @waiter(link))
  claim @is_sound()
    and list == Siblings { first: if last == no_node { link } else { old list.first }, last: link }
  claim @anchor(link) == if last == no_node { Anchor.loose } else { :after(last) }
  claim @keeps_links(old self, [])
    and @keeps_siblings(old self, [last])
    and @keeps_anchors(old self, [link])

  if list.last == no_node {
    list.first = link
  } else {
    @links.set(list.last, Link { ..@links.at(list.last), sibling: link })
    @anchors = proof_only(@anchors.with_link_after(list.last, link))
    proof recount(old @links, @links, no_node)
  }

  proof is_still_well_linked(self)
  list.last = link
}
