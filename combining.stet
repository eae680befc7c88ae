// The combinators. Each wants some number of its inputs to succeed, and its Tally decides.

part of futures

// Without a step, the future has the outcome of the input that decides it.
fn Graph.combine(edit self, wanted: Size, take futures: List<Future>, take step: S?) -> Future {
  proved require @is_at_rest()
  claim @is_at_rest()
  claim @has_made(old self, result, links_of(futures))
  claim @state(@source(result.link)) is not :promised(_, _)

  proof inputs_are_needed(self)

  proof sources_are_in_use(self)
  for at, future in futures {
    invariant every i in 0..at { @is_handle(futures[i].link) }

    _ = @link_of(future)
  }

  combined = @add_future(:empty)
  slot = @slot_of(combined)
  inputs = @listen_to_all(slot, futures)
  spec var listening = self
  if wanted > futures.size {
    @settle_slot(slot, :failure(:too_few_inputs))
    spec listening = self
    @drop_links(inputs)
  } else if wanted == 0 {
    @enqueue_counted(slot, step else panic("first_success wants one value"), inputs)
  } else {
    @start_waiting(slot, :combining(step, Tally.new(u32(wanted), u32(futures.size)), inputs))
    spec listening = self
    @hear_settled(slot, inputs)
  }

  spec heard = self
  @announce()
  proof did_only(old self, listening, links_of(futures), slot)
  proof in_turn(listening, heard, self, [], no_node)
  proof in_turn(old self, listening, self, links_of(futures), slot)
  prove @is_still_served(listening, combined.link, no_node)
      and @has_moved_on(listening, slot, no_node) by {
    unfold @does_only(listening, [], no_node)
  }

  combined
}

// Makes the handles' links into inputs of `slot`, and returns the first, or no_node.
fn Graph.listen_to_all(edit self, slot: u32, futures: [Future]) -> u32 {
  proved require @is_calm() and @state(slot) is :empty and @has_none_drained()
  proved require every link: u32 { @waiter(link) != slot }
  claim @is_sound() and @has_told_all() and @has_none_drained() and @keeps_states(old self, [])
  claim @has_loose([result])
    and if futures.is_empty() { result == no_node } else { @waiter(result) == slot }
  claim every link: u32 { @waiter(link) != slot or @role(link) == :input(slot) }
  claim @keeps_links(old self, links_of(futures)) and @keeps_places(old self, links_of(futures))
  claim every link in links_of(futures) {
    (old self).is_handle(link)
      and @role(link) == :input(slot)
      and @source(link) == (old self).source(link)
  }

  var inputs = Siblings {}
  for at, future in futures {
    invariant @is_sound()
      and @has_told_all()
      and @has_none_drained()
      and @keeps_states(old self, [])
    invariant @has_list(inputs, slot)
      and @has_loose([inputs.first])
      and (at == 0) == (inputs.first == no_node)
    invariant every link: u32 { @waiter(link) != slot or @role(link) == :input(slot) }
    invariant @keeps_links(old self, links_of(futures))
      and @keeps_places(old self, links_of(futures))
    invariant every link: u32 {
      @role(link) == (old self).role(link)
        or ((old self).is_handle(link) and @role(link) == :input(slot))
    }

    invariant every link: u32 {
      @role(link) == :queue_entry or @source(link) == (old self).source(link)
    }

    invariant every i in 0..at {
      (old self).is_handle(futures[i].link) and @role(futures[i].link) == :input(slot)
    }

    link = @link_of(future)
    @listen(slot, link)
    @join(edit inputs, link)
  }

  inputs.first
}

// Counts the inputs that had settled before the combinator was made, until they decide it.
fn Graph.hear_settled(edit self, slot: u32, first: u32) {
  proved require @is_sound() and @has_loose([]) and @dropping.is_empty() and @announcing.is_empty()
  proved require @state(slot) is :combining(_, _, inputs) and inputs == first
  proved require every link: u32 {
    if @waiter(link) == slot { @role(link) == :input(slot) } else { not @is_due(link) }
  }

  claim @is_calm() and @adds_no_waiter(old self)
  claim @follows_from(old self)

  var link = first
  spec var done = SpecSet<u32>()
  proof sources_are_in_use(self)
  proof did_only(self, self, [], no_node)
  while link != no_node and @slots[slot].state is :combining(_, _, _) {
    invariant @is_sound() and @has_loose([]) and @dropping.is_empty() and @adds_no_waiter(old self)
    invariant @follows_from(old self)
    invariant if @state(slot) is :combining(_, _, _) {
      @announcing.is_empty() and @has_reached(slot, link, done) and every other: u32 {
        if @waiter(other) == slot and not done.has(other) {
          @role(other) == :input(slot)
        } else {
          not @is_due(other)
        }
      }
    } else {
      @has_told_all()
    }

    spec done = done.with_key(link)
    next = @links.at(link).sibling
    if @has_settled(link) {
      spec start = self
      @count_input(slot, link)
      proof in_turn(old self, start, self, [], no_node)
    }

    link = next
  }

  proof if @state(slot) is :combining(_, _, _) { reached_the_end(self, slot, done) }
}

// Counts an input that has settled, and acts on the verdict.
fn Graph.count_input(edit self, slot: u32, link: u32) {
  proved require @can_hear(slot, link)
  claim @is_sound() and @has_loose([]) and @dropping.is_empty() and @adds_no_waiter(old self)
  claim @follows_from(old self)
  claim if @state(slot) is :combining(_, _, _) {
    not @is_due(link)
      and @waiter(link) == slot
      and @announcing == old @announcing
      and @keeps_links(old self, [link])
      and @keeps_siblings(old self, [])
      and @keeps_places(old self, [])
      and @keeps_states(old self, [slot])
  } else {
    @has_told_all()
  }

  proof inputs_are_needed(self)
  proof sources_are_in_use(self)
  prove @has_settled(link) and @has_its_inputs(slot) by { unfold @is_well_linked() }
  has_succeeded = @has_succeeded(link)
  :combining(step, before, inputs) = @take_state(slot) else panic("only a combinator counts")
  var tally = before
  tally.record(has_succeeded)
  @mark_counted(slot, link, has_succeeded)
  verdict = tally.verdict()
  if verdict == :undecided {
    @start_waiting(slot, :combining(step, tally, inputs))
    proof did_only(old self, self, [], no_node)
    return
  }

  spec emptied = self
  proof did_only(old self, self, [], slot)
  if verdict == :satisfied and take step is some(next) {
    @enqueue_counted(slot, next, inputs)
  } else {
    prove @state(@source(link)) is :settled(outcome)
      and can_become((old self).state(slot), :settled(outcome))
    @pass_on(slot, link, inputs)
  }

  proof stopped_waiting(old self, emptied, self, slot)
}

fn Graph.mark_counted(edit self, slot: u32, link: u32, has_succeeded: Bool) {
  proved require @is_sound()
    and @state(slot) is :empty
    and @role(link) == :input(slot)
    and not @is_listening(link)
  proved require @state(@source(link)) is :settled(outcome)
    and has_succeeded == (outcome is :value(_))
  claim @is_sound()
    and @role(link) == if has_succeeded { Role.succeeded(slot) } else { :failed(slot) }
  claim @keeps_links(old self, [link])
    and @keeps_source(old self, link)
    and @keeps_siblings(old self, [])

  proof unfold @is_well_linked()
  role: Role = if has_succeeded { :succeeded(slot) } else { :failed(slot) }
  @links.set(link, Link { ..@links.at(link), role })
  proof recount(old @links, @links, link)
  proof is_still_well_linked(self)
}

// Queues a satisfied combinator's step with the inputs that it counted, and drops the others.
fn Graph.enqueue_counted(edit self, slot: u32, take step: S, first: u32) {
  proved require @is_sound() and @has_told_all() and @has_none_drained() and @dropping.is_empty()
  proved require @state(slot) is :empty
    and @has_loose([first])
    and (first == no_node or @waiter(first) == slot)
  claim @is_calm()
    and @adds_no_waiter(old self)
    and @state(slot) is not :empty
    and not @is_waiting(slot)
  claim @follows_from(old self)
  claim not @is_same_future(old self, slot)
    or (@state(slot) is :queued(queued, :list(_), _) and identical(queued, step))

  var counted = Siblings {}, others = Siblings {}, link = first
  spec var done = SpecSet<u32>()
  while link != no_node {
    invariant @is_sound() and @keeps_links(old self, []) and @keeps_states(old self, [])
    invariant @has_loose([link, counted.first, others.first]) and @has_reached(slot, link, done)
    invariant every other: u32 {
      @waiter(other) == slot or @place(other) == (old self).place(other)
    }

    invariant @has_list(counted, slot) and @has_list(others, slot)
    invariant every end in [counted.first, counted.last] {
      end == no_node or (done.has(end) and @role(end) is :succeeded(_))
    }

    invariant every end in [others.first, others.last] {
      end == no_node or (done.has(end) and @role(end) is not :succeeded(_))
    }

    invariant every other: u32 {
      if @waiter(other) == slot and done.has(other) { @is_with_its_kind(other, counted.first) }
    }

    spec done = done.with_key(link)
    next = @cut(link)
    if @links.at(link).role is :succeeded(_) {
      @join(edit counted, link)
    } else {
      @join(edit others, link)
    }

    link = next
  }

  proof reached_the_end(self, slot, done)
  @enqueue(slot, step, :list(counted.first))
  spec queued_all = self
  proof sources_are_in_use(old self)
  proof did_only(old self, self, [], no_node)
  @drop_links(others.first)
  proof in_turn(old self, queued_all, self, [], no_node)
  proof unfold @does_only(queued_all, [], no_node)
}

fn Graph.take_values(edit self, first: u32) -> List<V> {
  proved require @is_sound() and @has_told_all() and @has_loose([first])
  claim @is_sound() and @has_told_all() and @has_loose([]) and @adds_no_waiter(old self)
  claim @follows_from(old self)
  claim @keeps_unsettled(old self)

  var values = List<V>(), link = first
  proof sources_are_in_use(self)
  proof did_only(self, self, [], no_node)
  while link != no_node {
    invariant @is_sound() and @has_told_all() and @has_loose([link]) and @adds_no_waiter(old self)
    invariant @follows_from(old self) and @keeps_unsettled(old self)

    spec start = self
    next = @links.at(link).sibling
    :value(value) = @take_outcome(link) else panic("only an input that succeeded is counted")
    proof in_turn(old self, start, self, [], no_node)
    values.push(value)
    link = next
  }

  values
}

// A list of links that's being joined by their `sibling` fields.
type Siblings { first: u32 = no_node, last: u32 = no_node }

// Adds a link that has no siblings to the end of a list.
fn Graph.join(edit self, edit list: Siblings, link: u32) {
  spec last = old list.last
  proved require @is_sound()
    and @place(link) == :loose
    and @sibling(link) == no_node
    and link != list.last
  proved require @state(@waiter(link)) is :empty and @has_list(list, @waiter(link))
  claim @is_sound()
    and list == Siblings { first: if last == no_node { link } else { old list.first }, last: link }
  claim @place(link) == if last == no_node { Place.loose } else { :after(last) }
  claim @keeps_links(old self, [])
    and @keeps_siblings(old self, [last])
    and @keeps_places(old self, [link])

  proof unfold @is_well_linked()
  if list.last == no_node {
    list.first = link
  } else {
    @links.set(list.last, Link { ..@links.at(list.last), sibling: link })
    @notes = proof_only(@notes.with_link_after(list.last, link))
    proof recount(old @links, @links, no_node)
  }

  proof is_still_well_linked(self)
  list.last = link
}
