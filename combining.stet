// The combinators. Each wants some number of its inputs to succeed, and its Tally decides.

part of futures

// Without a step, the future has the outcome of the input that decides it.
fn Graph.combine(edit self, wanted: Size, take futures: List<Future>, take step: S?) -> Future {
  proved require @is_at_rest()
  claim @is_at_rest()

  proof inputs_are_needed(self)

  combined = @add_future(:empty)
  slot = @slot_of(combined)
  inputs = @listen_to_all(slot, futures)
  if wanted > futures.size {
    @settle_slot(slot, :failure(:too_few_inputs))
    @drop_links(inputs)
  } else if wanted == 0 {
    @enqueue_counted(slot, step else panic("first_success wants one value"), inputs)
  } else {
    @start_waiting(slot, :combining(step, Tally.new(u32(wanted), u32(futures.size)), inputs))
    @hear_settled(slot, inputs)
  }

  @announce()
  combined
}

// Makes the handles' links into inputs of `slot`, and returns the first, or no_node.
fn Graph.listen_to_all(edit self, slot: u32, futures: [Future]) -> u32 {
  proved require @is_calm() and @state(slot) is :empty and @has_none_drained()
  proved require every link: u32 { @waiter(link) != slot }
  claim @is_sound() and @has_told_all() and @has_none_drained() and @keeps_states(old self, [])
  claim @has_loose([result])
    and if futures.is_empty() { result == no_node } else { @waiter(result) == slot }
  claim every link: u32 { @waiter(link) != slot or @role(link) == :input(slot) }

  var inputs = Siblings {}
  for at, future in futures {
    invariant @is_sound()
      and @has_told_all()
      and @has_none_drained()
      and @keeps_states(old self, [])
    invariant @has_list(inputs, slot)
      and @has_loose([inputs.first])
      and (at == 0) == (inputs.first == no_node)
    invariant every link: u32 { @waiter(link) != slot or @role(link) == :input(slot) }

    link = @link_of(future)
    @listen(slot, link)
    @join(edit inputs, link)
  }

  inputs.first
}

// Counts the inputs that had settled before the combinator was made, until they decide it.
fn Graph.hear_settled(edit self, slot: u32, first: u32) {
  proved require @is_sound() and @has_loose([]) and @dropping.is_empty() and @announcing.is_empty()
  proved require @state(slot) is :combining(_, _, inputs) and inputs == first
  proved require every link: u32 {
    if @waiter(link) == slot { @role(link) == :input(slot) } else { not @is_due(link) }
  }

  claim @is_calm() and @adds_no_waiter(old self)

  var link = first
  spec var done = SpecSet<u32>()
  while link != no_node and @slots[slot].state is :combining(_, _, _) {
    invariant @is_sound() and @has_loose([]) and @dropping.is_empty() and @adds_no_waiter(old self)
    invariant if @state(slot) is :combining(_, _, _) {
      @announcing.is_empty() and @has_reached(slot, link, done) and every other: u32 {
        if @waiter(other) == slot and not done.has(other) {
          @role(other) == :input(slot)
        } else {
          not @is_due(other)
        }
      }
    } else {
      @has_told_all()
    }

    spec done = done.with_key(link)
    next = @links.at(link).sibling
    if @has_settled(link) { @hear(slot, link) }
    link = next
  }

  proof if @state(slot) is :combining(_, _, _) { reached_the_end(self, slot, done) }
}

fn Graph.mark_counted(edit self, slot: u32, link: u32, has_succeeded: Bool) {
  proved require @is_sound()
    and @state(slot) is :empty
    and @role(link) == :input(slot)
    and not @is_listening(link)
  proved require @state(@source(link)) is :settled(outcome)
    and has_succeeded == (outcome is :value(_))
  claim @is_sound()
    and @role(link) == if has_succeeded { Role.succeeded(slot) } else { :failed(slot) }
  claim @keeps_links(old self, [link])
    and @keeps_source(old self, link)
    and @keeps_siblings(old self, [])

  proof unfold @is_well_linked()
  role: Role = if has_succeeded { :succeeded(slot) } else { :failed(slot) }
  @links.set(link, Link { ..@links.at(link), role })
  proof recount(old @links, @links, link)
  proof is_still_well_linked(self)
}

// Queues a satisfied combinator's step with the inputs that it counted, and drops the others.
fn Graph.enqueue_counted(edit self, slot: u32, take step: S, first: u32) {
  proved require @is_sound() and @has_told_all() and @has_none_drained() and @dropping.is_empty()
  proved require @state(slot) is :empty
    and @has_loose([first])
    and (first == no_node or @waiter(first) == slot)
  claim @is_calm() and @adds_no_waiter(old self) and @state(slot) is not :empty

  var counted = Siblings {}, others = Siblings {}, link = first
  spec var done = SpecSet<u32>()
  while link != no_node {
    invariant @is_sound() and @keeps_links(old self, []) and @keeps_states(old self, [])
    invariant @has_loose([link, counted.first, others.first]) and @has_reached(slot, link, done)
    invariant @has_list(counted, slot) and @has_list(others, slot)
    invariant every end in [counted.first, counted.last] {
      end == no_node or (done.has(end) and @role(end) is :succeeded(_))
    }

    invariant every end in [others.first, others.last] {
      end == no_node or (done.has(end) and @role(end) is not :succeeded(_))
    }

    invariant every other: u32 {
      if @waiter(other) == slot and done.has(other) { @is_with_its_kind(other, counted.first) }
    }

    spec done = done.with_key(link)
    next = @cut(link)
    if @links.at(link).role is :succeeded(_) {
      @join(edit counted, link)
    } else {
      @join(edit others, link)
    }

    link = next
  }

  proof reached_the_end(self, slot, done)
  @enqueue(slot, step, :list(counted.first))
  @drop_links(others.first)
}

fn Graph.take_values(edit self, first: u32) -> List<V> {
  proved require @is_sound() and @has_told_all() and @has_loose([first])
  claim @is_sound() and @has_told_all() and @has_loose([]) and @adds_no_waiter(old self)

  var values = List<V>(), link = first
  while link != no_node {
    invariant @is_sound() and @has_told_all() and @has_loose([link]) and @adds_no_waiter(old self)

    next = @links.at(link).sibling
    :value(value) = @take_outcome(link) else panic("only an input that succeeded is counted")
    values.push(value)
    link = next
  }

  values
}

// A list of links that's being joined by their `sibling` fields.
type Siblings { first: u32 = no_node, last: u32 = no_node }

// Adds a link that has no siblings to the end of a list.
fn Graph.join(edit self, edit list: Siblings, link: u32) {
  spec last = old list.last
  proved require @is_sound()
    and @place(link) == :loose
    and @sibling(link) == no_node
    and link != list.last
  proved require @state(@waiter(link)) is :empty and @has_list(list, @waiter(link))
  claim @is_sound()
    and list == Siblings { first: if last == no_node { link } else { old list.first }, last: link }
  claim @place(link) == if last == no_node { Place.loose } else { :after(last) }
  claim @keeps_links(old self, [])
    and @keeps_siblings(old self, [last])
    and @keeps_places(old self, [link])

  proof unfold @is_well_linked()
  if list.last == no_node {
    list.first = link
  } else {
    @links.set(list.last, Link { ..@links.at(list.last), sibling: link })
    @notes = proof_only(@notes.with_link_after(list.last, link))
    proof recount(old @links, @links, no_node)
  }

  proof is_still_well_linked(self)
  list.last = link
}
