// The combinators. Each wants some number of its inputs to succeed, and its Tally decides.

part of futures

// Without a step, the future has the outcome of the input that decides it.
fn Graph.combine(edit self, wanted: Size, take futures: List<Future>, take step: S?) -> Future {
  combined = @add_future(:empty)
  slot = @slot_of(combined)
  inputs = @listen_to_all(slot, futures)
  if wanted > futures.size {
    @settle_slot(slot, :failure(:too_few_inputs))
    @drop_links(inputs)
  } else if wanted == 0 {
    @enqueue_counted(slot, step else panic("first_success wants one value"), inputs)
  } else {
    @start_waiting(slot, :combining(step, Tally.new(u32(wanted), u32(futures.size)), inputs))
    @hear_settled(slot, inputs)
  }

  @announce()
  combined
}

// Makes the handles' links into inputs of `slot`, and returns the first, or no_node.
fn Graph.listen_to_all(edit self, slot: u32, futures: [Future]) -> u32 {
  var inputs = Siblings {}
  for future in futures {
    link = @link_of(future)
    @listen(slot, link)
    @join(edit inputs, link)
  }

  inputs.first
}

// Counts the inputs that had settled before the combinator was made, until they decide it.
fn Graph.hear_settled(edit self, slot: u32, first: u32) {
  var link = first
  while link != no_node and @slots[slot].state is :combining(_, _, _) {
    next = @links.at(link).sibling
    if @has_settled(link) { @hear(slot, link) }
    link = next
  }
}

inline fn Graph.mark_counted(edit self, slot: u32, link: u32, has_succeeded: Bool) {
  @links.at(link).role = if has_succeeded { :succeeded(slot) } else { :failed(slot) }
}

// Queues a satisfied combinator's step with the inputs that it counted, and drops the others.
fn Graph.enqueue_counted(edit self, slot: u32, take step: S, first: u32) {
  var counted = Siblings {}, others = Siblings {}, link = first
  while link != no_node {
    next = @cut(link)
    if @links.at(link).role is :succeeded(_) {
      @join(edit counted, link)
    } else {
      @join(edit others, link)
    }

    link = next
  }

  @enqueue(slot, step, :list(counted.first))
  @drop_links(others.first)
}

fn Graph.take_values(edit self, first: u32) -> List<V> {
  var values = List<V>(), link = first
  while link != no_node {
    next = @links.at(link).sibling
    :value(value) = @take_outcome(link) else panic("only an input that succeeded is counted")
    values.push(value)
    link = next
  }

  values
}

// A list of links that's being joined by their `sibling` fields.
type Siblings { first: u32 = no_node, last: u32 = no_node }

// Adds a link that has no siblings to the end of a list.
inline fn Graph.join(edit self, edit list: Siblings, link: u32) {
  if list.last == no_node { list.first = link } else { @links.at(list.last).sibling = link }
  list.last = link
}
