// What's true of a table at rest, which is whenever none of its calls is under way. This file is
// only for the proofs. proved.stet has the rules that span several calls.

part of futures

// Once a call has returned, no continuation, follower, combinator or time limit is still waiting
// for a future that has settled, or for one that has been abandoned.
pub proof fn nothing_waits_in_vain<V: Copy + Owned, E: Copy + Owned, S: Copy + Owned>(
  table: Table<V, E, S>,
  slot: u32,
) {
  spec graph = table.graph

  require graph.is_waiting(slot)

  claim graph.uncounted(slot) > 0 or graph.role(first_input(graph.state(slot))) == :input(slot)
  claim every link: u32 {
    if graph.role(link) == :input(slot) { graph.is_pending(graph.source(link)) }
  }
}

// A combinator that's still waiting has too few successes so far, and enough inputs left.
pub proof fn combinators_are_never_late<V: Copy + Owned, E: Copy + Owned, S: Copy + Owned>(
  table: Table<V, E, S>,
  slot: u32,
) {
  spec graph = table.graph

  require graph.state(slot) is :combining(_, _, _)

  claim graph.successes(slot)
    < graph.quotas.at(slot)
    <= graph.successes(slot) + graph.uncounted(slot)
  claim every link: u32 {
    state = graph.state(graph.source(link))
    if graph.waiter(link) == slot {
      match graph.role(link) {
        :succeeded(_) => state is :settled(:value(_))
        :failed(_) => state is :settled(:failure(_))
        else => graph.is_pending(graph.source(link))
      }
    }
  }
}

// A slot is in use exactly when a link leads to it, and a link is in use only as a handle, a
// detached handle, a cleanup's, an input that's needed, or a queued step's entry in the queue.
pub proof fn nothing_leaks<V: Copy + Owned, E: Copy + Owned, S: Copy + Owned>(
  table: Table<V, E, S>,
  slot: u32,
  link: u32,
) {
  spec graph = table.graph
  claim (graph.state(slot) is not :vacant(_))
    == any other: u32 { leads_to(graph.links, other, slot) }
  claim graph.state(slot) is not (:empty | :drained)
  claim if graph.links.is_in_use(link) {
    match graph.role(link) {
      :handle | :watched | :detached | :cleanup => true
      :input(_) | :succeeded(_) | :failed(_) => graph.is_needed(link)
      :queue_entry => graph.state(graph.source(link)) is :queued(_, _, entry) and entry == link
    }
  }

  inputs_are_needed(graph)
  has_a_link(graph.links, slot)
}

// Each pause or time limit that's still waiting has one timer, and there are no other timers. So
// one that has fired, or whose future has settled or been abandoned, is gone.
pub proof fn timers_are_needed<V: Copy + Owned, E: Copy + Owned, S: Copy + Owned>(
  table: Table<V, E, S>,
  slot: u32,
) {
  spec graph = table.graph
  claim every timer: Timer {
    (graph.timers.slot_of(timer) == slot)
      == (graph.state(slot) is :paused(_, named) | :limited(_, named) and named == timer)
  }
}

spec fn Graph.is_pending(self, slot: u32) -> Bool {
  @is_waiting(slot) or @state(slot) is :paused(_, _) | :queued(_, _, _) | :promised(_, _)
}
