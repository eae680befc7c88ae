// What's true of a Graph between any two of its steps. This file is only for the proofs, and none
// of it is compiled.

part of futures

// Each link's anchor, which the proofs know and the code doesn't store.
spec data Anchors {
  by_link: SpecMap<u32, Anchor> = SpecMap<u32, Anchor>(),
  // It rises along each list of siblings, so none of them is a cycle.
  ranks: Column = Column {},
}

// What refers to a link, and so has to drop it in the end.
type Anchor =
  // A Future, or a slot's entry in the queue. A detached or cleanup link goes when it's told.
  | held
  // The state of the slot that's waiting.
  | first
  | after(u32)
  // A variable, or `dropping`. No public method returns with a link left like this.
  | loose

// A number for each link or slot, which starts at 0.
spec data Column { values: List<Int> = [] }

spec fn Column.at(self, id: u32) -> Int {
  opaque

  claim result >= 0

  max(@values.get(id) else 0, 0)
}

spec fn Column.with_number(self, id: u32, number: Int) -> Column {
  opaque

  claim every other: u32 {
    result.at(other) == if other == id { max(number, 0) } else { @at(other) }
  }

  Column {
    values: range_list(0, 1 << 32)
      .map(at => if at == id { number } else { @values.get(at) else 0 }),
  }
}

spec fn Anchors.with_anchor(self, link: u32, anchor: Anchor) -> Anchors {
  if link == no_node {
    self
  } else {
    Anchors { ..self, by_link: @by_link.with_entry(link, anchor) }
  }
}

spec fn Anchors.with_link_after(self, previous: u32, link: u32) -> Anchors {
  Anchors {
    ..@with_anchor(link, :after(previous)),
    ranks: @ranks.with_number(link, @ranks.at(previous) + 1),
  }
}

// These have an answer for any number, even one that isn't in use.

spec fn link_in(links: Rings<Link>, link: u32) -> Link {
  if links.is_in_use(link) { links.at(link) } else { Link { source: no_node, role: :queue_entry } }
}

spec fn Graph.source(self, link: u32) -> u32 { link_in(@links, link).source }

spec fn Graph.role(self, link: u32) -> Role { link_in(@links, link).role }

spec fn Graph.sibling(self, link: u32) -> u32 { link_in(@links, link).sibling }

spec fn Graph.anchor(self, link: u32) -> Anchor { @anchors.by_link.get(link) else :held }

spec fn Graph.state(self, slot: u32) -> State<V, E, S> {
  if slot < @slots.size and slot != no_node { @slots[slot].state } else { :vacant(no_node) }
}

// The slot that a link is an input of, or no_node.
spec fn Graph.waiter(self, link: u32) -> u32 {
  if @role(link) is :input(slot) | :succeeded(slot) | :failed(slot) { slot } else { no_node }
}

spec fn Graph.is_listening(self, link: u32) -> Bool { @links.ring_of(link) != no_node }

spec fn Graph.has_outcome(self, slot: u32) -> Bool { @state(slot) is :settled(_) | :drained }

spec fn Graph.outcome_at(self, link: u32) -> Outcome<V, E>? {
  if @state(@source(link)) is :settled(outcome) { some(outcome) } else { none }
}

spec fn Graph.timer_of(self, slot: u32) -> Timer? {
  if @state(slot) is :paused(_, timer) | :limited(_, timer) { some(timer) } else { none }
}

spec fn is_due_at(timer: Timer, now: MonotonicTime) -> Bool {
  timer.due <= now and timer.due != never_due
}

spec fn Graph.is_waiting(self, slot: u32) -> Bool {
  @state(slot) is :chained(_, _, _) | :following(_) | :combining(_, _, _) | :limited(_, _)
}

// Whether a link is an input that its waiter still has a use for.
spec fn Graph.is_needed(self, link: u32) -> Bool {
  match @state(@waiter(link)) {
    :chained(_, _, input) | :following(input) | :limited(input, _) => link == input
    :queued(_, :one(input), _) => link == input
    :combining(_, _, _) => true
    :queued(_, :list(_), _) => @role(link) is :succeeded(_)
    else => false
  }
}

// Whether a link is an input that has left its ring, and that its waiter hasn't heard from yet.
spec fn Graph.is_due(self, link: u32) -> Bool {
  @role(link) is :input(slot) and @is_waiting(slot) and not @is_listening(link)
}

spec fn leads_to(links: Rings<Link>, link: Int, slot: u32) -> Bool {
  0 <= link < no_node
    and link_in(links, u32(link)).source == slot
    and link_in(links, u32(link)).role != :queue_entry
}

// The number of handles and inputs that lead to a slot.
spec fn count_links(links: Rings<Link>, slot: u32) -> Int {
  opaque

  claim result >= 0

  range_list(0, no_node).count(link => leads_to(links, link, slot))
}

// The number of links that have a role, such as the inputs of one slot that have succeeded.
spec fn count_roles(links: Rings<Link>, role: Role) -> Int {
  opaque

  claim result >= 0

  range_list(0, no_node).count(link => has_role(links, link, role))
}

spec fn has_role(links: Rings<Link>, link: Int, role: Role) -> Bool {
  0 <= link < no_node and link_in(links, u32(link)).role == role
}

spec fn Graph.successes(self, slot: u32) -> Int { count_roles(@links, :succeeded(slot)) }

spec fn Graph.uncounted(self, slot: u32) -> Int { count_roles(@links, :input(slot)) }

// What holds between calls of a Table's methods.
spec fn Graph.is_at_rest(self) -> Bool {
  @is_calm() and @announcing.is_empty() and every slot: u32 { @state(slot) is not :empty }
}

// Nothing is half done, though there may be outcomes to announce.
spec fn Graph.is_calm(self) -> Bool {
  @is_sound() and @has_loose([]) and @has_told_all() and @dropping.is_empty()
}

spec fn Graph.is_sound(self) -> Bool { @is_sound_but(no_node) }

// `unheld` is a slot that has just been made or has just lost its last link, or no_node.
spec fn Graph.is_sound_but(self, unheld: u32) -> Bool {
  @is_well_linked() and every slot in 0..@slots.size {
    slot == unheld or @slots[slot].holds > 0 or @slots[slot].state is :vacant(_)
  }
}

spec fn Graph.is_well_linked(self) -> Bool {
  opaque
  @has_its_lists()
    and (every link: u32 { @is_in_its_ring(link) })
    and (every link: u32 { @has_its_anchor(link) })
    and (every slot: u32 { @has_its_listeners(slot) })
    and (every slot: u32 { @has_its_inputs(slot) })
    and (every slot: u32 { @has_its_count(slot, @state(slot)) })
    and @has_its_timers()
}

// A step that changes the graph can end with this, since the parts are much quicker to prove apart.
proof fn is_still_well_linked<V: Copy + Owned, E: Copy + Owned, S: Copy + Owned>(
  graph: Graph<V, E, S>,
) {
  require graph.has_its_lists()
  require every link: u32 { graph.is_in_its_ring(link) }
  require every link: u32 { graph.has_its_anchor(link) }
  require every slot: u32 { graph.has_its_listeners(slot) }
  require every slot: u32 { graph.has_its_inputs(slot) }
  require every slot: u32 { graph.has_its_count(slot, graph.state(slot)) }
  require graph.has_its_timers()
  claim graph.is_well_linked()
}

spec fn Graph.has_its_lists(self) -> Bool {
  @links.is_valid()
    and @slots.size <= no_node
    and @links.has_ring(@queue)
    and @role(@queue.first) == :queue_entry
    and every slot in @announcing { @state(slot) is :settled(_) }
}

spec fn Graph.is_in_its_ring(self, link: u32) -> Bool {
  if not @links.is_in_use(link) { return true }
  source = @source(link)
  if source >= @slots.size or @state(source) is :vacant(_) { return false }
  is_in_ring = @links.is_in(@slots[source].listeners, link)
  has_left = not @is_listening(link)
  match @role(link) {
    :queue_entry =>
      @links.is_in(@queue, link) and @state(source) is :queued(_, _, entry) and entry == link
    :succeeded(_) => has_left and @state(source) is :settled(:value(_)) | :drained
    :failed(_) => has_left and @state(source) is :settled(:failure(_)) | :drained
    else => is_in_ring or (has_left and @has_outcome(source))
  }
}

spec fn Graph.has_its_anchor(self, link: u32) -> Bool {
  if not @links.is_in_use(link) { return @anchor(link) == :held }
  is_anchored = match @anchor(link) {
    :held => @role(link) is :handle | :watched | :detached | :cleanup | :queue_entry
      and @sibling(link) == no_node
    :first => first_input(@state(@waiter(link))) == link
    :after(previous) => @sibling(previous) == link
      and @waiter(previous) == @waiter(link)
      and @waiter(link) != no_node
      and @is_needed(previous) == @is_needed(link)
      and @anchors.ranks.at(previous) < @anchors.ranks.at(link)
    :loose => @role(link) != :queue_entry and not @is_needed(link)
  }

  is_anchored
    and (@sibling(link) == no_node or @anchor(@sibling(link)) == :after(link))
    and (@state(@source(link)) is not :drained or (@anchor(link) != :held and not @is_needed(link)))
}

spec fn Graph.has_its_listeners(self, slot: u32) -> Bool {
  if slot >= @slots.size { return true }
  Slot { state, listeners, holds } = @slots[slot]
  holds == count_links(@links, slot) + @announcing.count_of(slot)
    and @links.has_ring(listeners)
    and (listeners.is_empty()
      or (@source(listeners.first) == slot
        and @role(listeners.first) != :queue_entry
        and (not @has_outcome(slot) or @announcing.has(slot))))
    and (state is not :vacant(_) or holds == 0)
}

spec fn Graph.has_its_inputs(self, slot: u32) -> Bool {
  first = first_input(@state(slot))
  has_first = @anchor(first) == :first and @waiter(first) == slot and @is_needed(first)
  has_only_one = has_first and @role(first) == :input(slot) and @sibling(first) == no_node
  match @state(slot) {
    :chained(_, _, _) | :following(_) | :limited(_, _) => has_only_one
    :combining(_, _, _) => has_first
    :queued(_, inputs, entry) => @source(entry) == slot
      and @role(entry) == :queue_entry
      and match inputs {
        :nothing => true
        :one(_) => has_only_one and not @is_listening(first)
        :list(_) => first == no_node or has_first
      }
    else => true
  }
}

// A combinator waits only while it lacks successes and has enough inputs left to make them up, and
// its step is queued with just as many as it wanted.
spec fn Graph.has_its_count(self, slot: u32, state: State<V, E, S>) -> Bool {
  match state {
    :combining(_, tally, _) => tally.missing == @quotas.at(slot) - @successes(slot)
      and tally.pending == @uncounted(slot)
      and 0 < tally.missing <= tally.pending
    :queued(_, :list(_), _) => @successes(slot) == @quotas.at(slot)
    else => true
  }
}

// A timer is set for just as long as its slot is waiting for it.
spec fn Graph.has_its_timers(self) -> Bool {
  (every slot: u32 {
    if @timer_of(slot) is some(timer) { @timers.slot_of(timer) == slot }
  })
    and every timer: Timer {
      if @timers.slot_of(timer) is some(slot) { @timer_of(slot) == timer }
    }
}

// Whether these are the loose links, apart from any that's no_node.
spec fn Graph.has_loose(self, links: [u32]) -> Bool {
  every link: u32 {
    (@anchor(link) == :loose) == (link != no_node and links.has(link))
  }
}

spec fn Graph.has_told_all(self) -> Bool {
  every link: u32 { not @is_due(link) }
}

// Whether `link` is an input of `slot` that has settled, and no other slot has news to hear.
spec fn Graph.can_hear(self, slot: u32, link: u32) -> Bool {
  @is_sound()
    and @has_loose([])
    and @dropping.is_empty()
    and @role(link) == :input(slot)
    and not @is_listening(link)
    and every other: u32 { @waiter(other) == slot or not @is_due(other) }
}

spec fn Graph.has_none_drained(self) -> Bool {
  every link: u32 { @state(@source(link)) is not :drained }
}

// Whether the inputs of `slot` that succeeded are listed from `first`, and the others apart.
spec fn Graph.is_parted(self, slot: u32, first: u32) -> Bool {
  every link: u32 {
    if @waiter(link) == slot { @is_with_its_kind(link, first) }
  }
}

spec fn Graph.is_with_its_kind(self, link: u32, first: u32) -> Bool {
  (@role(link) is :succeeded(_))
    == if @anchor(link) is :after(previous) {
      @role(previous) is :succeeded(_)
    } else {
      link == first
    }
}

// Whether a running step's values are listed from `first`.
spec fn Graph.has_values(self, slot: u32, first: u32) -> Bool {
  @state(slot) is :promised(_, _)
    and @is_parted(slot, first)
    and (first == no_node or @waiter(first) == slot)
}

// Whether a list that's being joined has inputs of `slot`, or else is empty.
spec fn Graph.has_list(self, list: Siblings, slot: u32) -> Bool {
  if list.first == no_node { return list.last == no_node }
  @waiter(list.first) == slot and @waiter(list.last) == slot and @sibling(list.last) == no_node
}

// Whether a walk along a slot's inputs has come to `next`, and `done` has the ones before that.
spec fn Graph.has_reached(self, slot: u32, next: u32, done: SpecSet<u32>) -> Bool {
  (next == no_node or (@waiter(next) == slot and not done.has(next)))
    and (every link: u32 {
      if @waiter(link) == slot and link != next {
        if @anchor(link) is :after(previous) {
          done.has(previous) == done.has(link)
        } else {
          done.has(link)
        }
      }
    })
    and (if @anchor(next) is :after(previous) { done.has(previous) })
}

// These say what a step left alone. Each lists the links or the slot that it may have changed.

spec fn Graph.keeps_links(self, before: Graph<V, E, S>, changed: [u32]) -> Bool {
  every link: u32 {
    (link != no_node and changed.has(link))
      or (@role(link) == before.role(link)
        and (@role(link) == :queue_entry or @keeps_source(before, link)))
  }
}

spec fn Graph.keeps_source(self, before: Graph<V, E, S>, link: u32) -> Bool {
  @source(link) == before.source(link) and @is_listening(link) == before.is_listening(link)
}

spec fn Graph.keeps_anchors(self, before: Graph<V, E, S>, changed: [u32]) -> Bool {
  every link: u32 {
    (link != no_node and changed.has(link)) or @anchor(link) == before.anchor(link)
  }
}

spec fn Graph.keeps_siblings(self, before: Graph<V, E, S>, changed: [u32]) -> Bool {
  every link: u32 {
    (link != no_node and changed.has(link)) or @sibling(link) == before.sibling(link)
  }
}

spec fn Graph.keeps_states(self, before: Graph<V, E, S>, changed: [u32]) -> Bool {
  every slot: u32 {
    (slot != no_node and changed.has(slot)) or identical(@state(slot), before.state(slot))
  }
}

spec fn Graph.keeps_unsettled(self, before: Graph<V, E, S>) -> Bool {
  every slot: u32 {
    before.has_outcome(slot)
      or (identical(@state(slot), before.state(slot))
        and @generations.at(slot) == before.generations.at(slot))
  }
}

spec fn Graph.adds_no_waiter(self, before: Graph<V, E, S>) -> Bool {
  every slot: u32 {
    (@state(slot) is not :empty or before.state(slot) is :empty)
      and (@state(slot) is not :combining(_, _, _) or before.state(slot) is :combining(_, _, _))
  }
}

// Each list of siblings has a head, so a test that passes from a link to the one before it, and
// that no head passes, is false of every link.
proof fn has_a_head<V: Copy + Owned, E: Copy + Owned, S: Copy + Owned>(
  graph: Graph<V, E, S>,
  test: fn(u32) -> Bool,
  link: u32,
) {
  require graph.is_well_linked()
  require every later: u32 {
    if test(later) { graph.anchor(later) is :after(previous) and test(previous) }
  }

  decreases graph.anchors.ranks.at(link)
  claim not test(link)

  if test(link) and graph.anchor(link) is :after(previous) { has_a_head(graph, test, previous) }
}

proof fn reached_the_end<V: Copy + Owned, E: Copy + Owned, S: Copy + Owned>(
  graph: Graph<V, E, S>,
  slot: u32,
  done: SpecSet<u32>,
) {
  require graph.is_well_linked() and slot != no_node and graph.has_reached(slot, no_node, done)
  claim every link: u32 { graph.waiter(link) != slot or done.has(link) } by {
    has_a_head(graph, input => graph.waiter(input) == slot and not done.has(input), link)
  }
}

// Every handle and input leads to a future.
proof fn sources_are_in_use<V: Copy + Owned, E: Copy + Owned, S: Copy + Owned>(
  graph: Graph<V, E, S>,
) {
  require graph.is_well_linked()
  claim every link: u32 {
    graph.role(link) == :queue_entry or graph.state(graph.source(link)) is not :vacant(_)
  }

  claim every link: u32 {
    (graph.anchor(link) == :held) == (graph.waiter(link) == no_node) or graph.anchor(link) == :loose
  }
}

// Unless a link is loose, every input belongs to a slot that needs it.
proof fn inputs_are_needed<V: Copy + Owned, E: Copy + Owned, S: Copy + Owned>(
  graph: Graph<V, E, S>,
) {
  require graph.is_well_linked() and graph.has_loose([])
  claim every link: u32 { graph.anchor(link) == :held or graph.is_needed(link) } by {
    has_a_head(graph, input => graph.anchor(input) != :held and not graph.is_needed(input), link)
  }

  claim graph.has_none_drained()
}

proof fn recount_roles(before: Rings<Link>, after: Rings<Link>, changed: u32) {
  require every link: u32 {
    link == changed or link_in(after, link).role == link_in(before, link).role
  }

  claim every role: Role {
    count_roles(after, role) - Int(has_role(after, changed, role))
      == count_roles(before, role) - Int(has_role(before, changed, role))
  } by {
    if changed != no_node {
      count_differs_at(
        range_list(0, no_node),
        changed,
        link => has_role(after, link, role),
        link => has_role(before, link, role),
      )
    }
  }
}

proof fn counts_none(links: Rings<Link>, role: Role) {
  require every link: u32 { link_in(links, link).role != role }
  claim count_roles(links, role) == 0
}

// A change to one link changes the count for the slots that it led to and leads to.
proof fn recount(before: Rings<Link>, after: Rings<Link>, changed: u32) {
  require every link: u32 {
    link == changed
      or (link_in(after, link).source == link_in(before, link).source
        and link_in(after, link).role == link_in(before, link).role)
  }

  claim every role: Role {
    count_roles(after, role) - Int(has_role(after, changed, role))
      == count_roles(before, role) - Int(has_role(before, changed, role))
  } by {
    recount_roles(before, after, changed)
  }

  claim every slot: u32 {
    count_links(after, slot) - Int(leads_to(after, changed, slot))
      == count_links(before, slot) - Int(leads_to(before, changed, slot))
  } by {
    if changed != no_node {
      count_differs_at(
        range_list(0, no_node),
        changed,
        link => leads_to(after, link, slot),
        link => leads_to(before, link, slot),
      )
    }
  }
}

// Each link is counted, so a slot that counts one link has no other.
proof fn are_counted(links: Rings<Link>, slot: u32, one: u32) {
  claim every link: u32 {
    if leads_to(links, link, slot) {
      count_links(links, slot) >= 1 + Int(link != one and leads_to(links, one, slot))
    }
  } by {
    unfold count_links(links, slot)
    count_range(range_list(0, no_node), at => at != link and leads_to(links, at, slot))
    if link != no_node {
      count_differs_at(
        range_list(0, no_node),
        link,
        at => leads_to(links, at, slot),
        at => at != link and leads_to(links, at, slot),
      )
    }
  }
}

proof fn has_a_link(links: Rings<Link>, slot: u32) {
  claim count_links(links, slot) == 0 or any link: u32 { leads_to(links, link, slot) }
}
