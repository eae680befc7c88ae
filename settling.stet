// How an outcome reaches whatever waits for it. Nothing here recurses: a slot that settles is put
// on a list, which `announce` works through.

part of futures

fn Graph.start(edit self, take step: S) -> Future {
  proved require @is_sound()
  claim @is_sound() and result.table == @key
  claim (old self).role(result.link) == :queue_entry
    and @role(result.link) == :handle
    and @anchor(result.link) == :held
  claim (old self).state(@source(result.link)) is :vacant(_)
    and @state(@source(result.link)) is :queued(queued, :nothing, _)
    and identical(queued, step)
  claim @keeps_links(old self, [result.link])
    and @keeps_anchors(old self, [])
    and @keeps_states(old self, [@source(result.link)])
  claim @has_made(old self, result, [])

  future = @add_future(:empty)
  @enqueue(@slot_of(future), step, :nothing)
  proof sources_are_in_use(old self)
  proof did_only(old self, self, [], @source(future.link))
  future
}

fn Graph.chain(edit self, take future: Future, trigger: Trigger, take step: S) -> Future {
  proved require @is_at_rest()
  claim @is_at_rest()
  claim @has_chained(old self, future, trigger, step, result)

  proof inputs_are_needed(self)
  proof sources_are_in_use(self)
  link = @link_of(future)
  chained = @add_future(:empty)
  slot = @slot_of(chained)
  @listen(slot, link)
  prove every other: u32 { other == link or @waiter(other) != slot }
  @start_waiting(slot, :chained(step, trigger, link))
  prove every other: u32 { other == link or not @is_due(other) }
  spec waiting = self
  proof did_only(old self, self, [link], slot)
  proof sources_are_in_use(self)
  if @has_settled(link) { @hear(slot, link) }
  @announce()
  proof in_turn(old self, waiting, self, [link], slot)
  prove @is_still_served(waiting, chained.link, no_node)
    and @is_still_served(waiting, link, no_node)
    and @has_moved_on(waiting, slot, no_node)

  chained
}

// Settles a promise's future, and returns false if the promise isn't wanted.
fn Graph.resolve(edit self, promise: Promise, take outcome: Outcome<V, E>) -> Bool {
  proved require @is_at_rest()
  claim @is_at_rest() and result == (old self).wants(promise)
  claim if result {
    @has_resolved(old self, promise.slot, outcome)
  } else {
    identical(self, old self)
  }

  proof sources_are_in_use(self)
  if not @use_promise(promise) { return false }
  @settle_slot(promise.slot, outcome)
  spec settled = self
  proof did_only(old self, self, [], promise.slot)
  @announce()
  proof in_turn(old self, settled, self, [], promise.slot)
  proof inputs_are_needed(self)
  true
}

// Has a promise's future follow another. If the promise isn't wanted, it releases the other and
// returns false.
fn Graph.follow(edit self, promise: Promise, take future: Future) -> Bool {
  proved require @is_at_rest()
  claim @is_at_rest() and result == (old self).wants(promise)
  claim if result {
    @has_followed(old self, future, promise.slot)
  } else {
    @has_followed(old self, future, no_node) and @only_abandons(old self)
  }

  link = @link_of(future)
  proof sources_are_in_use(self)
  if not @use_promise(promise) {
    @drop_link(link)
    return false
  }

  slot = promise.slot
  proof inputs_are_needed(self)
  prove every other: u32 {
    @waiter(other) != slot and (other == slot or @state(other) is not :empty)
  }

  @listen(slot, link)
  @start_waiting(slot, :following(link))
  prove every other: u32 { other == link or not @is_due(other) }
  spec waiting = self
  proof did_only(old self, self, [link], slot)
  if @has_settled(link) { @hear(slot, link) } else { @bypass_follower(slot) }
  spec heard = self
  @announce()
  proof in_turn(waiting, heard, self, [], no_node)
  true
}

// Gives a slot a state that has inputs.
fn Graph.start_waiting(edit self, slot: u32, take state: State<V, E, S>) {
  spec first = first_input(old state)
  proved require @is_sound()
    and @state(slot) is :empty
    and @has_loose([first])
    and @waiter(first) == slot
  proved require match state {
    :chained(_, _, _) | :following(_) => @role(first) == :input(slot)
      and @sibling(first) == no_node
      and @state(@source(first)) is not :drained
    :combining(_, _, _) => @has_none_drained() and @has_its_count(slot, state)
    else => false
  }

  claim @is_sound()
    and @has_loose([])
    and identical(@state(slot), state)
    and @anchor(first) == :first
  claim @keeps_anchors(old self, [first]) and @keeps_states(old self, [slot])

  @anchors = proof_only(@anchors.with_anchor(first, :first))
  @slots[slot].state = state
  proof is_still_well_linked(self)
}

// Takes a slot's state, and its entry out of the queue or the timers. The caller has to deal with
// its inputs.
inline fn Graph.take_state(edit self, slot: u32) -> State<V, E, S> {
  spec first = first_input((old self).state(slot))
  proved require @is_sound_but(slot) and @state(slot) is not :vacant(_)
  proved require not @has_outcome(slot) or @slots[slot].holds == 0
  claim @is_sound_but(slot)
    and @slots[slot].holds == (old @slots)[slot].holds
    and @slots.size == old @slots.size
  claim identical(result, (old self).state(slot)) and @state(slot) is :empty
  claim first == no_node
    or ((old self).anchor(first) == :first and @anchor(first) == :loose and @waiter(first) == slot)
  claim @keeps_links(old self, [])
    and @keeps_siblings(old self, [])
    and @keeps_anchors(old self, [first])
    and @keeps_states(old self, [slot])

  proof are_counted(@links, slot, no_node)

  if @slots[slot].state is :queued(_, _, entry) {
    @links.remove(edit @queue, entry)
    @links.free(entry)
    proof recount(old @links, @links, entry)
  } else if @slots[slot].state is :paused(_, timer) | :limited(_, timer) {
    @remove_timer(timer)
  }

  @anchors = proof_only(@anchors.with_anchor(first, :loose))
  state = replace(edit @slots[slot].state, :empty)

  // Only this slot's timer has gone, and no other slot named it.
  prove every other: u32 {
    @timer_of(other) == if other == slot { none } else { (old self).timer_of(other) }
  }

  prove @has_its_timers()
  proof is_still_well_linked(self)
  state
}

// If `slot` follows another future for just one listener, points that listener at the other future
// and recycles the slot. Without this, a loop would keep a slot for every round.
fn Graph.bypass_follower(edit self, slot: u32) {
  proved require @is_sound() and @has_told_all()
  claim @is_sound() and @has_told_all() and @adds_no_waiter(old self)
  claim every link: u32 {
    (@anchor(link) == :loose) == ((old self).anchor(link) == :loose)
  }

  claim @follows_from(old self)

  // A link is only ever moved from a follower to the future that it follows.
  claim every link: u32 {
    @role(link) == :queue_entry
      or @source(link) == (old self).source(link)
      or ((old self).source(link) == slot
        and (old self).state(slot) is :following(input)
        and @source(link) == (old self).source(input))
  }

  claim @only_abandons(old self)
  claim @keeps_cleanups(old self) and @detaches_nothing(old self)

  proof sources_are_in_use(self)
  if @slots[slot].holds != 1 { return }
  :following(input) = @slots[slot].state else return

  // A future that follows itself has nowhere to send its listener.
  listener = @slots[slot].listeners.first
  if listener == input { return }

  proof are_counted(@links, slot, listener)
  _ = @take_state(slot)
  @hand_over(slot, input)
  @vacate(slot)
  prove @keeps_states(old self, [slot])
    and @keeps_links(old self, [listener, input])
    and @keeps_anchors(old self, [input])
  proof did_only(old self, self, [], no_node)
}

// Puts a slot's only listener in the place of its input, and frees that.
fn Graph.hand_over(edit self, slot: u32, input: u32) {
  spec moved = (old @slots)[slot].listeners.first
  proved require @is_sound() and @state(slot) is :empty and @slots[slot].holds == 1
  proved require @anchor(input) == :loose
    and @sibling(input) == no_node
    and @is_listening(input)
    and @source(input) != slot
    and @state(@source(input)) is not :drained
  claim @is_sound_but(slot)
    and @slots[slot].holds == 0
    and @role(input) == :queue_entry
    and @anchor(input) == :held
  claim @role(moved) == (old self).role(moved)
    and (old self).source(moved) == slot
    and @source(moved) == (old self).source(input)
    and @is_listening(moved)
  claim @keeps_links(old self, [moved, input])
    and @keeps_anchors(old self, [input])
    and @keeps_states(old self, [])

  listener = @slots[slot].listeners.first
  source = @links.at(input).source
  proof has_a_link(@links, slot)
  proof are_counted(@links, slot, listener)
  prove not @announcing.has(slot)
  prove @source(listener) == slot
    and @role(listener) != :queue_entry
    and @links.is_in(@slots[slot].listeners, listener)
  prove every link: u32 { link == listener or @source(link) != slot }
  prove @links.is_in(@slots[source].listeners, input) and @role(input) != :queue_entry
  @links.remove(edit @slots[slot].listeners, listener)
  prove @slots[slot].listeners.is_empty()
  prove every link: u32 {
    link == listener or @links.ring_of(link) == (old @links).ring_of(link)
  }

  @links.substitute(edit @slots[source].listeners, input, listener)
  @links.set(listener, Link { ..@links.at(listener), source })
  proof recount(old @links, @links, listener)
  spec linked = @links
  @links.free(input)
  proof recount(linked, @links, input)
  @anchors = proof_only(@anchors.with_anchor(input, :held))
  @slots[slot].holds = 0
  prove @links.is_valid()
  prove @keeps_states(old self, [])
  prove every link: u32 {
    link == listener or link == input or link_in(@links, link) == link_in(old @links, link)
  }

  prove link_in(@links, listener) == Link { ..link_in(old @links, listener), source }
  prove every link: u32 {
    @links.ring_of(link)
      == if link == input {
        no_node
      } else if link == listener or (old @links).is_in((old @slots)[source].listeners, link) {
        @slots[source].listeners.first
      } else {
        (old @links).ring_of(link)
      }
  }

  proof is_still_well_linked(self)
}

// Turns a handle's link into an input of `slot`.
fn Graph.listen(edit self, slot: u32, link: u32) {
  proved require @is_sound()
    and @state(slot) is :empty
    and @is_handle(link)
    and @anchor(link) == :held
  claim @is_sound()
    and @role(link) == :input(slot)
    and @anchor(link) == :loose
    and @sibling(link) == no_node
  claim @keeps_source(old self, link) and @state(@source(link)) is not :drained
  claim @is_listening(link) or @has_settled(link)
  claim @keeps_links(old self, [link])
    and @keeps_siblings(old self, [])
    and @keeps_anchors(old self, [link])
    and @keeps_states(old self, [])

  proof unfold @is_well_linked()
  @links.set(link, Link { ..@links.at(link), role: :input(slot) })
  @anchors = proof_only(@anchors.with_anchor(link, :loose))
  proof recount(old @links, @links, link)
  proof is_still_well_linked(self)

  // It goes to the back, so that continuations are queued in the order that they were attached.
  @move_to_back(link)
}

fn Graph.move_to_back(edit self, link: u32) {
  proved require @is_sound() and @role(link) != :queue_entry
  claim @is_sound()
  claim @keeps_links(old self, []) and @keeps_siblings(old self, []) and @keeps_states(old self, [])

  edit source = @slots[@links.at(link).source]
  if source.holds > 1 and @links.is_in_a_ring(link) {
    @links.move_to_back(edit source.listeners, link)
  }

  proof recount(old @links, @links, no_node)
  proof is_still_well_linked(self)
}

// Stores a pending slot's outcome. Its listeners are told by the next `announce`.
fn Graph.settle_slot(edit self, slot: u32, take outcome: Outcome<V, E>) {
  proved require @is_sound() and @state(slot) is :empty
  claim @is_sound()
    and identical(@state(slot), :settled(outcome))
    and @keeps_states(old self, [slot])

  @slots[slot].state = :settled(outcome)

  // The list has a hold of its own, since telling one listener may abandon all the others.
  @slots[slot].holds += 1
  @announcing.push(slot)
}

fn Graph.announce(edit self) {
  proved require @is_calm()
  claim @is_calm() and @announcing.is_empty() and @adds_no_waiter(old self)
  claim @follows_from(old self)
  claim if (old @announcing).is_empty() { identical(self, old self) }

  while @announcing.last() is some(slot) {
    invariant @is_calm() and @adds_no_waiter(old self) and @follows_from(old self)

    listener = @next_listener(slot)
    link = listener else continue
    @tell(link)
  }
}

// Takes the first listener of the slot that's last in `announcing`.
fn Graph.next_listener(edit self, slot: u32) -> u32? {
  proved require @is_sound() and @announcing.last() == slot
  claim @is_sound()
    and @keeps_links(old self, [result else no_node])
    and @keeps_states(old self, [slot])
  claim (old self).state(slot) is :settled(_)
    and (identical(@state(slot), (old self).state(slot)) or @state(slot) is :vacant(_))
  claim if result is some(link) {
    @role(link) == (old self).role(link)
      and @role(link) != :queue_entry
      and @source(link) == slot
      and (old self).source(link) == slot
      and not @is_listening(link)
  }

  claim @follows_from(old self)

  proof unfold @is_well_linked()
  listener = @links.pop_front(edit @slots[slot].listeners)
  proof recount(old @links, @links, no_node)

  // Letting go first keeps the list short along a chain, and lets the outcome be moved.
  if @slots[slot].listeners.is_empty() {
    _ = @announcing.pop()
    @slots[slot].holds -= 1
    if @slots[slot].holds == 0 { @vacate(slot) }
  }

  proof is_still_well_linked(self)
  proof did_only(old self, self, [], no_node)
  listener
}

fn Graph.tell(edit self, link: u32) {
  proved require @is_sound() and @has_loose([]) and @dropping.is_empty()
  proved require @role(link) != :queue_entry
    and not @is_listening(link)
    and @has_outcome(@source(link))
  proved require every other: u32 { other == link or not @is_due(other) }
  claim @is_calm() and @adds_no_waiter(old self)
  claim @follows_from(old self)
  claim if (old self).role(link) is :input(slot) { @has_heard(old self, slot, link) }

  match @links.at(link).role {
    :handle => {}
    :watched => (@watchers.get(link) else panic("a watched link has a watcher")).alarm.wake_all()
    :detached | :cleanup => @drop_link(link)
    :input(slot) => @hear(slot, link)
    else => panic("only a link that's waiting is a listener")
  }
}

// Tells `slot` that the input at `link` has settled.
fn Graph.hear(edit self, slot: u32, link: u32) {
  proved require @can_hear(slot, link) and every other: u32 { other == link or not @is_due(other) }
  claim @is_calm() and @adds_no_waiter(old self) and @follows_from(old self)
  claim @has_heard(old self, slot, link)

  if @slots[slot].state is :combining(_, _, _) {
    @count_input(slot, link)
  } else {
    @resume(slot, link)
  }
}

// Gives a continuation, a follower or a time limit the outcome of its only input.
fn Graph.resume(edit self, slot: u32, link: u32) {
  proved require @can_hear(slot, link)
  claim @is_calm() and @adds_no_waiter(old self) and @follows_from(old self)
  claim (old self).state((old self).source(link)) is :settled(outcome)
    and @has_resumed(old self, slot, outcome)

  proof inputs_are_needed(self)
  proof sources_are_in_use(self)
  prove @has_settled(link) and @has_its_inputs(slot) and @is_needed(link)

  has_succeeded = @has_succeeded(link)
  state = @take_state(slot)
  spec emptied = self
  proof did_only(old self, self, [], slot)
  match take state {
    :chained(step, trigger, _) if runs_for(trigger, has_succeeded) => {
      @enqueue(slot, step, :one(link))
      proof did_only(emptied, self, [], no_node)
    }
    :chained(_, _, _) | :following(_) | :limited(_, _) => @pass_on(slot, link, link)
    else => panic("only a slot that's waiting has inputs to hear from")
  }

  proof finished_waiting(old self, emptied, self, slot)
}

table runs_for(trigger: Trigger, has_succeeded: Bool) -> Bool {
  :either  | _     => true
  :success | true  => true
  :failure | false => true
  _        | _     => false
}

// Settles `slot` with the outcome at `link`, and lets go of its inputs.
fn Graph.pass_on(edit self, slot: u32, link: u32, inputs: u32) {
  proved require @is_sound() and @has_told_all() and @dropping.is_empty()
  proved require @state(slot) is :empty and @has_loose([inputs]) and @waiter(link) == slot
  claim @is_calm()
    and @adds_no_waiter(old self)
    and @state(slot) is not :empty
    and not @is_waiting(slot)
  claim @follows_from(old self)
  claim (old self).state((old self).source(link)) is :settled(outcome)
    and @ends_with(old self, slot, outcome)

  proof sources_are_in_use(self)
  @settle_slot(slot, @extract_outcome(link))
  spec settled = self
  proof did_only(old self, self, [], no_node)
  @drop_links(inputs)
  proof in_turn(old self, settled, self, [], no_node)
}

// The input stays in its own slot until the step is taken, so a result that many steps are waiting
// to run on is stored once.
fn Graph.enqueue(edit self, slot: u32, take step: S, inputs: Inputs) {
  spec first = inputs.first()
  proved require @is_sound() and @state(slot) is :empty
  proved require first == no_node or (@anchor(first) == :loose and @waiter(first) == slot)
  proved require match inputs {
    :nothing => true
    :one(_) => @role(first) == :input(slot)
      and not @is_listening(first)
      and @sibling(first) == no_node
      and @has_none_drained()
    :list(_) =>
      @is_parted(slot, first) and @has_none_drained() and @successes(slot) == @quotas.at(slot)
  }

  claim @is_sound()
    and @state(slot) is :queued(queued, given, _)
    and identical(queued, step)
    and given == inputs
  claim first == no_node or @anchor(first) == :first
  claim @keeps_links(old self, [])
    and @keeps_siblings(old self, [])
    and @keeps_anchors(old self, [first])
    and @keeps_states(old self, [slot])

  proof unfold @is_well_linked()
  entry = @links.add(Link { source: slot, role: :queue_entry })
  @links.push_back(edit @queue, entry)
  @slots[slot].state = :queued(step, inputs, entry)
  @anchors = proof_only(@anchors.with_anchor(first, :first))
  proof recount(old @links, @links, entry)
  proof is_still_well_linked(self)
  @staff.doorbell.ring()
}

fn Graph.dequeue(edit self, take if_abandoned: IfAbandoned<S>) -> Job<V, E, S>? {
  proved require @is_at_rest()
  claim @is_at_rest()
  claim @has_dequeued(old self, result)
  claim @last_serial >= old @last_serial

  proof sources_are_in_use(self)

  if @queue.is_empty() { return none }
  slot = @links.at(@queue.first).source
  prove @state(slot) is :queued(_, _, _) and @has_its_inputs(slot)
  prove if @state(slot) is :queued(_, :list(first), _) { @is_parted(slot, first) }

  :queued(step, inputs, _) = @take_state(slot) else panic("only queued slots are in the queue")
  promise = @issue_promise(slot, if_abandoned)
  spec running = self
  proof did_only(old self, self, [], slot)
  proof recount_roles(old @links, @links, no_node)
  input = @take_input(proof_only(slot), inputs)
  proof in_turn(old self, running, self, [], slot)
  Job { step, input, promise }
}

// `slot` is the step's own, which only the proofs need.
fn Graph.take_input(edit self, slot: ProofOnly<u32>, inputs: Inputs) -> Input<V, E> {
  proved require if inputs is :list(first) { @has_values(slot, first) }
  proved require @is_sound() and @has_told_all() and @has_loose([inputs.first()])
  proved require if inputs is :one(link) { link != no_node and @sibling(link) == no_node }
  claim @is_sound() and @has_told_all() and @has_loose([]) and @adds_no_waiter(old self)
  claim @follows_from(old self)
  claim (old self).gives_input(slot, inputs, result)
  claim @keeps_unsettled(old self)

  match inputs {
    :nothing => :nothing
    :list(first) => :values(@take_values(slot, first))
    :one(link) => match @take_outcome(link) {
      :value(value) => :value(value)
      :failure(failure) => :failure(failure)
    }
  }
}

fn Graph.take_outcome(edit self, link: u32) -> Outcome<V, E> {
  spec next = (old self).sibling(link)
  spec slot = (old self).source(link)
  proved require @is_sound() and @anchor(link) == :loose
  claim @is_sound() and identical((old self).state(slot), :settled(result))
  claim @role(link) == :queue_entry
    and @anchor(link) == :held
    and (next == no_node
      or ((old self).anchor(next) == :after(link)
        and @anchor(next) == :loose
        and @waiter(next) == (old self).waiter(link)))
  claim every other: u32 { other == next or (old self).anchor(other) != :after(link) }
  claim identical(@state(slot), (old self).state(slot)) or @state(slot) is :vacant(_)
  claim @keeps_links(old self, [link])
    and @keeps_anchors(old self, [link, next])
    and @keeps_states(old self, [slot])
  claim @follows_from(old self)
  claim @keeps_unsettled(old self)
  claim @only_abandons(old self)

  proof sources_are_in_use(self)

  outcome = @extract_outcome(link)
  _ = @cut(link)
  source = @unlink(link)
  if @slots[source].holds == 0 { @vacate(source) }
  proof did_only(old self, self, [], no_node)
  outcome
}
