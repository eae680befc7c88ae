// How an outcome reaches whatever waits for it. Nothing here recurses: a slot that settles is put
// on a list, which `announce` works through.

part of futures

fn Graph.start(edit self, take step: S) -> Future {
  future = @add_future(:empty)
  @enqueue(@slot_of(future), step, :nothing)
  future
}

fn Graph.chain(edit self, take future: Future, trigger: Trigger, take step: S) -> Future {
  link = @link_of(future)
  chained = @add_future(:empty)
  slot = @slot_of(chained)
  @listen(slot, link)
  @start_waiting(slot, :chained(step, trigger, link))
  if @has_settled(link) { @hear(slot, link) }
  @announce()
  chained
}

fn Graph.follow(edit self, slot: u32, link: u32) {
  @listen(slot, link)
  @start_waiting(slot, :following(link))
  if @has_settled(link) { @hear(slot, link) } else { @bypass_follower(slot) }
}

// Gives a slot a state that has inputs.
inline fn Graph.start_waiting(edit self, slot: u32, take state: State<V, E, S>) {
  @slots[slot].state = state
}

// Takes a slot's state, and its entry out of the queue. The caller has to deal with its inputs.
inline fn Graph.take_state(edit self, slot: u32) -> State<V, E, S> {
  if @slots[slot].state is :queued(_, _, entry) {
    @links.remove(edit @queue, entry)
    @links.free(entry)
  }

  replace(edit @slots[slot].state, :empty)
}

// If `slot` follows another future for just one listener, points that listener at the other future
// and recycles the slot. Without this, a loop would keep a slot for every round.
fn Graph.bypass_follower(edit self, slot: u32) {
  if @slots[slot].holds != 1 { return }
  :following(input) = @slots[slot].state else return

  // A future that follows itself has nowhere to send its listener.
  listener = @slots[slot].listeners.first
  if listener == input { return }

  source = @links.at(input).source
  @links.remove(edit @slots[slot].listeners, listener)
  @links.substitute(edit @slots[source].listeners, input, listener)
  @links.at(listener).source = source
  @links.free(input)
  @slots[slot].holds = 0
  @vacate(slot)
}

// Turns a handle's link into an input of `slot`.
fn Graph.listen(edit self, slot: u32, link: u32) {
  @links.at(link).role = :input(slot)

  // It goes to the back, so that continuations are queued in the order that they were attached.
  edit source = @slots[@links.at(link).source]
  if source.holds > 1 and @links.is_in_a_ring(link) {
    @links.remove(edit source.listeners, link)
    @links.push_back(edit source.listeners, link)
  }
}

// Stores a pending slot's outcome. Its listeners are told by the next `announce`.
fn Graph.settle_slot(edit self, slot: u32, take outcome: Outcome<V, E>) {
  @slots[slot].state = :settled(outcome)

  // The list has a hold of its own, since telling one listener may abandon all the others.
  @slots[slot].holds += 1
  @announcing.push(slot)
}

fn Graph.announce(edit self) {
  while @announcing.last() is some(slot) {
    if @next_listener(slot) is some(link) { @tell(link) }
  }
}

// Takes the first listener of the slot that's last in `announcing`.
inline fn Graph.next_listener(edit self, slot: u32) -> u32? {
  listener = @links.pop_front(edit @slots[slot].listeners)

  // Letting go first keeps the list short along a chain, and lets the outcome be moved.
  if @slots[slot].listeners.is_empty() {
    _ = @announcing.pop()
    @slots[slot].holds -= 1
    if @slots[slot].holds == 0 { @vacate(slot) }
  }

  listener
}

fn Graph.tell(edit self, link: u32) {
  match @links.at(link).role {
    :handle => {}
    :watched => (@watchers.get(link) else panic("a watched link has an alarm")).wake_all()
    :detached => @drop_link(link)
    :input(slot) => @hear(slot, link)
    else => panic("only a link that's waiting is a listener")
  }
}

// Tells `slot` that the input at `link` has settled.
fn Graph.hear(edit self, slot: u32, link: u32) {
  has_succeeded = @slots[@links.at(link).source].state is :settled(:value(_))
  match @take_state(slot) {
    :chained(step, trigger, _) => if runs_for(trigger, has_succeeded) {
      @enqueue(slot, step, :one(link))
    } else {
      @pass_on(slot, link, link)
    }
    :following(_) => @pass_on(slot, link, link)
    :combining(step, before, inputs) => {
      var tally = before
      tally.record(has_succeeded)
      @mark_counted(slot, link, has_succeeded)
      match tally.verdict() {
        :undecided => @start_waiting(slot, :combining(step, tally, inputs))
        :impossible => @pass_on(slot, link, inputs)
        :satisfied => match take step {
          some(next) => @enqueue_counted(slot, next, inputs)
          none => @pass_on(slot, link, inputs)
        }
      }
    }
    else => panic("only a slot that's waiting has inputs to hear from")
  }
}

table runs_for(trigger: Trigger, has_succeeded: Bool) -> Bool {
  :either  | _     => true
  :success | true  => true
  :failure | false => true
  _        | _     => false
}

// Settles `slot` with the outcome at `link`, and lets go of its inputs.
fn Graph.pass_on(edit self, slot: u32, link: u32, inputs: u32) {
  @settle_slot(slot, @extract_outcome(link))
  @drop_links(inputs)
}

// The input stays in its own slot until the step is taken, so a result that many steps are waiting
// to run on is stored once.
fn Graph.enqueue(edit self, slot: u32, take step: S, inputs: Inputs) {
  entry = @links.add(Link { source: slot, role: :queue_entry })
  @links.push_back(edit @queue, entry)
  @slots[slot].state = :queued(step, inputs, entry)
  @wake_a_worker()
}

fn Graph.dequeue(edit self, take if_abandoned: IfAbandoned<S>) -> Job<V, E, S>? {
  if @queue.is_empty() { return none }
  slot = @links.at(@queue.first).source
  :queued(step, inputs, _) = @take_state(slot) else panic("only queued slots are in the queue")
  promise = @issue_promise(slot, if_abandoned)
  Job { step, input: @take_input(inputs), promise }
}

fn Graph.take_input(edit self, inputs: Inputs) -> Input<V, E> {
  match inputs {
    :nothing => :nothing
    :list(first) => :values(@take_values(first))
    :one(link) => match @take_outcome(link) {
      :value(value) => :value(value)
      :failure(failure) => :failure(failure)
    }
  }
}

fn Graph.take_outcome(edit self, link: u32) -> Outcome<V, E> {
  outcome = @extract_outcome(link)
  _ = @cut(link)
  source = @unlink(link)
  if @slots[source].holds == 0 { @vacate(source) }
  outcome
}
