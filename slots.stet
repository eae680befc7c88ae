// How futures are stored. Each has a slot, and each thing that waits for one has a link to that
// slot. A slot is recycled when its last link goes.

part of futures

// All that a Table holds. It's a type of its own so that its methods can call each other partway
// through a change, which a Table's claims don't allow.
type Graph<V: Copy + Owned, E: Copy + Owned, S: Copy + Owned> {
  // No two tables have the same key, so it shows which one a handle belongs to.
  key: tasks.Notify,
  slots: List<Slot<V, E, S>> = [],
  first_vacant: u32 = no_node,
  used_slots: Size = 0,
  links: Rings<Link>,
  // Has a link for each step that's ready to run, oldest first.
  queue: Ring,
  timers: Timers,
  // This is woken when a timer is set that's due before all the others.
  has_sooner_timer: tasks.Notify,
  // The settled slots that still have listeners to tell. It stands in for the call stack.
  announcing: List<u32> = [],
  // The first input of each abandoned slot whose inputs haven't been dropped yet.
  dropping: List<u32> = [],
  // Each promise has a number of its own, so an old one can't settle its slot's next future.
  last_serial: Int = 0,
  stop_keys: StopKeys = StopKeys {},
  // The promises that are still wanted, including those of running steps.
  open_promises: Size = 0,
  is_closed: Bool = false,
  staff: Staff,
  // Each task that's in `wait`, by its handle's link.
  watchers: Map<u32, Watcher> = Map(),
  crashes: Crashes,
  anchors: ProofOnly<Anchors> = proof_only(Anchors {}),
  // How often each slot has been recycled, so that a proof can tell its futures apart.
  generations: ProofOnly<Column> = proof_only(Column {}),
  // How many results the combinator in each slot was asked for.
  quotas: ProofOnly<Column> = proof_only(Column {}),
}

fn Graph.new() -> Graph<V, E, S> {
  claim result.is_at_rest()

  Graph {
    key: tasks.Notify.new(),
    staff: Staff { doorbell: Doorbell.new() },
    crashes: Crashes { signal: tasks.Notify.new() },
    has_sooner_timer: tasks.Notify.new(),
    links: Rings.new(),
    queue: Ring.new(),
    timers: Timers.new(),
  }
}

type Slot<V: Copy + Owned, E: Copy + Owned, S: Copy + Owned> {
  state: State<V, E, S>,
  // The links that haven't been told of the outcome yet.
  listeners: Ring,
  // The number of links to this slot, whether or not they've been told.
  holds: u32,
}

type State<V: Copy + Owned, E: Copy + Owned, S: Copy + Owned> =
  // The next vacant slot.
  | vacant(u32)
  // The promise's serial number. A step that's running has a promise too.
  | promised(Int, IfAbandoned<S>)
  // A continuation, and the link to its input.
  | chained(S, Trigger, u32)
  // The link to the future whose outcome this one will have.
  | following(u32)
  // A combinator, with its step unless it's a `first_success`, and the link to its first input.
  | combining(S?, Tally, u32)
  // A step that's queued when its timer fires.
  | paused(S, Timer)
  // The link to the future whose outcome this one will have, unless its timer fires first.
  | limited(u32, Timer)
  // A step that's ready, and its entry in the queue.
  | queued(S, Inputs, u32)
  | settled(Outcome<V, E>)
  // The slot is between two other states. No public method returns with one in this or the next.
  | empty
  // The outcome has been moved out through the slot's last link, which is about to be dropped.
  | drained

// How a promise's owner is told: by a cleanup step, or by interrupting the worker that has it.
type IfAbandoned<S: Copy + Owned> = nothing | start(S) | interrupt(WorkerNumber)

// Which outcomes a continuation runs for.
type Trigger = success | failure | either

// Where a queued step's input is. `list` has the first of its links, or no_node.
type Inputs = nothing | one(u32) | list(u32)

// `source` is the slot that's waited for. A combinator's inputs are joined by `sibling`, in order.
type Link { source: u32, role: Role, sibling: u32 = no_node }

type Role =
  | handle
  // A handle that a task is waiting on.
  | watched
  | detached
  // It keeps a promise's cleanup going. It's like `detached`, but `stop_background` leaves it.
  | cleanup
  // The slot that's waiting.
  | input(u32)
  // An input that the combinator in this slot has counted, as a success or as a failure.
  | succeeded(u32)
  | failed(u32)
  // It only stands for its slot in the queue, and isn't one of that slot's `holds`.
  | queue_entry

// Returns the link to the first of a state's inputs, or no_node.
inline fn first_input<V: Copy + Owned, E: Copy + Owned, S: Copy + Owned>(
  state: State<V, E, S>,
) -> u32 {
  match state {
    :chained(_, _, link) | :following(link) | :combining(_, _, link) | :limited(link, _) => link
    :queued(_, inputs, _) => inputs.first()
    :vacant(_) | :promised(_, _) | :paused(_, _) | :settled(_) | :empty | :drained => no_node
  }
}

fn Inputs.first(self) -> u32 {
  if self is :one(link) | :list(link) { link } else { no_node }
}

inline fn Graph.link_of(self, future: Future) -> u32 {
  if future.table != @key { panic("the future belongs to another table") }
  if not @is_handle(future.link) { panic("a future is given up only once") }
  future.link
}

inline fn Graph.is_handle(self, link: u32) -> Bool {
  @links.is_in_use(link) and @links.at(link).role is :handle | :watched
}

fn Graph.slot_of(self, future: Future) -> u32 { @links.at(@link_of(future)).source }

fn Graph.has_settled(self, link: u32) -> Bool {
  @slots[@links.at(link).source].state is :settled(_)
}

fn Graph.has_succeeded(self, link: u32) -> Bool {
  @slots[@links.at(link).source].state is :settled(:value(_))
}

fn Graph.add_future(edit self, take state: State<V, E, S>) -> Future {
  proved require @is_sound() and state is :settled(_) | :empty
  claim @is_sound() and result.table == @key
  claim (old self).role(result.link) == :queue_entry
    and @role(result.link) == :handle
    and @anchor(result.link) == :held
  claim (old self).state(@source(result.link)) is :vacant(_)
    and identical(@state(@source(result.link)), state)
  claim @keeps_links(old self, [result.link])
    and @keeps_siblings(old self, [])
    and @keeps_anchors(old self, [])
    and @keeps_states(old self, [@source(result.link)])

  @add_handle(@add_slot(state), @stop_keys.issue())
}

fn Graph.add_settled(edit self, take outcome: Outcome<V, E>) -> Future {
  proved require @is_at_rest()
  claim @is_at_rest()
    and @has_made(old self, result, [])
    and identical(@state(@source(result.link)), :settled(outcome))

  proof sources_are_in_use(self)
  future = @add_future(:settled(outcome))
  proof did_only(old self, self, [], @source(future.link))
  future
}

fn Graph.add_slot(edit self, take state: State<V, E, S>) -> u32 {
  proved require @is_sound() and state is :settled(_) | :empty
  claim @is_sound_but(result) and @keeps_states(old self, [result])
  claim (old self).state(result) is :vacant(_) and identical(@state(result), state)

  @used_slots += 1
  slot = @first_vacant
  if slot == no_node {
    if @slots.size == no_node { panic("every 32-bit slot number is in use") }
    @slots.push(Slot { state, listeners: Ring.new(), holds: 0 })
    return u32(@slots.size - 1)
  }

  :vacant(next) = @slots[slot].state else panic("only vacant slots are listed as vacant")
  @first_vacant = next
  @slots[slot].state = state
  slot
}

fn Graph.add_handle(edit self, slot: u32, stop_key: StopKey) -> Future {
  proved require @is_sound_but(slot) and @state(slot) is not (:vacant(_) | :drained)
  claim @is_sound() and result.table == @key
  claim (old self).role(result.link) == :queue_entry
    and @role(result.link) == :handle
    and @anchor(result.link) == :held
  claim @source(result.link) == slot
  claim @keeps_links(old self, [result.link])
    and @keeps_siblings(old self, [])
    and @keeps_states(old self, [])

  link = @links.add(Link { source: slot, role: :handle })
  edit source = @slots[slot]
  source.holds += 1
  if source.state is not :settled(_) { @links.push_back(edit source.listeners, link) }
  proof recount(old @links, @links, link)
  proof is_still_well_linked(self)
  Future { table: @key, link, stop_key }
}

// Changes who has a handle's link.
fn Graph.set_role(edit self, link: u32, role: Role) {
  proved require @is_sound() and @is_handle(link) and role is :watched | :detached | :cleanup
  claim @is_sound() and @role(link) == role and @keeps_source(old self, link)
  claim @keeps_links(old self, [link]) and @keeps_siblings(old self, [])

  proof unfold @is_well_linked()
  @links.set(link, Link { ..@links.at(link), role })
  proof recount(old @links, @links, link)
  proof is_still_well_linked(self)
}

// Parts a link from the siblings after it, and returns the first of those, or no_node.
fn Graph.cut(edit self, link: u32) -> u32 {
  proved require @is_sound() and @anchor(link) == :loose
  claim @is_sound() and result == (old self).sibling(link) and @sibling(link) == no_node
  claim result == no_node
    or ((old self).anchor(result) == :after(link)
      and @anchor(result) == :loose
      and @waiter(result) == @waiter(link)
      and not @is_needed(result))
  claim @keeps_links(old self, [])
    and @keeps_siblings(old self, [link])
    and @keeps_anchors(old self, [result])

  proof unfold @is_well_linked()
  next = @links.at(link).sibling
  @links.set(link, Link { ..@links.at(link), sibling: no_node })
  @anchors = proof_only(@anchors.with_anchor(next, :loose))
  proof recount(old @links, @links, link)
  proof is_still_well_linked(self)
  next
}

fn Graph.add_promise(edit self, take if_abandoned: IfAbandoned<S>) -> (Promise, Future) {
  proved require @is_at_rest()
  claim @is_at_rest()
  claim @has_promised(old self, result.0, result.1)

  future = @add_future(:empty)
  promise = @issue_promise(@slot_of(future), if_abandoned)
  proof sources_are_in_use(old self)
  proof did_only(old self, self, [], promise.slot)
  (promise, future)
}

fn Graph.issue_promise(edit self, slot: u32, take if_abandoned: IfAbandoned<S>) -> Promise {
  proved require @is_sound() and @state(slot) is :empty
  claim @is_sound() and @keeps_states(old self, [slot])
  claim @has_issued(old self, result) and result.slot == slot

  @last_serial += 1
  @open_promises += 1
  @slots[slot].state = :promised(@last_serial, if_abandoned)
  Promise { table: @key, slot, serial: @last_serial }
}

fn Graph.is_wanted(self, promise: Promise) -> Bool {
  proved require @is_sound()
  claim result == @wants(promise)

  if promise.table != @key { panic("the promise belongs to another table") }
  @slots[promise.slot].state is :promised(serial, _) and serial == promise.serial
}

// Returns false if the promise isn't wanted. Otherwise the caller has to fill its slot.
fn Graph.use_promise(edit self, promise: Promise) -> Bool {
  proved require @is_at_rest()
  claim @is_calm() and @announcing.is_empty() and result == (old self).wants(promise)
  claim if result {
    @state(promise.slot) is :empty and @keeps_states(old self, [promise.slot])
  } else {
    identical(self, old self)
  }

  claim @keeps_links(old self, [])
  claim @keeps_anchors(old self, [])

  if not @is_wanted(promise) { return false }
  _ = @take_state(promise.slot)
  @end_promise()
  true
}

fn Graph.end_promise(edit self) {
  @open_promises -= 1
  if @is_finished() { @staff.doorbell.ring() }
}

// Returns the outcome that a link leads to. The last link moves it out, and so has to be dropped
// next.
fn Graph.extract_outcome(edit self, link: u32) -> Outcome<V, E> {
  spec slot = (old self).source(link)
  proved require @is_sound() and @anchor(link) != :held and not @is_needed(link)
  claim @is_sound() and identical((old self).state(slot), :settled(result))
  claim @keeps_states(old self, [])
    or (@keeps_states(old self, [slot]) and @state(slot) is :drained and @slots[slot].holds == 1)

  proof are_counted(@links, slot, link)

  edit source = @slots[@links.at(link).source]
  if source.holds > 1 and source.state is :settled(outcome) { return outcome }
  :settled(last) = replace(edit source.state, :drained) else panic("the source has settled")
  last
}

// Recycles a slot that has no links or inputs left.
fn Graph.vacate(edit self, slot: u32) {
  proved require @is_sound_but(slot)
    and @state(slot) is :empty | :settled(_) | :drained
    and @slots[slot].holds == 0
  claim @is_sound() and @has_recycled(old self, slot) and @keeps_states(old self, [slot])

  proof are_counted(@links, slot, no_node)

  @slots[slot].state = :vacant(@first_vacant)
  @first_vacant = slot
  @used_slots -= 1
  @generations = proof_only(@generations.with_number(slot, @generations.at(slot) + 1))
  proof is_still_well_linked(self)
}
