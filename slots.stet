// How futures are stored. Each has a slot, and each thing that waits for one has a link to that
// slot. A slot is recycled when its last link goes.

part of futures

type Slot<V: Copy + Owned, E: Copy + Owned> {
  state: State<V, E>,
  // The links that haven't been told of the outcome yet.
  listeners: Ring,
  // The number of links to this slot, whether or not they've been told.
  holds: u32,
}

type State<V: Copy + Owned, E: Copy + Owned> =
  | vacant(u32)    // It has the next vacant slot.
  | promised(Int)  // It has the promise's serial number.
  | settled(Outcome<V, E>)
  | emptied  // Its last link has taken the outcome, and is about to be dropped.

type Link { source: u32 }

fn Table.link_of(self, future: Future) -> u32 {
  if future.table != @key { panic("the future belongs to another table") }
  future.link
}

fn Table.slot_of(self, future: Future) -> u32 { @links.at(@link_of(future)).source }

fn Table.has_settled(self, link: u32) -> Bool {
  @slots[@links.at(link).source].state is :settled(_)
}

fn Table.add_future(edit self, take state: State<V, E>) -> Future { @add_handle(@add_slot(state)) }

fn Table.add_slot(edit self, take state: State<V, E>) -> u32 {
  @used_slots += 1
  slot = @first_vacant
  if slot == no_node {
    @slots.push(Slot { state, listeners: Ring.new(), holds: 0 })
    return u32(@slots.size - 1)
  }

  :vacant(next) = @slots[slot].state else panic("only vacant slots are listed as vacant")
  @first_vacant = next
  @slots[slot].state = state
  slot
}

fn Table.add_handle(edit self, slot: u32) -> Future {
  link = @links.add(Link { source: slot })
  edit source = @slots[slot]
  source.holds += 1
  if source.state is not :settled(_) { @links.push_back(edit source.listeners, link) }
  Future { table: @key, link }
}

fn Table.settle_slot(edit self, slot: u32, take outcome: Outcome<V, E>) {
  @slots[slot].state = :settled(outcome)
  while @links.pop_front(edit @slots[slot].listeners) is not none {}
}

// Returns the outcome that a link leads to. The last link moves it out, and so has to be dropped
// next.
fn Table.extract_outcome(edit self, link: u32) -> Outcome<V, E> {
  edit source = @slots[@links.at(link).source]
  if source.holds > 1 and source.state is :settled(outcome) { return outcome }
  :settled(last) = replace(edit source.state, :emptied) else panic("the source has settled")
  last
}

fn Table.drop_link(edit self, link: u32) {
  slot = @links.at(link).source
  if @links.is_in_a_ring(link) { @links.remove(edit @slots[slot].listeners, link) }
  @links.free(link)
  @slots[slot].holds -= 1
  if @slots[slot].holds == 0 { @vacate(slot) }
}

fn Table.vacate(edit self, slot: u32) {
  @slots[slot].state = :vacant(@first_vacant)
  @first_vacant = slot
  @used_slots -= 1
}
