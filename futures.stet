// Futures in a slot table, whose continuations are stored as data.
//
// V is the type of a result, and E the type of an error.

pub module

part slots

import tasks
import ./core/rings { Ring, Rings, no_node }

// A handle to a result that will arrive later. It can't be copied, so each one is given up only
// once. Call `share` for a second one. One that's just dropped keeps its slot and its work alive.
pub unique type Future { table: tasks.Notify, link: u32 }

// The right to settle a future. Any number of copies may race, and the first one wins.
pub type Promise { table: tasks.Notify, slot: u32, serial: Int }

pub type Failure<E> = error(E)

pub type Outcome<V, E> = value(V) | failure(Failure<E>)

// What a future is settled with.
pub type Reply<V, E> = value(V) | error(E)

// Use a Table directly, or make a port from it for tasks or threads to share.
pub port type Table<V: Copy + Owned, E: Copy + Owned> {
  // No two tables have the same key, so it shows which one a handle belongs to.
  key: tasks.Notify,
  slots: List<Slot<V, E>> = [],
  first_vacant: u32 = no_node,
  used_slots: Size = 0,
  links: Rings<Link>,
  // Each promise has a number of its own, so an old one can't settle its slot's next future.
  last_serial: Int = 0,
}

pub fn Table.new() -> Table<V, E> uses tasks {
  Table { key: tasks.Notify.new(), links: Rings.new() }
}

// Returns a future that has already succeeded.
pub fn Table.succeeded(edit self, take value: V) -> Future { @add_future(:settled(:value(value))) }

// Returns a future that has already failed.
pub fn Table.failed(edit self, take error: E) -> Future {
  @add_future(:settled(:failure(:error(error))))
}

// Returns a future for something outside the table to settle, and the promise to do that with.
pub fn Table.promise(edit self) -> (Promise, Future) {
  @last_serial += 1
  future = @add_future(:promised(@last_serial))
  (Promise { table: @key, slot: @links.at(future.link).source, serial: @last_serial }, future)
}

// Settles a promise's future. Returns false, and leaves that future alone, if the promise has been
// used already or its future was abandoned.
pub fn Table.settle(edit self, promise: Promise, take reply: Reply<V, E>) -> Bool {
  if not @is_wanted(promise) { return false }
  match take reply {
    :value(value) => @settle_slot(promise.slot, :value(value))
    :error(error) => @settle_slot(promise.slot, :failure(:error(error)))
  }

  true
}

// Whether the promise is unused, and something is still waiting for its future.
pub fn Table.is_wanted(self, promise: Promise) -> Bool {
  if promise.table != @key { panic("the promise belongs to another table") }
  @slots[promise.slot].state is :promised(serial) and serial == promise.serial
}

// Returns a second handle to the same result.
pub fn Table.share(edit self, future: Future) -> Future { @add_handle(@slot_of(future)) }

// Gives up a handle. If nothing else is waiting for the future, its work is abandoned.
pub fn Table.release(edit self, take future: Future) { @drop_link(@link_of(future)) }

// Returns a copy of the future's outcome, or none if it hasn't settled.
pub fn Table.peek(self, future: Future) -> Outcome<V, E>? {
  if @slots[@slot_of(future)].state is :settled(outcome) { outcome } else { none }
}

// Releases a handle, and returns the future's outcome if it had settled.
pub fn Table.collect(edit self, take future: Future) -> Outcome<V, E>? {
  link = @link_of(future)
  outcome = if @has_settled(link) { some(@extract_outcome(link)) } else { none }
  @drop_link(link)
  outcome
}

// The number of futures that the table holds now.
pub fn Table.slots_in_use(self) -> Size { @used_slots }

// The most futures that the table has held at once. It keeps that many slots for reuse.
pub fn Table.capacity(self) -> Size { @slots.size }
