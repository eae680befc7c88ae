// Futures in a slot table, whose continuations are stored as data.
//
// V is the type of a result, E the type of an error, and S the type of a step, which is usually a
// variant with a case for each thing that the program can do next.

pub module

part slots, settling, combining, abandoning, background, timing
part workers, slices, turns, crews, waiting, crashes
part soundness, progress, at_rest

import tasks
import ./core/doorbell { Doorbell }
import ./core/places { Places }
import ./core/rings { Ring, Rings, no_node }
import ./core/tally { Tally }
import ./core/timers { Timer, Timers }

// A handle to a result that will arrive later. It can't be copied, so each one is given up only
// once. Call `share` for a second one. One that's just dropped keeps its slot and its work alive.
// It isn't `must finish`, since that would refuse a list of futures made by `map`, and a port that
// holds a cache of them.
pub unique type Future { table: tasks.Notify, link: u32, stop_key: StopKey }

// The right to settle a future. Any number of copies may race, and the first one wins.
pub type Promise { table: tasks.Notify, slot: u32, serial: Int }

pub type Failure<E> =
  // What a step or a promise replied.
  | error(E)
  // A combinator was asked for more results than it had inputs.
  | too_few_inputs
  // The step's worker was canceled or crashed, or the task that called `wait` was canceled.
  | interrupted
  // A time limit, or the timeout of a `wait`, ran out.
  | timed_out

Failure<E: Shown> is Shown {
  fn text(self) -> Text {
    match self {
      :error(error) => "{error}"
      :too_few_inputs => "a combinator wanted more results than it had inputs"
      :interrupted => "a step or a wait was canceled"
      :timed_out => "the wait for a future timed out"
    }
  }
}

pub type Outcome<V, E> = value(V) | failure(Failure<E>)

// What a future is settled with. After `:follow`, it has the outcome of the other future, whenever
// that arrives. A step that follows another step is a tail call, and that's how to write a loop.
// `:failure` passes any failure on unchanged, such as the one that the step was given.
pub type Reply<V, E> = value(V) | error(E) | failure(Failure<E>) | follow(Future)

// What a step is given. One from `start` or `pause` gets nothing, and a continuation gets the
// outcome of the future that it was attached to. The step of `all` or `quorum` gets `:values`.
pub type Input<V, E> = nothing | value(V) | values(List<V>) | failure(Failure<E>)

// A step that's ready to run. Whoever takes it from the table settles `promise` with its reply.
pub data Job<V, E, S> { step: S, input: Input<V, E>, promise: Promise }

// Use a Table directly, or make a port from it for tasks or threads to share.
//
// Steps are Copy so that none can hold a Future, which would leak if the step were skipped. A table
// is unique since a copy would have the same key, and would take the original's handles as its own.
pub unique port type Table<V: Copy + Owned, E: Copy + Owned, S: Copy + Owned> {
  graph: Graph<V, E, S>,
}
  // at_rest.stet spells out what this means.
  claim @graph.is_at_rest()
  // A future settles once, and a step is handed out once.
  claim every method { @graph.only_moves_on(old @graph) }

pub fn Table.new() -> Table<V, E, S> uses tasks { Table { graph: Graph.new() } }

// Returns a future that has already succeeded.
pub fn Table.succeeded(edit self, take value: V) -> Future {
  claim @graph.has_made(old @graph, result, [])
    and identical(@graph.state(@graph.source(result.link)), :settled(:value(value)))

  @graph.add_settled(:value(value))
}

// Returns a future that has already failed.
pub fn Table.failed(edit self, take error: E) -> Future {
  claim @graph.has_made(old @graph, result, [])
    and identical(@graph.state(@graph.source(result.link)), :settled(:failure(:error(error))))

  @graph.add_settled(:failure(:error(error)))
}

// Returns a future for something outside the table to settle, and the promise to do that with.
pub fn Table.promise(edit self) -> (Promise, Future) {
  claim @graph.has_promised(old @graph, result.0, result.1)

  @graph.add_promise(:nothing)
}

// Like `promise`, but if the future is abandoned before the promise is used, `cleanup` is queued,
// and runs to its end with no handle, unless its workers are canceled or crash. That's the place
// to call off the operation.
pub fn Table.promise_with_cleanup(edit self, take cleanup: S) -> (Promise, Future) {
  claim @graph.has_promised(old @graph, result.0, result.1)

  @graph.add_promise(:start(cleanup))
}

// Queues a step, and returns the future of its reply.
pub fn Table.start(edit self, take step: S) -> Future uses tasks {
  claim @graph.has_made(old @graph, result, [])
  claim @graph.state(@graph.source(result.link)) is :queued(queued, :nothing, _)
    and identical(queued, step)

  @graph.start(step)
}

// Queues a step once `time` has passed, and returns the future of its reply. Until then it takes no
// worker's place. With a time of zero or less it's queued at once, and with `forever`, never.
pub fn Table.pause(edit self, time: Duration, take step: S) -> Future uses tasks, Clock.monotonic {
  claim any Clock.monotonic() returned now {
    @graph.has_paused(old @graph, now, time, step, result)
  }

  @graph.pause(Clock.monotonic(), time, step)
}

// Returns a future that has this one's outcome, if that arrives within `time`, or before a timer
// that's late has fired. Otherwise it fails with `:timed_out`, and this one is released. With a
// time of zero or less that's decided at once, and with `forever` it never times out.
pub fn Table.time_limit(edit self, time: Duration, take future: Future) -> Future
    uses tasks, Clock.monotonic {
  claim @graph.spares_held_work(old @graph, future.link)
  claim any Clock.monotonic() returned now {
    @graph.has_limited(old @graph, now, time, future, result)
  }

  @graph.limit(Clock.monotonic(), time, future)
}

// Runs `step` with the future's value. If the future fails, the step is skipped, and the future
// that's returned fails in the same way.
pub fn Table.then(edit self, take future: Future, take step: S) -> Future uses tasks {
  claim @graph.has_chained(old @graph, future, :success, step, result)

  @graph.chain(future, :success, step)
}

// Runs `step` with the future's failure. If the future succeeds, the step is skipped, and the
// future that's returned has the same value.
pub fn Table.recover(edit self, take future: Future, take step: S) -> Future uses tasks {
  claim @graph.has_chained(old @graph, future, :failure, step, result)

  @graph.chain(future, :failure, step)
}

// Runs `step` with the future's value or its failure.
pub fn Table.after(edit self, take future: Future, take step: S) -> Future uses tasks {
  claim @graph.has_chained(old @graph, future, :either, step, result)

  @graph.chain(future, :either, step)
}

// Runs `step` with the values of all the futures, in their order. If one fails, the future that's
// returned fails in the same way at once, and the others are released.
pub fn Table.all(edit self, take futures: List<Future>, take step: S) -> Future uses tasks {
  claim @graph.has_combined(old @graph, futures.size, futures, step, result)

  @graph.combine(futures.size, futures, step)
}

// Returns the future of the first value that any of the futures has, and then releases the others.
// If they all fail, it fails as the last one did.
pub fn Table.first_success(edit self, take futures: List<Future>) -> Future uses tasks {
  claim @graph.has_combined(old @graph, 1, futures, none, result)

  @graph.combine(1, futures, none)
}

// Runs `step` with the first `wanted` values to arrive, in the order of their futures. As soon as a
// failure leaves too few futures for that, the one that's returned fails in the same way. Either
// way, the others are then released.
pub fn Table.quorum(edit self, wanted: Size, take futures: List<Future>, take step: S) -> Future
    uses tasks {
  claim @graph.has_combined(old @graph, wanted, futures, step, result)

  @graph.combine(wanted, futures, step)
}

// Takes the step that has been ready for longest. Use it to run steps from a loop of your own.
pub fn Table.next_job(edit self) -> Job<V, E, S>? uses tasks {
  claim @graph.has_dequeued(old @graph, result)

  @graph.dequeue(:nothing)
}

// Fires the timers that are due, and returns the time until the next, or none if no other will ever
// be due. Workers do this by themselves, so it's for a loop of your own.
pub fn Table.fire_timers(edit self) -> Duration? uses tasks, Clock.monotonic {
  claim @graph.spares_held_work(old @graph, no_node)
  claim if (old @graph).timers.is_empty() {
    result is none and identical(self, old self)
  } else {
    any Clock.monotonic() returned now {
      @graph.only_fires(old @graph, now) and @graph.has_time_left(now, result)
    }
  }

  if @graph.timers.is_empty() { return none }
  @graph.fire_due(Clock.monotonic())
}

// Settles a promise's future. Returns false, and leaves that future alone, if the promise has been
// used already or its future was abandoned. A future in the reply is then released.
pub fn Table.settle(edit self, promise: Promise, take reply: Reply<V, E>) -> Bool uses tasks {
  claim result == (old @graph).wants(promise) and not @graph.wants(promise)
  claim result or @graph.only_abandons(old @graph)
  claim match reply {
    :follow(future) =>
      @graph.has_followed(old @graph, future, if result { promise.slot } else { no_node })
    _ if not result => identical(self, old self)
    :value(value) => @graph.has_resolved(old @graph, promise.slot, :value(value))
    :error(error) => @graph.has_resolved(old @graph, promise.slot, :failure(:error(error)))
    :failure(failure) => @graph.has_resolved(old @graph, promise.slot, :failure(failure))
  }

  match take reply {
    :value(value) => @graph.resolve(promise, :value(value))
    :error(error) => @graph.resolve(promise, :failure(:error(error)))
    :failure(failure) => @graph.resolve(promise, :failure(failure))
    :follow(future) => @graph.follow(promise, future)
  }
}

// Whether the promise is unused, and something is still waiting for its future.
pub fn Table.is_wanted(self, promise: Promise) -> Bool {
  claim result == @graph.wants(promise)

  @graph.is_wanted(promise)
}

// Returns a second handle to the same result.
pub fn Table.share(edit self, future: Future) -> Future {
  claim @graph.keeps_links(old @graph, [result.link]) and @graph.keeps_states(old @graph, [])
  claim @graph.is_handle(result.link) and (old @graph).role(result.link) == :queue_entry
  claim @graph.source(result.link) == @graph.source(future.link)

  @graph.add_handle(@graph.slot_of(future), future.stop_key)
}

// Gives up a handle. If nothing else is waiting for the future, its work is abandoned.
pub fn Table.release(edit self, take future: Future) uses tasks {
  claim @graph.does_only(old @graph, [future.link], no_node)
  claim @graph.only_abandons(old @graph)

  @graph.drop_link(@graph.link_of(future))
}

// Gives up a handle, but lets the future's work run to its end, or until `stop_background`. The
// outcome is dropped, even if it's a failure.
pub fn Table.detach(edit self, take future: Future) uses tasks {
  claim @graph.does_only(old @graph, [future.link], no_node)
  claim (old @graph).outcome_at(future.link) is not none or @graph.role(future.link) == :detached
  claim @graph.only_abandons(old @graph)

  @graph.detach(@graph.link_of(future), future.stop_key)
}

// Releases every handle that has been detached, which abandons its future and the work behind it,
// apart from whatever something else is waiting for. Cleanups run on, and so does work that's
// detached later. It doesn't wait for the steps that it cancels, or close the table. What one of
// those holds or waits for is still its own, and can run until it lets go.
//
// Returns the number of detached futures that it stopped.
pub fn Table.stop_background(edit self) -> Size uses tasks {
  claim every link: u32 { @graph.role(link) != :detached }
  claim if every link: u32 { (old @graph).role(link) != :detached } {
    result == 0 and identical(self, old self)
  }

  // It gives up nothing else, and no continuation is queued by it.
  claim @graph.follows_from(old @graph) and @graph.only_abandons(old @graph)
  claim @graph.spares_held_work(old @graph, no_node) and @graph.keeps_cleanups(old @graph)

  stopped = @graph.count_stoppable()
  @graph.drop_detached()
  stopped
}

// Returns a copy of the future's outcome, or none if it hasn't settled.
pub fn Table.peek(self, future: Future) -> Outcome<V, E>? {
  claim @graph.has_handle(future) and identical(result, @graph.outcome_at(future.link))

  if @graph.slots[@graph.slot_of(future)].state is :settled(outcome) { outcome } else { none }
}

// Releases a handle, and returns the future's outcome if it had settled.
pub fn Table.collect(edit self, take future: Future) -> Outcome<V, E>? uses tasks {
  claim @graph.does_only(old @graph, [future.link], no_node)
  claim identical(result, (old @graph).outcome_at(future.link))
  claim @graph.only_abandons(old @graph)

  @graph.collect(@graph.link_of(future))
}

// Lets each call of `work` return once no step is queued or running, and no promise or timer is
// wanted. Until then the table works as before, so steps can still add more. Let requests finish
// first, since the workers don't stay for one that's between steps.
pub fn Table.close(edit self) uses tasks {
  claim @graph.is_closed and @graph.follows_from(old @graph)

  @graph.is_closed = true
  @graph.staff.doorbell.ring()
}

// The number of futures that the table holds now.
pub fn Table.slots_in_use(self) -> Size { @graph.used_slots }

// The most futures that the table has held at once. It keeps that many slots for reuse.
pub fn Table.capacity(self) -> Size { @graph.slots.size }
