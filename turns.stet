// The table's side of its exchange with the workers, which is done under its lock.

part of futures

// What a worker does next. One that's told to rest has left its place.
internal type Turn<V, E, S> = run(Job<V, E, S>) | idle | give_way | abandoned | rest

internal fn Table.work_signal(self) -> tasks.Notify { @graph.staff.doorbell.signal }

// Returns true if a spare now has a place, false if the crew is done, and none if it should wait
// for `has_room`. A crew leaves all at once, so that a step never waits with no one to relieve it.
internal fn Table.take_place(edit self, crew: Crew) -> Bool? uses tasks, Clock.monotonic {
  _ = @fire_timers()
  is_finished = @graph.is_finished()
  edit state = @graph.staff.state_of(crew)
  if is_finished and state.places.are_all_free() and not state.is_done {
    state.is_done = true
    crew.has_room.wake_all()
    crew.is_short.wake_all()
  }

  if state.is_done { return false }
  if is_finished or not state.places.wants_worker() { return none }
  state.places.take_place()
  state.offer_place()
  true
}

// Returns none if the worker should wait for a wake.
internal fn Table.next_turn(edit self, worker: Worker) -> Turn<V, E, S>?
    uses tasks, Clock.monotonic {
  _ = @fire_timers()

  // A step that has gone on after its wait was stopped has to count before another starts.
  if @graph.staff.state_of(worker.crew).places.has_waiting() { @end_newly_stopped_waits() }

  is_finished = @graph.is_finished()
  edit state = @graph.staff.state_of(worker.crew)
  if is_finished or state.places.are_overfilled() {
    state.places.leave_place()

    // Another worker has to act on the wake that this one had.
    @graph.staff.doorbell.end_look(needs_another: not is_finished)
    if is_finished { @graph.staff.doorbell.ring_for_all() }
    return :rest
  }

  // If this is the only idle worker, another has to look for the step after this one.
  state.offer_place()
  job = try @poll(worker)
  @graph.staff.state_of(worker.crew).places.begin_step()
  :run(job)
}

internal fn Table.poll(edit self, worker: Worker) -> Job<V, E, S>? uses tasks {
  claim @graph.has_dequeued(old @graph, result)

  job = @graph.dequeue(:interrupt(worker.number))
  @graph.staff.doorbell.end_look(needs_another: not @graph.queue.is_empty())
  job
}

// Settles a step's future. If the worker `wants_more`, it gets its next step under the same lock
// and nobody is woken for that one, so a chain stays on one thread.
internal fn Table.finish(
  edit self,
  worker: Worker,
  promise: Promise,
  take reply: Reply<V, E>,
  wants_more: Bool,
) -> Turn<V, E, S> uses tasks, Clock.monotonic {
  if not @is_wanted(promise) {
    _ = @interrupt(worker, promise, reply)
    return :abandoned
  }

  @graph.staff.state_of(worker.crew).places.end_step()
  if wants_more { @graph.staff.doorbell.expect_look() }
  _ = @settle(promise, reply)
  if wants_more { return @next_turn(worker) else :idle }
  _ = @fire_timers()
  :idle
}

// Drops the reply of a step that was canceled, since it may have done only part of its work.
internal fn Table.interrupt(
  edit self,
  worker: Worker,
  promise: Promise,
  take reply: Reply<V, E>,
) -> Pause uses tasks, Clock.monotonic {
  @graph.staff.state_of(worker.crew).places.end_step()
  is_wanted = @graph.resolve(promise, :failure(:interrupted))
  if take reply is :follow(future) { @release(future) }
  _ = @graph.staff.abandoned.swap_remove(worker.number)
  if is_wanted { return :stopped }
  _ = @fire_timers()
  :abandoned
}

// A step that has been abandoned has no promise, but it can add more work until it returns.
fn Graph.is_finished(self) -> Bool {
  @is_closed
    and @open_promises == 0
    and @queue.is_empty()
    and @timers.is_empty()
    and @staff.abandoned.is_empty()
}
