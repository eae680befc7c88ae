// The table's side of its exchange with a worker, which takes a place, asks what to do next, and
// hands in each step's reply.

part of futures

// What a worker does next.
internal type Turn<V, E, S> =
  | run(Job<V, E, S>)
  // It asks for a step, and waits if there's none.
  | idle
  // It lets its thread's other tasks run.
  | give_way
  // Its step was abandoned, so it has to get clear of that cancel before it takes another.
  | abandoned
  // It has left its place, or its call of `work` has been canceled.
  | rest

internal fn Table.work_signal(self) -> tasks.Notify { @graph.staff.doorbell.signal }

// Returns true if a spare now has a place, false if the crew is done, and none if it should wait
// for `has_room`. A crew leaves all at once, so that a step never waits with no one to relieve it.
internal fn Table.take_place(edit self, crew: Crew) -> Bool? uses tasks, Clock.monotonic {
  @help_keep_time()
  is_finished = @graph.is_finished()
  edit state = @graph.staff.state_of(crew)
  if is_finished and state.places.are_all_free() and not state.is_done {
    state.is_done = true
    crew.has_room.wake_all()
    crew.is_short.wake_all()
  }

  if state.is_done { return false }
  if is_finished or not state.places.wants_worker() { return none }
  state.places.take_place()
  state.offer_place()
  true
}

// Returns none if the worker should wait for a wake.
internal fn Table.next_turn(edit self, worker: Worker) -> Turn<V, E, S>?
    uses tasks, Clock.monotonic {
  @help_keep_time()

  // A step that has gone on after its wait crashed has to count before another starts.
  if @graph.staff.state_of(worker.crew).places.has_waiting() { @end_newly_crashed_waits() }

  is_finished = @graph.is_finished()
  edit state = @graph.staff.state_of(worker.crew)
  if is_finished or state.places.are_overfilled() {
    state.places.leave_place()

    // Another worker has to act on the wake that this one had.
    @graph.staff.doorbell.end_look(needs_another: not is_finished)
    if is_finished { @graph.staff.doorbell.ring_for_all() }
    return :rest
  }

  // If this is the only idle worker, another has to look for the step after this one.
  state.offer_place()
  job = try @poll(worker)
  @graph.staff.state_of(worker.crew).places.begin_step()
  :run(job)
}

internal fn Table.poll(edit self, worker: Worker) -> Job<V, E, S>? uses tasks {
  claim @graph.has_dequeued(old @graph, result)

  job = @graph.dequeue(:interrupt(worker.number))
  @graph.staff.doorbell.end_look(needs_another: not @graph.queue.is_empty())
  job
}

// Settles a step's future, or drops the reply if the step was abandoned. A worker that
// `wants_more` gets its next step under the same lock, and nobody is woken for that one, so a chain
// stays on one thread.
internal fn Table.finish(
  edit self,
  worker: Worker,
  promise: Promise,
  take reply: Reply<V, E>,
  wants_more: Bool,
) -> Turn<V, E, S> uses tasks, Clock.monotonic {
  @graph.staff.state_of(worker.crew).places.end_step()
  will_look = wants_more and @is_wanted(promise)
  if will_look { @graph.staff.doorbell.expect_look() }
  was_wanted = @settle(promise, reply)
  if will_look { return @next_turn(worker) else :idle }

  if not was_wanted { _ = @graph.staff.abandoned.swap_remove(worker.number) }
  @help_keep_time()
  if was_wanted { :idle } else { :abandoned }
}

// Drops the reply of a step that was canceled, since it may have done only part of its work. Unless
// it was abandoned, its whole call of `work` has been canceled.
internal fn Table.interrupt(
  edit self,
  worker: Worker,
  promise: Promise,
  take reply: Reply<V, E>,
) -> Turn<V, E, S> uses tasks, Clock.monotonic {
  if not @is_wanted(promise) { return @finish(worker, promise, reply, wants_more: false) }

  @graph.staff.state_of(worker.crew).places.end_step()
  _ = @graph.resolve(promise, :failure(:interrupted))
  if take reply is :follow(future) { @release(future) }
  :rest
}

// Any number of workers may be ahead of `keep_time` in their thread's line. So that they can't hold
// up a timer, each fires those that are due when it comes for a place or a step, or hands one in.
internal fn Table.help_keep_time(edit self) uses tasks, Clock.monotonic { _ = @fire_timers() }

// A step that has been abandoned has no promise, but it can add more work until it returns.
fn Graph.is_finished(self) -> Bool {
  @is_closed
    and @open_promises == 0
    and @queue.is_empty()
    and @timers.is_empty()
    and @staff.abandoned.is_empty()
}
