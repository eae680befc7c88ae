// The table's side of its exchange with the workers, which is done under its lock.

part of futures

// What a worker does next. One that's told to rest has left its place.
internal type Turn<V, E, S> = run(Job<V, E, S>) | idle | give_way | abandoned | rest

type Worker {
  crew: Crew,
  alarm: tasks.Notify,
  // How many of its step's tasks are in `wait`.
  waits: Size = 0,
}

// Returns a new worker's number.
internal fn Table.enlist(edit self, crew: Crew, alarm: tasks.Notify) -> Int {
  @graph.last_worker += 1
  @graph.workers[@graph.last_worker] = Worker { crew, alarm }
  @graph.last_worker
}

internal fn Table.dismiss(edit self, number: Int) uses tasks {
  worker = @graph.workers.swap_remove(number) else panic("a worker is dismissed once")
  _ = @graph.abandoned_workers.swap_remove(worker.alarm)

  // It may have been given a wake that it never acted on.
  @graph.doorbell.ring_for_all()
}

internal fn Table.work_signal(self) -> tasks.Notify { @graph.doorbell.signal }

internal fn Table.is_abandoned(self, alarm: tasks.Notify) -> Bool {
  @graph.abandoned_workers.has(alarm)
}

// Returns none if the worker should wait for a wake.
internal fn Table.next_turn(edit self, crew: Crew, alarm: tasks.Notify) -> Turn<V, E, S>?
    uses tasks, Clock.monotonic {
  _ = @fire_timers()

  // A step that has gone on after its wait was stopped has to count before another starts.
  if @graph.state_of(crew).places.has_waiting() { @end_newly_stopped_waits() }

  is_finished = @graph.is_finished()
  edit state = @graph.state_of(crew)
  if is_finished or state.places.are_overfilled() {
    state.places.leave_place()

    // Another worker has to act on the wake that this one had.
    @graph.doorbell.end_look(needs_another: not is_finished)
    if is_finished { @graph.doorbell.ring_for_all() }
    return :rest
  }

  // If this is the only idle worker, another has to look for the step after this one.
  state.offer_place()
  job = try @poll(alarm)
  @graph.state_of(crew).places.begin_step()
  :run(job)
}

internal fn Table.poll(edit self, alarm: tasks.Notify) -> Job<V, E, S>? uses tasks {
  claim @graph.has_dequeued(old @graph, result)

  job = @graph.dequeue(:interrupt(alarm))
  @graph.doorbell.end_look(needs_another: not @graph.queue.is_empty())
  job
}

// Settles a step's future. If the worker `wants_more`, it gets its next step under the same lock
// and nobody is woken for that one, so a chain stays on one thread.
internal fn Table.finish(
  edit self,
  crew: Crew,
  alarm: tasks.Notify,
  promise: Promise,
  take reply: Reply<V, E>,
  wants_more: Bool,
) -> Turn<V, E, S> uses tasks, Clock.monotonic {
  if not @is_wanted(promise) {
    _ = @interrupt(crew, alarm, promise, reply)
    return :abandoned
  }

  @graph.state_of(crew).places.end_step()
  if wants_more { @graph.doorbell.expect_look() }
  _ = @settle(promise, reply)
  if wants_more { return @next_turn(crew, alarm) else :idle }
  _ = @fire_timers()
  :idle
}

// Drops the reply of a step that was canceled, since it may have done only part of its work.
internal fn Table.interrupt(
  edit self,
  crew: Crew,
  alarm: tasks.Notify,
  promise: Promise,
  take reply: Reply<V, E>,
) -> Pause uses tasks, Clock.monotonic {
  @graph.state_of(crew).places.end_step()
  is_wanted = @graph.resolve(promise, :failure(:interrupted))
  if take reply is :follow(future) { @release(future) }
  _ = @graph.abandoned_workers.swap_remove(alarm)
  if is_wanted { return :stopped }
  _ = @fire_timers()
  :abandoned
}

// A step that has been abandoned has no promise, but it can add more work until it returns.
fn Graph.is_finished(self) -> Bool {
  @is_closed
    and @open_promises == 0
    and @queue.is_empty()
    and @timers.is_empty()
    and @abandoned_workers.is_empty()
}
