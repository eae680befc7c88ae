// Waiting in a task, for the places where a program needs a result before it can go on.

part of futures

// Waits for a future, and returns its value or fails with its failure. It fails with `:timed_out`
// after `timeout`, and with `:interrupted` if this task is canceled or passes its deadline.
//
// However it ends, the handle is released. If a panic or a limit ends this task, a call of `work`
// does that for it. To keep the work going after a timeout, pass a `share`.
//
// A step that's in here doesn't count against `max_steps`, if it's one of this table's.
pub fn wait<V: Copy + Owned, E: Copy + Owned, S: Copy + Owned>(
  table: port Table<V, E, S>,
  take future: Future,
  timeout: Duration = forever,
) -> V fails Failure<E> uses tasks, TaskNote {
  alarm = tasks.Notify.new()
  note = TaskNote.get(table.key())
  _ = alarm.wait_until(timeout, () => table.watch(future, alarm, note))
  match table.end_watch(future) {
    some(:value(value)) => value
    some(:failure(failure)) => fail failure
    none => fail if tasks.is_canceled() { Failure<E>.interrupted } else { Failure<E>.timed_out }
  }
}

// `workers` has those whose steps are in `wait` because this task is.
type Watcher { alarm: tasks.Notify, caller: Caller, workers: List<WorkerNumber> }

// Returns true if the future has settled, and otherwise has `alarm` woken when it does.
internal fn Table.watch(edit self, future: Future, alarm: tasks.Notify, note: Int) -> Bool
    uses tasks {
  claim result == ((old @graph).outcome_at(future.link) is not none)
  claim @graph.follows_from(old @graph)

  link = @graph.link_of(future)
  if @graph.has_settled(link) { return true }
  @graph.set_role(link, :watched)
  if not @graph.watchers.has(link) {
    workers = @graph.staff.calling_workers(note)
    for worker in workers { @graph.staff.begin_wait(worker) }
    @graph.watchers[link] = Watcher { alarm, caller: @graph.track_caller(), workers }
  }

  false
}

internal fn Table.end_watch(edit self, take future: Future) -> Outcome<V, E>? uses tasks {
  if @graph.watchers.swap_remove(future.link) is some(watcher) {
    watcher.caller.end_wake.cancel()
    for worker in watcher.workers { @graph.staff.end_wait(worker) }
  }

  @collect(future)
}
