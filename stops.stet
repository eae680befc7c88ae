// A panic or a limit can stop a request or an `isolated` call while it's in `wait` or `work`. None
// of its code runs after that, and a cleanup can't reach a port parameter. So the table notes which
// unit of work each such call is in, and every call of `work` clears up after those that stop.

part of futures

type Caller { unit: tasks.UnitId, end_wake: tasks.EndWake }

// A call that returns has to cancel the `end_wake`.
fn Graph.note_caller(self) -> Caller {
  Caller { unit: tasks.current_unit(), end_wake: @has_stop.wake_one_at_end() }
}

// Runs until this task is canceled.
fn watch_for_stops<V: Copy + Owned, E: Copy + Owned, S: Copy + Owned>(table: port Table<V, E, S>) {
  has_stop = table.stop_signal()
  _ = has_stop.wait_until(() => {
    table.end_stopped_waits()
    table.dismiss_stopped_workers()
    false
  })

  // It may have been given a wake that it never acted on.
  has_stop.wake_all()
}

internal fn Table.stop_signal(self) -> tasks.Notify { @graph.has_stop }

// This is cheap enough to call before each step.
internal fn Table.end_newly_stopped_waits(edit self) uses tasks {
  stops = tasks.end_wake_count()
  if replace(edit @graph.stops_seen, stops) != stops { @end_stopped_waits() }
}

internal fn Table.end_stopped_waits(edit self) uses tasks {
  for link in @graph.watchers.filter((_, watcher) => watcher.caller.unit.has_ended()).keys() {
    _ = @end_watch(Future { table: @graph.key, link })
  }
}

// Their running steps fail, as they would after a cancel.
internal fn Table.dismiss_stopped_workers(edit self) uses tasks {
  crews = @graph.staff.crews.filter_map(entry => {
    state = try entry
    if state.caller.unit.has_ended() { state.crew } else { none }
  })

  if crews.is_empty() { return }

  workers = @graph.staff.workers.filter((_, state) => crews.has(state.worker.crew))
  for slot in 0..@graph.slots.size {
    if @graph.slots[slot].state is :promised(serial, :interrupt(number)) and workers.has(number) {
      promise = Promise { table: @graph.key, slot: u32(slot), serial }
      _ = @graph.resolve(promise, :failure(:interrupted))
    }
  }

  // This comes last, since failing one worker's step may abandon another's.
  for _, state in workers { @dismiss(state.worker) }
  for crew in crews { @disband(crew) }
}
