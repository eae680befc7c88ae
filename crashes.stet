// A call of `wait` or `work` crashes if a panic or a limit ends the request or the `isolated` call
// that it's in. None of its code runs after that, and a `cleanup` method can't reach a port
// parameter. So the table records which unit of work each such call is in, and every call of `work`
// clears up after those that crash.

part of futures

type Crashes {
  // This is woken when a call has crashed.
  signal: tasks.Notify,
  // What `tasks.end_wake_count` was at the last look for waits that had crashed.
  count_seen: Int = 0,
}

type Caller { unit: tasks.UnitId, end_wake: tasks.EndWake }

// A call that returns has to cancel the `end_wake`.
fn Graph.track_caller(self) -> Caller {
  Caller { unit: tasks.current_unit(), end_wake: @crashes.signal.wake_one_at_end() }
}

// Runs until this task is canceled.
fn watch_for_crashes<V: Copy + Owned, E: Copy + Owned, S: Copy + Owned>(
  table: port Table<V, E, S>,
) {
  has_crash = table.crash_signal()
  _ = has_crash.wait_until(() => {
    table.end_crashed_waits()
    table.dismiss_crashed_workers()
    false
  })

  // It may have been given a wake that it never acted on.
  has_crash.wake_all()
}

internal fn Table.crash_signal(self) -> tasks.Notify { @graph.crashes.signal }

// This is cheap enough to call before each step.
internal fn Table.end_newly_crashed_waits(edit self) uses tasks {
  count = tasks.end_wake_count()
  if replace(edit @graph.crashes.count_seen, count) != count { @end_crashed_waits() }
}

internal fn Table.end_crashed_waits(edit self) uses tasks {
  for link in @graph.watchers.filter((_, watcher) => watcher.caller.unit.has_ended()).keys() {
    // This stands in for the lost handle. It's never detached, so any key will do.
    _ = @end_watch(Future { table: @graph.key, link, stop_key: 0 })
  }
}

// Their running steps fail, as they would after a cancel.
internal fn Table.dismiss_crashed_workers(edit self) uses tasks {
  crews = @graph.staff.crews.filter_map(entry => {
    state = try entry
    if state.caller.unit.has_ended() { state.crew } else { none }
  })

  if crews.is_empty() { return }

  workers = @graph.staff.workers.filter((_, state) => crews.has(state.worker.crew))
  for slot in 0..@graph.slots.size {
    if @graph.slots[slot].state is :promised(serial, :interrupt(number)) and workers.has(number) {
      promise = Promise { table: @graph.key, slot: u32(slot), serial }
      _ = @graph.resolve(promise, :failure(:interrupted))
    }
  }

  // This comes last, since failing one worker's step may abandon another's.
  for _, state in workers { @dismiss(state.worker) }
  for crew in crews { @disband(crew) }
}
