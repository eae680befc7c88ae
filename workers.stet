// The loop that runs steps. Each call of `work` has a crew of workers, which are tasks on the
// calling thread, so a step that waits holds up a task and not a thread. turns.stet has the table's
// side of the loop.

part of futures

// Runs the table's steps and fires its timers on this thread, until the table is closed and has
// nothing left to do, or this task is canceled. Call it on each thread that should take part.
//
// `perform` is called with no lock held, and may wait and use the table. A step starts only while
// fewer than `max_steps` are under way, not counting those that are in `wait` on this table. One
// whose wait ends goes on at once, so the count can be over the limit for a while. A limit costs
// nothing until it's used, so it can be `tasks.unlimited`.
//
// If a step is abandoned, its waits are canceled and its reply is dropped. If this task is
// canceled, the steps that are running fail with `:interrupted`, and those that are queued stay
// queued. If a panic or a limit ends it, another call of `work` fails them in its place.
pub fn work<V: Copy + Owned, E: Copy + Owned, S: Copy + Owned>(
  table: port Table<V, E, S>,
  perform: concurrent fn(take S, take Input<V, E>) -> Reply<V, E>,
  max_steps: Size = 256,
) uses tasks, Clock.monotonic, TaskNote {
  require max_steps >= 1

  crew = table.form_crew(max_steps, TaskNote.get(table.key()))
  with Slices = TimeSlice { start: Clock.monotonic() } {
    tasks.cancel_when(
      () => run_workers(table, crew, 1, perform),
      () => {
        _ = tasks.all(() => watch_for_crashes(table), () => keep_time(table))
      },
    )
  }

  table.disband(crew)
}

// Runs `count` workers, and twice as many more if the crew runs short. A group of tasks can't grow,
// so each one is inside the last, and the doubling keeps that shallow. `tasks.workers` can grow,
// but it would keep a step's panic from reaching the caller, and copy each step's input and reply.
fn run_workers<V: Copy + Owned, E: Copy + Owned, S: Copy + Owned>(
  table: port Table<V, E, S>,
  crew: Crew,
  count: Size,
  perform: concurrent fn(take S, take Input<V, E>) -> Reply<V, E>,
) {
  _ = tasks.all(
    () => tasks.each_index(count, _ => run_worker(table, crew, perform)),
    () => if crew.is_short.wait_for_item(() => table.hire(crew, 2 * count)) is :ok(true) {
      // allow(may-not-terminate): each level needs twice as many workers to be in use at once.
      run_workers(table, crew, 2 * count, perform)
    },
  )
}

fn run_worker<V: Copy + Owned, E: Copy + Owned, S: Copy + Owned>(
  table: port Table<V, E, S>,
  crew: Crew,
  perform: concurrent fn(take S, take Input<V, E>) -> Reply<V, E>,
) {
  worker = table.enlist(crew)

  // This task ends with the worker, so the note needn't be put back.
  TaskNote.set(crew.table, worker.number)
  while crew.has_room.wait_for_item(() => table.take_place(crew)) is :ok(true) {
    var has_place = true
    while has_place {
      // `tasks.cancel_on_wake` would be cheaper, but a stray wake would cancel a wanted step.
      has_place = tasks.cancel_when(
        () => without_siblings(() => run_jobs(table, worker, perform)),
        () => {
          _ = worker.alarm.wait_until(() => table.is_abandoned(worker))
        },
      )
    }
  }

  table.dismiss(worker)
}

// Runs `f` in this task, in a group whose only other task ends at once. So `tasks.cancel_siblings`
// in `f` reaches nothing, and a cancel from outside still reaches `f`. A task of its own would do
// as well, but would cost each step that waits another stack.
fn without_siblings(f: fn() -> Bool) -> Bool {
  tasks.all(f, () => {}).0
}

// Runs steps until the worker rests, and then returns false. After a step that was abandoned it
// returns true, to be called anew, so that the cancel can't reach the next one.
fn run_jobs<V: Copy + Owned, E: Copy + Owned, S: Copy + Owned>(
  table: port Table<V, E, S>,
  worker: Worker,
  perform: concurrent fn(take S, take Input<V, E>) -> Reply<V, E>,
) -> Bool {
  has_work = table.work_signal()
  var turn = Turn<V, E, S>.idle
  loop {
    match take turn {
      :rest => return false
      :abandoned => return true
      :idle => {
        :ok(next) = has_work.wait_for_item(() => {
          if Slices.is_over(Clock.monotonic()) { some(:give_way) } else { table.next_turn(worker) }
        }) else return false

        turn = next
      }
      :give_way => {
        slice = Slices.current()
        _ = tasks.sleep(0s)
        Slices.start_after(slice, Clock.monotonic())
        turn = :idle
      }
      :run(Job { step, input, promise }) => {
        Slices.count_step()
        reply = perform(step, input)
        turn = if tasks.is_canceled() {
          table.interrupt(worker, promise, reply)
        } else {
          // It never yields with a job in hand, which another thread could be running.
          wants_more = not Slices.is_over(Clock.monotonic())
          table.finish(worker, promise, reply, wants_more)
        }
      }
    }
  }
}
