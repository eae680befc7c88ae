// The loop that runs steps. Each call of `work` has a crew of workers, which are tasks on the
// calling thread, so a step that waits holds up a task and not a thread.

part of futures

// Busy workers let their thread's other tasks run this often. The count is for a user's tests,
// where the clock stands still until something waits.
const time_slice = 1ms
const steps_per_slice = 4096

// Runs the table's steps and fires its timers on this thread, until the table is closed and has
// nothing left to do, or this task is canceled. Call it on each thread that should take part.
//
// `perform` is called with no lock held, and may wait and use the table. A step starts only while
// fewer than `max_steps` are under way, not counting those that are in `wait` on this table. One
// whose wait ends goes on at once, so the count can be over the limit for a while. A limit costs
// nothing until it's used, so it can be `tasks.unlimited`.
//
// If a step is abandoned, its waits are canceled and its reply is dropped. If this task is
// canceled, the steps that are running fail with `:interrupted`, and those that are queued stay
// queued. If a panic or a limit stops it, another call of `work` fails them in its place.
pub fn work<V: Copy + Owned, E: Copy + Owned, S: Copy + Owned>(
  table: port Table<V, E, S>,
  perform: concurrent fn(take S, take Input<V, E>) -> Reply<V, E>,
  max_steps: Size = 256,
) uses tasks, Clock.monotonic, TaskNote {
  require max_steps >= 1

  crew = table.form_crew(max_steps, TaskNote.get(table.key()))
  with Slices = TimeSlice { start: Clock.monotonic() } {
    tasks.cancel_when(
      () => run_workers(table, crew, 1, perform),
      () => {
        _ = tasks.all(() => watch_for_stops(table), () => keep_time(table))
      },
    )
  }

  table.disband(crew)
}

// Runs `count` workers, and twice as many more if the crew runs short. A group of tasks can't grow,
// so each one is inside the last, and the doubling keeps that shallow. `tasks.workers` can grow,
// but it would stop a step's panic from reaching the caller, and copy each step's input and reply.
fn run_workers<V: Copy + Owned, E: Copy + Owned, S: Copy + Owned>(
  table: port Table<V, E, S>,
  crew: Crew,
  count: Size,
  perform: concurrent fn(take S, take Input<V, E>) -> Reply<V, E>,
) {
  _ = tasks.all(
    () => tasks.each_index(count, _ => run_worker(table, crew, perform)),
    () => if crew.is_short.wait_for_item(() => table.hire(crew, 2 * count)) is :ok(true) {
      // allow(may-not-terminate): each level needs twice as many workers to be in use at once.
      run_workers(table, crew, 2 * count, perform)
    },
  )
}

fn run_worker<V: Copy + Owned, E: Copy + Owned, S: Copy + Owned>(
  table: port Table<V, E, S>,
  crew: Crew,
  perform: concurrent fn(take S, take Input<V, E>) -> Reply<V, E>,
) {
  alarm = tasks.Notify.new()
  number = table.enlist(crew, alarm)

  // This task ends with the worker, so the note needn't be put back.
  TaskNote.set(crew.table, number)
  while crew.has_room.wait_for_item(() => table.take_place(crew)) is :ok(true) {
    // `tasks.cancel_on_wake` would be cheaper, but a stray wake would cancel a wanted step.
    while tasks.cancel_when(
      () => without_siblings(() => run_jobs(table, crew, alarm, perform)),
      () => { _ = alarm.wait_until(() => table.is_abandoned(alarm)) },
    ) == :abandoned {}
  }

  table.dismiss(number)
}

// Runs `f` in this task, in a group whose only other task ends at once. So `tasks.cancel_siblings`
// in `f` reaches nothing, and a cancel from outside still reaches `f`. A task of its own would do
// as well, but would cost each step that waits another stack.
fn without_siblings(f: fn() -> Pause) -> Pause {
  tasks.all(f, () => {}).0
}

type Pause = abandoned | stopped

// Runs steps until the worker leaves its place or is canceled. It also returns after a step that
// was abandoned, so that the cancel can't reach the next one.
fn run_jobs<V: Copy + Owned, E: Copy + Owned, S: Copy + Owned>(
  table: port Table<V, E, S>,
  crew: Crew,
  alarm: tasks.Notify,
  perform: concurrent fn(take S, take Input<V, E>) -> Reply<V, E>,
) -> Pause {
  has_work = table.work_signal()
  var turn = Turn<V, E, S>.idle
  loop {
    match take turn {
      :rest => return :stopped
      :abandoned => return :abandoned
      :idle => {
        :ok(next) = has_work.wait_for_item(() => {
          if Slices.is_over(Clock.monotonic()) {
            some(:give_way)
          } else {
            table.next_turn(crew, alarm)
          }
        }) else return :stopped

        turn = next
      }
      :give_way => {
        number = Slices.current()
        _ = tasks.sleep(0s)
        Slices.start_after(number, Clock.monotonic())
        turn = :idle
      }
      :run(Job { step, input, promise }) => {
        Slices.count_step()
        reply = perform(step, input)
        if tasks.is_canceled() { return table.interrupt(crew, alarm, promise, reply) }

        // It never yields with a job in hand, which another thread could be running.
        turn = table.finish(crew, alarm, promise, reply, not Slices.is_over(Clock.monotonic()))
      }
    }
  }
}

// What a worker does next. One that's told to rest has left its place.
internal type Turn<V, E, S> = run(Job<V, E, S>) | idle | give_way | abandoned | rest

// The workers of one call of `work` share a time slice. With one each, another task would wait for
// all of them in turn.
shared port Slices = TimeSlice { is_over, count_step, current, start_after }

type TimeSlice { number: Int = 0, start: MonotonicTime, steps: Int = 0 }

// Each slice has room for one step, however fast the clock goes.
fn TimeSlice.is_over(self, now: MonotonicTime) -> Bool {
  @steps >= steps_per_slice or (@steps > 0 and now - @start >= time_slice)
}

fn TimeSlice.count_step(edit self) { @steps += 1 }

fn TimeSlice.current(self) -> Int { @number }

// Of the workers that gave way when a slice ended, only the first to come back starts the next.
fn TimeSlice.start_after(edit self, ended: Int, now: MonotonicTime) {
  if ended == @number { self = TimeSlice { number: ended + 1, start: now } }
}

type Worker {
  crew: Crew,
  alarm: tasks.Notify,
  // How many of its step's tasks are in `wait`.
  waits: Size = 0,
}

// Returns a new worker's number.
internal fn Table.enlist(edit self, crew: Crew, alarm: tasks.Notify) -> Int {
  @graph.last_worker += 1
  @graph.workers[@graph.last_worker] = Worker { crew, alarm }
  @graph.last_worker
}

internal fn Table.dismiss(edit self, number: Int) uses tasks {
  worker = @graph.workers.swap_remove(number) else panic("a worker is dismissed once")
  _ = @graph.abandoned_workers.swap_remove(worker.alarm)

  // It may have been given a wake that it never acted on.
  @graph.has_work.wake_all()
}

internal fn Table.work_signal(self) -> tasks.Notify { @graph.has_work }

internal fn Table.is_abandoned(self, alarm: tasks.Notify) -> Bool {
  @graph.abandoned_workers.has(alarm)
}

// Returns none if the worker should wait for a wake.
internal fn Table.next_turn(edit self, crew: Crew, alarm: tasks.Notify) -> Turn<V, E, S>?
    uses tasks, Clock.monotonic {
  _ = @fire_timers()

  // A step that has gone on after its wait was stopped has to count before another starts.
  if @graph.places(crew).waiting > 0 { @end_newly_stopped_waits() }

  is_finished = @graph.is_finished()
  edit places = @graph.places(crew)
  if is_finished or places.taken > places.limit {
    places.leave()

    // Another worker has to act on the wake that this one had.
    @graph.is_wake_pending = false
    if is_finished { @graph.has_work.wake_all() } else { @graph.wake_a_worker() }
    return :rest
  }

  // If this is the only idle worker, another has to look for the step after this one.
  places.offer()
  job = try @poll(alarm)
  @graph.places(crew).idle -= 1
  :run(job)
}

internal fn Table.poll(edit self, alarm: tasks.Notify) -> Job<V, E, S>? uses tasks {
  claim @graph.has_dequeued(old @graph, result)

  job = @graph.dequeue(:interrupt(alarm))
  @graph.is_wake_pending = false

  // Each worker that's woken wakes the next, so a burst of steps doesn't need a wake for each.
  if not @graph.queue.is_empty() { @graph.wake_a_worker() }
  job
}

// Settles a step's future. If the worker `wants_more`, it gets its next step under the same lock
// and nobody is woken for that one, so a chain stays on one thread.
internal fn Table.finish(
  edit self,
  crew: Crew,
  alarm: tasks.Notify,
  promise: Promise,
  take reply: Reply<V, E>,
  wants_more: Bool,
) -> Turn<V, E, S> uses tasks, Clock.monotonic {
  if not @is_wanted(promise) {
    _ = @interrupt(crew, alarm, promise, reply)
    return :abandoned
  }

  @graph.places(crew).idle += 1
  if wants_more { @graph.is_wake_pending = true }
  _ = @settle(promise, reply)
  if wants_more { return @next_turn(crew, alarm) else :idle }
  _ = @fire_timers()
  :idle
}

// Drops the reply of a step that was canceled, since it may have done only part of its work.
internal fn Table.interrupt(
  edit self,
  crew: Crew,
  alarm: tasks.Notify,
  promise: Promise,
  take reply: Reply<V, E>,
) -> Pause uses tasks, Clock.monotonic {
  @graph.places(crew).idle += 1
  is_wanted = @graph.resolve(promise, :failure(:interrupted))
  if take reply is :follow(future) { @release(future) }
  _ = @graph.abandoned_workers.swap_remove(alarm)
  if is_wanted { return :stopped }
  _ = @fire_timers()
  :abandoned
}

fn Graph.wake_a_worker(edit self) {
  if @is_wake_pending { return }
  @is_wake_pending = true
  @has_work.wake_one()
}

// A step that has been abandoned has no promise, but it can add more work until it returns.
fn Graph.is_finished(self) -> Bool {
  @is_closed
    and @open_promises == 0
    and @queue.is_empty()
    and @timers.is_empty()
    and @abandoned_workers.is_empty()
}
