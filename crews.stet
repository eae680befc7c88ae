// Who works for a table. Each call of `work` has a crew, and each of its workers is a task.

part of futures

// All that a table knows of its workers.
type Staff {
  // Each is at its crew's index. It's a list since it's read before every step.
  crews: List<CrewState?> = [],
  workers: Map<WorkerNumber, WorkerState> = Map(),
  last_number: WorkerNumber = 0,
  // The workers whose steps have been abandoned and haven't returned yet.
  abandoned: Set<WorkerNumber> = Set(),
  doorbell: Doorbell,
}

// The table knows a worker only by this. No two have had the same, and none has 0, which is a
// `TaskNote` that isn't set.
internal type WorkerNumber = Int

// What a crew's tasks keep, to name it to the table and to wait on outside the lock.
internal type Crew {
  table: tasks.Notify,
  index: Size,
  // Spares wait on this, and not on the doorbell, where they'd use up wakes that they can't act on.
  has_room: tasks.Notify,
  // This is woken when a place should be filled and there's no spare to take it.
  is_short: tasks.Notify,
}

// The same for one worker. Its alarm is woken when its step is abandoned.
internal type Worker { number: WorkerNumber, crew: Crew, alarm: tasks.Notify }

type CrewState {
  crew: Crew,
  caller: Caller,
  // The workers whose steps the call of `work` is part of, which is usually none.
  outer: List<WorkerNumber>,
  places: Places,
  is_done: Bool = false,
}

// `waits` is how many of its step's tasks are in `wait`.
type WorkerState { worker: Worker, waits: Size = 0 }

// If a place should be filled, this has a spare take it, or more spares hired.
fn CrewState.offer_place(self) {
  if not @places.wants_worker() { return }
  if @places.has_spare() { @crew.has_room.wake_one() } else { @crew.is_short.wake_all() }
}

fn Staff.state_of(self, crew: Crew) -> edit CrewState {
  @crews[crew.index] else panic("a crew outlasts its workers")
}

// Returns a new crew, which has hired one worker. `note` is the caller's.
internal fn Table.form_crew(edit self, limit: Size, note: Int) -> Crew uses tasks {
  caller = @graph.track_caller()
  key = @graph.key
  edit staff = @graph.staff
  index = staff.crews.find_where(state => state is none) else staff.crews.size
  if index == staff.crews.size { staff.crews.push(none) }
  crew = Crew { table: key, index, has_room: tasks.Notify.new(), is_short: tasks.Notify.new() }
  outer = staff.calling_workers(note)
  staff.crews[index] = CrewState { crew, caller, outer, places: Places.new(limit) }
  crew
}

internal fn Table.disband(edit self, crew: Crew) uses tasks {
  @graph.staff.state_of(crew).caller.end_wake.cancel()
  @graph.staff.crews[crew.index] = none
}

// Returns true if the caller should start `count` more workers, false if the crew is done, and none
// if it should wait for `is_short`.
internal fn Table.hire(edit self, crew: Crew, count: Size) -> Bool? {
  edit state = @graph.staff.state_of(crew)
  if state.is_done { return false }
  if state.places.has_spare() or not state.places.wants_worker() { return none }
  state.places.hire(count)
  true
}

// Each worker that has been hired calls this as it begins.
internal fn Table.enlist(edit self, crew: Crew) -> Worker uses tasks {
  edit staff = @graph.staff
  staff.last_number += 1
  worker = Worker { number: staff.last_number, crew, alarm: tasks.Notify.new() }
  staff.workers[worker.number] = WorkerState { worker }
  worker
}

internal fn Table.dismiss(edit self, worker: Worker) uses tasks {
  edit staff = @graph.staff
  _ = staff.workers.swap_remove(worker.number) else panic("a worker is dismissed once")
  _ = staff.abandoned.swap_remove(worker.number)

  // It may have been given a wake that it never acted on.
  staff.doorbell.ring_for_all()
}

// Has a worker cancel its step.
fn Staff.abandon_step(edit self, number: WorkerNumber) {
  @abandoned.add(number)
  (@workers.get(number) else panic("a worker outlasts its step's promise")).worker.alarm.wake_all()
}

internal fn Table.is_abandoned(self, worker: Worker) -> Bool {
  @graph.staff.abandoned.has(worker.number)
}

// A number that each task has for each table. It's 0 until it's set, and the tasks and `isolated`
// calls that a task starts begin with a copy. It tells `wait` which worker's step it's part of.
//
// The program provides it, as README.md shows, since only a trusted package may use std's
// `serving.Note`. A `with` in `work` wouldn't do, since `perform` sees only the providers around
// its own source.
pub port TaskNote {
  get(table: tasks.Notify) -> Int
  set(table: tasks.Notify, number: Int)
}

internal fn Table.key(self) -> tasks.Notify { @graph.key }

// Returns the worker of each step that a task with this note is part of. There's more than one only
// if a step calls `work` on its own table.
fn Staff.calling_workers(self, note: Int) -> List<WorkerNumber> {
  state = @workers.get(note) else return []
  @state_of(state.worker.crew).outer + [note]
}

// A step gives up its place when the first of its tasks begins to wait.
fn Staff.begin_wait(edit self, number: WorkerNumber) {
  edit state = @workers.get(number) else return
  state.waits += 1
  if state.waits > 1 { return }
  crew = state.worker.crew
  @state_of(crew).places.begin_wait()
  @state_of(crew).offer_place()
}

// If the wait crashed, its worker may have gone.
fn Staff.end_wait(edit self, number: WorkerNumber) {
  edit state = @workers.get(number) else return
  state.waits -= 1
  if state.waits > 0 { return }
  crew = state.worker.crew
  @state_of(crew).places.end_wait()
}
