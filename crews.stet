// Who works for a table. Each call of `work` has a crew of workers.

part of futures

// Names the workers of one call of `work`.
internal type Crew {
  table: tasks.Notify,
  // Where the table keeps its `CrewState`.
  index: Size,
  // Spares wait on this, and not on the doorbell, where they'd use up wakes that they can't act on.
  has_room: tasks.Notify,
  // This is woken when a place should be filled and there's no spare to take it.
  is_short: tasks.Notify,
}

type CrewState {
  crew: Crew,
  caller: Caller,
  // The workers whose steps the call of `work` is part of, which is usually none.
  outer: List<Int>,
  places: Places,
  is_done: Bool = false,
}

// If a place should be filled, this has a spare take it, or more spares hired.
fn CrewState.offer_place(self) {
  if not @places.wants_worker() { return }
  if @places.has_spare() { @crew.has_room.wake_one() } else { @crew.is_short.wake_all() }
}

fn Graph.state_of(self, crew: Crew) -> edit CrewState {
  @crews[crew.index] else panic("a crew outlasts its workers")
}

// Returns a new crew, which has hired one worker. `note` is the caller's.
internal fn Table.form_crew(edit self, limit: Size, note: Int) -> Crew uses tasks {
  index = @graph.crews.find_where(state => state is none) else @graph.crews.size
  if index == @graph.crews.size { @graph.crews.push(none) }
  crew = Crew {
    table: @graph.key,
    index,
    has_room: tasks.Notify.new(),
    is_short: tasks.Notify.new(),
  }

  outer = @graph.calling_workers(note)
  caller = @graph.note_caller()
  @graph.crews[index] = CrewState { crew, caller, outer, places: Places.new(limit) }
  crew
}

internal fn Table.disband(edit self, crew: Crew) uses tasks {
  @graph.state_of(crew).caller.end_wake.cancel()
  @graph.crews[crew.index] = none
}

// Returns true if the caller should start `count` more workers, false if the crew is done, and none
// if it should wait for `is_short`.
internal fn Table.hire(edit self, crew: Crew, count: Size) -> Bool? {
  edit state = @graph.state_of(crew)
  if state.is_done { return false }
  if state.places.has_spare() or not state.places.wants_worker() { return none }
  state.places.hire(count)
  true
}

// Returns true if a spare now has a place, false if the crew is done, and none if it should wait
// for `has_room`. A crew leaves all at once, so that a step never waits with no one to relieve it.
internal fn Table.take_place(edit self, crew: Crew) -> Bool? uses tasks, Clock.monotonic {
  _ = @fire_timers()
  is_finished = @graph.is_finished()
  edit state = @graph.state_of(crew)
  if is_finished and state.places.are_all_free() and not state.is_done {
    state.is_done = true
    crew.has_room.wake_all()
    crew.is_short.wake_all()
  }

  if state.is_done { return false }
  if is_finished or not state.places.wants_worker() { return none }
  state.places.take_place()
  state.offer_place()
  true
}

// A number that each task has for each table. It's 0 until it's set, and the tasks and `isolated`
// calls that a task starts begin with a copy. It tells `wait` which worker's step it's part of.
//
// The program provides it, as README.md shows, since only a trusted package may use std's
// `serving.Note`. A `with` in `work` wouldn't do, since `perform` sees only the providers around
// its own source.
pub port TaskNote {
  get(table: tasks.Notify) -> Int
  set(table: tasks.Notify, number: Int)
}

internal fn Table.key(self) -> tasks.Notify { @graph.key }

// Returns the number of the worker of each step that a task with this note is part of. There's more
// than one only if a step calls `work` on its own table.
fn Graph.calling_workers(self, note: Int) -> List<Int> {
  worker = @workers.get(note) else return []
  @state_of(worker.crew).outer + [note]
}

// A step gives up its place when the first of its tasks begins to wait.
fn Graph.begin_wait(edit self, number: Int) {
  edit worker = @workers.get(number) else return
  worker.waits += 1
  if worker.waits > 1 { return }
  crew = worker.crew

  edit state = @state_of(crew)
  state.places.begin_wait()
  state.offer_place()
}

// If the wait was stopped, its worker may have gone.
fn Graph.end_wait(edit self, number: Int) {
  edit worker = @workers.get(number) else return
  worker.waits -= 1
  if worker.waits > 0 { return }
  crew = worker.crew
  @state_of(crew).places.end_wait()
}
