// How a call of `work` keeps to `max_steps`. It has that many places, and a worker needs one to
// look for a step. A worker gives up its place while its step is in `wait`, and a spare takes it.
// When the wait ends it has a place again at once, even if that's one too many, and the next worker
// to look for a step becomes a spare instead.
//
// A place is filled only when the crew runs low on idle workers, so an unused one costs nothing.

part of futures

// Names the workers of one call of `work`.
internal type Crew {
  table: tasks.Notify,
  // Where the table keeps its `Places`.
  index: Size,
  // Spares wait on this, and not on the doorbell, where they'd use up wakes that they can't act on.
  has_room: tasks.Notify,
  // This is woken when a place should be filled and there's no spare to take it.
  is_short: tasks.Notify,
}

type Places {
  crew: Crew,
  caller: Caller,
  // The workers whose steps the call of `work` is part of, which is usually none.
  outer: List<Int>,
  limit: Size,
  taken: Size = 0,
  // The workers that have a place and no step.
  idle: Size = 0,
  // The workers whose steps are in `wait`.
  waiting: Size = 0,
  // The workers that have been hired, and neither have a place nor are waiting.
  spares: Size,
  is_done: Bool = false,
}

// It wants two idle workers, so that one is left to look for a step when the other starts one.
fn Places.wants_worker(self) -> Bool { @taken < @limit and @idle < 2 }

// If a place should be filled, this has a spare take it, or more spares hired.
fn Places.offer(self) {
  if not @wants_worker() { return }
  if @spares > 0 { @crew.has_room.wake_one() } else { @crew.is_short.wake_all() }
}

fn Places.leave(edit self) {
  @taken -= 1
  @idle -= 1
  @spares += 1
}

fn Graph.places(self, crew: Crew) -> edit Places {
  @crews[crew.index] else panic("a crew outlasts its workers")
}

// Returns a new crew, which has hired one worker. `note` is the caller's.
internal fn Table.form_crew(edit self, limit: Size, note: Int) -> Crew uses tasks {
  index = @graph.crews.find_where(places => places is none) else @graph.crews.size
  if index == @graph.crews.size { @graph.crews.push(none) }
  crew = Crew {
    table: @graph.key,
    index,
    has_room: tasks.Notify.new(),
    is_short: tasks.Notify.new(),
  }

  outer = @graph.calling_workers(note)
  @graph.crews[index] = Places { crew, caller: @graph.note_caller(), outer, limit, spares: 1 }
  crew
}

internal fn Table.disband(edit self, crew: Crew) uses tasks {
  @graph.places(crew).caller.end_wake.cancel()
  @graph.crews[crew.index] = none
}

// Returns true if the caller should start `count` more workers, false if the crew is done, and none
// if it should wait for `is_short`.
internal fn Table.hire(edit self, crew: Crew, count: Size) -> Bool? {
  edit places = @graph.places(crew)
  if places.is_done { return false }
  if places.spares > 0 or not places.wants_worker() { return none }
  places.spares += count
  true
}

// Returns true if a spare now has a place, false if the crew is done, and none if it should wait
// for `has_room`. A crew leaves all at once, so that a step never waits with no one to relieve it.
internal fn Table.take_place(edit self, crew: Crew) -> Bool? uses tasks, Clock.monotonic {
  _ = @fire_timers()
  is_finished = @graph.is_finished()
  edit places = @graph.places(crew)
  if is_finished and places.taken == 0 and not places.is_done {
    places.is_done = true
    crew.has_room.wake_all()
    crew.is_short.wake_all()
  }

  if places.is_done { return false }
  if is_finished or not places.wants_worker() { return none }
  places.spares -= 1
  places.taken += 1
  places.idle += 1
  places.offer()
  true
}

// A number that each task has for each table. It's 0 until it's set, and the tasks and `isolated`
// calls that a task starts begin with a copy. It tells `wait` which worker's step it's part of.
//
// The program provides it, as README.md shows, since only a trusted package may use std's
// `serving.Note`. A `with` in `work` wouldn't do, since `perform` sees only the providers around
// its own source.
pub port TaskNote {
  get(table: tasks.Notify) -> Int
  set(table: tasks.Notify, number: Int)
}

internal fn Table.key(self) -> tasks.Notify { @graph.key }

// Returns the number of the worker of each step that a task with this note is part of. There's more
// than one only if a step calls `work` on its own table.
fn Graph.calling_workers(self, note: Int) -> List<Int> {
  worker = @workers.get(note) else return []
  @places(worker.crew).outer + [note]
}

// Counts a wait that begins (1) or ends (-1) in these workers' steps. If the wait was stopped, they
// may have gone.
fn Graph.count_wait(edit self, numbers: [Int], change: Int) {
  for number in numbers {
    edit worker = @workers.get(number) else continue
    was_waiting = worker.waits > 0
    worker.waits += change
    freed = Int(worker.waits > 0) - Int(was_waiting)
    crew = worker.crew

    edit places = @places(crew)
    places.waiting += freed
    places.taken -= freed
    if freed > 0 { places.offer() }
  }
}
