// How a call of `work` keeps to `max_steps`. It has that many places, and a worker needs one to
// look for a step. A worker gives up its place while its step is in `wait`, and a spare takes it.
// When the wait ends it has a place again at once, even if that's one too many, and the next worker
// to look for a step becomes a spare instead.
//
// A place is filled only when the idle workers run low, so an unused one costs nothing.

// Each worker that has been hired is counted in just one of `spare`, `idle` and `busy`:
//
//     spare  -- take_place -->  idle  -- begin_step -->  busy
//     spare  <-- leave_place --  idle  <-- end_step --  busy
pub type Places {
  limit: Size,
  // It has no place.
  spare: Size = 0,
  // It has a place, and is looking for a step.
  idle: Size = 0,
  // It has a step, and has a place unless it's also counted in `waiting`.
  busy: Size = 0,
  // The workers whose steps are in `wait`. One whose wait has crashed is counted until the table
  // notices, by when it may be idle.
  waiting: Size = 0,
}
  claim every pub method except [hire] { @hired() == (old self).hired() }

spec fn Places.hired(self) -> Int { @spare + @idle + @busy }

// It begins with one spare.
pub fn Places.new(limit: Size) -> Places { Places { limit, spare: 1 } }

fn Places.taken(self) -> Int { @idle + @busy - @waiting }

pub fn Places.are_all_free(self) -> Bool { @taken() == 0 }

pub fn Places.are_overfilled(self) -> Bool { @taken() > @limit }

// It wants two idle workers, so that one is left to look for a step when the other starts one.
pub fn Places.wants_worker(self) -> Bool { @taken() < @limit and @idle < 2 }

pub fn Places.has_spare(self) -> Bool { @spare > 0 }

pub fn Places.has_waiting(self) -> Bool { @waiting > 0 }

pub fn Places.hire(edit self, count: Size) { @spare += count }

pub fn Places.take_place(edit self) {
  @spare -= 1
  @idle += 1
}

pub fn Places.leave_place(edit self) {
  @idle -= 1
  @spare += 1
}

pub fn Places.begin_step(edit self) {
  @idle -= 1
  @busy += 1
}

pub fn Places.end_step(edit self) {
  @busy -= 1
  @idle += 1
}

pub fn Places.begin_wait(edit self) { @waiting += 1 }

pub fn Places.end_wait(edit self) { @waiting -= 1 }
