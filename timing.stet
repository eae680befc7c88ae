// Futures that wait for a time. Each has a timer for just as long as its state names one, since
// `take_state` removes it.

part of futures

// When a timer of `forever` is due. It's kept with the others, since a closed table's workers stay
// for it too.
const never_due = MonotonicTime.distant_future()

fn due_after(now: MonotonicTime, time: Duration) -> MonotonicTime {
  if time >= forever { never_due } else { now + time }
}

fn Graph.pause(edit self, now: MonotonicTime, time: Duration, take step: S) -> Future {
  if time <= 0s { return @start(step) }

  future = @add_future(:empty)
  slot = @slot_of(future)
  @slots[slot].state = :paused(step, @set_timer(due_after(now, time), slot))
  future
}

fn Graph.limit(edit self, now: MonotonicTime, time: Duration, take future: Future) -> Future {
  link = @link_of(future)
  if @has_settled(link) { return future }
  if time <= 0s {
    timed_out = @add_settled(:failure(:timed_out))
    @drop_link(link)
    return timed_out
  }

  limited = @add_future(:empty)
  slot = @slot_of(limited)
  @listen(slot, link)
  @start_waiting(slot, :limited(link, @set_timer(due_after(now, time), slot)))
  limited
}

fn Graph.set_timer(edit self, due: MonotonicTime, slot: u32) -> Timer {
  timer = @timers.add(due, slot)
  if @timers.first() is some((first, _)) and first == timer { @has_sooner_timer.wake_all() }
  timer
}

fn Graph.remove_timer(edit self, timer: Timer) {
  // This keeps `take_state` small enough to inline, which every step's speed depends on.
  hint.no_inline()

  @timers.remove(timer)
  if @is_finished() { @wake_a_worker() }
}

// Each call of `work` runs this until it's canceled, in a task that has no place to give up. They
// all sleep until the same timer, since any one of them may be held up or stopped.
//
// Any number of workers may be ahead of it in the thread's line, so they fire timers too: as they
// look for a place or a step, and after each step.
fn keep_time<V: Copy + Owned, E: Copy + Owned, S: Copy + Owned>(table: port Table<V, E, S>) {
  has_sooner_timer = table.timer_signal()
  while has_sooner_timer.wait(table.fire_timers() else forever) is :woke | :timed_out {}
}

internal fn Table.timer_signal(self) -> tasks.Notify { @graph.has_sooner_timer }

// Fires the timers that are due at `now`, and returns the time until the next.
fn Graph.fire_due(edit self, now: MonotonicTime) -> Duration? {
  hint.no_inline()

  loop {
    (timer, slot) = try @timers.first()
    if timer.due == never_due { return none }
    if timer.due > now { return timer.due - now }
    @fire(slot)
  }
}

fn Graph.fire(edit self, slot: u32) {
  match @take_state(slot) {
    :paused(step, _) => @enqueue(slot, step, :nothing)
    :limited(input, _) => {
      @settle_slot(slot, :failure(:timed_out))
      @drop_links(input)
      @announce()
    }
    else => panic("a timer's slot is waiting for it")
  }
}
