// How idle workers are told to look at the queue. One is woken at a time, and it wakes the next if
// there's more to do, so a burst of steps doesn't need a wake for each.

import tasks

pub type Doorbell {
  // Idle workers wait on this.
  pub readonly signal: tasks.Notify,
  // While this is true, some worker is sure to look, so no other needs to be woken.
  is_look_coming: Bool = false,
}

pub fn Doorbell.new() -> Doorbell { Doorbell { signal: tasks.Notify.new() } }

// Makes sure that some worker will look.
pub fn Doorbell.ring(edit self) {
  if @is_look_coming { return }
  @expect_look()
  @signal.wake_one()
}

pub fn Doorbell.ring_for_all(self) { @signal.wake_all() }

// For a worker that's awake, and is about to look.
pub fn Doorbell.expect_look(edit self) { @is_look_coming = true }

// For a worker that has looked. If it leaves something to be done, another is woken.
pub fn Doorbell.end_look(edit self, needs_another: Bool) {
  @is_look_coming = false
  if needs_another { @ring() }
}
