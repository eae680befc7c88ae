// The timers that are set, in the order that they fire. Each belongs to a slot.

import sorted

// Timers that are due at the same time fire in the order of their serial numbers.
pub data Timer { due: MonotonicTime, serial: Int }

pub Timer is Ordered

pub type Timers { slots: sorted.SortedMap<Timer, u32>, last_serial: Int }

pub fn Timers.new() -> Timers { Timers { slots: sorted.SortedMap.new(), last_serial: 0 } }

pub fn Timers.is_empty(self) -> Bool { @slots.is_empty() }

pub fn Timers.add(edit self, due: MonotonicTime, slot: u32) -> Timer {
  @last_serial += 1
  timer = Timer { due, serial: @last_serial }
  _ = @slots.put(timer, slot)
  timer
}

pub fn Timers.remove(edit self, timer: Timer) { _ = @slots.remove(timer) }

// Returns the timer that fires next, and its slot.
pub fn Timers.first(self) -> (Timer, u32)? {
  entry = try @slots.first()
  (entry.key, entry.value)
}
