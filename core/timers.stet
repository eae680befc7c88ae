// The timers that are set, in the order that they fire. Each belongs to a slot.

import sorted

// Timers that are due at the same time fire in the order of their serial numbers.
pub data Timer { due: MonotonicTime, serial: Int }

pub Timer is Ordered

pub type Timers { slots: sorted.SortedMap<Timer, u32>, last_serial: Int }
  claim @slots.is_valid()
  claim every entry in @slots.entries() { entry.key.serial <= @last_serial }

// The slot that a timer belongs to, or none if it isn't set.
pub spec fn Timers.slot_of(self, timer: Timer) -> u32? {
  opaque
  @slots.get(timer)
}

// Whether no timer is due before this one, or is due with it and was set earlier.
pub spec fn Timers.has_none_before(self, timer: Timer) -> Bool {
  every other: Timer {
    @slot_of(other) is none
      or timer.due < other.due
      or (timer.due == other.due and timer.serial <= other.serial)
  }
}

pub fn Timers.new() -> Timers {
  claim every timer: Timer { result.slot_of(timer) is none }

  Timers { slots: sorted.SortedMap.new(), last_serial: 0 }
}

pub fn Timers.is_empty(self) -> Bool {
  claim if result {
    every timer: Timer { @slot_of(timer) is none }
  }

  @slots.is_empty()
}

pub fn Timers.add(edit self, due: MonotonicTime, slot: u32) -> Timer {
  claim result.due == due
  claim every other: Timer {
    (old self).slot_of(other) is none or other.serial < result.serial
  }

  claim every other: Timer {
    @slot_of(other) == if other == result { some(slot) } else { (old self).slot_of(other) }
  }

  @last_serial += 1
  timer = Timer { due, serial: @last_serial }
  _ = @slots.put(timer, slot)
  timer
}

pub fn Timers.remove(edit self, timer: Timer) {
  claim every other: Timer {
    @slot_of(other) == if other == timer { none } else { (old self).slot_of(other) }
  }

  _ = @slots.remove(timer)
}

// Returns the timer that fires next, and its slot.
pub fn Timers.first(self) -> (Timer, u32)? {
  claim if result is some((timer, slot)) {
    @slot_of(timer) == slot and @has_none_before(timer)
  } else {
    every timer: Timer { @slot_of(timer) is none }
  }

  entry = try @slots.first()
  (entry.key, entry.value)
}
