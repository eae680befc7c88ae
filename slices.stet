// The workers of one call of `work` share a time slice. With one each, another task would wait for
// all of them in turn.

part of futures

// Busy workers let their thread's other tasks run this often. The count is for a user's tests,
// where the clock stands still until something waits.
const time_slice = 1ms
const steps_per_slice = 4096

shared port Slices = TimeSlice { is_over, count_step, current, start_after }

type TimeSlice { serial: Int = 0, start: MonotonicTime, steps: Int = 0 }

// Each slice has room for one step, however fast the clock goes.
fn TimeSlice.is_over(self, now: MonotonicTime) -> Bool {
  @steps >= steps_per_slice or (@steps > 0 and now - @start >= time_slice)
}

fn TimeSlice.count_step(edit self) { @steps += 1 }

fn TimeSlice.current(self) -> Int { @serial }

// Of the workers that gave way when a slice ended, only the first to come back starts the next.
fn TimeSlice.start_after(edit self, ended: Int, now: MonotonicTime) {
  if ended == @serial { self = TimeSlice { serial: ended + 1, start: now } }
}
