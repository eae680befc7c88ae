// Runs a test's program on one thread, and a table's workers on others. Each way fails if the
// workers haven't returned by a deadline, or if anything is left in the table.

import cores
import futures { Input, Reply, Table }
import tasks
import ./clocks { Stopwatch, start_clock }

// Starts the clock, and closes the table once `program` has returned.
pub fn with_workers<S: Copy + Owned>(
  table: port Table<Int, Text, S>,
  perform: concurrent fn(take S, take Input<Int, Text>) -> Reply<Int, Text>,
  threads: Int = 1,
  max_steps: Size = 256,
  program: concurrent fn(),
) {
  _ = beside_workers(table, perform, threads, max_steps, () => {
    program()
    table.close()
  })
}

// Like `with_workers`, but `program` has to close the table, since a second close would wake
// workers that had missed their cue. Returns the time at which the last of them returned.
pub fn beside_workers<S: Copy + Owned>(
  table: port Table<Int, Text, S>,
  perform: concurrent fn(take S, take Input<Int, Text>) -> Reply<Int, Text>,
  threads: Int = 1,
  max_steps: Size = 256,
  program: concurrent fn(),
) -> Int {
  start_clock()
  Stopwatch.ms_at(run(table, perform, threads, max_steps, program))
}

// Like `with_workers`, on two threads of two places each, in many orders and with tasks that may be
// resumed late.
pub fn race_with_workers<S: Copy + Owned>(
  table: port Table<Int, Text, S>,
  perform: concurrent fn(take S, take Input<Int, Text>) -> Reply<Int, Text>,
  program: concurrent fn(),
) {
  _ = simulate(only: [], () => run(table, perform, 2, 2, () => {
    program()
    table.close()
  }))
}

fn run<S: Copy + Owned>(
  table: port Table<Int, Text, S>,
  perform: concurrent fn(take S, take Input<Int, Text>) -> Reply<Int, Text>,
  threads: Int,
  max_steps: Size,
  program: concurrent fn(),
) -> MonotonicTime {
  ends = cores.map(List.filled_by(1 + threads, core => core), core => {
    if core == 0 {
      program()
    } else {
      expect tasks.within(24h, () => futures.work(table, perform, max_steps)) is :whole(_)
    }

    Clock.monotonic()
  })

  expect table.slots_in_use() == 0 and table.fire_timers() is none
  ends[1..].max() else panic("there is a worker thread")
}
