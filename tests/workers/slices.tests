// However the workers are kept busy, the other tasks of their thread get a turn in good time.

import futures { Reply, Table }
import sim
import tasks
import /tests/support/clocks { ms }
import /tests/support/notes { Notes }

// An endless loop, whose every round computes for this long and never waits.
type Micros = Int where 100 <= it <= 1000

locked port Futures = Table<Int, Text, Micros>

with futures.TaskNote = Notes {}
with Futures = Table<Int, Text, Micros>.new()

fn spin(cost: Micros) -> Reply<Int, Text> {
  sim.block_core(1us * cost)
  :follow(Futures.start(cost))
}

test "a task that's ready waits for no more than a time slice and a step" (
  loops: List<Micros>,
  more_steps: u8,
  delay_ms: u8,
) {
  sim.set_max_delay(0ms)
  for cost in loops { Futures.detach(Futures.start(cost)) }
  _ = tasks.race(
    () => {
      _ = tasks.sleep(ms(delay_ms))
      for _ in 0..3 {
        start = Clock.monotonic()
        _ = tasks.sleep(0s)
        expect Clock.monotonic() - start <= 2ms
      }
    },
    () => futures.work(Futures, (cost, _) => spin(cost), max_steps: 1 + Int(more_steps)),
  )
}
