// Any limit on steps works, and only the steps that are under way cost anything.

import futures { Reply, Table }
import sim
import tasks
import ./notes { Notes }

type Step = give(Int)

locked port Futures = Table<Int, Text, Step>

with futures.TaskNote = Notes {}
with Futures = Table<Int, Text, Step>.new()

fn perform(step: Step) -> Reply<Int, Text> {
  match step {
    :give(n) => :value(n)
  }
}

test "one step runs at once under a huge limit" {
  sim.set_max_delay(0ms)
  start = Clock.monotonic()
  future = Futures.start(:give(7))
  Futures.close()
  futures.work(Futures, (step, _) => perform(step), each(tasks.unlimited, 1_000_000))
  expect Futures.collect(future) == :value(7) and Futures.slots_in_use() == 0
  expect Clock.monotonic() == start
}
