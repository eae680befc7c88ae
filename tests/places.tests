// Which steps count against `max_steps`, and which give up their places.

import cores
import futures { Future, Input, Reply, Table }
import sim
import tasks

type Step = nest(Int) | sum

locked port Futures = Table<Int, Text, Step>

with Futures = Table<Int, Text, Step>.new()

fn perform(step: Step, input: Input<Int, Text>) -> Reply<Int, Text> {
  match step {
    :nest(0) => :value(0)
    :nest(depth) => :value(value_of(Futures.start(:nest(depth - 1))) + 1)
    :sum => if input is :values(values) { :value(values.sum()) } else { :error("no values") }
  }
}

// Returns -1 if the wait fails.
fn value_of(take future: Future) -> Int {
  futures.wait(Futures, future, 3s) catch _ { -1 }
}

// Runs `program` on a thread of its own, and then has the workers return and leave nothing behind.
fn with_workers(threads: Int, max_steps: Size, program: concurrent fn()) {
  sim.set_max_delay(0ms)
  cores.each(threads + 1, core => if core == 0 {
    program()
    Futures.close()
  } else {
    futures.work(Futures, perform, max_steps)
  })

  expect Futures.slots_in_use() == 0
}

test "more steps than there are places can each wait for another" {
  (threads, count) = each((1, 256), (3, 10_000))
  with_workers(threads, 256, () => {
    expect value_of(Futures.all(List.filled_by(count, _ => Futures.start(:nest(1))), :sum)) == count
  })
}

test "waits can nest far deeper than the limit" {
  with_workers(1, 1, () => { expect value_of(Futures.start(:nest(1000))) == 1000 })
}
