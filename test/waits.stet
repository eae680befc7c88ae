// Runs steps that wait on real threads, at a size that no limit on steps would cover. It checks the
// answers and the slots, and prints how long each took.

import cores
import futures { Future, Input, Reply, Table }
import tasks
import /tests/support/checks { Wrong, check }
import /tests/support/notes { Notes }

const many = 100_000

type Step = nest(Int) | nest_in_isolation | crash_in_wait | sum

locked port Futures = Table<Int, Text, Step>

fn one_more_than(depth: Int) -> Int { futures.wait(Futures, Futures.start(:nest(depth))) + 1 }

fn value(step: Step, input: Input<Int, Text>) -> Int {
  match step {
    :nest(0) => 0
    :nest(depth) => one_more_than(depth - 1)
    :nest_in_isolation => tasks.isolated(() => one_more_than(0))
    :crash_in_wait => tasks.isolated(
      () => tasks.cancel_when(
        () => futures.wait(Futures, Futures.promise().1),
        () => if tasks.sleep(1ms) == :woke { panic("this is meant to happen") },
      )
    ) catch tasks.StopReport(_) {
      1
    }
    :sum => {
      :values(values) = input else fail Wrong { what: "a sum is given values" }
      values.sum()
    }
  }
}

fn perform(step: Step, input: Input<Int, Text>) -> Reply<Int, Text> {
  :value(value(step, input) catch _ { return :error("the step failed") })
}

fn run(step: Step, count: Size, expected: Int, threads: Int, max_steps: Size) {
  limit = if max_steps == tasks.unlimited { "no limit" } else { "a limit of {max_steps}" }
  name = "{count} of {step}, on {threads.with_noun("thread", "threads")} with {limit}"
  start = Clock.monotonic()
  with Futures = Table<Int, Text, Step>.new(), futures.TaskNote = Notes {} {
    started: List<Future> = List.filled_by(count, _ => Futures.start(step))
    total = Futures.all(started, :sum)
    cores.each(threads + 1, core => if core == 0 {
      check(futures.wait(Futures, Futures.share(total), 2m) == expected, name)
      Futures.close()
    } else {
      futures.work(Futures, perform, max_steps)
    })

    Futures.release(total)
    check(Futures.slots_in_use() == 0, "no slot leaks")
  }

  Console.print("{name.pad_end(64)}{"{(Clock.monotonic() - start).ms()}".pad_start(6)} ms")
}

fn main() {
  for threads in [1, 3] {
    run(:nest(1), many, many, threads, 256)
    run(:nest(1), many, many, threads, tasks.unlimited)
    run(:nest(many), 1, many, threads, 1)
    run(:nest_in_isolation, 1000, 1000, threads, 1)
    run(:crash_in_wait, 2, 2, threads, 1)
  }
}
