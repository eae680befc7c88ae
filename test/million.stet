// Runs each shape of work at a million steps, with no threads and then on real ones. It checks the
// answers and the slots, and prints how long each took.

import cores
import futures { Future, Input, Reply, Table }
import runtime
import tasks
import /tests/support/checks { check }
import /tests/support/notes { Notes }

const million = 1_000_000

type Step = give(Int) | add_one | sum | count_down(Int)
type Numbers = Table<Int, Text, Step>

locked port Futures = Numbers

fn perform(step: Step, input: Input<Int, Text>, start: fn(Step) -> Future) -> Reply<Int, Text> {
  match (step, input) {
    (:give(n), _) => :value(n)
    (:add_one, :value(n)) => :value(n + 1)
    (:sum, :values(values)) => :value(values.sum())
    (:count_down(0), _) => :value(0)
    (:count_down(n), _) => :follow(start(:count_down(n - 1)))
    else => :error("the step got the wrong kind of input")
  }
}

fn report(name: Str, start: MonotonicTime, capacity: Size) {
  time = (Clock.monotonic() - start).ms()
  Console.print("{name.pad_end(48)}{"{time}".pad_start(6)} ms{"{capacity}".pad_start(9)} slots")
}

// Builds some futures, runs them from a plain loop, and returns the most slots that it used.
fn run_alone(
  name: Str,
  expected: futures.Outcome<Int, Text>?,
  build: fn(edit Numbers) -> Future,
) -> ignorable Size {
  start = Clock.monotonic()
  var table = Numbers.new()
  future = build(edit table)
  while table.next_job() is some(job) {
    reply = perform(job.step, job.input, step => table.start(step))
    check(table.settle(job.promise, reply), name)
  }

  check(table.collect(future) == expected and table.slots_in_use() == 0, name)
  report(name, start, table.capacity())
  table.capacity()
}

fn chain(edit table: Numbers, take head: Future) -> Future {
  var tail = head
  for _ in 0..million { tail = table.then(tail, :add_one) }
  tail
}

fn nest(edit table: Numbers, take head: Future) -> Future {
  var tail = head
  for _ in 0..million { tail = table.first_success([tail, table.promise().1]) }
  tail
}

fn limit(edit table: Numbers, take head: Future) -> Future {
  var tail = head
  for _ in 0..million { tail = table.time_limit(1h, tail) }
  tail
}

fn without_threads() {
  run_alone("a chain", :value(million), (edit table) => chain(edit table, table.start(:give(0))))
  run_alone("a chain that fails", :failure(:error("no")), (edit table) => {
    (promise, head) = table.promise()
    tail = chain(edit table, head)
    _ = table.settle(promise, :error("no"))
    tail
  })

  run_alone("an abandoned chain", none, (edit table) => chain(edit table, table.promise().1))
  run_alone("nested races", :value(1), (edit table) => nest(edit table, table.start(:give(1))))
  run_alone("abandoned nested races", none, (edit table) => nest(edit table, table.promise().1))
  run_alone("nested limits", :value(7), (edit table) => {
    (promise, head) = table.promise()
    tail = limit(edit table, head)
    _ = table.settle(promise, :value(7))
    tail
  })

  run_alone("nested limits that run out", :failure(:timed_out), (edit table) => {
    tail = limit(edit table, table.time_limit(1us, table.promise().1))
    _ = table.fire_timers()
    tail
  })

  run_alone("abandoned nested limits", none, (edit table) => limit(edit table, table.promise().1))
  run_alone("all", :value(million), (edit table) => {
    inputs = List.filled_by(million, _ => table.start(:give(1)))
    table.all(inputs, :sum)
  })

  run_alone("a quorum of half, on one shared future", :value(million / 2), (edit table) => {
    shared = table.start(:give(0))
    inputs = List.filled_by(million, _ => table.then(table.share(shared), :add_one))
    table.release(shared)
    table.quorum(million / 2, inputs, :sum)
  })

  slots = run_alone("a loop", :value(0), (edit table) => table.start(:count_down(million)))
  check(slots <= 2, "a loop recycles its slots")
}

// Detaches some futures, and times only the call that stops them.
fn stop(name: Str, expected: Int, build: fn(edit Numbers)) {
  var table = Numbers.new()
  build(edit table)
  start = Clock.monotonic()
  check(table.stop_background() == expected, name)
  report(name, start, table.capacity())
  check(table.next_job() is none and table.fire_timers() is none, name)
  check(table.slots_in_use() == 0, name)
}

fn stops() {
  stop("stopping a chain and a million pauses", million + 1, (edit table) => {
    table.detach(chain(edit table, table.promise().1))
    for _ in 0..million { table.detach(table.pause(1h, :give(1))) }
  })

  stop("stopping a chain that's detached throughout", million, (edit table) => {
    var tail = table.promise().1
    for _ in 0..million {
      tail = table.then(tail, :add_one)
      table.detach(table.share(tail))
    }

    table.detach(tail)
  })
}

type Shape = chain | tail_calls | fan_out | attached_late | pauses

// The workers are already running, so each continuation races with the settling of its future.
fn build(shape: Shape) -> Future {
  match shape {
    :chain => {
      var tail = Futures.start(:give(0))
      for _ in 0..million { tail = Futures.then(tail, :add_one) }
      tail
    }
    :tail_calls => Futures.start(:count_down(million))
    :fan_out => Futures.all(List.filled_by(million, _ => Futures.start(:give(1))), :sum)
    :attached_late => {
      inputs = List.filled_by(million, _ => Futures.then(Futures.start(:give(0)), :add_one))
      Futures.all(inputs, :sum)
    }
    :pauses => {
      inputs = List.filled_by(million, n => Futures.pause(1us * (n * 7919 % 100_000), :give(1)))
      Futures.all(inputs, :sum)
    }
  }
}

fn on_threads(shape: Shape, threads: Int) {
  name = "{shape}, on {threads.with_noun("worker thread", "worker threads")}"
  start = Clock.monotonic()
  with Futures = Numbers.new(), futures.TaskNote = Notes {} {
    cores.each(threads + 1, core => if core == 0 {
      value = futures.wait(Futures, build(shape))
      check(value == if shape == :tail_calls { 0 } else { million }, name)
      Futures.close()
    } else {
      futures.work(Futures, (step, input) => perform(step, input, next => Futures.start(next)))
    })

    check(Futures.slots_in_use() == 0, name)
    check(shape != :tail_calls or Futures.capacity() <= threads + 1, "a loop recycles its slots")
    report(name, start, Futures.capacity())
  }
}

fn resident_bytes() -> Int {
  runtime.read(:resident) else panic("a native program has a size")
}

fn take_limited_steps(count: Int) {
  for _ in 0..count {
    value = futures.wait(Futures, Futures.time_limit(1h, Futures.start(:give(1))))
    check(value == 1, "a limit has its step's value")
  }
}

fn limits_in_turn() {
  start = Clock.monotonic()
  with Futures = Numbers.new(), futures.TaskNote = Notes {} {
    _ = tasks.all(
      () => {
        take_limited_steps(million / 5)
        before = resident_bytes()
        take_limited_steps(million - million / 5)

        // That's less than three bytes for each limit.
        check(resident_bytes() - before < 2 << 20, "a limit that has gone keeps no memory")
        Futures.close()
      },
      () => futures.work(
        Futures,
        (step, input) => perform(step, input, next => Futures.start(next)),
      ),
    )

    check(Futures.slots_in_use() == 0 and Futures.capacity() <= 10, "limits recycle their slots")
    report("limits in turn", start, Futures.capacity())
  }
}

fn main() {
  // This comes first, since the memory that the others free would hide a leak.
  limits_in_turn()
  without_threads()
  stops()
  for shape in Shape.all {
    for threads in [1, 3] { on_threads(shape, threads) }
  }
}
