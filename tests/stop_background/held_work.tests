// What a running step holds or waits for outlasts a stop, but only until that step lets go.

import cores
import futures { Future, Promise, Reply, Table }
import sim
import tasks
import /tests/support/clocks { ms }
import /tests/support/notes { Notes }

// What a step does with the future that it has made. One that lingers holds it for this many
// milliseconds after the stop, and then follows it.
type Hold = follow | wait | linger(u8)

// Each link of a chain starts the next, and the last makes a promise that `:charge` continues.
type Step = link(List<Hold>) | charge

locked port Futures = Table<Int, Text, Step>

type Record { under_way: Int = 0, charges: Int = 0, promise: Promise? = none }

fn Record.add_under_way(edit self, change: Int) { @under_way += change }
fn Record.is_still(self) -> Bool { @under_way == 0 }
fn Record.charge(edit self) { @charges += 1 }
fn Record.charged(self) -> Int { @charges }
fn Record.keep(edit self, promise: Promise) { @promise = promise }
fn Record.kept(self) -> Promise { @promise else panic("the chain has been built") }

locked port Records = Record { add_under_way, is_still, charge, charged, keep, kept }

with futures.TaskNote = Notes {}
with Futures = Table<Int, Text, Step>.new(), Records = Record {}

fn start_chain(holds: [Hold]) -> Future {
  if not holds.is_empty() { return Futures.start(:link(copy holds)) }
  (promise, future) = Futures.promise()
  Records.keep(promise)
  Futures.then(future, :charge)
}

fn hold(how: Hold, take future: Future) -> Reply<Int, Text> {
  match how {
    :follow => :follow(future)
    :wait => :value(futures.wait(Futures, future) catch _ { 0 })
    :linger(time) => {
      _ = tasks.sleep(1h)
      _ = as_cleanup(() => tasks.sleep(ms(time)))
      :follow(future)
    }
  }
}

fn perform(step: Step) -> Reply<Int, Text> {
  :link(holds) = step else {
    Records.charge()
    return :value(1)
  }

  Records.add_under_way(1)
  reply = hold(holds[0], start_chain(holds[1..]))
  Records.add_under_way(-1)
  reply
}

// Detaches a chain, and runs `program` once it's built, beside three worker threads in many orders.
fn with_chain(holds: [Hold], program: concurrent fn()) {
  sim.set_max_delay(0ms)
  Futures.detach(start_chain(holds))
  simulate(only: [], () => cores.each(4, core => if core == 0 {
    _ = tasks.sleep(1s)
    program()
    Futures.close()
  } else {
    expect tasks.within(10m, () => futures.work(Futures, (step, _) => perform(step))) is :whole(_)
  }))

  expect Futures.slots_in_use() == 0
}

fn settle() -> Bool { Futures.settle(Records.kept(), :value(1)) }

test "a continuation that a detached step has followed stops at once" {
  with_chain([:follow], () => { expect Futures.stop_background() == 1 and not settle() })
  expect Records.charged() == 0
}

fn stop_and_let_steps_end() {
  expect Futures.stop_background() == 1
  while not Records.is_still() { _ = tasks.sleep(1ms) }
}

test "a continuation that a detached step waits for has stopped once that step has returned" {
  with_chain([:wait], () => {
    stop_and_let_steps_end()
    expect not settle()
  })

  expect Records.charged() == 0
}

test "a continuation that a canceled step still holds can run, and isn't counted" {
  with_chain([:linger(50)], () => { expect Futures.stop_background() == 1 and settle() })
  expect Records.charged() == 1
}

test "however steps hold their work, none of it starts once they have returned" (holds: [Hold; 4]) {
  with_chain(holds, () => {
    stop_and_let_steps_end()

    // A step counts itself out before it returns, and it holds the future in its reply until then.
    _ = tasks.sleep(1ms)
    expect not settle()
  })

  expect Records.charged() == 0
}
