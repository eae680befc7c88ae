# futures
Start several slow operations, and say what happens next, without a thread for each. Futures live in a slot table, a continuation is a value of your own `Step` type, and worker threads run the steps from a loop. Work that nothing is waiting for any more is abandoned.

```stet
import acme/futures { Input, Reply, Table }
import cores
import serving
import tasks

type Step = fetch(Duration, Int) | double

// The types of a result, an error and a step.
locked port Futures = Table<Int, Text, Step>

// The package keeps a number for each task in this, so that `wait` can tell which step it's in.
type Notes {}
const note = serving.Note.new(:task)

Notes is futures.TaskNote {
  fn get(self, table: tasks.Notify) -> Int { note.derive(table.to_int()).get() }
  fn set(self, table: tasks.Notify, number: Int) { note.derive(table.to_int()).set(number) }
}

fn perform(step: Step, input: Input<Int, Text>) -> Reply<Int, Text> {
  match step {
    :fetch(delay, n) => if tasks.sleep(delay) == :woke { :value(n) } else { :error("canceled") }
    :double => if input is :value(n) { :value(2 * n) } else { :error("no value") }
  }
}

fn main() {
  with Futures = Table<Int, Text, Step>.new(), futures.TaskNote = Notes {} {
    cores.each(4, core => if core == 0 {
      slow = Futures.start(:fetch(1h, 1))
      quick = Futures.start(:fetch(10ms, 21))
      answer = Futures.then(Futures.first_success([slow, quick]), :double)
      Console.print("{futures.wait(Futures, answer)}")  // Prints 42. The slow fetch was canceled.
      Futures.close()  // Without this, the workers wait for more.
    } else {
      futures.work(Futures, perform)
    })
  }
}
```

Add the package with `stet add DIR acme/futures`, and write `may use tasks, Clock` below its entry in package.stet. It needs no other rights. A program that calls `work` or `wait` has to provide `futures.TaskNote`, and doesn't compile otherwise. Copy `Notes` as it is, since only the program may use std's `serving.Note`. demo/main.stet is a longer example: `stet build demo/main.stet -o tmp/demo && tmp/demo`.

## Calls
| Call | What it does |
|-|-|
| `start(step)` | Queues a step, and returns the future of its reply. |
| `succeeded(value)`, `failed(error)` | Returns a future that has already settled. |
| `promise()`, `settle(promise, reply)` | For an operation that runs elsewhere. The first `settle` wins, and returns true. |
| `promise_with_cleanup(step)`, `is_wanted(promise)` | Tell that operation when it has been abandoned. |
| `then(f, step)`, `recover(f, step)`, `after(f, step)` | Runs a step on a value, on a failure, or on either. An outcome that skips the step is passed on. |
| `all(fs, step)` | Runs a step on every value. It fails at the first failure. |
| `first_success(fs)` | Has the first value to arrive. It fails once all have failed. |
| `quorum(n, fs, step)` | Runs a step on the first `n` values. It fails as soon as too few inputs remain. |
| `pause(time, step)` | Queues a step once `time` has passed, and returns the future of its reply. |
| `time_limit(time, f)` | Has the outcome of `f`, if that arrives before the timer fires. Otherwise it fails with `:timed_out`, and releases `f`. |
| `share(f)` | Returns a second handle to the same result. |
| `release(f)`, `detach(f)` | Gives up a handle. `detach` lets the work run on, and drops its outcome. |
| `stop_background()` | Abandons the futures that have been detached, and returns how many it stopped. Cleanups, and work that something else holds or waits for, run on. |
| `peek(f)`, `collect(f)` | Returns the outcome, if there is one yet. `collect` also releases the handle. |
| `futures.wait(table, f, timeout)` | Waits for the outcome in a task, and releases the handle. The timeout is optional. |
| `futures.work(table, perform)`, `close()` | Runs steps and fires timers on this thread, until the table is closed and has no step left, and no promise or timer that's wanted. |
| `next_job()` | Takes a step, to run from a loop of your own and then `settle`. That needs no port, lock or thread. |
| `fire_timers()` | For such a loop. Fires the timers that are due, and returns the time until the next, or none if no other will ever be due. |
| `slots_in_use()`, `capacity()` | The number of slots now, and at the peak. |

- **Each handle is given up once.** Every call above that takes one uses it up, except `share` and `peek`, and the compiler refuses a second use. The compiler doesn't stop you from just dropping one, but it then keeps its slot and its work alive for good, so `release` it, even on a path that fails. To wait for several, combine them with `all` first, since a failed `wait` would drop the others.
- **Don't make a future wait for itself,** as by following one of its own dependents. The table doesn't look for such a cycle. It keeps its slots and whatever else it waits for, even once every handle has gone, and can keep a closed table's workers from returning.
- **A quorum gives the first values to arrive,** in the order of its list. Among inputs that had already settled when you called `quorum` or `first_success`, the first in the list wins, whichever settled first.
- **A step replies** with `:value`, `:error`, `:failure(failure)` or `:follow(future)`. `:failure` passes on any failure unchanged, including `:timed_out` and `:interrupted`. Following is a tail call, so a loop or a retry is `:follow(Futures.start(:next_round))`, and it reuses the same few slots.
- **A step may wait.** A call of `work` starts a queued step whenever fewer than 256 of its steps count, unless you pass another `max_steps`. A step doesn't count while any of its tasks is in `futures.wait` on its own table, even inside `tasks.isolated`. It gives up one place, however many of them wait. A sleep, any other kind of waiting, and a `wait` outside any step make no room.
- **When its wait ends, a step goes on at once** and counts again, even if that puts the count over the limit for a while. So `max_steps` limits when steps start, and not how many are under way. Each step that's in `wait` holds a worker, which the call of `work` keeps for reuse, so `:follow` and `then` are cheaper.
- **Unused places cost nothing,** so `max_steps` can be any number from 1 to `tasks.unlimited`. A call of `work` hires workers as its steps need them, up to about twice the most that it has had under way, and keeps them until it returns.
- **An abandoned step** never starts, or has its waits canceled and its reply dropped. In a long computation, call `tasks.yield_now()` and stop when it returns false.
- **A step has no siblings but the tasks that it starts,** so `tasks.cancel_siblings()` reaches nothing else, and the step can still be abandoned afterward.
- **A panic in a step ends the program,** or the request or `tasks.isolated` call that `work` is in. To fail only its future, run the step in `tasks.isolated`, and reply with an error.
- **If a panic or a limit stops a call of `work` or `wait`,** another call of `work` clears up, as soon as there is one. The steps that were running fail with `:interrupted`, and the handle that was being waited on is released. Any other handle that the stopped code held is just dropped.
- **A shared result is copied for each reader,** so put a large one in a `Frozen`.

## Pauses and time limits
This makes up to three attempts of 100 ms each, with a longer pause before each retry, and allows a minute for all of that. It needs `Notes` from the first example.

```stet
import acme/futures { Input, Reply, Table }
import cores
import serving
import tasks

type Step = fetch | attempt(Int) | retry(Int)

locked port Futures = Table<Int, Text, Step>

fn perform(step: Step, input: Input<Int, Text>) -> Reply<Int, Text> {
  match (step, input) {
    (:fetch, _) => if tasks.sleep(1h) == :woke { :value(1) } else { :error("canceled") }
    (:attempt(n), _) => {
      limited = Futures.time_limit(100ms, Futures.start(:fetch))
      :follow(Futures.recover(limited, :retry(n)))
    }
    (:retry(3), :failure(failure)) => :failure(failure)  // This gives up.
    (:retry(n), _) => :follow(Futures.pause(50ms * n, :attempt(n + 1)))
  }
}

fn main() {
  with Futures = Table<Int, Text, Step>.new(), futures.TaskNote = Notes {} {
    cores.each(2, core => if core == 0 {
      retried = Futures.time_limit(1m, Futures.start(:attempt(1)))
      answer = "{futures.wait(Futures, retried)}" catch :timed_out { "timed out" }
      Console.print(answer)  // Prints "timed out", after 450 ms.
      Futures.close()
    } else {
      futures.work(Futures, perform)
    })
  }
}
```

- **Time counts from the call.** With a time of zero or less, a pause queues its step at once, and a limit is decided at once. A time of `forever` never fires.
- **A timer takes no place among the running steps.** Workers fire it on time even while every place is taken, or the queue never empties. Only a computation that holds their threads can make it late, and an outcome that arrives before a late timer fires still stands.
- **Timers fire in the order that they're due,** and ties in the order that they were set. A pause's step then joins the back of the queue, and needs a place like any other.
- **A limit covers whatever its future follows.** When it runs out, that work goes on only if something else wants it.
- **A timer goes** as soon as its future is abandoned, or its limit's input settles. A closed table's workers stay for any other, even one that's detached or is for `forever`. `stop_background` gives up the detached ones.
- **Timers belong to the table.** Canceling or stopping workers interrupts none of them. With no workers they wait for the next to begin, or for `fire_timers`. `futures.wait` doesn't fire them.

## Shutting down
Shut down in this order:
1. Stop taking requests.
2. Let those under way finish.
3. Call `stop_background`, since a closed table's workers stay for detached work, and then `close`.
4. Cancel any workers that remain after a grace period, and report it.

This needs `Notes` from the first example.

```stet
import acme/futures { Input, Reply, Table }
import cores
import serving
import tasks

const grace_period = 1s

type Step = refresh | look_up | answer

locked port Futures = Table<Int, Text, Step>

fn perform(step: Step, _input: Input<Int, Text>) -> Reply<Int, Text> {
  match step {
    :refresh => :follow(Futures.pause(1h, :refresh))
    :look_up => if tasks.sleep(200ms) == :woke { :value(1) } else { :error("canceled") }
    :answer => :value(7)
  }
}

fn request() -> Int {
  _ = futures.wait(Futures, Futures.start(:look_up), 10s)
  _ = tasks.sleep(10ms)  // It's between steps, so the table has nothing of it.
  futures.wait(Futures, Futures.start(:answer), 10s)
}

// This stands in for a server. It stops taking requests at 50 ms, with one under way.
fn serve() {
  (_, answer) = tasks.all(() => tasks.sleep(50ms), () => "{request()}" catch e { "{e}" })
  Console.print("answered {answer}")  // Prints "answered 7", after 210 ms.
}

// `take_requests` returns once it has stopped taking them, and all of them have finished.
fn run_and_shut_down(run_workers: fn(), take_requests: concurrent fn()) {
  tasks.cancel_when(run_workers, () => {
    take_requests()
    Console.print("stopped {Futures.stop_background()}")
    Futures.close()

    // If the workers return, this sleep is canceled. If it ends first, they are.
    if tasks.sleep(grace_period) == :woke { Console.print("canceled the workers that remained") }
  })
}

fn main() {
  with Futures = Table<Int, Text, Step>.new(), futures.TaskNote = Notes {} {
    Futures.detach(Futures.start(:refresh))
    run_and_shut_down(
      () => cores.each(2, core => if core > 0 { futures.work(Futures, perform) }),
      () => serve(),
    )
  }
}
```

- **Closing sooner can hang a request, or lose a cleanup.** The table can't know that a request is between steps, so the workers may return then. The request's next step never starts, and nor does a cleanup that's queued later.
- **Give each request's waits a timeout,** since the shutdown waits for the request, and other work may be holding every place.
- **Three kinds of leftover work outlast a stop,** and can keep the workers until they're canceled: a handle that was dropped, as by a request that panicked, a detached cycle, and a step that detaches its own next round.
- **Canceling can cut a cleanup short, or leave one queued,** so allow time for the cleanups to get places and finish. It only ends waits, so a step has to return once it's canceled.

### What `stop_background` does
- **It stops each detached future that hasn't settled, and the work behind it.** What a running step holds or waits for is still its own, and can run, until the canceled step lets go. It isn't counted as stopped. Once the canceled steps have returned, none of the stopped work starts. All other work stops at once.
- **Work that has stopped runs no continuation,** not even one for a failure. Its queued steps never start, its running ones are canceled and their replies dropped, its timers go, and its promises are no longer wanted.
- **So something can still run just after the call.** If a detached step is in `wait` for a promise's continuation, settling that promise straight afterward can be accepted, and the continuation can run. Following that future, in place of waiting for it, avoids this. A loop that follows its next round can also run more rounds on other threads, since each round holds the next until it returns.
- **Work that something else waits for goes on,** such as a prefetch that a request shares. It's no longer detached, so it's abandoned as soon as nothing else wants it. A cycle isn't stopped either.
- **It returns how many detached futures it stopped,** each counted once, even if it's behind another, and without the work behind them. One that goes on isn't counted, and one that only follows work that goes on may not be.
- **A promise's cleanup isn't background work.** It runs to its end with whatever it follows, whether it was queued before the call or because of it.
- **It doesn't wait or close the table,** so call it from any thread, from a step, or from a loop of your own.
- **Work that's detached afterward runs as usual.** That's why the requests finish first. Repeat a step with `:follow`, as above, since a canceled step that detaches its next round escapes the stop.

## Speed
test/million.stet prints these times, here from a machine with four cores.

| A million steps | In a plain loop | On 1 worker thread | On 3 | Slots |
|-|-:|-:|-:|-|
| A loop of tail calls | 40 ms | 160 ms | 310 ms | 2 to 4 |
| A chain of `then` | 70 ms | 170 ms | 190 ms | One for each step that hasn't finished |
| `all` of independent steps | 90 ms | 260 ms | 380 ms | One for each input |

Those steps do nothing, so more threads only compete for the table's one lock. Steps of about 20 µs ran 2.6 times as fast on three threads as on one.

A step that's in `wait` costs far more. In test/waits.stet, 100,000 at once take about a second and 750 MB.

A million time limits take about 0.2 s to set and remove in a plain loop. A million pauses of up to 100 ms take about 1.5 s on one worker thread.

`stop_background` searches the whole table, so its time depends on the table's peak size. Stopping two million futures takes about 0.15 s.

## What's checked
**Proved,** for any sequence of calls on a table, within the limits listed below:
- **A future settles once.** `settle` succeeds exactly when its promise is still wanted, and that promise is never wanted again. After a value or an error, each handle to the future has that outcome, and it never changes. A refused `settle` changes nothing, except that it releases a future in its reply.
- **A continuation runs once.** When its future settles, its step is queued, or skipped if the outcome isn't one that it's for. A queued step is handed out at most once, with that outcome. `next_job` returns none only if no step is queued.
- **A combinator is decided as soon as it can be.** It succeeds at the input that makes enough, and fails with the failure of the input that leaves too few. Until then it waits. Its step gets as many values as it wanted. That they're the right values, in the right order, is only tested.
- **Work that's waited for is never abandoned.** A future is kept while you have a handle to it, or another future needs it. A detached one is kept until it settles, or you call `stop_background`. `release`, `detach` and `collect` change nothing about the futures that they don't abandon.
- **A timer never fires early, twice or out of order.** Its time counts from the call of `pause` or `time_limit`, and one for `forever` never fires. When it fires, the pause's step is queued, or the limit fails as timed out. `fire_timers` fires all that are due, and returns the exact time until the next.
- **A timer that isn't needed is gone.** There's one for each pause or limit that's still waiting, and no other. A limit stops waiting as soon as its input settles, and takes that outcome.
- **A stop gives up every detached handle, and no other.** A future or a timer remains only if a handle, a cleanup or another future needs it, and the futures that remain are unchanged. Each cleanup that was queued or under way is kept. With nothing detached, it returns 0 and changes nothing. Its count otherwise is only tested.
- **Slots don't leak.** A slot is in use exactly when a handle, a cleanup or another future needs it. A handle that you just drop still counts, and so do futures that wait for each other in a cycle. That a detached future or a cleanup gives up its slot once it has settled is only tested.

The proofs stop here:
- **Abandoned work.** An abandoned future is proved to be gone, whether a release, a combinator, a limit or a stop abandoned it. That this queues a promise's cleanup, once, and never queues any other step, is only tested. So the rule that none of the stopped work starts, once the canceled steps have returned, is only tested.
- **Workers and `wait`.** The proofs are about the table, one call at a time. Of `work` and `wait`, all that's proved is that they keep the table consistent, and take no future back to an earlier stage. That a running step is canceled when it's abandoned, or its worker is canceled, and never otherwise, is only tested.
- **Long chains.** The proofs follow an outcome from one future to the next. That it arrives unchanged at the far end of a chain, or through a `:follow`, is only tested.
- **Memory.** That a loop needs only a few slots, that the memory of slots and timers is freed or reused, and that `slots_in_use` counts correctly, are only tested.
- **Panics and hangs.** The proofs are about calls that return. That no call panics or loops forever is only tested.
- **Rules that are proved only of the code that carries them out.** That no other code breaks these is only tested:
  - A combinator is decided only by counting an input. That it isn't decided too soon, when it's made from inputs that have already settled, is only tested too.
  - A limit is decided only by its input or its timer.
  - After a `:follow`, a handle is moved only to the future that's followed.
  - A detached handle, or a cleanup, stays with its future.
- **Your own types.** The proofs are made for `Table<Int, Int, Int>`, and for the types in demo/ and test/.

Most of the claims are on the table's methods in futures.stet, and in at_rest.stet and proved.stet. What's done with an input's outcome is claimed of `tell` and the functions below it. When a detached handle may go is claimed of `let_go`, and when a timer may fire, of `fire`. soundness.stet and progress.stet define their terms. To read the code without its proofs, run `stet doc FILE --code`. Proving it all from scratch takes about ten minutes, which a program that imports the package doesn't pay.

**Only tested:**
- The order in which steps are handed out, including those of pauses, a combinator's values, and cleanup steps. These and the rules above are compared with a slow model on generated calls (tests/model/agreement.tests). Where one call settles more inputs than a quorum wants, any of them may be chosen.
- Waking the workers, canceling and interrupting steps, closing, and `wait`, with races in many simulated orders (tests/workers/examples.tests) and on real threads (test/races.stet).
- On generated workloads, when `work` returns and what's left after a deadline, a cancel or a panic (tests/workers/endings.tests), and the workers' time slice (tests/workers/slices.tests).
- That a step in `wait` never keeps a queued one from starting, and that none starts while `max_steps` count, by examples (tests/max_steps/examples.tests), on generated loads (tests/max_steps/loads.tests) and on real threads (test/waits.stet).
- That a step that cancels its siblings harms nothing, and is canceled just when it's abandoned, by examples and on generated steps (tests/workers/siblings.tests), and on real threads (test/races.stet).
- That steps start on time under any limit, and that unused places cost nothing, against a plain schedule (tests/max_steps/schedule.tests) and in the built program (test/memory.stet).
- That workers fire timers on time whatever their steps are doing, notice a sooner one, and stay for just those that are wanted, by examples (tests/timers/examples.tests), on generated loads (tests/timers/loads.tests) and on real threads (test/races.stet).
- What `stop_background` does to workers, running steps and cleanups, by examples (tests/stop_background/examples.tests), on generated work that several threads stop at once (tests/stop_background/loads.tests), on generated steps that hold or wait for their work (tests/stop_background/held_work.tests) and on real threads (test/races.stet). Its count is compared with the slow model.
- That stopping one call of `work` leaves the steps of the others alone (tests/workers/examples.tests and tests/workers/endings.tests).
- That nothing is left of a wait, a crew of workers or a worker's alarm (futures.tests).
- That the shutdown above answers every request, runs every cleanup that fits, and ends despite leftover work, by examples and on generated requests (tests/shutdown.tests), and on real threads (test/grant.sh).
- Chains, loops and combinators of a million steps, a million timers, and stopping a million futures, for their answers, their stack and their slots (test/million.stet).

**Refused by the compiler:** using a handle twice and copying a table (test/misuse.sh), and leaving out the note. test/grant.sh checks that, and runs the examples here in a fresh project that grants only tasks and the clock.

**Checked at run time:** a handle or a promise from another table panics, and so does needing more than about four billion slots or links. The proofs rely on these checks, and on one that a handle hasn't been given up already.
