# futures
This package lets a Stet program start several slow operations and say what happens next, without a thread for each. A *future* is a handle to a result that will arrive later. A *step* is a value of your own type that names the next thing to do, and worker threads run the steps from a loop. You can chain steps, race them, wait for all or some of them, and put time limits on them. Work that nothing waits for any more is abandoned.

## Your first program
1. In your project, run `stet add DIR acme/futures`, where DIR is this package's folder.
2. In package.stet, write `may use tasks, Clock` on an indented line below the package's entry. It needs no other rights.
3. Save this as src/main.stet, and run `stet run`. It races two fetches, doubles the winner's answer and prints 42.

```stet
import acme/futures { Input, Reply, Table }
import cores
import serving
import tasks

type Step = fetch(Duration, Int) | double

// The types of a result, an error and a step.
locked port Futures = Table<Int, Text, Step>

// The package keeps a number for each task in this, so that `wait` can tell which step it's in.
type Notes {}
const note = serving.Note.new(:task)

Notes is futures.TaskNote {
  fn get(self, table: tasks.Notify) -> Int { note.derive(table.to_int()).get() }
  fn set(self, table: tasks.Notify, number: Int) { note.derive(table.to_int()).set(number) }
}

fn perform(step: Step, input: Input<Int, Text>) -> Reply<Int, Text> {
  match step {
    :fetch(delay, n) => if tasks.sleep(delay) == :woke { :value(n) } else { :error("canceled") }
    :double => if input is :value(n) { :value(2 * n) } else { :error("no value") }
  }
}

fn main() {
  with Futures = Table<Int, Text, Step>.new(), futures.TaskNote = Notes {} {
    cores.each(4, core => if core == 0 {
      slow = Futures.start(:fetch(1h, 1))
      quick = Futures.start(:fetch(10ms, 21))
      answer = Futures.then(Futures.first_success([slow, quick]), :double)
      Console.print("{futures.wait(Futures, answer)}")  // Prints 42. The slow fetch was canceled.
      Futures.close()  // Without this, the workers wait for more.
    } else {
      futures.work(Futures, perform)
    })
  }
}
```

Every program that uses workers has those parts. `perform` runs one step, some threads call `futures.work`, and `close` lets them return once the work is done. Copy `Notes` as it is. A program that calls `work` or `wait` doesn't compile without it, and the package can't supply it, since only a program may use std's `serving.Note`.

There are four things to know from the start:
- **A step replies** with `:value`, `:error`, `:failure(failure)` or `:follow(future)`. `:failure` passes any failure on unchanged. `:follow` takes another future's outcome, so a loop or a retry is `:follow(Futures.start(:next_round))`, and it reuses the same few slots of the table.
- **Give each handle up once.** Every call that takes one uses it up, except `share` and `peek`, and the compiler refuses a second use. A handle that you just drop keeps its slot and its work alive for good, so `release` it, even on a path that fails. To wait for several, combine them with `all` first, since a failed `wait` would drop the others.
- **A step can be abandoned.** It then never starts, or has its waits canceled and its reply dropped. In a long computation, call `tasks.yield_now()` and return when that's false.
- **A panic in a step ends the program,** or the request or `tasks.isolated` call that `work` is in. To fail only the step's future, run the step in `tasks.isolated` and reply with an error.

demo/main.stet is a longer example, which you can run from this folder with `stet run demo/main.stet`.

## Calls
| Call | What it does |
|-|-|
| `start(step)` | Queues a step, and returns the future of its reply. |
| `succeeded(value)`, `failed(error)` | Returns a future that has already settled. |
| `promise()`, `settle(promise, reply)` | For an operation that runs elsewhere. The first `settle` wins, and returns true. |
| `promise_with_cleanup(step)`, `is_wanted(promise)` | Tell that operation when it has been abandoned. |
| `then(f, step)`, `recover(f, step)`, `after(f, step)` | Runs a step on a value, on a failure, or on either. An outcome that skips the step is passed on. |
| `all(fs, step)` | Runs a step on every value. It fails with the first failure. |
| `first_success(fs)` | Has the first value to arrive. If all fail, it fails as the last did. |
| `quorum(n, fs, step)` | Runs a step on the first `n` values. It fails with the failure that leaves too few inputs. |
| `pause(time, step)` | Queues a step once `time` has passed, and returns the future of its reply. |
| `time_limit(time, f)` | Has the outcome of `f`, if that arrives before the timer fires. Otherwise it fails with `:timed_out`, and releases `f`. |
| `share(f)` | Returns a second handle to the same result. |
| `release(f)`, `detach(f)` | Gives up a handle. `detach` lets the work run on, and drops its outcome. |
| `stop_background()` | Abandons the futures that have been detached, and returns how many it stopped. Cleanups, and work that something else holds or waits for, run on. |
| `peek(f)`, `collect(f)` | Returns the outcome, if there is one yet. `collect` also releases the handle. |
| `futures.wait(table, f, timeout)` | Waits for the outcome in a task, and releases the handle. The timeout is optional. |
| `futures.work(table, perform)`, `close()` | Runs steps and fires timers on this thread, until the table is closed and has no step left, and no promise or timer that's wanted. |
| `next_job()` | Takes a step, to run from a loop of your own and then `settle`. That needs no port, lock or thread. |
| `fire_timers()` | For such a loop. Fires the timers that are due, and returns the time until the next, or none if no other will ever be due. |
| `slots_in_use()`, `capacity()` | The number of slots now, and at the peak. |

## Pauses and time limits
This makes up to three attempts of 100 ms each, with a longer pause before each retry, and allows a minute for all of that. To run it, add the lines for `Notes` from the first program.

```stet
import acme/futures { Input, Reply, Table }
import cores
import serving
import tasks

type Step = fetch | attempt(Int) | retry(Int)

locked port Futures = Table<Int, Text, Step>

fn perform(step: Step, input: Input<Int, Text>) -> Reply<Int, Text> {
  match (step, input) {
    (:fetch, _) => if tasks.sleep(1h) == :woke { :value(1) } else { :error("canceled") }
    (:attempt(n), _) => {
      limited = Futures.time_limit(100ms, Futures.start(:fetch))
      :follow(Futures.recover(limited, :retry(n)))
    }
    (:retry(3), :failure(failure)) => :failure(failure)  // This gives up.
    (:retry(n), _) => :follow(Futures.pause(50ms * n, :attempt(n + 1)))
  }
}

fn main() {
  with Futures = Table<Int, Text, Step>.new(), futures.TaskNote = Notes {} {
    cores.each(2, core => if core == 0 {
      retried = Futures.time_limit(1m, Futures.start(:attempt(1)))
      answer = "{futures.wait(Futures, retried)}" catch :timed_out { "timed out" }
      Console.print(answer)  // Prints "timed out", after 450 ms.
      Futures.close()
    } else {
      futures.work(Futures, perform)
    })
  }
}
```

- **Time counts from the call.** With a time of zero or less, a pause queues its step at once, and a limit is decided at once. A time of `forever` or more never fires.
- **Timers fire in the order that they're due,** and ties in the order that they were set. A pause's step then joins the back of the queue.
- **Workers fire timers on time,** however many steps are queued or under way. Only a computation that holds their threads can make one late, and an outcome that arrives before a late timer fires still stands.
- **A limit covers whatever its future follows.** When it runs out, that work goes on only if something else wants it.
- **A timer goes** as soon as its future is abandoned, or its limit's input settles. A closed table's workers stay for any other, even a detached one for `forever`.
- **Timers outlast workers that are canceled or panic.** With no workers they wait for the next to begin, or for `fire_timers`. `futures.wait` doesn't fire them.

## Shutting down
Shut down in this order:
1. Stop taking requests.
2. Let those under way finish.
3. Call `stop_background`, since a closed table's workers stay for detached work, and then `close`.
4. Cancel any workers that remain after a grace period, and report it.

To run this, add the lines for `Notes` from the first program.

```stet
import acme/futures { Input, Reply, Table }
import cores
import serving
import tasks

const grace_period = 1s

type Step = refresh | look_up | answer

locked port Futures = Table<Int, Text, Step>

fn perform(step: Step, _input: Input<Int, Text>) -> Reply<Int, Text> {
  match step {
    :refresh => :follow(Futures.pause(1h, :refresh))
    :look_up => if tasks.sleep(200ms) == :woke { :value(1) } else { :error("canceled") }
    :answer => :value(7)
  }
}

fn request() -> Int {
  _ = futures.wait(Futures, Futures.start(:look_up), 10s)
  _ = tasks.sleep(10ms)  // It's between steps, so the table has nothing of it.
  futures.wait(Futures, Futures.start(:answer), 10s)
}

// This stands in for a server. It stops taking requests at 50 ms, with one under way.
fn serve() {
  (_, answer) = tasks.all(() => tasks.sleep(50ms), () => "{request()}" catch e { "{e}" })
  Console.print("answered {answer}")  // Prints "answered 7", after 210 ms.
}

// `take_requests` returns once it has stopped taking them, and all of them have finished.
fn run_and_shut_down(run_workers: fn(), take_requests: concurrent fn()) {
  tasks.cancel_when(run_workers, () => {
    take_requests()
    Console.print("stopped {Futures.stop_background()}")
    Futures.close()

    // If the workers return, this sleep is canceled. If it ends first, they are.
    if tasks.sleep(grace_period) == :woke { Console.print("canceled the workers that remained") }
  })
}

fn main() {
  with Futures = Table<Int, Text, Step>.new(), futures.TaskNote = Notes {} {
    Futures.detach(Futures.start(:refresh))
    run_and_shut_down(
      () => cores.each(2, core => if core > 0 { futures.work(Futures, perform) }),
      () => serve(),
    )
  }
}
```

- **Closing sooner can hang a request, or lose a cleanup.** The table can't know that a request is between steps, so the workers may return then.
- **Give each request's waits a timeout,** since the shutdown waits for the request, and other work may be holding up its steps.
- **Three kinds of leftover work outlast a stop,** and can keep the workers until they're canceled: a handle that was dropped, as by a request that panicked, a detached cycle, and a step that detaches its own next round.
- **Canceling can cut a cleanup short, or leave one queued,** so allow time for the cleanups. It only ends waits, so a step has to return once it's canceled.

## What's proved and what's tested
The compiler proves these for any sequence of calls on a table:
- **A future settles once.** `settle` succeeds exactly when its promise is still wanted. After a value or an error, every handle to the future has that outcome, and it never changes.
- **A continuation runs once.** When its future settles, its step is queued, or skipped if it isn't for that outcome. A queued step is handed out at most once, with that outcome.
- **A combinator is never decided late.** It succeeds at the input that makes enough, and fails at the one that leaves too few. Its step gets as many values as it wanted.
- **Work that's waited for is never abandoned.** A future is kept while you have a handle to it or another future needs it, and a detached one until it settles or is stopped.
- **A timer never fires early, twice or out of order.** There's one for each pause or limit that's still waiting, and no other.
- **`stop_background` gives up every detached handle, and no other.** It keeps each cleanup, and leaves the futures that remain unchanged.
- **Slots don't leak.** A slot is in use exactly when a handle, a cleanup or another future needs it. A dropped handle still counts, and so does a cycle.

The proofs cover calls that return, on `Table<Int, Int, Int>` and the types in demo/ and test/, so they aren't made for your own types. They rely on the checks that panic at a handle from another table or one that has been given up.

Everything else is only tested, by examples, a slow model, simulated races and runs on real threads. That includes:
- All that `work` and `wait` do, except that they keep the table consistent and take no future back a stage. So `max_steps`, canceling steps, firing timers on time, clearing up after a panic and the shutdown above are only tested.
- The order of steps, which values a combinator gets and in what order, and that an outcome arrives unchanged through a long chain or a `:follow`.
- That abandoned work queues its cleanup once and no other step, that stopped work never starts, and the count that a stop returns.
- That a loop needs few slots, that memory is reused, that `slots_in_use` is right, and that a detached future or a cleanup gives up its slot once it has settled.
- That no call panics, hangs or overflows the stack.
- That nothing but its inputs or its timer decides a combinator or a limit, and that a combinator made from settled inputs isn't decided too soon.
- That a detached handle or a cleanup stays with its future, and that a follower's handle only moves to the future that it follows.

## Fine points
### Futures
- **Don't make a future wait for itself,** as by following one of its own dependents. The table doesn't look for such a cycle, which keeps its slots and whatever else it waits for, and can keep a closed table's workers from returning.
- **A quorum gives the first values to arrive,** in the order of its list. Among inputs that had already settled when you called `quorum` or `first_success`, the first in the list wins.
- **A shared result is copied for each reader,** so put a large one in a `Frozen`. Inside `tasks.isolated`, `work` copies even an unshared result at each step, so a large one belongs in a `Frozen` there too.
- **A handle or a promise works only with the table that made it,** so a table can't be copied. Giving one to another table panics, and behind a locked port that ends the whole process, even inside `tasks.isolated`. Needing more than about four billion slots or links between them panics too.

### Workers
- **A call of `work` has 256 places for steps,** unless you pass another `max_steps`, and starts a queued step whenever one is free. The limit can be any number from 1 to `tasks.unlimited`, since an unused place costs nothing. A timer takes no place.
- **A step gives up its place while any of its tasks is in `futures.wait`** on its own table, even inside `tasks.isolated`. A sleep or any other kind of waiting makes no room. When the wait ends the step goes on at once, even if that's over the limit for a while.
- **Each step that's under way holds a worker,** even in `wait`, so `:follow` and `then` are cheaper. A call of `work` hires up to about twice as many as it has needed at once, and keeps them until it returns.
- **A step has no siblings but the tasks that it starts,** so `tasks.cancel_siblings()` reaches nothing else.
- **If a panic or a resource limit ends a call of `work` or `wait`,** another call of `work` clears up, as soon as there is one. The steps that were running fail with `:interrupted`, and the handle that was being waited on is released. Any other handle that the code held is just dropped.
- **A panic that ends a call of `work` cuts short any cleanup that it's running,** and that cleanup doesn't run again.

### `stop_background`
- **It stops each detached future that hasn't settled, and the work behind it.** No continuation of that work runs, not even one for a failure. Its queued steps never start, its running ones are canceled, its timers go, and its promises are no longer wanted.
- **What a running step holds or waits for is still its own,** and can run until the canceled step lets go. So if a detached step is in `wait` for a promise's continuation, that can still run just after the call, which following the future would avoid. A loop can also run more rounds on other threads. Once the canceled steps have returned, none of the stopped work starts.
- **Work that something else waits for goes on,** such as a prefetch that a request shares. It's no longer detached, so it's abandoned as soon as nothing else wants it. A cycle isn't stopped either.
- **It returns how many detached futures it stopped.** Each is counted once, even if it's behind another. One that goes on, or that a running step holds, isn't counted, and one that only follows work that goes on may not be.
- **A promise's cleanup isn't background work.** It runs to its end with whatever it follows, whether it was queued before the call or because of it.
- **It doesn't wait or close the table,** so you can call it from any thread or from a step.
- **Work that's detached afterward runs as usual.** So repeat a step with `:follow`, since a canceled step that detaches its next round escapes the stop.

NOTES.md has the remaining rules, such as the order in which steps run.

## Speed
These are the medians of eleven runs of test/million.stet, on a machine with four cores. They depend on the machine: on another, the chain took 300 to 350 ms on one worker thread.

| A million steps | In a plain loop | On 1 worker thread | On 3 | Slots |
|-|-:|-:|-:|-|
| A loop of tail calls | 45 ms | 190 ms | 350 ms | 2 to 4 |
| A chain of `then` | 100 ms | 210 ms | 230 ms | One for each step that hasn't finished |
| `all` of independent steps | 160 ms | 370 ms | 570 ms | One for each input |

Those steps do nothing, so more threads only compete for the table's one lock. Steps of about 20 µs ran 2.9 times as fast on three threads as on one.

A million time limits take about 0.17 s to set and remove in a plain loop, and a million pauses of up to 100 ms take about 1.4 s on one worker thread. `stop_background` searches the whole table, and takes about 0.14 s for two million futures. A step that's in `wait` costs far more: in test/waits.stet, 100,000 at once take about a second and 750 MB.

## Working on the package
Run `stet prove --thorough` and then `stet test --thorough --scripts`. Proving from scratch takes about ten minutes, which a program that imports the package doesn't pay. To read a file without its proofs, run `stet doc FILE --code`.

| To find | Read |
|-|-|
| The table's calls, and what's claimed of each | futures.stet |
| How futures are stored, settled and abandoned | slots, settling, combining, abandoning, timing and background.stet |
| `work` and `wait` | workers, turns, crews, slices, waiting and crashes.stet |
| Small types that know nothing of the table | core/ |
| What's proved between calls, and of several calls | at_rest.stet and proved.stet, in the terms of soundness.stet and progress.stet |
| Tests of the table alone, and by subject | futures.tests and tests/, whose helpers are in tests/support/ |
| Scripts that use real threads, or run the examples above | test/ |
