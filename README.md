# futures
Start several slow operations, and say what happens next, without a thread for each. Futures live in a slot table, a continuation is a value of your own `Step` type, and worker threads run the steps from a loop. Work that nothing is waiting for any more is abandoned.

```stet
import acme/futures { Input, Reply, Table }
import cores
import tasks

type Step = fetch(Duration, Int) | double

// The types of a result, an error and a step.
locked port Futures = Table<Int, Text, Step>

fn perform(step: Step, input: Input<Int, Text>) -> Reply<Int, Text> {
  match step {
    :fetch(delay, n) => if tasks.sleep(delay) == :woke { :value(n) } else { :error("canceled") }
    :double => if input is :value(n) { :value(2 * n) } else { :error("no value") }
  }
}

fn main() {
  with Futures = Table<Int, Text, Step>.new() {
    cores.each(4, core => if core == 0 {
      slow = Futures.start(:fetch(1h, 1))
      quick = Futures.start(:fetch(10ms, 21))
      answer = Futures.then(Futures.first_success([slow, quick]), :double)
      Console.print("{futures.wait(Futures, answer)}")  // Prints 42. The slow fetch was canceled.
      Futures.close()  // Without this, the workers wait for more.
    } else {
      futures.work(Futures, perform)
    })
  }
}
```

Add the package with `stet add DIR acme/futures`, and put `may use tasks, Clock` below its entry in package.stet. demo/main.stet is a longer example: `stet build demo/main.stet -o tmp/demo && tmp/demo`.

## Calls
| Call | What it does |
|-|-|
| `start(step)` | Queues a step, and returns the future of its reply. |
| `succeeded(value)`, `failed(error)` | Returns a future that has already settled. |
| `promise()`, `settle(promise, reply)` | For an operation that runs elsewhere. The first `settle` wins, and returns true. |
| `promise_with_cleanup(step)`, `is_wanted(promise)` | Tell that operation when it has been abandoned. |
| `then(f, step)`, `recover(f, step)`, `after(f, step)` | Runs a step on a value, on a failure, or on either. An outcome that skips the step is passed on. |
| `all(fs, step)` | Runs a step on every value. It fails at the first failure. |
| `first_success(fs)` | Has the first value to arrive. It fails once all have failed. |
| `quorum(n, fs, step)` | Runs a step on the first `n` values. It fails as soon as too few inputs remain. |
| `share(f)` | Returns a second handle to the same result. |
| `release(f)`, `detach(f)` | Gives up a handle. `detach` lets the work run on, and drops its outcome. |
| `peek(f)`, `collect(f)` | Returns the outcome, if there is one yet. `collect` also releases the handle. |
| `futures.wait(table, f, timeout)` | Waits for the outcome in a task, and releases the handle. The timeout is optional. |
| `futures.work(table, perform)`, `close()` | Runs steps on this thread, until the table is closed and has no step or wanted promise left. |
| `next_job()` | Takes a step, to run from a loop of your own and then `settle`. That needs no port, lock or thread. |
| `slots_in_use()`, `capacity()` | The number of slots now, and at the peak. |

- **Each handle is given up once.** Every call above that takes one uses it up, except `share` and `peek`, and the compiler refuses a second use. A handle that you just drop keeps its slot and its work alive, so `release` it.
- **A step replies** with `:value`, `:error` or `:follow(future)`. Following is a tail call, so a loop or a retry is `:follow(Futures.start(:next_round))`, and it reuses the same few slots.
- **A step may wait.** Each thread has up to 256 under way, unless you pass `max_steps` to `work`. Have a step `:follow` another step's future and not `wait` for it, or all of those places can fill up with steps that wait for queued ones.
- **An abandoned step** never starts, or has its waits canceled and its reply dropped. In a long computation, call `tasks.yield_now()` and stop when it returns false.
- **A panic in a step ends the program.** To fail only its future, run the step in `tasks.isolated`, and reply with an error.
- **A shared result is copied for each reader,** so put a large one in a `Frozen`.

## Speed
test/million.stet prints these times, here from a machine with four cores.

| A million steps | In a plain loop | On 1 worker thread | On 3 | Slots |
|-|-:|-:|-:|-|
| A loop of tail calls | 40 ms | 160 ms | 310 ms | 2 to 4 |
| A chain of `then` | 70 ms | 170 ms | 190 ms | One for each step that hasn't finished |
| `all` of independent steps | 90 ms | 260 ms | 380 ms | One for each input |

Those steps do nothing, so more threads only compete for the table's one lock. Steps of about 20 µs ran 2.6 times as fast on three threads as on one.

## What's checked
**Proved** (proved.stet): the counting rule that the combinators use reaches a verdict as soon as it has enough successes or too few inputs remain, and never sooner. Its verdict is the one that waiting for every input would give. That the table feeds the rule correctly and acts on its verdict is only tested.

**Tested:**
- Settling once, running each continuation once, the combinators, abandoning and recycling, against a slow model on generated calls (tests/agreement.tests).
- Races between attaching, settling, abandoning and waiting, in many simulated orders (tests/workers.tests) and on real threads (test/).
- Chains, loops and combinators of a million steps, for their answers, their stack and their slots (test/million.stet).

**Checked at run time:** a handle or a promise from another table panics, and so does needing more than about four billion links between futures.
