# Reviews

## 2027-01-07, of e2529a0
I called the package from a fresh project, on real threads. I tried README.md's shutdown, stops of 100,000 sleeping, waiting and nested steps, extreme times and `max_steps`, long computations on three threads, `all` of a million with a large step, and 1,000 panics among 100,000 waits. I also ran 400,000 random trees of combinators, limits, waits and stops. In those, every cleanup ran to its end, the counts of promises and cleanups agreed, and no slot was left.

### Bugs
**1. Shutting down as README.md says can hang a request that's under way.**
- **Input:** one worker thread. A request's task calls `futures.wait` on a step that sleeps for 200 ms, spends 10 ms on something else (a sleep), and then starts a step that gives 7 and waits for it. At 50 ms another task calls `stop_background` and `close`.
- **Right answer:** 7 at 210 ms. "Shutting down" says that the calls of `work` return "once the requests under way and the cleanups have finished", and sparing those requests is the ticket's purpose.
- **What it did:** `work` returned at 202 ms, and the second step never started. Its wait ended only at my timeout of 3 s, and `wait` has none by default. This happened in every run, on one worker thread or three. Without the 10 ms it's a race, which the request lost with `max_steps: 1`.
- **It can lose a cleanup too.** In place of the second step, the request detaches a promise with a cleanup. I call `stop_background` again, as README.md advises. It returns 1, the cleanup never runs, and its slot stays in use.
- NOTES.md does say that work added after the workers have returned waits for the next. So it's the shutdown advice and the program that disagree.

**2. A large `max_steps` panics or fills the memory, even with nothing to run.**
- **Input:** `futures.work(Futures, perform, max_steps)` on a table with at most one step, which is then closed.
- **Right answer:** it runs that step, and returns at once. README.md gives `max_steps` as a limit on when steps start, with no maximum and no cost. `tasks.unlimited` is how std's own calls are told that there's no limit.
- **What it did:** with `tasks.unlimited`, the program ended with a panic, "Where at workers.stet:52 (not a valid Size)". With 1,000,000 it took 1.6 s and 1.9 GB, and with 10,000,000, 14 s and 6.5 GB. With 4,294,967,295 it grew to 24 GB and was killed, so **cap the memory before you try that one**. `STET_MEMORY=4G` didn't stop it.

### Known gaps, for the owner to decide
README.md or NOTES.md names each of these.
- **A continuation can run after the stop has returned.** A detached step is in `wait` for `then(promise's future, :charge)`. `stop_background` returns 1, and straight after that I settle the promise. It was accepted 100 times in 100. With three worker threads, `:charge` then ran 73 and 78 times in 100, and with one, never. The ticket says that the work behind a detached future stops at once, its promises are no longer wanted, and none of its continuations runs. Is work that a step waits for "behind" it?
- **The count leaves out such work, even if it's detached itself.** One detached step sleeps, and another is in `wait` for a share of it. The call returns 1, and both are stopped.
- **Background work that detaches its own next round can't be relied on to stop.** A step sleeps for 100 ms, and then detaches itself again without looking at how the sleep ended. Five stops each returned 1, and the closed table's workers ran it until my deadline.
- **A detached cycle survives a stop without warning.** A promise follows `first_success` of its own future and a pause of an hour. The call returns 0, and the closed table's workers stay.

## 2027-01-07, of 23aade8
I looked where the review above didn't, again from a fresh project and on real threads. The code hasn't changed since, so its two bugs stand. I found no fault in these:
- **Inside an HTTP server on three cores:** 32,000 requests that wait, among 600 that panic in `wait`, 500 that hang up and 2,000 with a table of their own, and then SIGTERM with requests under way.
- **About 550,000 trees with a known answer,** on one to eight worker threads. For most of them, calls of `work` were being canceled or stopped by a panic, and restarted. No slot was left, and memory stayed flat over a minute.
- **Steps that wait** inside `as_cleanup`, `uncanceled`, a pool, `cores.map` or a value's `cleanup` after a panic, and a cancel or a stop of `work` with 100,000 steps in `wait`.
- **Timers:** 500,000 short pauses in turn, for a lost wake, and limits beside 200,000 waiting steps (at worst 50 ms late) or 750 computing ones.
- **Shapes and types:** a million diamonds, followers or limits on one future, two million random runs with cycles (for panics and hangs), and lists and optionals as values, errors and steps. `stet release` of a caller passes without proving the package again.

### Bugs
**1. A step that calls `tasks.cancel_siblings()` can fail the next step, and `work` then never returns.** It takes an uncommon step, but nothing warns of it.
- **Input:** a helper `ask` sleeps for 10 ms, calls `tasks.cancel_siblings()` and returns 1, which is how `stet doc TASKS` says to take the first good answer of several. One step calls it directly, and not inside `tasks.map`. I wait for `then(start(:ask), :nap)`, where `:nap` sleeps for 50 ms and gives 1, and then close the table.
- **Right answer:** 1, and `work` returns, as it does when the step calls `ask` inside `tasks.map`. `:nap` is wanted, and nobody canceled `work`. README.md says that a running step is canceled "when it's abandoned, or its worker is canceled, and never otherwise".
- **What it did:** the wait failed with `:interrupted` in 12 runs of 20 on one worker thread, and in all 20 on three. In every run, `work` never returned after `close`, and the program ended with "Deadlock: every task is waiting for another one" and code 101.
- **With `max_steps: 1` on one thread, the table stops for good.** After `start(:ask)` had given 1, a step that only replies 1 hadn't run at my timeout of 2 s.

### Known gaps, for the owner to decide
README.md or NOTES.md names each of these, or a part of it.
- **One request's panic can block the shutdown for good.** A request starts a step that polls by following a pause of 10 ms, and panics while it holds the handle. `stop_background` returns 0, and the closed table's workers polled until my deadline. A handle that's dropped by a panic can't be released, and no call reaches its work.
- **One step's panic cuts short an unrelated cleanup, without warning.** `work` runs in `tasks.isolated`, and is started again after a stop. A promise's cleanup sleeps for 100 ms, and another step panics at 20 ms. The cleanup never finished or ran again, and it has no handle to report `:interrupted` to. The comment on `promise_with_cleanup` says that it "runs to its end".
- **A handle from another table ends the whole process,** even inside `tasks.isolated`, when the table is behind a locked port. README.md says only that it panics.
- **Inside `tasks.isolated`, `work` copies even a result that isn't shared, at every step.** Passing an error of 8 MB through 5,000 `after` steps took 9.5 s there, and 5 ms outside. That's Stet's rule for a unit of work, but README.md advises a `Frozen` only for a shared result.
