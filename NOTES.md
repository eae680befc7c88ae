# Notes

## Open questions
None.

## Rules that always hold
1. A future settles once. Whoever tries to settle it later is told no, and changes nothing.
2. My continuation runs once, whether I attach it before, during or after the settling.
3. A combinator succeeds as soon as it has enough results, and fails as soon as too few inputs remain. It never does either sooner.
4. Work that anything is still waiting for is never abandoned, and work that nothing waits for is. The only exceptions are a cycle and a dropped handle, which keep their work alive.
5. A chain of a million steps never overflows the stack, whether it succeeds, fails or is abandoned.
6. Slots and links are recycled: a loop of any length needs only a few, and none is in use once everything has been given up. The only exceptions are a cycle and a dropped handle, which keep their slots.
7. A step that's in `wait` never keeps a queued step from starting.
8. A call of `work` never starts a step while `max_steps` of its steps are under way outside `wait`.
9. When one call of `work` is stopped, the steps of the others run on unharmed.
10. A timer never fires early or twice, and one that's no longer needed never fires and keeps nothing alive.
11. However many steps are queued, sleeping or waiting, they never hold up a timer.
12. The package needs no rights but tasks and the clock.
13. `stop_background` stops the work behind each detached future. What a running step holds or waits for is still its own, and can run, until the canceled step lets go. It isn't counted as stopped. Once the canceled steps have returned, none of the stopped work starts. All other work stops at once. Work that has stopped keeps no slot or timer.
14. `stop_background` never loses a cleanup, cuts one short or runs one twice.
15. README.md's shutdown loses no request, nor any cleanup that fits its grace period, and leftover work can't block it.
16. Every `max_steps` of one or more works. A queued step starts as soon as the limit allows, and unused places cost no time or memory.
17. A step is canceled only when it's abandoned, or its workers are canceled from outside. It has no siblings but the tasks that it starts.
18. A stop spares work that something else waits for. That work goes on only for as long as the other thing wants it.

## Other rules
- A cycle is the caller's mistake, and the table doesn't look for one. It keeps its slots and whatever else it waits for, and can keep a closed table's workers from returning.
- A handle that's just dropped is accepted, and keeps its slot and its work. Refusing it would also refuse a list of futures made by `map`, and a port that holds a cache of them.
- A quorum gives the first values to arrive, in the order of its list. Among inputs that had already settled, the first in the list wins.
- Steps are handed out in the order that they became ready, and one future's continuations become ready in the order that they were attached. A future that follows it joins that line at the `:follow`, along with the continuations that it has by then.
- A combinator that fails has the failure of the input that left too few.
- A combinator that wants more results than it has inputs, such as `first_success([])`, fails at once with `:too_few_inputs`. One that wants none, such as `all([])`, runs its step at once with no values.
- Inputs that had settled before a combinator was made are counted in the order of its list, failures too. If one call settles several, any of them may be counted first.
- A combinator releases its other inputs as soon as it's decided, without waiting for its step to run.
- A promise's cleanup runs only if the promise is abandoned unused. Replying `:follow` uses it.
- If a call of `work` is canceled, its running steps fail with `:interrupted` whatever they reply, since they may be half done. Queued steps stay for another worker.
- The workers of a closed table stay until every step has returned, even one that has been abandoned.
- Between steps, a call of `work` lets its thread's other tasks run every millisecond, however many steps are queued.
- A step that's in `wait` is still under way. It's canceled if it's abandoned, it fails with `:interrupted` if its call of `work` is canceled or stopped, and a closed table's workers stay for it.
- A `wait` for a future that has already settled makes no room.
- If a step calls `work` on its own table, the steps that this runs count as its tasks, so it's in `wait` while any of them is.
- Timers fire in the order that they're due, and ties in the order that they were set. A pause's step joins the back of the queue.
- With a time of zero or less, a pause queues its step at once, and a limit is decided at once. A time of `forever` or more never fires.
- A limit has any outcome that arrives before its timer fires, even if the timer is late.
- A closed table's workers stay for a timer that's still wanted, even one of `forever`, and even by a detached handle until `stop_background` is called.
- `stop_background` counts a future once, however many of its handles were detached, and even if it's also behind another. One that only follows work that's still wanted may not be counted, since that work can have taken its place.
- `stop_background` doesn't stop or count a future that's in a cycle.
- A detached future that a stop spares isn't counted, and is no longer detached, even if the call returns 0.
- A canceled step lets go of what it's in `wait` for when the cancel reaches that wait, and of what it follows, when it returns. What it detaches after a stop runs as usual.
- What a cleanup detaches is background work, though the cleanup isn't.
- Timers belong to the table, so canceling or stopping workers interrupts none of them. With no workers they wait for the next to begin, and a `wait` doesn't fire them.
- A step may reply with any failure, and its future has that failure unchanged.
- A program that calls `work` or `wait` provides the per-task note, and doesn't compile without it.
- A closed table still accepts work. What's added after the workers have returned waits for the next call of `work`.
- A table can't be copied, and a handle or a promise works only with the table that made it.
- The table never shrinks. It keeps its slots for reuse.
