# Notes

## Rules that always hold
1. A future settles once. Whoever tries to settle it later is told no, and changes nothing.
2. A continuation runs once, whether it's attached before, during or after the settling.
3. A combinator succeeds as soon as it has enough results, and fails as soon as too few inputs remain. It never does either sooner.
4. Work that anything is still waiting for is never abandoned, even by `stop_background`, and work is abandoned as soon as nothing waits for it. Only a cycle or a dropped handle keeps its work alive.
5. A chain of a million steps never overflows the stack, whether it succeeds, fails or is abandoned.
6. Slots and links are recycled: a loop of any length needs only a few, and none is in use once everything has been given up or stopped. Only a cycle or a dropped handle keeps its slots.
7. A call of `work` starts a queued step as soon as fewer than `max_steps` of its steps are under way outside `wait`, and never otherwise. Every limit of one or more works, and unused places cost no time or memory.
8. A step is canceled only when it's abandoned, or its own call of `work` is canceled from outside. Another call's end, even by a panic, leaves it unharmed, and it has no siblings but the tasks that it starts.
9. A timer never fires early or twice, and no number of queued, sleeping or waiting steps holds it up. One that's no longer needed never fires, and keeps nothing alive.
10. `stop_background` stops the work behind each detached future at once, except what a running step holds or waits for. That is still the step's own, isn't counted, and can run until the canceled step lets go. Once the canceled steps have returned, none of the stopped work starts.
11. `stop_background` never loses a cleanup, cuts one short or runs one twice.
12. README.md's shutdown loses no request, nor any cleanup that fits its grace period, and leftover work can't block it.
13. The package needs no rights but tasks and the clock.

## Other rules
- Steps are handed out in the order that they became ready, and one future's continuations become ready in the order that they were attached. A future that follows it joins that line at the `:follow`, along with the continuations that it has by then.
- A combinator that wants more results than it has inputs, such as `first_success([])`, fails at once with `:too_few_inputs`. One that wants none, such as `all([])`, runs its step at once with no values.
- A combinator counts the inputs that had already failed in the order of its list, as it does those that had succeeded. If one call settles several, any of them may be counted first.
- A combinator releases its other inputs as soon as it's decided, without waiting for its step to run.
- A promise's cleanup runs only if the promise is abandoned unused, and replying `:follow` uses it. What a cleanup detaches is background work.
- If a call of `work` is canceled, its running steps fail with `:interrupted` whatever they reply, since they may be half done. Queued steps stay for another worker.
- A canceled step lets go of what it's in `wait` for when the cancel reaches that wait, and of what it follows, when it returns.
- A closed table still accepts work, and its workers stay until every step has returned, even one that has been abandoned. What's added after they return waits for the next call of `work`.
- Between steps, a call of `work` lets its thread's other tasks run every millisecond, however many steps are queued.
- A `wait` for a future that has already settled makes no room.
- If a step calls `work` on its own table, the steps that this runs count as its tasks, so it's in `wait` while any of them is.
- The table never shrinks. It keeps its slots for reuse.
