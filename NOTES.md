# Notes

## Open questions
- **What should happen to a future that waits for itself?** The spec doesn't say. It takes a step or a promise that follows one of its own dependents. Such a cycle never settles by itself and keeps its slots, since looking for one would cost a search at every `:follow`. Other futures aren't affected.
- **Which results does "any chosen number" give?** The first ones to succeed, listed in the order of the inputs, so that `all` is the case where the number is every input.

## Rules that always hold
1. A future settles once. Whoever tries to settle it later is told no, and changes nothing.
2. My continuation runs once, whether I attach it before, during or after the settling.
3. A combinator succeeds as soon as it has enough results, and fails as soon as too few inputs remain. It never does either sooner.
4. Work that anything is still waiting for is never abandoned, and work that nothing waits for is.
5. A chain of a million steps never overflows the stack, whether it succeeds, fails or is abandoned.
6. Slots are recycled: a loop of any length needs only a few, and none is in use once everything has been given up.
