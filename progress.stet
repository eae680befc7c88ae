// What a call may change, where soundness.stet says what holds between calls. This file is only for
// the proofs, and none of it is compiled.

part of futures

// Whether a slot held a future before, and hasn't been recycled since.
spec fn Graph.is_same_future(self, before: Graph<V, E, S>, slot: u32) -> Bool {
  before.state(slot) is not :vacant(_) and @generations.at(slot) == before.generations.at(slot)
}

// No future goes back to an earlier stage or changes its outcome, and a promise that has been used
// or abandoned is never wanted again.
spec fn Graph.only_moves_on(self, before: Graph<V, E, S>) -> Bool {
  @key == before.key
    and @last_serial >= before.last_serial
    and every slot: u32 { @has_only_moved_on(before, slot) }
}

spec fn Graph.has_only_moved_on(self, before: Graph<V, E, S>, slot: u32) -> Bool {
  (earlier, later) = (before.state(slot), @state(slot))
  is_same = @is_same_future(before, slot)
  @generations.at(slot) >= before.generations.at(slot)
    and (not is_same or @quotas.at(slot) == before.quotas.at(slot))
    and (not is_same or stage(later) >= stage(earlier))
    and (not is_same
      or earlier is not :settled(_)
      or identical(later, earlier)
      or later is :drained)
    and if later is :promised(serial, _) {
      serial > before.last_serial or identical(later, earlier)
    }
}

spec fn stage<V: Copy + Owned, E: Copy + Owned, S: Copy + Owned>(state: State<V, E, S>) -> Int {
  match state {
    :vacant(_) | :empty => 0
    :chained(_, _, _) | :combining(_, _, _) | :paused(_, _) | :limited(_, _) => 1
    :queued(_, _, _) => 2
    :promised(_, _) => 3
    :following(_) => 4
    :settled(_) => 5
    :drained => 6
  }
}

// Whether a call changed only the future in the slot `touched`, which may be no_node, took only the
// handles `given_up`, and otherwise just passed outcomes on and dropped what nothing waits for.
spec fn Graph.does_only(self, before: Graph<V, E, S>, given_up: [u32], touched: u32) -> Bool {
  opaque
  (every slot: u32 { @has_moved_on(before, slot, touched) })
    and (every link: u32 {
      given_up.has(link) or @is_still_served(before, link, touched)
    })
    and every link: u32 { @is_no_stray_handle(before, link, given_up, touched) }
}

spec fn Graph.has_recycled(self, before: Graph<V, E, S>, slot: u32) -> Bool {
  @state(slot) is :vacant(_)
    and (every link: u32 { @role(link) == :queue_entry or @source(link) != slot })
    and every other: u32 {
      @generations.at(other) == before.generations.at(other) + Int(other == slot)
    }
}

// Whether all that happened followed from outcomes that had arrived, or links that had been
// dropped.
spec fn Graph.follows_from(self, before: Graph<V, E, S>) -> Bool { @does_only(before, [], no_node) }

// Giving up a handle may abandon futures, but it doesn't settle or queue any that remains.
spec fn Graph.only_abandons(self, before: Graph<V, E, S>) -> Bool {
  every slot: u32 {
    @generations.at(slot) >= before.generations.at(slot)
      and (not @is_same_future(before, slot) or identical(@state(slot), before.state(slot)))
  }
}

spec fn Graph.has_moved_on(self, before: Graph<V, E, S>, slot: u32, touched: u32) -> Bool {
  if @generations.at(slot) < before.generations.at(slot) { return false }
  if slot == touched and slot != no_node {
    return @state(slot) is not :following(_) or before.state(slot) is :promised(_, _) | :empty
  }

  if @is_same_future(before, slot) { return can_become(before.state(slot), @state(slot)) }

  // The only future that comes unasked is a cleanup step's.
  @state(slot) is :vacant(_) | :queued(_, :nothing, _)
}

// How a future changes as its inputs settle. It keeps its step until that's queued, and loses it
// only to an outcome that the step isn't for.
spec fn can_become<V: Copy + Owned, E: Copy + Owned, S: Copy + Owned>(
  before: State<V, E, S>,
  after: State<V, E, S>,
) -> Bool {
  identical(before, after) or match (before, after) {
    (:chained(step, _, input), :queued(queued, inputs, _)) =>
      identical(queued, step) and inputs == :one(input)
    (:chained(_, trigger, _), :settled(outcome)) => skips(trigger, outcome)
    (:combining(step, _, _), :combining(kept, _, _)) => identical(kept, step)
    (:combining(some(step), _, _), :queued(queued, :list(_), _)) => identical(queued, step)
    (:combining(step, _, _), :settled(outcome)) => step is none or outcome is :failure(_)
    (:following(_) | :limited(_, _) | :empty, :settled(_)) | (:empty, :queued(_, _, _)) => true
    (:vacant(_) | :promised(_, _) | :paused(_, _) | :queued(_, _, _), _) => false
    (_, :drained) => true
    else => false
  }
}

spec fn skips<V: Copy + Owned, E: Copy + Owned>(trigger: Trigger, outcome: Outcome<V, E>) -> Bool {
  trigger == if outcome is :value(_) { Trigger.failure } else { :success }
}

// A handle stays a handle, and an input stays an input for as long as its waiter has a use for it.
// Either keeps its future from being abandoned.
spec fn Graph.is_still_served(self, before: Graph<V, E, S>, link: u32, touched: u32) -> Bool {
  if before.anchor(link) == :held {
    return not before.is_handle(link)
      or (@is_handle(link) and @anchor(link) == :held and @keeps_future(before, link, touched))
  }

  waiter = before.waiter(link)
  is_wanted = before.is_needed(link)
    and waiter != touched
    and @is_same_future(before, waiter)
    and (@is_waiting(waiter) or before.state(waiter) is :queued(_, _, _))
  not is_wanted
    or (@anchor(link) != :held
      and @is_needed(link)
      and @waiter(link) == waiter
      and @keeps_future(before, link, touched))
}

// A handle that's given up is gone, and only a new future gets a new one.
spec fn Graph.is_no_stray_handle(
  self,
  before: Graph<V, E, S>,
  link: u32,
  given_up: [u32],
  touched: u32,
) -> Bool {
  not (@is_handle(link) and @anchor(link) == :held)
    or (before.is_handle(link) and before.anchor(link) == :held and not given_up.has(link))
    or (@source(link) == touched and touched != no_node and before.state(touched) is :vacant(_))
}

// A link leads to the same future as it did, unless that one followed another, or was just given a
// reply that may have made it. `bypass_follower` says where the link leads then.
spec fn Graph.keeps_future(self, before: Graph<V, E, S>, link: u32, touched: u32) -> Bool {
  source = before.source(link)
  (@source(link) == source and @is_same_future(before, source))
    or before.state(source) is :following(_)
    or (source == touched and before.state(source) is :promised(_, _) | :empty)
}

spec fn links_of(futures: [Future]) -> [u32] {
  claim result.size == futures.size and every i in 0..futures.size { result[i] == futures[i].link }

  futures.map(future => future.link)
}

// Whether `future` is the handle of a new future, and nothing else was touched.
spec fn Graph.has_made(self, before: Graph<V, E, S>, future: Future, given_up: [u32]) -> Bool {
  slot = @source(future.link)
  future.table == @key
    and @is_handle(future.link)
    and not before.is_handle(future.link)
    and before.state(slot) is :vacant(_)
    and @does_only(before, given_up, slot)
}

spec fn Graph.has_handle(self, future: Future) -> Bool {
  @is_handle(future.link)
    and @anchor(future.link) == :held
    and @state(@source(future.link)) is not (:vacant(_) | :drained)
}

spec fn Graph.wants(self, promise: Promise) -> Bool {
  promise.table == @key
    and @state(promise.slot) is :promised(serial, _)
    and serial == promise.serial
}

// Whether a promise is wanted, and has a serial number that no other has had.
spec fn Graph.has_issued(self, before: Graph<V, E, S>, promise: Promise) -> Bool {
  @wants(promise) and before.last_serial < promise.serial <= @last_serial
}

spec fn Graph.has_promised(self, before: Graph<V, E, S>, promise: Promise, future: Future) -> Bool {
  @has_made(before, future, [])
    and @has_issued(before, promise)
    and promise.slot == @source(future.link)
}

// Whether `paused` is a new future, whose step is queued or else has a timer for `time` after
// `now`.
spec fn Graph.has_paused(
  self,
  before: Graph<V, E, S>,
  now: MonotonicTime,
  time: Duration,
  step: S,
  paused: Future,
) -> Bool {
  @has_made(before, paused, []) and match @state(@source(paused.link)) {
    :queued(queued, :nothing, _) => time <= 0s and identical(queued, step)
    :paused(kept, timer) => is_set_for(timer, now, time) and identical(kept, step)
    else => false
  }
}

// A future that has settled needs no limit. For any other, `limited` is a new future that has timed
// out, or that waits for it with a timer for `time` after `now`.
spec fn Graph.has_limited(
  self,
  before: Graph<V, E, S>,
  now: MonotonicTime,
  time: Duration,
  input: Future,
  limited: Future,
) -> Bool {
  if before.has_outcome(before.source(input.link)) {
    return identical(self, before) and identical(limited, input)
  }

  @has_made(before, limited, [input.link]) and match @state(@source(limited.link)) {
    :settled(:failure(:timed_out)) => time <= 0s
    :limited(link, timer) =>
      is_set_for(timer, now, time) and link == input.link and @source(link) == before.source(link)
    else => false
  }
}

spec fn is_set_for(timer: Timer, now: MonotonicTime, time: Duration) -> Bool {
  time > 0s and timer.due == if time < forever { now + time } else { never_due }
}

spec fn Graph.has_chained(
  self,
  before: Graph<V, E, S>,
  input: Future,
  trigger: Trigger,
  step: S,
  chained: Future,
) -> Bool {
  slot = @source(chained.link)
  @has_made(before, chained, [input.link])
    and can_become(State<V, E, S>.chained(step, trigger, input.link), @state(slot))
    and if @is_waiting(slot) {
      @waiter(input.link) == slot
        and @anchor(input.link) != :held
        and @keeps_future(before, input.link, no_node)
    } else {
      before.has_outcome(before.source(input.link))
    }
}

// Whether `combined` is a new combinator that waits for all of `futures`, or that they have
// decided.
spec fn Graph.has_combined(
  self,
  before: Graph<V, E, S>,
  wanted: Int,
  futures: [Future],
  step: S?,
  combined: Future,
) -> Bool {
  (slot, inputs) = (@source(combined.link), links_of(futures))
  has_news = any link in inputs { before.has_outcome(before.source(link)) }
  @has_made(before, combined, inputs) and @quotas.at(slot) == wanted and match @state(slot) {
    :settled(outcome) if wanted > futures.size => outcome is :failure(:too_few_inputs)
    :settled(outcome) => wanted > 0 and has_news and (step is none or outcome is :failure(_))
    :queued(queued, :list(_), _) =>
      identical(some(queued), step) and wanted <= futures.size and (wanted == 0 or has_news)
    :combining(kept, _, _) => identical(kept, step)
      and wanted <= futures.size
      and every link in inputs {
        @waiter(link) == slot and @keeps_future(before, link, no_node)
      }
    else => false
  }
}

// Whether the future in `slot` has done what it should with the outcome of its input at `link`.
spec fn Graph.has_heard(self, before: Graph<V, E, S>, slot: u32, link: u32) -> Bool {
  :settled(outcome) = before.state(before.source(link)) else return false
  if before.state(slot) is :combining(_, _, _) {
    @has_acted_on(before, slot, outcome)
  } else {
    @has_resumed(before, slot, outcome)
  }
}

// A continuation's step is queued if the outcome is one that it's for. Any other is passed on.
spec fn Graph.has_resumed(self, before: Graph<V, E, S>, slot: u32, outcome: Outcome<V, E>) -> Bool {
  if before.state(slot) is :chained(_, trigger, _) and not skips(trigger, outcome) {
    @state(slot) is :queued(_, _, _)
  } else {
    @ends_with(before, slot, outcome)
  }
}

// Whether a combinator has done what it should, having counted an input's outcome.
spec fn Graph.has_acted_on(
  self,
  before: Graph<V, E, S>,
  slot: u32,
  outcome: Outcome<V, E>,
) -> Bool {
  wanted = before.quotas.at(slot)
  successes = before.successes(slot) + Int(outcome is :value(_))
  remaining = before.uncounted(slot) - 1
  if successes + remaining < wanted {
    return outcome is :failure(_) and @ends_with(before, slot, outcome)
  }

  if successes < wanted { return @state(slot) is :combining(_, _, _) }
  if before.state(slot) is :combining(none, _, _) {
    return outcome is :value(_) and @ends_with(before, slot, outcome)
  }

  not @is_same_future(before, slot) or @state(slot) is :queued(_, :list(_), _)
}

// Whether a promise's future has settled, and each of its handles has the outcome.
spec fn Graph.has_resolved(
  self,
  before: Graph<V, E, S>,
  slot: u32,
  outcome: Outcome<V, E>,
) -> Bool {
  @does_only(before, [], slot)
    and @ends_with(before, slot, outcome)
    and @state(slot) is not :promised(_, _)
    and every link: u32 {
      if before.is_handle(link) and before.source(link) == slot {
        identical(@state(@source(link)), :settled(outcome))
      }
    }
}

// Whether the future in `slot` took another's handle to follow. With no_node, that was released.
spec fn Graph.has_followed(self, before: Graph<V, E, S>, followed: Future, slot: u32) -> Bool {
  @does_only(before, [followed.link], slot)
    and @state(slot) is not :promised(_, _)
    and (not @is_same_future(before, slot)
      or can_become(State<V, E, S>.following(followed.link), @state(slot)))
}

// Whether `job` has a step that was queued and no longer is, with its input. There's no job only if
// no step was queued.
spec fn Graph.has_dequeued(self, before: Graph<V, E, S>, job: Job<V, E, S>?) -> Bool {
  some(Job { step, input, promise }) = job
    else return @follows_from(before) and every slot: u32 { @state(slot) is not :queued(_, _, _) }

  :queued(queued, inputs, _) = before.state(promise.slot) else return false
  identical(step, queued)
    and before.gives_input(promise.slot, inputs, input)
    and @has_issued(before, promise)
    and @does_only(before, [], promise.slot)
}

spec fn Graph.gives_input(self, slot: u32, inputs: Inputs, input: Input<V, E>) -> Bool {
  match inputs {
    :nothing => input is :nothing
    :list(_) => input is :values(values) and values.size == @successes(slot)
    :one(link) => match @state(@source(link)) {
      :settled(:value(value)) => identical(input, :value(value))
      :settled(:failure(failure)) => identical(input, :failure(failure))
      else => false
    }
  }
}

// Whether the future in `slot` has settled with `outcome`. If it waited for itself, it may have
// been abandoned since.
spec fn Graph.ends_with(self, before: Graph<V, E, S>, slot: u32, outcome: Outcome<V, E>) -> Bool {
  not @is_same_future(before, slot) or can_become(State<V, E, S>.settled(outcome), @state(slot))
}

// Whether all that happened followed from timers that fired. This is `follows_from`, except that
// the step of a pause that's due at `now` may have been queued, which no other call does.
spec fn Graph.only_fires(self, before: Graph<V, E, S>, now: MonotonicTime) -> Bool {
  opaque
  (every slot: u32 {
    @has_moved_on(before, slot, no_node) or @has_ended_pause(before, slot, now)
  })
    and (every link: u32 { @is_still_served(before, link, no_node) })
    and every link: u32 { @is_no_stray_handle(before, link, [], no_node) }
}

spec fn Graph.has_ended_pause(self, before: Graph<V, E, S>, slot: u32, now: MonotonicTime) -> Bool {
  @is_same_future(before, slot)
    and before.state(slot) is :paused(step, timer)
    and is_due_at(timer, now)
    and @state(slot) is :queued(queued, :nothing, _)
    and identical(queued, step)
}

// Whether each promise, and each step that's queued or running, is as it was, if any handle but
// `given_up` leads to it.
spec fn Graph.spares_held_work(self, before: Graph<V, E, S>, given_up: u32) -> Bool {
  every link: u32 {
    slot = before.source(link)
    if before.is_handle(link)
        and link != given_up
        and before.state(slot) is :promised(_, _) | :queued(_, _, _) {
      @is_handle(link) and @source(link) == slot and identical(@state(slot), before.state(slot))
    }
  }
}

// Whether each cleanup that was under way is still held, and leads to the same future.
spec fn Graph.keeps_cleanups(self, before: Graph<V, E, S>) -> Bool {
  every link: u32 {
    if before.role(link) == :cleanup and before.anchor(link) == :held {
      @role(link) == :cleanup and @anchor(link) == :held and @keeps_future(before, link, no_node)
    }
  }
}

spec fn Graph.detaches_nothing(self, before: Graph<V, E, S>) -> Bool {
  every link: u32 { @role(link) != :detached or before.role(link) == :detached }
}

// Whether no timer is due at `now`, and `left` is the time until the next that ever will be.
spec fn Graph.has_time_left(self, now: MonotonicTime, left: Duration?) -> Bool {
  (every slot: u32 {
    if @timer_of(slot) is some(timer) and timer.due != never_due {
      left is some(time) and 0s < time <= timer.due - now
    }
  })
    and (left is none or any slot: u32 {
      @timer_of(slot) is some(timer) and timer.due != never_due and left == timer.due - now
    })
}

// A cleanup's link is only dropped once its future has settled. So is a detached link, unless the
// background work is being stopped.
spec fn Graph.can_let_go(self, link: u32, is_stopping: Bool) -> Bool {
  @is_handle(link)
    or (@role(link) is :detached | :cleanup and @has_outcome(@source(link)))
    or (@role(link) == :detached and is_stopping)
}

// Two steps in a row do no more than one.
proof fn in_turn<V: Copy + Owned, E: Copy + Owned, S: Copy + Owned>(
  first: Graph<V, E, S>,
  second: Graph<V, E, S>,
  third: Graph<V, E, S>,
  given_up: [u32],
  touched: u32,
) {
  require second.does_only(first, given_up, touched) and third.follows_from(second)
  claim third.does_only(first, given_up, touched)
}

proof fn fired_in_turn<V: Copy + Owned, E: Copy + Owned, S: Copy + Owned>(
  first: Graph<V, E, S>,
  second: Graph<V, E, S>,
  third: Graph<V, E, S>,
  now: MonotonicTime,
) {
  require second.only_fires(first, now) and third.only_fires(second, now)
  claim third.only_fires(first, now)
}

// A step whose claims say exactly what it changed ends with this.
proof fn did_only<V: Copy + Owned, E: Copy + Owned, S: Copy + Owned>(
  before: Graph<V, E, S>,
  after: Graph<V, E, S>,
  given_up: [u32],
  touched: u32,
) {
  require every slot: u32 { after.has_moved_on(before, slot, touched) }
  require every link: u32 {
    given_up.has(link) or after.is_still_served(before, link, touched)
  }

  require every link: u32 { after.is_no_stray_handle(before, link, given_up, touched) }
  claim after.does_only(before, given_up, touched)
}

// A slot is empty on its way from waiting to being queued or settled.
proof fn finished_waiting<V: Copy + Owned, E: Copy + Owned, S: Copy + Owned>(
  before: Graph<V, E, S>,
  emptied: Graph<V, E, S>,
  after: Graph<V, E, S>,
  slot: u32,
) {
  require emptied.does_only(before, [], slot) and after.follows_from(emptied)
  require before.is_waiting(slot) and not after.is_waiting(slot)
  require emptied.state(slot) is :empty and emptied.is_same_future(before, slot)
  require not after.is_same_future(before, slot)
    or can_become(before.state(slot), after.state(slot))
  claim after.follows_from(before)
}
