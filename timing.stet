// Futures that wait for a time. Each has a timer for just as long as its state names one, since
// `take_state` removes it.

part of futures

// When a timer of `forever` is due. It's kept with the others, since a closed table's workers stay
// for it too.
const never_due = MonotonicTime.distant_future()

fn due_after(now: MonotonicTime, time: Duration) -> MonotonicTime {
  if time >= forever { never_due } else { now + time }
}

fn Graph.pause(edit self, now: MonotonicTime, time: Duration, take step: S) -> Future {
  proved require @is_at_rest()
  claim @is_at_rest() and @has_paused(old self, now, time, step, result)

  if time <= 0s { return @start(step) }

  future = @add_future(:empty)
  slot = @slot_of(future)
  @slots[slot].state = :paused(step, @set_timer(due_after(now, time), slot))
  proof is_still_well_linked(self)
  proof sources_are_in_use(old self)
  proof did_only(old self, self, [], slot)
  future
}

fn Graph.limit(edit self, now: MonotonicTime, time: Duration, take future: Future) -> Future {
  proved require @is_at_rest()
  claim @is_at_rest() and @has_limited(old self, now, time, future, result)

  proof inputs_are_needed(self)
  proof sources_are_in_use(self)
  link = @link_of(future)
  if @has_settled(link) { return future }
  if time <= 0s { return @time_out_at_once(link) }

  limited = @add_future(:empty)
  slot = @slot_of(limited)
  @listen(slot, link)
  @start_limit(slot, link, due_after(now, time))
  proof did_only(old self, self, [link], slot)
  prove @source(limited.link) == slot and @has_made(old self, limited, [link])
  limited
}

// Gives up a handle, and returns a future that has timed out.
fn Graph.time_out_at_once(edit self, link: u32) -> Future {
  proved require @is_at_rest() and @is_handle(link)
  claim @is_at_rest() and @has_made(old self, result, [link])
  claim @state(@source(result.link)) is :settled(:failure(:timed_out))

  timed_out = @add_settled(:failure(:timed_out))
  spec added = self
  spec slot = @source(timed_out.link)
  @drop_link(link)
  prove @is_still_served(added, timed_out.link, no_node) and @has_moved_on(added, slot, no_node)
  prove @source(timed_out.link) == slot
  proof did_only(old self, self, [link], slot)
  timed_out
}

// This is `start_waiting` for a time limit, whose timer has to be set along with its state.
fn Graph.start_limit(edit self, slot: u32, input: u32, due: MonotonicTime) {
  proved require @is_sound() and @state(slot) is :empty and @has_loose([input])
  proved require @role(input) == :input(slot)
    and @sibling(input) == no_node
    and @state(@source(input)) is not :drained
  claim @is_sound() and @has_loose([]) and @anchor(input) == :first
  claim @state(slot) is :limited(link, timer) and link == input and timer.due == due
  claim @keeps_anchors(old self, [input]) and @keeps_states(old self, [slot])

  @anchors = proof_only(@anchors.with_anchor(input, :first))
  @slots[slot].state = :limited(input, @set_timer(due, slot))
  proof is_still_well_linked(self)
}

fn Graph.set_timer(edit self, due: MonotonicTime, slot: u32) -> Timer {
  timer = @timers.add(due, slot)
  if @timers.first() is some((first, _)) and first == timer { @has_sooner_timer.wake_all() }
  timer
}

fn Graph.remove_timer(edit self, timer: Timer) {
  @timers.remove(timer)
  if @is_finished() { @staff.doorbell.ring() }
}

// Each call of `work` runs this until it's canceled, in a task that has no place to give up. They
// all sleep until the same timer, since any one of them may be held up or crash.
fn keep_time<V: Copy + Owned, E: Copy + Owned, S: Copy + Owned>(table: port Table<V, E, S>) {
  has_sooner_timer = table.timer_signal()
  while has_sooner_timer.wait(table.fire_timers() else forever) is :woke | :timed_out {}
}

internal fn Table.timer_signal(self) -> tasks.Notify { @graph.has_sooner_timer }

// Fires the timers that are due at `now`, and returns the time until the next.
fn Graph.fire_due(edit self, now: MonotonicTime) -> Duration? {
  proved require @is_at_rest()
  claim @is_at_rest() and @only_fires(old self, now) and @has_time_left(now, result)

  proof sources_are_in_use(self)
  loop {
    invariant @is_at_rest() and @only_fires(old self, now)

    spec start = self
    (timer, slot) = try @timers.first()
    prove @timer_of(slot) == timer
    if timer.due == never_due { return none }
    if timer.due > now { return timer.due - now }
    @fire(slot, proof_only(now))
    proof fired_in_turn(old self, start, self, now)
  }
}

fn Graph.fire(edit self, slot: u32, now: ProofOnly<MonotonicTime>) {
  proved require @is_at_rest()

  // No timer fires early or out of turn.
  proved require @timer_of(slot) is some(timer)
    and is_due_at(timer, now)
    and @timers.has_none_before(timer)
  claim @is_at_rest() and @only_fires(old self, now) and @timer_of(slot) is none
  claim if (old self).state(slot) is :paused(_, _) {
    @has_ended_pause(old self, slot, now)
  } else {
    @ends_with(old self, slot, :failure(:timed_out))
  }

  proof inputs_are_needed(self)
  proof sources_are_in_use(self)
  match @take_state(slot) {
    :paused(step, _) => @enqueue(slot, step, :nothing)
    :limited(input, _) => {
      @settle_slot(slot, :failure(:timed_out))
      spec settled = self
      proof did_only(old self, self, [], no_node)
      @drop_links(input)
      spec dropped = self
      @announce()
      proof in_turn(settled, dropped, self, [], no_node)
      proof in_turn(old self, settled, self, [], no_node)
    }
    else => panic("a timer's slot is waiting for it")
  }
}
