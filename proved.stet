// The rules that span several calls, each claimed of a function that makes them. What one call does
// is claimed on the table's methods, and what holds between calls is in at_rest.stet.
//
// This file is only for the proofs, and users can't import it. Stet looks for it by this name.

import ./futures { Future, Promise, Table }
import ./core/tally { Tally, Verdict }

// These make calls as a user would, on a table in any state, and return whether a rule held.
// They use only its public methods, so a slip in the definitions of its claims can't change them.

type Numbers = Table<Int, Int, Int>

pub fn first_reply_wins(edit table: Numbers, first: Int, second: Int) -> Bool {
  claim result

  (promise, future) = table.promise()
  has_won = table.settle(promise, :value(first))
  has_lost = not table.settle(promise, :value(second))
  has_won and has_lost and table.collect(future) == :value(first)
}

pub fn outcome_outlasts_a_reply(edit table: Numbers, future: Future, other: Promise) -> Bool {
  claim result

  outcome = table.peek(future) else return true
  _ = table.settle(other, :error(0))
  table.peek(future) == outcome
}

pub fn outcome_outlasts_a_step(edit table: Numbers, future: Future) -> Bool {
  claim result

  outcome = table.peek(future) else return true
  _ = table.next_job()
  table.peek(future) == outcome
}

pub fn continuation_keeps_work_alive(edit table: Numbers, step: Int) -> Bool {
  claim result

  (promise, future) = table.promise()
  spare = table.share(future)
  chained = table.then(future, step)
  prove table.is_wanted(promise)
  prove table.peek(chained) is none
  table.release(spare)
  prove table.peek(chained) is none
  prove table.is_wanted(promise)
  table.is_wanted(promise) and table.peek(chained) is none
}

pub fn outcome_outlasts_a_timer(edit table: Numbers, future: Future) -> Bool {
  claim result

  outcome = table.peek(future) else return true
  _ = table.fire_timers()
  table.peek(future) == outcome
}

pub fn limit_spares_shared_work(edit table: Numbers, time: Duration) -> Bool {
  claim result

  (promise, future) = table.promise()
  spare = table.share(future)
  prove table.is_wanted(promise)
  _ = table.time_limit(time, spare)
  _ = table.fire_timers()
  prove table.is_wanted(promise)
  table.is_wanted(promise) and table.peek(future) is none
}

// Runs a Tally alone, on inputs in the order that they settle, until there's a verdict.
// `outcomes` says whether each one succeeds. Returns the verdict, and how many inputs it took.
//
// The table's claims are about counting one input, in a call that returns. This adds that a whole
// run of inputs never panics, always reaches a verdict, and reaches the one that waiting for every
// input would have given.
pub fn decide(wanted: u32, outcomes: [Bool]) -> (Verdict, Int) {
  require outcomes.size <= u32.max_value()
  claim never panics

  // It decides as soon as the inputs that have settled allow, and no sooner.
  claim 0 <= result.1 <= outcomes.size and is_decided(wanted, outcomes, result.1)
  claim every seen in 0..result.1 { not is_decided(wanted, outcomes, seen) }

  // It's never left hanging, and waiting for every input would have given the same answer.
  claim result.0 == if successes(outcomes) >= wanted { Verdict.satisfied } else { :impossible }

  var tally = Tally.new(wanted, u32(outcomes.size)), seen = 0
  while tally.verdict() == :undecided {
    tally.record(outcomes[seen])
    seen += 1
  }

  (tally.verdict(), seen)
}

spec fn successes(outcomes: [Bool]) -> Int { outcomes.count(has_succeeded => has_succeeded) }

// Whether the first `seen` inputs have enough successes, or leave too few inputs to make them up.
spec fn is_decided(wanted: Int, outcomes: [Bool], seen: Int) -> Bool {
  0 <= seen <= outcomes.size
    and (successes(outcomes[..seen]) >= wanted
      or successes(outcomes[..seen]) + outcomes.size - seen < wanted)
}
