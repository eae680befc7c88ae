import tasks

test decide {
  0, []                         => (:satisfied, 0)
  1, []                         => (:impossible, 0)
  1, [false, true, true]        => (:satisfied, 2)
  3, [true, false, true]        => (:impossible, 2)
  2, [false, true, false, true] => (:satisfied, 4)
}

// A claim says nothing about a call that panics, so these show that the calls return.
test "the rules about a table's calls hold on a real one" {
  var table = Numbers.new()
  future = table.succeeded(1)
  table.detach(table.start(2))
  (promise, _) = table.promise()
  expect first_reply_wins(edit table, 3, 4) and continuation_keeps_work_alive(edit table, 5)
  expect outcome_outlasts_a_reply(edit table, future, promise)
  expect outcome_outlasts_a_step(edit table, future)
  expect limit_spares_shared_work(edit table, each(0s, 1s, forever))
  _ = tasks.sleep(1m)
  expect outcome_outlasts_a_timer(edit table, future)
}
