type Numbers = Table<Int, Text>

test "a future settles once" {
  var table = Numbers.new()
  (promise, future) = table.promise()
  expect table.peek(future) is none
  expect table.settle(promise, :value(1))
  expect not table.settle(promise, :value(2)) and not table.settle(promise, :error("late"))
  expect table.collect(future) == :value(1)
  expect table.slots_in_use() == 0
}

test "a future can begin settled" {
  var table = Numbers.new()
  expect table.collect(table.succeeded(7)) == :value(7)
  expect table.collect(table.failed("no")) == :failure(:error("no"))
}

test "each handle gets the result, whenever it was shared" {
  var table = Numbers.new()
  (promise, first) = table.promise()
  early = table.share(first)
  expect table.settle(promise, :error("no"))
  late = table.share(first)
  handles: List<Future> = [first, early, late]
  for future in take handles { expect table.collect(future) == :failure(:error("no")) }
}

test "a promise is wanted until its last handle goes" {
  var table = Numbers.new()
  (promise, first) = table.promise()
  second = table.share(first)
  table.release(first)
  expect table.is_wanted(promise)
  expect table.collect(second) is none
  expect not table.is_wanted(promise) and not table.settle(promise, :value(1))
}

test "an old promise can't settle the next future in its slot" {
  var table = Numbers.new()
  (stale, abandoned) = table.promise()
  table.release(abandoned)
  (fresh, future) = table.promise()
  expect fresh.slot == stale.slot and table.capacity() == 1
  expect not table.settle(stale, :value(1)) and table.peek(future) is none
}
