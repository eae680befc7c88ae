// Runs one step under each limit on steps, and checks that the limit costs no memory.

import futures { Table }
import runtime
import tasks
import /tests/support/checks { check }
import /tests/support/notes { Notes }

locked port Futures = Table<Int, Text, Int>

// Returns the process's size in kilobytes, as the step saw it.
fn size_under(max_steps: Size) -> Int {
  with Futures = Table<Int, Text, Int>.new(), futures.TaskNote = Notes {} {
    future = Futures.start(0)
    Futures.close()
    futures.work(Futures, (_, _) => {
      // A reading can be about 10 ms old.
      _ = tasks.sleep(50ms)
      :value((runtime.read(:resident) else panic("a native program has a size")) >> 10)
    }, max_steps)

    futures.wait(Futures, future)
  }
}

fn main() {
  usual = size_under(256)

  // They're in order, so that a limit that does cost memory is found before it fills the machine.
  for max_steps in [10_000, 1_000_000, tasks.unlimited] {
    size = size_under(max_steps)
    Console.print("{size} KB under a limit of {max_steps}, and {usual} KB by default")
    check(size <= usual + 2048, "unused places cost no memory")
  }
}
