// Runs many races on real threads, where a lost wake or a stray cancel would show up. Each race has
// a loser that must be canceled, and an input that something else needs and so mustn't be.

import cores
import futures { Input, Reply, Table }
import tasks
import /tests/notes { Notes }

const callers = 20
const rounds = 1000

type Step = nap(Duration) | add_one

locked port Futures = Table<Int, Text, Step>

data Wrong { what: Text }

fn perform(step: Step, input: Input<Int, Text>) -> Reply<Int, Text> {
  match step {
    :nap(time) => if tasks.sleep(time) == :woke { :value(1) } else { :error("canceled") }
    :add_one => if input is :value(n) { :value(n + 1) } else { :error("no value") }
  }
}

fn race(round: Int) {
  needed = Futures.start(:nap(20us * (round % 7)))
  kept = Futures.then(Futures.share(needed), :add_one)
  rivals: List<futures.Future> = [
    Futures.start(:nap(1h)),
    needed,
    Futures.start(:nap(20us * (round % 5))),
  ]

  winner = futures.wait(Futures, Futures.first_success(rivals))
  if winner != 1 or futures.wait(Futures, kept) != 2 { fail Wrong { what: "a wrong value" } }
}

fn main() {
  with Futures = Table<Int, Text, Step>.new(), futures.TaskNote = Notes {} {
    // The workers can't return while a loser is still asleep.
    ending = tasks.within(5m, () => cores.each(4, core => if core == 0 {
      tasks.each_index(callers, _ => {
        for round in 0..rounds { race(round) }
      })

      Futures.close()
    } else {
      futures.work(Futures, perform)
    }))

    if ending is :cut_short(_) { fail Wrong { what: "the workers never finished" } }
    if Futures.slots_in_use() != 0 { fail Wrong { what: "a slot leaked" } }
    Console.print("{callers * rounds} races in {Futures.capacity()} slots")
  }
}
