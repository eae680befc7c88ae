// Prices a trip. The flight is the first offer from three airlines, the hotel is the cheaper of the
// first two offers from four, and a sleep stands in for each slow request.

import cores
import futures { Future, Input, Reply, Table }
import serving
import tasks

data Shop { name: Text, delay: Duration, price: Int? }

// Everything that the program can do next.
type Step = ask(Shop) | cheapest | total

// Results are Ints, and errors are Texts.
locked port Futures = Table<Int, Text, Step>

// The package keeps a number for each task in this, so that `wait` can tell which step it's in.
type Notes {}
const note = serving.Note.new(:task)

Notes is futures.TaskNote {
  fn get(self, table: tasks.Notify) -> Int { note.derive(table.to_int()).get() }
  fn set(self, table: tasks.Notify, number: Int) { note.derive(table.to_int()).set(number) }
}

fn perform(step: Step, input: Input<Int, Text>) -> Reply<Int, Text> {
  match (step, input) {
    (:ask(shop), _) => ask(shop)
    (:cheapest, :values(prices)) => :value(prices.min() else panic("the quorum is two"))
    (:total, :values(prices)) => :value(prices.sum())
    else => panic("only combinators run these steps")
  }
}

fn ask(shop: Shop) -> Reply<Int, Text> {
  // If nothing is waiting for this answer any more, the sleep is canceled.
  if tasks.sleep(shop.delay) != :woke { return :error("canceled") }
  price = shop.price else return :error("{shop.name} is sold out")
  Console.print("{shop.name} offers {price}")
  :value(price)
}

fn offer(name: Str, delay: Duration, price: Int?) -> Future {
  Futures.start(:ask(Shop { name, delay, price }))
}

fn price_trip() -> Int {
  flight = Futures.first_success([
    offer("Gull Air", 50ms, none),
    offer("Tern Air", 100ms, 240),
    offer("Dodo Air", 1h, 90),
  ])

  hotels: List<Future> = [
    offer("The Anchor", 300ms, 80),
    offer("The Bell", 200ms, 95),
    offer("The Crown", 50ms, none),
    offer("The Dormouse", 1h, 20),
  ]

  hotel = Futures.quorum(2, hotels, :cheapest)
  futures.wait(Futures, Futures.all([flight, hotel], :total), timeout: 5s)
}

fn main() {
  with Futures = Table<Int, Text, Step>.new(), futures.TaskNote = Notes {} {
    cores.each(3, core => if core == 0 {
      Console.print("The trip costs {price_trip()}")
      Futures.close()
    } else {
      futures.work(Futures, perform)
    })
  }
}
