// A user's deciders: the README's seats, and a tally whose rejection is text.
import deciders { Decider, Decision, combine }

type Request = book(Int) | cancel(Int)
type Event = booked(Int) | canceled(Int)
type Rejection = taken | not_booked

fn decide_seats(taken: Set<Int>, request: Request) -> Decision<Event, Rejection> {
  match request {
    :book(seat) => if taken.has(seat) { :rejected(:taken) } else { :accepted([:booked(seat)]) }
    :cancel(seat) if taken.has(seat) => :accepted([:canceled(seat)])
    :cancel(_) => :rejected(:not_booked)
  }
}

fn evolve_seats(edit taken: Set<Int>, event: Event) {
  match event {
    :booked(seat) => taken.add(seat)
    :canceled(seat) => _ = taken.swap_remove(seat)
  }
}

fn decide_tally(_: Int, amount: Int) -> Decision<Int, Text> {
  if amount < 0 { :rejected("negative") } else { :accepted([amount]) }
}

fn evolve_tally(edit total: Int, amount: Int) { total += amount }

const seats = Decider { initial: Set<Int>(), decide: decide_seats, evolve: evolve_seats }
const tally = Decider { initial: 0, decide: decide_tally, evolve: evolve_tally }
const both = combine(seats, tally)
