// A user's account. Unlike the demo's, it pays nothing out when it's closed, and it can be asked
// whether it has at least an amount, which gives the tests a step with no events.
import deciders { Decider, Decision }

type Request = deposit(Int) | withdraw(Int) | close | has_at_least(Int)
type Event = deposited(Int) | withdrawn(Int) | closed
type Rejection = insufficient_funds(balance: Int) | already_closed
data Account { balance: Int = 0, is_closed: Bool = false }

fn decide(state: Account, request: Request) -> Decision<Event, Rejection> {
  if state.is_closed { return :rejected(:already_closed) }

  match request {
    :withdraw(cents) | :has_at_least(cents) if cents > state.balance =>
      :rejected(:insufficient_funds(state.balance))
    :deposit(cents) => :accepted([:deposited(cents)])
    :withdraw(cents) => :accepted([:withdrawn(cents)])
    :has_at_least(_) => :accepted([])
    :close => :accepted([:closed])
  }
}

fn evolve(edit state: Account, event: Event) {
  match event {
    :deposited(cents) => state.balance += cents
    :withdrawn(cents) => state.balance -= cents
    :closed => state.is_closed = true
  }
}

const account = Decider { initial: Account {}, decide, evolve }
