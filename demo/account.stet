// A bank account's rules. These two functions and the initial state are all that a decider needs.
import deciders { Decider, Decision }

pub type Cents = Int where it > 0

pub type Request = deposit(Cents) | withdraw(Cents) | close
pub type Event = deposited(Cents) | withdrawn(Cents) | closed
pub type Rejection = insufficient_funds(balance: Int) | balance_too_large | already_closed
pub data Account { balance: Int = 0, is_closed: Bool = false }

pub const account = Decider { initial: Account {}, decide, evolve }

fn decide(state: Account, request: Request) -> Decision<Event, Rejection> {
  // No request overdraws the account or overflows it, and closing it strands no money.
  claim if state.balance >= 0 and result is :accepted(events) {
    balance = state.balance + events.sum(change_of)
    0 <= balance <= Int.max_value() and if events.has(:closed) { balance == 0 }
  }

  // The balance moves by just the amount that was asked for, and only `close` closes the account.
  claim if state.balance >= 0 and result is :accepted(events) {
    events.has(:closed) == (request == :close)
      and events.sum(change_of) == match request {
        :deposit(cents) => cents
        :withdraw(cents) => -cents
        :close => -state.balance
      }
  }

  // A closed account takes no requests.
  claim if state.is_closed { result is :rejected(_) }

  if state.is_closed { return :rejected(:already_closed) }

  match request {
    // An event is kept for good, so one that `evolve` couldn't apply has to be refused here.
    :deposit(cents) if state.balance.checked_add(cents) is none => :rejected(:balance_too_large)
    :deposit(cents) => :accepted([:deposited(cents)])
    :withdraw(cents) if cents > state.balance => :rejected(:insufficient_funds(state.balance))
    :withdraw(cents) => :accepted([:withdrawn(cents)])
    :close if state.balance > 0 => :accepted([:withdrawn(state.balance), :closed])
    :close => :accepted([:closed])
  }
}

fn evolve(edit state: Account, event: Event) {
  claim state.balance == old state.balance + change_of(event)
  claim state.is_closed == (old state.is_closed or event == :closed)

  match event {
    :deposited(cents) => state.balance += cents
    :withdrawn(cents) => state.balance -= cents
    :closed => state.is_closed = true
  }
}

spec fn change_of(event: Event) -> Int {
  match event {
    :deposited(cents) => cents
    :withdrawn(cents) => -cents
    :closed => 0
  }
}
