// Runs event-sourced decision logic over your own commands, events and states.
//
// Nothing here reads or writes storage. You pass in what you've loaded, and save what comes back.

pub module

part history
part snapshots
part commands
part keys
part steps
part step_failures
part batch_commits
part batch_terms
part batches
part composition
part test_kit
part batch_test_kit
part formats
part printing

// What `decide` answers. A command that's accepted may have any number of events, even none.
pub type Decision<Event, Rejection> = accepted(List<Event>) | rejected(Rejection)

// Your logic. It holds no history, so one Decider serves any number of them, and can be a constant.
pub data Decider<Command, Event: Owned + Copy, State: Owned + Copy, Rejection: Owned + Copy> {
  // The state before any event.
  initial: State,
  // Says whether a command yields events or a rejection.
  decide: fn(State, Command) -> Decision<Event, Rejection>,
  // Applies one event. It edits the state in place, so that a large one isn't copied each time.
  evolve: fn(edit State, Event),
}

// The state that some events lead to, one after another. The package's claims are written with it.
pub spec fn Decider.folded(self, state: State, events: [Event]) -> State {
  if events.size == 0 { return state }
  before = @folded(state, events[..events.size - 1])
  @evolved(before, events[events.size - 1]) else before
}

// Folding the first few events and then the rest is the same as folding them all.
internal proof fn Decider.folds_in_parts(self, state: State, events: [Event], at: Int) {
  require 0 <= at <= events.size
  claim identical(@folded(@folded(state, events[..at]), events[at..]), @folded(state, events))
}

// `evolve` in a form that a claim can call. It never returns none, but that's how a proof reads a
// call that panics, so the claims can be proved even for an `evolve` that may overflow.
fn Decider.evolved(self, take state: State, event: Event) -> State? {
  @evolve(edit state, event)
  state
}
