// The terms in which the claims about a batch are written. They say what each key would do alone,
// and share no code with the handlers that they check.

part of deciders

// The events that a key gains if its own commands among these steps are decided alone and in order,
// starting from a state.
pub spec fn Decider.events_alone<Command, Event, State, Rejection, K: Key + Owned + Copy>(
  self,
  state: State,
  key: K,
  steps: [Step<K, Command>],
) -> [Event] {
  claim result.size == 0 or any step in steps { step.key == key }

  step = steps.last() else return []
  earlier = @events_alone(state, key, steps[..steps.size - 1])
  if step.key == key and @decide(@folded(state, earlier), step.command) is :accepted(events) {
    earlier + events
  } else {
    earlier
  }
}

// What `decide` says of one step, if its key had this state before the batch.
pub spec fn Decider.decision_alone<Command, Event, State, Rejection, K: Key + Owned + Copy>(
  self,
  state: State,
  batch: [Step<K, Command>],
  at: Int,
) -> Decision<Event, Rejection> {
  require 0 <= at < batch.size

  @decide(@folded(state, @events_alone(state, batch[at].key, batch[..at])), batch[at].command)
}
