// Makes one decider out of two. The result is an ordinary Decider, so it can be combined again.

part of deciders

// A command, an event or a rejection, marked with the decider that owns it.
pub type Either<Left, Right> = left(Left) | right(Right)

// The states of two combined deciders.
pub data Pair<Left, Right> { left: Left, right: Right }

// Runs two deciders as one. Each gets only its own commands, events and state. They share one
// history, and so one version. C, E, S and R stand for each one's command, event, state and
// rejection.
pub fn combine<C1, E1: Owned + Copy, S1: Owned + Copy, R1: Owned + Copy, C2, E2: Owned + Copy, S2: Owned + Copy, R2: Owned + Copy>(
  left: Decider<C1, E1, S1, R1>,
  right: Decider<C2, E2, S2, R2>,
) -> Decider<Either<C1, C2>, Either<E1, E2>, Pair<S1, S2>, Either<R1, R2>> {
  Decider {
    initial: Pair { left: left.initial, right: right.initial },
    decide: decide_either(left.decide, right.decide, _, _),
    evolve: evolve_either(left.evolve, right.evolve, _, _),
  }
}

fn decide_either<C1, E1: Owned + Copy, S1, R1: Owned, C2, E2: Owned + Copy, S2, R2: Owned>(
  decide_left: fn(S1, C1) -> Decision<E1, R1>,
  decide_right: fn(S2, C2) -> Decision<E2, R2>,
  state: Pair<S1, S2>,
  command: Either<C1, C2>,
) -> Decision<Either<E1, E2>, Either<R1, R2>> {
  match command {
    :left(own) => match decide_left(state.left, own) {
      :accepted(events) => :accepted(events.map(event => :left(event)))
      :rejected(reason) => :rejected(:left(reason))
    }
    :right(own) => match decide_right(state.right, own) {
      :accepted(events) => :accepted(events.map(event => :right(event)))
      :rejected(reason) => :rejected(:right(reason))
    }
  }
}

fn evolve_either<E1, S1, E2, S2>(
  evolve_left: fn(edit S1, E1),
  evolve_right: fn(edit S2, E2),
  edit state: Pair<S1, S2>,
  event: Either<E1, E2>,
) {
  match event {
    :left(own) => evolve_left(edit state.left, own)
    :right(own) => evolve_right(edit state.right, own)
  }
}

// The same decider, taking commands of your own type. After `combine`, `route` says who owns each
// one, so that callers needn't write `:left` and `:right`.
pub fn Decider.routed<Command, Event, State, Rejection, Outer>(
  self,
  take route: fn(Outer) -> Command,
) -> Decider<Outer, Event, State, Rejection> {
  Decider { initial: @initial, decide: decide_routed(route, @decide, _, _), evolve: @evolve }
}

fn decide_routed<Outer, Command, Event: Owned, State, Rejection: Owned>(
  route: fn(Outer) -> Command,
  decide: fn(State, Command) -> Decision<Event, Rejection>,
  state: State,
  command: Outer,
) -> Decision<Event, Rejection> {
  decide(state, route(command))
}

// The left decider's share of a combined history: the events that it would have had alone.
pub fn left_events<Left: Copy, Right>(events: [Either<Left, Right>]) -> List<Left> {
  events.filter_map(event => if event is :left(own) { own } else { none })
}

// The right decider's share of a combined history.
pub fn right_events<Left, Right: Copy>(events: [Either<Left, Right>]) -> List<Right> {
  events.filter_map(event => if event is :right(own) { own } else { none })
}
