// The laws of combined and routed deciders: each behaves as it would alone.

part of proved

// However their events are interleaved, each combined decider has the state that its own events
// would give it alone.
pub fn combined_evolve_as_alone(
  left: Tabled,
  right: Tabled,
  events: List<Either<Int, Int>>,
) -> Bool {
  claim succeeds and result

  both = combine(left, right)
  together = both.rebuild(History.of(events)).state
  proof folds_apart(left, right, events)
  together.left == left.rebuild(History.of(left_events(events))).state
    and together.right == right.rebuild(History.of(right_events(events))).state
}

proof fn folds_apart(left: Tabled, right: Tabled, events: [Either<Int, Int>]) {
  spec both = combine(left, right)
  claim both.folded(both.initial, events) == Pair {
    left: left.folded(left.initial, left_events(events)),
    right: right.folded(right.initial, right_events(events)),
  }
}

// Once two deciders' events are each wrapped in `:left`, a third can join them. The two keep their
// states and their version, and the third gets none of their events.
pub fn a_third_decider_takes_nothing(
  first: Tabled,
  second: Tabled,
  third: Tabled,
  events: List<Either<Int, Int>>,
) -> Bool {
  claim succeeds and result

  two = combine(first, second)
  Snapshot { version, state } = two.rebuild(History.of(events))
  proof folds_past_the_third(first, second, third, events)
  combine(two, third).rebuild(History.of(wrapped(events)))
    == Snapshot { version, state: Pair { left: state, right: third.initial } }
}

fn wrapped(events: [Either<Int, Int>]) -> List<Either<Either<Int, Int>, Int>> {
  events.map(event => :left(event))
}

proof fn folds_past_the_third(
  first: Tabled,
  second: Tabled,
  third: Tabled,
  events: [Either<Int, Int>],
) {
  spec two = combine(first, second)
  spec three = combine(two, third)
  claim three.folded(three.initial, wrapped(events))
    == Pair { left: two.folded(two.initial, events), right: third.initial }
}

// A command gets its owner's decision, marked as the owner's, whatever state the other is in.
pub proof fn combined_decide_as_alone(
  left: Tabled,
  right: Tabled,
  state: Pair<Int, Int>,
  command: Int,
) {
  spec both = combine(left, right)

  claim both.decide(state, :left(command)) == match left.decide(state.left, command) {
    :accepted(events) => :accepted(events.map(event => :left(event)))
    :rejected(reason) => :rejected(:left(reason))
  }

  claim both.decide(state, :right(command)) == match right.decide(state.right, command) {
    :accepted(events) => :accepted(events.map(event => :right(event)))
    :rejected(reason) => :rejected(:right(reason))
  }
}

// Says who owns each of a caller's commands, and what it means to that owner.
pub type Routes = Map<Int, Either<Int, Int>>

type Routed = Decider<Int, Either<Int, Int>, Pair<Int, Int>, Either<Int, Int>>

fn routed_by_table(left: Tabled, right: Tabled, routes: Routes) -> Routed {
  combine(left, right).routed(route_by_table(routes, _))
}

fn route_by_table(routes: Routes, command: Int) -> Either<Int, Int> {
  routes.get(command) else :left(command)
}

// A routed command is decided just as the marked one that `route` turns it into. By the law above,
// that's as its owner would decide it alone.
pub proof fn routed_commands_reach_their_owner(
  left: Tabled,
  right: Tabled,
  routes: Routes,
  state: Pair<Int, Int>,
  command: Int,
) {
  claim routed_by_table(left, right, routes).decide(state, command)
    == combine(left, right).decide(state, route_by_table(routes, command))
}

// Routing changes no state, so a history or a snapshot is as good with it as without it.
pub fn routing_keeps_the_state(
  left: Tabled,
  right: Tabled,
  routes: Routes,
  events: List<Either<Int, Int>>,
) -> Bool {
  claim succeeds and result

  proof folds_alike(left, right, routes, events)
  routed_by_table(left, right, routes).rebuild(History.of(events))
    == combine(left, right).rebuild(History.of(events))
}

proof fn folds_alike(left: Tabled, right: Tabled, routes: Routes, events: [Either<Int, Int>]) {
  spec both = combine(left, right)
  spec routed = routed_by_table(left, right, routes)
  claim routed.folded(routed.initial, events) == both.folded(both.initial, events)
}
