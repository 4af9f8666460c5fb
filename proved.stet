// The package's laws, which users can't import.
//
// A proof about a stored function only covers the functions that the program stores, and would say
// nothing if there were none. So this file stores a decider that looks its answers up in tables.
// The proofs hold whatever is in those, and any run of any decider can be written as such tables.
import ./deciders {
  BatchCommit, Decider, Decision, Difference, Either, Histories, History, Mismatch, Pair, Rejected,
  RejectedStep, Snapshot, Snapshots, StaleStep, Step, Version, combine, left_events, right_events,
}

pub type Tabled = Decider<Int, Int, Int, Int>

// Both are keyed by a state, and then a command or an event.
pub type Decisions = Map<(Int, Int), Decision<Int, Int>>
pub type Transitions = Map<(Int, Int), Int>

pub fn tabled(initial: Int, decisions: Decisions, transitions: Transitions) -> Tabled {
  Decider {
    initial,
    decide: decide_by_table(decisions, _, _),
    evolve: evolve_by_table(transitions, _, _),
  }
}

fn decide_by_table(decisions: Decisions, state: Int, command: Int) -> Decision<Int, Int> {
  decisions.get((state, command)) else :accepted([])
}

fn evolve_by_table(transitions: Transitions, edit state: Int, event: Int) {
  state = transitions.get((state, event)) else state
}

// A snapshot that's taken at any version, and resumed with any tail of the history that reaches
// back to it, equals a rebuild of the whole history.
pub fn resuming_equals_rebuilding(
  decider: Tabled,
  events: List<Int>,
  taken_at: Version,
  loaded_after: Version,
) -> Bool {
  require loaded_after <= taken_at <= events.size
  claim succeeds and result

  var snapshot = decider.rebuild(History.of(copy events[..taken_at]))
  decider.resume(edit snapshot, History.after(loaded_after, copy events[loaded_after..]))

  // Folding up to the snapshot and then the rest is the same as folding them all.
  proof decider.folds_in_parts(decider.initial, events, taken_at)
  snapshot == decider.rebuild(History.of(events))
}

// Whatever becomes of a command, the snapshot that `handle` leaves is one that a rebuild would
// give. So it can go on being used, and be saved, without drifting from the history.
pub fn handling_keeps_the_snapshot_true(
  decider: Tabled,
  events: List<Int>,
  taken_at: Version,
  expected_version: Version,
  command: Int,
) -> Bool {
  require taken_at <= events.size
  claim succeeds and result

  var history = History.of(events)
  var snapshot = decider.rebuild(History.of(copy events[..taken_at]))
  _ = decider.handle(edit history, edit snapshot, expected_version, command) catch _ {}
  proof decider.folds_in_parts(decider.initial, events, taken_at)
  proof decider.folds_in_parts(decider.initial, history.events, events.size)
  snapshot == decider.rebuild(History.of(copy history.events[..snapshot.version]))
}

// Two writers prepare commands from one snapshot, and race to append them. The history never gets
// both commands' events, so the same money can't be spent twice. Nor do both lose: unless the
// snapshot was out of date, the first writer who has any events gets them in.
pub fn only_one_writer_wins(
  decider: Tabled,
  edit history: History<Int>,
  snapshot: Snapshot<Int>,
  first: Int,
  second: Int,
) -> Bool {
  claim succeeds == [first, second].all(it => decider.decide(snapshot.state, it) is :accepted(_))
  claim if succeeds { result }

  before = copy history.events
  is_current = snapshot.version == history.version()
  first_commit = decider.prepare(snapshot, snapshot.version, first)
  second_commit = decider.prepare(snapshot, snapshot.version, second)
  history.append(first_commit) catch _ {}
  history.append(second_commit) catch _ {}
  added = history.events[before.size..]
  winner = if first_commit.events.is_empty() { second_commit } else { first_commit }
  if is_current { added == winner.events } else { added.is_empty() }
}

// However their events are interleaved, each combined decider has the state that its own events
// would give it alone.
pub fn combined_evolve_as_alone(
  left: Tabled,
  right: Tabled,
  events: List<Either<Int, Int>>,
) -> Bool {
  claim succeeds and result

  both = combine(left, right)
  together = both.rebuild(History.of(events)).state
  proof folds_apart(left, right, events)
  together.left == left.rebuild(History.of(left_events(events))).state
    and together.right == right.rebuild(History.of(right_events(events))).state
}

proof fn folds_apart(left: Tabled, right: Tabled, events: [Either<Int, Int>]) {
  spec both = combine(left, right)
  claim both.folded(both.initial, events) == Pair {
    left: left.folded(left.initial, left_events(events)),
    right: right.folded(right.initial, right_events(events)),
  }
}

// Once two deciders' events are each wrapped in `:left`, a third can join them. The two keep their
// states and their version, and the third gets none of their events.
pub fn a_third_decider_takes_nothing(
  first: Tabled,
  second: Tabled,
  third: Tabled,
  events: List<Either<Int, Int>>,
) -> Bool {
  claim succeeds and result

  two = combine(first, second)
  Snapshot { version, state } = two.rebuild(History.of(events))
  proof folds_past_the_third(first, second, third, events)
  combine(two, third).rebuild(History.of(wrapped(events)))
    == Snapshot { version, state: Pair { left: state, right: third.initial } }
}

fn wrapped(events: [Either<Int, Int>]) -> List<Either<Either<Int, Int>, Int>> {
  events.map(event => :left(event))
}

proof fn folds_past_the_third(
  first: Tabled,
  second: Tabled,
  third: Tabled,
  events: [Either<Int, Int>],
) {
  spec two = combine(first, second)
  spec three = combine(two, third)
  claim three.folded(three.initial, wrapped(events))
    == Pair { left: two.folded(two.initial, events), right: third.initial }
}

// A command gets its owner's decision, marked as the owner's, whatever state the other is in.
pub proof fn combined_decide_as_alone(
  left: Tabled,
  right: Tabled,
  state: Pair<Int, Int>,
  command: Int,
) {
  spec both = combine(left, right)

  claim both.decide(state, :left(command)) == match left.decide(state.left, command) {
    :accepted(events) => :accepted(events.map(event => :left(event)))
    :rejected(reason) => :rejected(:left(reason))
  }

  claim both.decide(state, :right(command)) == match right.decide(state.right, command) {
    :accepted(events) => :accepted(events.map(event => :right(event)))
    :rejected(reason) => :rejected(:right(reason))
  }
}

// Says who owns each of a caller's commands, and what it means to that owner.
pub type Routes = Map<Int, Either<Int, Int>>

type Routed = Decider<Int, Either<Int, Int>, Pair<Int, Int>, Either<Int, Int>>

fn routed_by_table(left: Tabled, right: Tabled, routes: Routes) -> Routed {
  combine(left, right).routed(route_by_table(routes, _))
}

fn route_by_table(routes: Routes, command: Int) -> Either<Int, Int> {
  routes.get(command) else :left(command)
}

// A routed command is decided just as the marked one that `route` turns it into. By the law above,
// that's as its owner would decide it alone.
pub proof fn routed_commands_reach_their_owner(
  left: Tabled,
  right: Tabled,
  routes: Routes,
  state: Pair<Int, Int>,
  command: Int,
) {
  claim routed_by_table(left, right, routes).decide(state, command)
    == combine(left, right).decide(state, route_by_table(routes, command))
}

// Routing changes no state, so a history or a snapshot is as good with it as without it.
pub fn routing_keeps_the_state(
  left: Tabled,
  right: Tabled,
  routes: Routes,
  events: List<Either<Int, Int>>,
) -> Bool {
  claim succeeds and result

  proof folds_alike(left, right, routes, events)
  routed_by_table(left, right, routes).rebuild(History.of(events))
    == combine(left, right).rebuild(History.of(events))
}

proof fn folds_alike(left: Tabled, right: Tabled, routes: Routes, events: [Either<Int, Int>]) {
  spec both = combine(left, right)
  spec routed = routed_by_table(left, right, routes)
  claim routed.folded(routed.initial, events) == both.folded(both.initial, events)
}

// A scenario passes exactly when a real history of its events would give its command that outcome.
pub fn scenarios_agree_with_handling(
  decider: Tabled,
  given: List<Int>,
  command: Int,
  expected: Decision<Int, Int>,
) -> Bool {
  claim succeeds and result

  var history = History.of(given), snapshot = decider.start()
  actual = Decision<Int, Int>.accepted(
    decider.handle(edit history, edit snapshot, given.size, command)
  ) catch Rejected { reason } {
    :rejected(reason)
  }

  trial = decider.given(given).when(command)
  match expected {
    :accepted(events) => trial.then(events) catch _ { return actual != expected }
    :rejected(reason) => trial.then_rejected(reason) catch _ { return actual != expected }
  }

  actual == expected
}

// A failed scenario's report gives what was asked, what happened, and where the two first differ.
pub fn reports_are_true(
  decider: Tabled,
  given: List<Int>,
  command: Int,
  expected: Decision<Int, Int>,
) -> Bool {
  claim succeeds and result

  state = decider.rebuild(History.of(given)).state
  actual = decider.decide(state, command)
  trial = decider.given(given).when(command)
  {
    match expected {
      :accepted(events) => trial.then(events)
      :rejected(reason) => trial.then_rejected(reason)
    }
  } catch report {
    difference = report.difference
    return report == Mismatch { difference, expected, actual, command, state, given }
      and is_first_difference(difference, expected, actual)
  }

  true
}

fn is_first_difference(
  difference: Difference,
  expected: Decision<Int, Int>,
  actual: Decision<Int, Int>,
) -> Bool {
  match (difference, expected, actual) {
    (:wrong_event(at), :accepted(wanted), :accepted(got)) =>
      at < min(wanted.size, got.size) and wanted[..at] == got[..at] and wanted[at] != got[at]
    (:missing_event(at), :accepted(wanted), :accepted(got)) =>
      at < wanted.size and wanted[..at] == got
    (:extra_event(at), :accepted(wanted), :accepted(got)) => at < got.size and got[..at] == wanted
    (:wrong_rejection, :rejected(wanted), :rejected(got)) => wanted != got
    (:should_be_accepted, :accepted(_), :rejected(_)) => true
    (:should_be_rejected, :rejected(_), :accepted(_)) => true
    else => false
  }
}

pub type TabledCommit = BatchCommit<Int, Int>

// Two writers prepare batches at the current versions, and race to append them. The first lands.
// The second lands too, unless it names a key that the first gave events, and then it changes
// nothing.
pub fn batches_conflict_only_on_shared_keys(
  edit histories: Histories<Int, Int>,
  first: TabledCommit,
  second: TabledCommit,
) -> Bool {
  proved require is_current(first, histories) and is_current(second, histories)
  claim succeeds
    and result == not any won in first.entries {
      won.events.size > 0 and any late in second.entries { late.key == won.key }
    }

  claim succeeds and (result or histories.has_appended(old histories, first))

  histories.append(first)
  histories.append(second) catch _ { return false }
  true
}

spec fn is_current(commit: TabledCommit, histories: Histories<Int, Int>) -> Bool {
  commit.lists_each_key_once()
    and every entry in commit.entries { entry.expected_version == histories.version(entry.key) }
}

pub type TabledBatch = List<Step<Int, Int>>

// If a batch was prepared from up-to-date snapshots, the histories and the snapshots both take its
// commit, and any key gains just the events that its own commands would give it alone.
pub fn a_prepared_batch_lands(
  decider: Tabled,
  edit histories: Histories<Int, Int>,
  edit snapshots: Snapshots<Int, Int>,
  batch: TabledBatch,
  key: Int,
) {
  proved require every step in batch {
    decider.snapshot_of(snapshots, step.key).version == histories.version(step.key)
  }

  spec before = decider.snapshot_of(old snapshots, key)
  spec gained = decider.events_alone(before.state, key, batch)
  claim succeeds or fails StaleStep or fails RejectedStep
  claim if succeeds {
    after = decider.snapshot_of(snapshots, key)
    histories.get(key).events == (old histories).get(key).events + gained
      and after.version == before.version + gained.size
      and after.state == decider.folded(before.state, gained)
  }

  commit = decider.prepare_batch(snapshots, batch).commit
  histories.append(commit)
  decider.apply_batch(edit snapshots, commit)
}

// Only the payer's number can make a payment stale, and it always does if it's wrong. That's so
// whichever step comes first, whatever events the payee has had, and even if the two are one key.
pub fn only_the_payer_makes_a_payment_stale(
  decider: Tabled,
  edit histories: Histories<Int, Int>,
  edit snapshots: Snapshots<Int, Int>,
  payer: Int,
  seen: Version,
  payee: Int,
  commands: (Int, Int),
  is_payer_first: Bool,
) {
  claim (fails StaleStep) == (seen != (old histories).version(payer))

  debit = Step(payer, seen, commands.0)
  credit = Step.at_any_version(payee, commands.1)
  batch = if is_payer_first { [debit, credit] } else { [credit, debit] }
  _ = decider.handle_batch(edit histories, edit snapshots, batch)
}

// The ways in which a caller can put a number in a step.
pub type Making = passed | built | copied | edited

// Whatever number a sender gives, and however it gets into a step, the batch is stale unless that's
// the key's version. This leaves only a panic as the step is made, which is before any change.
pub fn no_number_skips_the_version_check(
  decider: Tabled,
  edit histories: Histories<Int, Int>,
  edit snapshots: Snapshots<Int, Int>,
  key: Int,
  number: Int,
  command: Int,
  making: Making,
) {
  claim (fails StaleStep) == (number != (old histories).version(key))

  var step = Step(key, 0, command)
  match making {
    :passed => step = Step(key, number, command)
    :built => step = Step { key, expected_version: number, command }
    :copied => step = Step { ..step, expected_version: number }
    :edited => step.expected_version = number
  }

  _ = decider.handle_batch(edit histories, edit snapshots, [step])
}

// However old a writer's snapshots are, no step's events land on a key that has had others since it
// was decided. So even steps at any version can't spend the same money twice.
pub fn no_step_lands_on_events_that_decide_missed(
  decider: Tabled,
  edit histories: Histories<Int, Int>,
  snapshots: Snapshots<Int, Int>,
  batch: TabledBatch,
) {
  claim if succeeds {
    every step in batch {
      decider.snapshot_of(snapshots, step.key).version == (old histories).version(step.key)
    }
  }

  histories.append(decider.prepare_batch(snapshots, batch).commit)
}

// After an accepted batch, any key has the history and the snapshot that `handle` gives it when its
// own commands are sent one by one.
pub fn each_key_ends_as_if_handled_alone(
  decider: Tabled,
  edit histories: Histories<Int, Int>,
  edit snapshots: Snapshots<Int, Int>,
  batch: TabledBatch,
  key: Int,
) -> Bool {
  claim succeeds and result

  var history = copy histories.get(key), snapshot = decider.snapshot_of(snapshots, key)
  spec latest = decider.latest(histories, snapshots, key)
  spec first_history = history
  spec first_snapshot = snapshot
  _ = decider.handle_batch(edit histories, edit snapshots, batch) catch _ { return true }
  for at, step in batch {
    invariant history.start == first_history.start
    invariant history.events
      == first_history.events + decider.events_alone(latest, key, batch[..at])
    invariant if (any earlier in 0..at { batch[earlier].key == key }) {
      snapshot.version == history.version()
        and snapshot.state == decider.folded(latest, decider.events_alone(latest, key, batch[..at]))
    } else {
      snapshot == first_snapshot
    }

    if step.key != key { continue }
    spec earlier = decider.events_alone(latest, key, batch[..at])
    events = decider.handle(edit history, edit snapshot, history.version(), step.command)
    proof decider.folds_in_parts(latest, earlier + events, earlier.size)
  }

  history == histories.get(key) and snapshot == decider.snapshot_of(snapshots, key)
}
