// The laws of one history: its snapshots stay true, and only one of two writers wins.

part of proved

// A snapshot that's taken at any version, and resumed with any tail of the history that reaches
// back to it, equals a rebuild of the whole history.
pub fn resuming_equals_rebuilding(
  decider: Tabled,
  events: List<Int>,
  taken_at: Version,
  loaded_after: Version,
) -> Bool {
  require loaded_after <= taken_at <= events.size
  claim succeeds and result

  var snapshot = decider.rebuild(History.of(copy events[..taken_at]))
  decider.resume(edit snapshot, History.after(loaded_after, copy events[loaded_after..]))

  // Folding up to the snapshot and then the rest is the same as folding them all.
  proof decider.folds_in_parts(decider.initial, events, taken_at)
  snapshot == decider.rebuild(History.of(events))
}

// Whatever becomes of a command, the snapshot that `handle` leaves is one that a rebuild would
// give. So it can go on being used, and be saved, without drifting from the history.
pub fn handling_keeps_the_snapshot_true(
  decider: Tabled,
  events: List<Int>,
  taken_at: Version,
  expected_version: Version,
  command: Int,
) -> Bool {
  require taken_at <= events.size
  claim succeeds and result

  var history = History.of(events)
  var snapshot = decider.rebuild(History.of(copy events[..taken_at]))
  _ = decider.handle(edit history, edit snapshot, expected_version, command) catch _ {}
  proof decider.folds_in_parts(decider.initial, events, taken_at)
  proof decider.folds_in_parts(decider.initial, history.events, events.size)
  snapshot == decider.rebuild(History.of(copy history.events[..snapshot.version]))
}

// Two writers prepare commands from one snapshot, and race to append them. The history never gets
// both commands' events, so the same money can't be spent twice. Nor do both lose: unless the
// snapshot was out of date, the first writer who has any events gets them in.
pub fn only_one_writer_wins(
  decider: Tabled,
  edit history: History<Int>,
  snapshot: Snapshot<Int>,
  first: Int,
  second: Int,
) -> Bool {
  claim succeeds == [first, second].all(it => decider.decide(snapshot.state, it) is :accepted(_))
  claim if succeeds { result }

  before = copy history.events
  is_current = snapshot.version == history.version()
  first_commit = decider.prepare(snapshot, snapshot.version, first)
  second_commit = decider.prepare(snapshot, snapshot.version, second)
  history.append(first_commit) catch _ {}
  history.append(second_commit) catch _ {}
  added = history.events[before.size..]
  winner = if first_commit.events.is_empty() { second_commit } else { first_commit }
  if is_current { added == winner.events } else { added.is_empty() }
}
