// Rebuilds a state from events, either from the beginning or from a snapshot.

part of deciders

// The state after a history's first `version` events. It's a plain value, so to keep one, copy or
// save it. It's only good for the history, `initial` and `evolve` that it was made with.
pub data Snapshot<State: Owned + Copy> { version: Version, state: State }

// The events on hand can't bring a snapshot to the version that was asked for.
pub type OutOfRange =
  // The events between these two versions weren't given.
  | missing_events(after: Version, through: Version)
  // The snapshot is already past the version, and events can't be undone.
  | snapshot_ahead(snapshot: Version, target: Version)

OutOfRange is Shown {
  fn text(self) -> Text {
    match self {
      :missing_events(after, through) => "the history lacks events {after + 1} to {through}"
      :snapshot_ahead(snapshot, target) => "the snapshot is at version {snapshot}, past {target}"
    }
  }
}

// The snapshot of an empty history.
pub fn Decider.start(self) -> Snapshot<State> {
  claim result.version == 0 and identical(result.state, @initial)

  Snapshot { version: 0, state: @initial }
}

// Folds a whole history into a snapshot. It fails if the history's first events were left out.
pub fn Decider.rebuild(self, history: History<Event>) -> Snapshot<State> fails OutOfRange {
  claim fails == (history.start > 0)
  claim if succeeds {
    result.version == history.version()
      and identical(result.state, @folded(@initial, history.events))
  }

  var snapshot = @start()
  @resume(edit snapshot, history)
  snapshot
}

// Brings a snapshot up to date. Events that it already has are skipped without being read.
pub fn Decider.resume(self, edit snapshot: Snapshot<State>, history: History<Event>)
    fails OutOfRange {
  spec from = old snapshot.version

  claim succeeds == (history.start <= from <= history.version())
  claim if fails { identical(snapshot, old snapshot) }
  claim if succeeds {
    snapshot.version == history.version()
      and identical(
        snapshot.state,
        @folded(old snapshot.state, history.events[from - history.start..]),
      )
  }

  // `evolve` is called once for each event since the snapshot.
  claim Decider.evolve_once.calls.size == if succeeds { history.version() - from } else { 0 }

  @resume_to(edit snapshot, history, history.version())
}

// Brings a snapshot forward to a version and no further, as when replaying a game move by move.
pub fn Decider.resume_to(
  self,
  edit snapshot: Snapshot<State>,
  history: History<Event>,
  target: Version,
) fails OutOfRange {
  spec from = old snapshot.version

  claim succeeds == (history.start <= from <= target <= history.version())
  claim if fails { identical(snapshot, old snapshot) }
  claim if succeeds {
    snapshot.version == target
      and identical(
        snapshot.state,
        @folded(old snapshot.state, history.events[from - history.start..target - history.start]),
      )
  }

  // The events that it calls missing are the whole gap before those that were given, or after them.
  claim if fails OutOfRange.missing_events(after, through) {
    after < through
      and ((after == from and through == history.start)
        or (after == history.version() and through == target))
  }

  claim if fails OutOfRange.snapshot_ahead(at, wanted) {
    at == from and wanted == target and from > target
  }

  // `evolve` is called once for each event since the snapshot.
  claim Decider.evolve_once.calls.size == if succeeds { target - from } else { 0 }

  if snapshot.version > target { fail :snapshot_ahead(snapshot.version, target) }
  if snapshot.version < history.start { fail :missing_events(snapshot.version, history.start) }
  if target > history.version() { fail :missing_events(history.version(), target) }

  @fold(
    edit snapshot.state,
    history.events[snapshot.version - history.start..target - history.start],
  )
  snapshot.version = target
}

fn Decider.fold(self, edit state: State, events: [Event]) {
  claim identical(state, @folded(old state, events))
  claim Decider.evolve_once.calls.size == events.size

  for event in events { @evolve_once(edit state, event) }
}

// A claim can't count the calls of a stored function, so they go through here.
fn Decider.evolve_once(self, edit state: State, event: Event) { @evolve(edit state, event) }
