// Handles commands against a history.
//
// `handle` does it all for a history in memory. With your own storage, call `prepare`, write the
// commit, and then call `apply`.

part of deciders

// The events of one accepted command. Storage has to append all of them if it's at
// `expected_version`, and otherwise none, as one atomic step.
pub data Commit<Event: Owned + Copy> { expected_version: Version, events: List<Event> }

// The version that a command or a commit expected isn't the current one.
pub data Stale { expected: Version, actual: Version }

Stale is Shown {
  fn text(self) -> Text { "expected version {@expected}, but found version {@actual}" }
}

// `decide` rejected the command.
pub data Rejected<Rejection: Owned + Copy> { reason: Rejection }

Rejected<Rejection: Shown> is Shown {
  fn text(self) -> Text { "the command was rejected: {@reason}" }
}

// Checks a command's version, decides it, and returns what to write. It changes nothing.
// The snapshot should be up to date. If it isn't, storage will refuse the commit, but nothing shows
// that a failure came from an old state.
pub fn Decider.prepare(
  self,
  snapshot: Snapshot<State>,
  expected_version: Version,
  command: Command,
) -> Commit<Event> fails Stale | Rejected<Rejection> {
  claim if expected_version != snapshot.version {
    fails Stale { expected, actual } and expected == expected_version and actual == snapshot.version
  } else {
    match @decide(snapshot.state, command) {
      :rejected(reason) => fails Rejected { reason: given } and identical(given, reason)
      :accepted(events) => succeeds and identical(result, Commit { expected_version, events })
    }
  }

  check_version(expected_version, snapshot.version)
  match @decide(snapshot.state, command) {
    :accepted(events) => Commit { expected_version, events }
    :rejected(reason) => fail Rejected { reason }
  }
}

// Brings a snapshot past a commit. Call it only once storage has taken the commit.
pub fn Decider.apply(self, edit snapshot: Snapshot<State>, commit: Commit<Event>) fails Stale {
  claim succeeds == (commit.expected_version == old snapshot.version)
  claim if fails { identical(snapshot, old snapshot) }
  claim if fails Stale { expected, actual } {
    expected == commit.expected_version and actual == snapshot.version
  }

  claim if succeeds {
    snapshot.version == old snapshot.version + commit.events.size
      and identical(snapshot.state, @folded(old snapshot.state, commit.events))
  }

  check_version(commit.expected_version, snapshot.version)
  snapshot.version += commit.events.size
  @fold(edit snapshot.state, commit.events)
}

// Appends all of a commit's events, or none if it's stale. Your own storage has to do the same.
pub fn History.append(edit self, commit: Commit<Event>) fails Stale {
  claim succeeds == (commit.expected_version == (old self).version())
  claim if fails Stale { expected, actual } {
    expected == commit.expected_version and actual == @version()
  }

  claim @start == old @start
  claim identical(@events, if succeeds { old @events + commit.events } else { old @events })

  check_version(commit.expected_version, @version())
  @events.extend(commit.events)
}

// Decides a command, appends its events to the history and the snapshot, and returns them.
// A snapshot that's behind is brought up to date first, and stays so if the command is rejected.
pub fn Decider.handle(
  self,
  edit history: History<Event>,
  edit snapshot: Snapshot<State>,
  expected_version: Version,
  command: Command,
) -> List<Event> fails Stale | OutOfRange | Rejected<Rejection> {
  spec before = old history
  spec from = old snapshot.version

  // It appends exactly the events that it returns, and nothing if it fails.
  claim history.start == before.start
  claim identical(history.events, if succeeds { before.events + result } else { before.events })

  // The outcome is what `decide` says of the state after all of the history's events.
  claim if expected_version != before.version() {
    fails Stale { expected, actual }
      and expected == expected_version
      and actual == before.version()
      and identical(snapshot, old snapshot)
  } else if not (before.start <= from <= before.version()) {
    fails OutOfRange and identical(snapshot, old snapshot)
  } else {
    current = @folded(old snapshot.state, before.events[from - before.start..])
    snapshot.version == history.version() and match @decide(current, command) {
      :rejected(reason) => fails Rejected { reason: given }
        and identical(given, reason)
        and identical(snapshot.state, current)
      :accepted(events) => succeeds
        and identical(result, events)
        and identical(snapshot.state, @folded(current, events))
    }
  }

  // `evolve` is called once for each event that the snapshot gains.
  claim Decider.evolve_once.calls.size == snapshot.version - from

  // The history never gets an event on which `evolve` panics, since the snapshot takes it first.
  claim before History<Event>.append(_, written) {
    any Decider<Command, Event, State, Rejection>.apply(_, _, applied) returned _ {
      identical(applied, written)
    }
  }

  check_version(expected_version, history.version())
  @resume(edit snapshot, history)
  commit = @prepare(snapshot, expected_version, command)
  @apply(edit snapshot, commit)
  history.append(commit)
  commit.events
}

fn check_version(expected: Version, actual: Version) fails Stale {
  if expected != actual { fail Stale { expected, actual } }
}
