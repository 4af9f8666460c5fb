test "a commit lists each key once, in order of first mention, with all of its events in order" {
  snapshots = snapshots_of(words([(1, "a"), (2, "bc"), (3, "d")]))
  batch: List<Step<Int, Text>> = [
    Step(2, 2, "xy"),
    Step(9, 0, "w"),
    Step(1, 1, ""),
    Step(2, 2, "z"),
  ]
  prepared = recorder.prepare_batch(snapshots, batch)
  expect prepared.commit == commit_of([(2, 2, "xyz"), (9, 0, "w"), (1, 1, "")])
  expect prepared.events == [['x', 'y'], ['w'], [], ['z']]
}

test "an empty batch has an empty commit" {
  prepared = recorder.prepare_batch(Snapshots<Int, Text>(), [])
  expect prepared.commit.entries.is_empty() and prepared.events.is_empty()
}

test "a key that comes up again is decided after the batch's earlier events for it" {
  var snapshots = Snapshots<Int, List<u8>>()
  snapshots[1] = Snapshot { version: 1, state: [7] }
  batch: List<Step<Int, StackCommand>> = [
    Step(1, 1, :push([8])),
    Step(2, 0, :push([9])),
    Step(1, 1, :pop),
    Step(2, 0, :pop),
    Step(1, 1, :push([])),
    Step(1, 1, :pop),
  ]
  expect stack.prepare_batch(snapshots, batch).events
    == [[:pushed(8)], [:pushed(9)], [:popped(8)], [:popped(9)], [], [:popped(7)]]
  expect stack.prepare_batch(snapshots, batch + [Step(1, 1, :pop)]) fails RejectedStep {
    step: 6,
    key: 1,
    reason: :empty,
  }
}

test "a rejection names the first step that's rejected" {
  batch: List<Step<Int, Text>> = [Step(1, 0, "a"), Step(2, 0, "!"), Step(3, 0, "!")]
  expect recorder.prepare_batch(Snapshots<Int, Text>(), batch) fails RejectedStep {
    step: 1,
    key: 2,
    reason: "no shouting",
  }
}

test "a stale batch names its first stale step, even if an earlier one would be rejected" {
  snapshots = snapshots_of(words([(1, "a"), (2, "bc")]))
  version = each(0, 1, 3)
  batch: List<Step<Int, Text>> = [
    Step(1, 1, each("x", "!")),
    Step(2, version, each("", "y")),
    Step(3, 5, "z"),
  ]
  expect recorder.prepare_batch(snapshots, batch) fails StaleStep {
    step: 1,
    key: 2,
    expected,
    actual: 2,
  } and expected == version
}

test "every step carries its key's version from before the batch" {
  batch: List<Step<Int, Text>> = [Step(1, 0, "a"), Step(1, 1, "b")]
  expect recorder.prepare_batch(Snapshots<Int, Text>(), batch) fails StaleStep {
    step: 1,
    key: 1,
    expected: 1,
    actual: 0,
  }
}

test "an accepted batch appends all of its events, and returns each step's" {
  var histories = words([(1, "a"), (2, "bc"), (3, "d")]), snapshots = Snapshots<Int, Text>()
  expect recorder.handle_batch(edit histories, edit snapshots, [
    Step(2, 2, "xy"),
    Step(9, 0, "w"),
    Step(8, 0, ""),
    Step(2, 2, "z"),
  ]) == [['x', 'y'], ['w'], [], ['z']]

  expect histories == words([(1, "a"), (2, "bcxyz"), (3, "d"), (9, "w")])
  expect snapshots == snapshots_of(words([(2, "bcxyz"), (9, "w")]))
}

test "an empty batch succeeds and changes nothing" {
  var histories = words([(1, "a")]), snapshots = Snapshots<Int, Text>()
  expect recorder.handle_batch(edit histories, edit snapshots, []).is_empty()
  expect histories == words([(1, "a")]) and snapshots.is_empty()
}

test "a rejected batch only catches its snapshots up, and a stale one leaves them alone" {
  var histories = words([(1, "a")]), snapshots = Snapshots<Int, Text>()
  accepted: List<Step<Int, Text>> = [Step(9, 0, "w"), Step(1, 1, "x"), Step(1, 1, "y")]
  expect recorder.handle_batch(
    edit histories,
    edit snapshots,
    accepted + [Step(1, 0, "z")],
  ) fails StaleStep { step: 3, key: 1, expected: 0, actual: 1 }
  expect snapshots.is_empty()
  expect recorder.handle_batch(
    edit histories,
    edit snapshots,
    accepted + [Step(1, 1, "!")],
  ) fails RejectedStep { step: 3, key: 1, .. }
  expect histories == words([(1, "a")]) and snapshots == snapshots_of(histories)
}

test "events that don't reach a snapshot fail the batch at that key's first step" {
  var histories = words([]), snapshots = Snapshots<Int, Text>()
  histories.put(2, letters_after(2, "c"))
  before = copy histories
  batch: List<Step<Int, Text>> = [Step(1, 0, each("x", "!")), Step(2, 3, "y"), Step(2, 3, "z")]
  expect recorder.handle_batch(edit histories, edit snapshots, batch) fails OutOfRangeStep {
    step: 1,
    key: 2,
    problem: :missing_events(0, 2),
  }

  expect recorder.handle_batch(
    edit histories,
    edit snapshots,
    batch + [Step(3, 1, "")],
  ) fails StaleStep { step: 3, .. }
  expect histories == before and snapshots.is_empty()
}

test "a batch evolves no event from before a snapshot, and none of a key that it doesn't name" {
  // Evolving a pop of 9 would panic.
  var histories = Histories<Int, StackEvent>(), snapshots = Snapshots<Int, List<u8>>()
  histories.put(1, History.of([:popped(9), :pushed(2)]))
  histories.put(2, History.of([:popped(9)]))
  snapshots[1] = Snapshot { version: 1, state: [1] }
  expect stack.handle_batch(edit histories, edit snapshots, [Step(1, 2, :pop), Step(1, 2, :pop)])
    == [[:popped(2)], [:popped(1)]]
}

test "a step at any version is committed at the version that it was decided on" {
  snapshots = snapshots_of(words([(1, "a"), (2, "bc")]))
  batch: List<Step<Int, Text>> = [
    Step.at_any_version(2, "x"),
    Step.at_any_version(9, "w"),
    Step.at_any_version(1, ""),
    Step(2, 2, "y"),
    Step.at_any_version(2, "z"),
  ]
  expect recorder.prepare_batch(snapshots, batch).commit
    == commit_of([(2, 2, "xyz"), (9, 0, "w"), (1, 1, "")])
}

test "a wrong number is stale, even between steps at any version for its key" {
  var histories = words([(1, "ab")]), snapshots = Snapshots<Int, Text>()
  version = each(0, 1, 3, 1 << 56)
  expect recorder.handle_batch(edit histories, edit snapshots, [
    Step.at_any_version(1, each("x", "!")),
    Step(1, version, each("", "y")),
    Step.at_any_version(1, "z"),
  ]) fails StaleStep { step: 1, key: 1, expected, actual: 2 } and expected == version
  expect histories == words([(1, "ab")]) and snapshots.is_empty()
}

test "a step at any version isn't decided on a snapshot that's ahead of its key" {
  var histories = words([(1, each("", "a"))]), snapshots = snapshots_of(words([(1, "ab")]))
  batch: List<Step<Int, Text>> = [Step.at_any_version(1, "x")]
  expect recorder.handle_batch(edit histories, edit snapshots, batch) fails OutOfRangeStep {
    step: 0,
    key: 1,
    problem: :snapshot_ahead(2, _),
  }
}

type FewKeys = Int where 0 <= it <= 3
type Plates = List<u8> where it.size <= 2

data DrawnStep { key: FewKeys, plates: Plates?, version: DrawnVersion, is_at_any_version: Bool }
type DrawnBatch = List<DrawnStep> where it.size <= 5

// `snapshots` picks one of the sets of snapshots that there have been so far.
data Round { steps: DrawnBatch, snapshots: u8, has_own_storage: Bool }

type Outcome =
  | accepted(List<List<StackEvent>>)
  | stale(StaleStep<Int>)
  | rejected(RejectedStep<Int, StackRejection>)

// The slow model: each key's commands are handled alone, on a copy that's kept if all are accepted.
fn handle_alone(
  edit logs: List<History<StackEvent>>,
  batch: [Step<Int, StackCommand>],
  drawn: [DrawnStep],
) -> Outcome {
  for step, Step { key, expected_version, .. } in batch {
    if drawn[step].is_at_any_version { continue }
    actual = logs[key].version()
    if expected_version != actual {
      return :stale(StaleStep { step, key, expected: expected_version, actual })
    }
  }

  var trial = copy logs, events = List<List<StackEvent>>()
  for step, Step { key, command, .. } in batch {
    var snapshot = stack.start()
    version = trial[key].version()
    events.push(
      stack.handle(edit trial[key], edit snapshot, version, command) catch Rejected { reason } {
        return :rejected(RejectedStep { step, key, reason })
      }
    )
  }

  logs = trial
  :accepted(events)
}

fn handle_in_steps(
  edit histories: Histories<Int, StackEvent>,
  edit snapshots: Snapshots<Int, List<u8>>,
  batch: [Step<Int, StackCommand>],
) -> List<List<StackEvent>> {
  for step in batch {
    stack.resume_key(edit snapshots, step.key, histories.get(step.key))
  }

  prepared = stack.prepare_batch(snapshots, batch)
  histories.append(prepared.commit)
  stack.apply_batch(edit snapshots, prepared.commit)
  prepared.events
}

test "each key ends up as if its accepted commands were handled alone, from whichever snapshots" (
  rounds: List<Round>,
) {
  var logs = List.filled(4, History<StackEvent>())
  var histories = Histories<Int, StackEvent>(), saved = [Snapshots<Int, List<u8>>()].list()
  for round in rounds {
    batch = round.steps.map(step => {
      command: StackCommand = if step.plates is some(more) { :push(more) } else { :pop }
      if step.is_at_any_version {
        return Step<Int, StackCommand>.at_any_version(step.key, command)
      }

      // One wrong number makes a whole batch stale, so they're rarer here than for lone commands.
      Step<Int, StackCommand> {
        key: step.key,
        expected_version: step.version.near(logs[step.key].version(), skewed_one_in: 6),
        command,
      }
    })

    var snapshots = saved[Int(round.snapshots) % saved.size]
    outcome = Outcome.accepted(
      if round.has_own_storage {
        handle_in_steps(edit histories, edit snapshots, batch)
      } else {
        stack.handle_batch(edit histories, edit snapshots, batch)
      }
    ) catch problem {
      match problem {
        StaleStep(stale) => :stale(stale)
        RejectedStep(rejected) => :rejected(rejected)
        else => fail problem
      }
    }

    expect outcome == handle_alone(edit logs, batch, round.steps)
    for key, log in logs {
      expect histories.get(key) == log and histories.keys().has(key) == (log.version() > 0)

      snapshot = stack.snapshot_of(snapshots, key)
      expect snapshot == stack.rebuild(History.of(log.events[..snapshot.version]))
      if outcome is :accepted(_) and batch.any(step => step.key == key) {
        expect snapshot.version == log.version()
      }
    }

    saved.push(snapshots)
  }
}
