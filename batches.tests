test "a commit lists each key once, in order of first mention, with all of its events in order" {
  snapshots = snapshots_of(words([(1, "a"), (2, "bc"), (3, "d")]))
  batch: List<Step<Int, Text>> = [
    Step(2, 2, "xy"),
    Step(9, 0, "w"),
    Step(1, 1, ""),
    Step(2, 2, "z"),
  ]
  prepared = recorder.prepare_batch(snapshots, batch)
  expect prepared.commit == commit_of([(2, 2, "xyz"), (9, 0, "w"), (1, 1, "")])
  expect prepared.events == [['x', 'y'], ['w'], [], ['z']]
}

test "an empty batch has an empty commit" {
  prepared = recorder.prepare_batch(Snapshots<Int, Text>(), [])
  expect prepared.commit.entries.is_empty() and prepared.events.is_empty()
}

test "a key that comes up again is decided after the batch's earlier events for it" {
  var snapshots = Snapshots<Int, List<u8>>()
  snapshots[1] = Snapshot { version: 1, state: [7] }
  batch: List<Step<Int, StackCommand>> = [
    Step(1, 1, :push([8])),
    Step(2, 0, :push([9])),
    Step(1, 1, :pop),
    Step(2, 0, :pop),
    Step(1, 1, :push([])),
    Step(1, 1, :pop),
  ]
  expect stack.prepare_batch(snapshots, batch).events
    == [[:pushed(8)], [:pushed(9)], [:popped(8)], [:popped(9)], [], [:popped(7)]]
  expect stack.prepare_batch(snapshots, batch + [Step(1, 1, :pop)]) fails RejectedStep {
    step: 6,
    key: 1,
    reason: :empty,
  }
}

test "a rejection names the first step that's rejected" {
  batch: List<Step<Int, Text>> = [Step(1, 0, "a"), Step(2, 0, "!"), Step(3, 0, "!")]
  expect recorder.prepare_batch(Snapshots<Int, Text>(), batch) fails RejectedStep {
    step: 1,
    key: 2,
    reason: "no shouting",
  }
}

test "a stale batch names its first stale step, even if an earlier one would be rejected" {
  snapshots = snapshots_of(words([(1, "a"), (2, "bc")]))
  version = each(0, 1, 3)
  batch: List<Step<Int, Text>> = [
    Step(1, 1, each("x", "!")),
    Step(2, version, each("", "y")),
    Step(3, 5, "z"),
  ]
  expect recorder.prepare_batch(snapshots, batch) fails StaleStep {
    step: 1,
    key: 2,
    expected,
    actual: 2,
  } and expected == version
}

test "every step carries its key's version from before the batch" {
  batch: List<Step<Int, Text>> = [Step(1, 0, "a"), Step(1, 1, "b")]
  expect recorder.prepare_batch(Snapshots<Int, Text>(), batch) fails StaleStep {
    step: 1,
    key: 1,
    expected: 1,
    actual: 0,
  }
}

expect "{StaleStep<Text> { step: 0, key: "ann", expected: 1, actual: 2 }}"
  == `step 0, key "ann": expected version 1, but found version 2`

expect "{RejectedStep { step: 2, key: 7, reason: StackRejection.full }}"
  == "step 2, key 7: the command was rejected: full"
