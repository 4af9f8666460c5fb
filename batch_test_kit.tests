import sim
import tasks

const given = recorder.given_keys(Map<Int, List<Char>>.of_pairs([(1, ['a']), (2, ['b', 'c'])]))

test "a batch with the right outcome passes" {
  expect given.when([Step(1, 1, "xy"), Step(9, 0, ""), Step(1, 1, "z")])
    .then([['x', 'y'], [], ['z']]) succeeds
  expect given.when([Step(1, 1, "x"), Step(2, 2, "!")]).then_rejected(1, "no shouting") succeeds
  expect given.when([]).then([]) succeeds
}

test "a step at any version needs no count of the given events, but a number beside it does" {
  batch: List<Step<Int, Text>> = [Step.at_any_version(2, "x"), Step.at_any_version(9, "y")]
  expect given.when(batch).then([['x'], ['y']]) succeeds
  expect given.when(batch + [Step.at_any_version(1, "!")]).then_rejected(2, "no shouting") succeeds
  expect report_on_events(batch + [Step(2, 3, "z")], ["x", "y", "z"])
    == "step 2, key 2: expected version 3, but found version 2"
}

// The first line of the report on a test that expects these words of a batch.
fn report_on_events(batch: List<Step<Int, Text>>, expected: List<Text>) -> Text {
  given.when(batch).then(expected.map(word => word.char_list())) catch mismatch {
    return "{mismatch}".lines()[0]
  }

  "passed"
}

test report_on_events {
  [Step(1, 1, "x"), Step(2, 2, "yz")], ["x", "yw"] => "step 1, key 2: the event at index 1 is wrong"
  [Step(1, 1, "x"), Step(2, 2, "yz")], ["xy", "z"] => "step 0, key 1: the event at index 1 is missing"
  [Step(1, 1, "x"), Step(2, 2, "!")], ["x", "y"]   => "step 1, key 2: the command should have been accepted"
  [Step(1, 1, "x"), Step(2, 2, "!")], ["w", "y"]   => "step 0, key 1: the event at index 0 is wrong"
  [Step(1, 1, "x"), Step(2, 2, "!")], ["x"]        => "step 1, key 2: the step wasn't expected"
  [Step(1, 1, "x"), Step(2, 2, "")], ["x"]         => "step 1, key 2: the step wasn't expected"
  [Step(1, 1, "x")], ["x", ""]                     => "step 1: the batch has no such step"
  [Step(1, 1, "x"), Step(2, 1, "y")], ["x", "y"]   => "step 1, key 2: expected version 1, but found version 2"
}

fn report_on_rejection(batch: List<Step<Int, Text>>, step: Size) -> Text {
  given.when(batch).then_rejected(step, "no") catch mismatch { return "{mismatch}".lines()[0] }
  "passed"
}

test report_on_rejection {
  [Step(1, 1, "x"), Step(2, 2, "!")], 0 => "step 0, key 1: the command should have been rejected"
  [Step(1, 1, "x"), Step(2, 2, "!")], 1 => "step 1, key 2: the command was rejected for another reason"
  [Step(1, 1, "!"), Step(2, 2, "!")], 1 => "step 0, key 1: the command should have been accepted"
  [Step(1, 1, "x")], 1                  => "step 1: the batch has no such step"
  [Step(1, 1, "!"), Step(9, 1, "y")], 0 => "step 1, key 9: expected version 1, but found version 0"
}

test "a report shows the whole scenario, and the step's outcomes" {
  var report = ""
  given.when([Step(2, 2, "x")]).then([['y']]) catch mismatch { report = "{mismatch}" }

  expect report == """
    step 0, key 2: the event at index 0 is wrong
      given:    Map \{ 1: ['a'], 2: ['b', 'c'] }
      when:     [Step \{ key: 2, expected_version: 2, command: "x" }]
      expected: accepted(['y'])
      actual:   accepted(['x'])
    """
}

test "a batch doesn't pass if `evolve` panics on its events" {
  sim.allow_panics(1)
  trial = careless.given_keys(Map<Int, List<u8>>.of_pairs([(1, [200])]))
    .when([Step(2, 0, :accepted([1])), Step(1, 1, :accepted([56]))])
  expect trial.then([[1], [55]]) fails BatchMismatch { step: 1, .. }
  expect tasks.isolated(() => trial.then([[1], [56]])) fails tasks.StopReport { reason: :panic, .. }
}

type CarelessStep = Step<Bool, Decision<u8, Bool>>
type Outcome = accepted(List<List<u8>>) | rejected(step: Size, reason: Bool)

// What `handle_batch` makes of a batch, or none if it's stale or it panics.
fn handled(events: Map<Bool, List<u8>>, batch: List<CarelessStep>) -> Outcome? {
  tasks.isolated(() => {
    var histories = Histories<Bool, u8>(), snapshots = Snapshots<Bool, u8>()
    for key, own in events { histories.put(key, History.of(own)) }
    Outcome.accepted(
      careless.handle_batch(edit histories, edit snapshots, batch)
    ) catch RejectedStep { step, reason, .. } {
      :rejected(step, reason)
    }
  }) catch _ {
    none
  }
}

fn passes(events: Map<Bool, List<u8>>, batch: List<CarelessStep>, expected: Outcome) -> Bool {
  tasks.isolated(() => {
    trial = careless.given_keys(events).when(batch)
    match expected {
      :accepted(step_events) => trial.then(step_events)
      :rejected(step, reason) => trial.then_rejected(step, reason)
    }
  }) catch _ {
    return false
  }

  true
}

// The outcome that these steps' commands ask `careless` for.
fn asked_for(batch: [CarelessStep]) -> Outcome {
  var events = List<List<u8>>()
  for index, step in batch {
    match step.command {
      :accepted(own) => events.push(own)
      :rejected(reason) => return :rejected(index, reason)
    }
  }

  :accepted(events)
}

test "a test passes exactly when `handle_batch` gives its outcome, wherever `evolve` may panic" (
  events: Map<Bool, List<u8>>,
  drawn: List<CarelessStep>,
  other: Outcome,
) {
  sim.allow_panics(2)
  current = drawn.map(step => Step(step.key, events.get(step.key)?.size else 0, step.command))
  mixed =
    current.map(step => if step.key { Step.at_any_version(step.key, step.command) } else { step })
  batch = each(drawn, current, mixed)
  expected = each(asked_for(batch), asked_for(batch.first_items(1)), other)
  expect passes(events, batch, expected) == (handled(events, batch) == expected)
}
