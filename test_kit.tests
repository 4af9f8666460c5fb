import sim
import tasks

test "a scenario with the right outcome passes" {
  one_plate = stack.given([:pushed(1), :pushed(2), :popped(2)])
  expect one_plate.when(:pop).then([:popped(1)]) succeeds
  expect one_plate.when(:push([3, 4])).then([:pushed(3), :pushed(4)]) succeeds
  expect one_plate.when(:push([])).then([]) succeeds
  expect stack.given([]).when(:pop).then_rejected(:empty) succeeds
}

test "a report names the first event that differs" {
  trial = recorder.given([]).when("abc")
  expect trial.then("axy".char_list()) fails Mismatch { difference: :wrong_event(1), .. }
  expect trial.then("bac".char_list()) fails Mismatch { difference: :wrong_event(0), .. }
  expect trial.then("abcde".char_list()) fails Mismatch { difference: :missing_event(3), .. }
  expect trial.then("a".char_list()) fails Mismatch { difference: :extra_event(1), .. }
  expect trial.then([]) fails Mismatch { difference: :extra_event(0), .. }
}

test "a rejection isn't mistaken for another, or for no events" {
  empty = stack.given([])
  expect empty.when(:pop).then_rejected(:full) fails Mismatch { difference: :wrong_rejection, .. }
  expect empty.when(:pop).then([]) fails Mismatch { difference: :should_be_accepted, .. }
  expect empty.when(:push([])).then_rejected(:full) fails Mismatch {
    difference: :should_be_rejected,
    ..,
  }
}

test "a report shows the whole scenario" {
  var report = ""
  recorder.given(['a', 'b']).when("cd").then(['c', 'x']) catch mismatch { report = "{mismatch}" }

  expect report == """
    the event at index 1 is wrong
      given:    ['a', 'b']
      state:    ^ab
      when:     cd
      expected: accepted(['c', 'x'])
      actual:   accepted(['c', 'd'])
    """
}

test "a combined decider is tested like any other" {
  given = combine(stack, recorder).given([:right('a'), :left(:pushed(1))])
  expect given.when(:left(:pop)).then([:left(:popped(1))]) succeeds
  expect given.when(:right("!")).then_rejected(:right("no shouting")) succeeds
}

test "a scenario doesn't pass if `evolve` panics on its events" {
  sim.allow_panics(1)
  trial = careless.given([200]).when(:accepted([55, 1]))
  expect tasks.isolated(() => trial.then([55, 1])) fails tasks.StopReport { reason: :panic, .. }
}

test "wrong events get a report, even if `evolve` would panic on them" {
  trial = careless.given([200]).when(:accepted([56]))
  expect trial.then([55]) fails Mismatch { difference: :wrong_event(0), .. }
}

// What `handle` makes of a command, or none if it panics.
fn handled(given: List<u8>, command: Decision<u8, Bool>) -> Decision<u8, Bool>? {
  tasks.isolated(() => {
    var history = History.of(given), snapshot = careless.start()
    Decision<u8, Bool>.accepted(
      careless.handle(edit history, edit snapshot, given.size, command)
    ) catch Rejected { reason } {
      :rejected(reason)
    }
  }) catch _ {
    none
  }
}

fn passes(given: List<u8>, command: Decision<u8, Bool>, expected: Decision<u8, Bool>) -> Bool {
  tasks.isolated(() => {
    trial = careless.given(given).when(command)
    match expected {
      :accepted(events) => trial.then(events)
      :rejected(reason) => trial.then_rejected(reason)
    }
  }) catch _ {
    return false
  }

  true
}

// The law in proved.stet says the same, but only of runs that don't panic.
test "a scenario passes exactly when `handle` gives its outcome, wherever `evolve` may panic" (
  given: List<u8>,
  command: Decision<u8, Bool>,
  other: Decision<u8, Bool>,
) {
  sim.allow_panics(2)
  expected = each(command, other)
  expect passes(given, command, expected) == (handled(given, command) == expected)
}

fn wording(difference: Difference) -> Text { "{difference}" }

test wording {
  :missing_event(2)   => "the event at index 2 is missing"
  :extra_event(1)     => "the event at index 1 wasn't expected"
  :wrong_rejection    => "the command was rejected for another reason"
  :should_be_accepted => "the command should have been accepted"
  :should_be_rejected => "the command should have been rejected"
}
