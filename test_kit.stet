// Given these events, when this command comes, then it has that outcome:
//
//     account.given([:deposited(50)]).when(:withdraw(20)).then([:withdrawn(20)])

part of deciders

// A decider and the events that have happened. It can be asked about any number of commands.
pub type Given<Command, Event: Owned + Copy, State: Owned + Copy, Rejection: Owned + Copy> {
  decider: Decider<Command, Event, State, Rejection>,
  events: List<Event>,
}

// What a command did. It's for `then` or `then_rejected` to judge.
pub type Trial<Command: Owned + Copy, Event: Owned + Copy, State: Owned + Copy, Rejection: Owned + Copy> {
  decider: Decider<Command, Event, State, Rejection>,
  given: List<Event>,
  state: State,
  command: Command,
  actual: Decision<Event, Rejection>,
}

// The first way in which an outcome isn't the expected one. Events are indexed from 0.
pub type Difference =
  | wrong_event(index: Size)
  | missing_event(index: Size)
  | extra_event(index: Size)
  | wrong_rejection
  | should_be_accepted
  | should_be_rejected

// A failed test's report. The test runner prints its fields, so the most useful ones come first.
pub data Mismatch<Command: Owned + Copy, Event: Owned + Copy, State: Owned + Copy, Rejection: Owned + Copy> {
  difference: Difference,
  expected: Decision<Event, Rejection>,
  actual: Decision<Event, Rejection>,
  command: Command,
  // The state that the given events led to, on which the command was decided.
  state: State,
  given: List<Event>,
}

Difference is Shown {
  fn text(self) -> Text {
    match self {
      :wrong_event(index) => "the event at index {index} is wrong"
      :missing_event(index) => "the event at index {index} is missing"
      :extra_event(index) => "the event at index {index} wasn't expected"
      :wrong_rejection => "the command was rejected for another reason"
      :should_be_accepted => "the command should have been accepted"
      :should_be_rejected => "the command should have been rejected"
    }
  }
}

Mismatch<C: Shown, E: Shown, S: Shown, R: Shown> is Shown {
  fn text(self) -> Text {
    """
      {@difference}
        given:    {@given}
        state:    {@state}
        when:     {@command}
        expected: {@expected}
        actual:   {@actual}
      """
  }
}

pub fn Decider.given(self, take events: List<Event>) -> Given<Command, Event, State, Rejection> {
  Given { decider: self, events }
}

pub fn Given.when<Command: Owned + Copy, Event, State, Rejection>(
  self,
  command: Command,
) -> Trial<Command, Event, State, Rejection> {
  var state = @decider.initial
  @decider.fold(edit state, @events)
  actual = @decider.decide(state, command)
  Trial { decider: @decider, given: @events, state, command, actual }
}

// Fails unless the command was accepted with exactly these events, in this order. They're then
// applied, so that the test panics if `handle` would.
pub fn Trial.then<Command, Event: Equal, State, Rejection: Equal>(self, take events: List<Event>)
    fails Mismatch<Command, Event, State, Rejection> {
  @check(:accepted(events))
}

// Fails unless the command was rejected for exactly this reason.
pub fn Trial.then_rejected<Command, Event: Equal, State, Rejection: Equal>(
  self,
  take reason: Rejection,
) fails Mismatch<Command, Event, State, Rejection> {
  @check(:rejected(reason))
}

fn Trial.check<Command, Event: Equal, State, Rejection: Equal>(
  self,
  take expected: Decision<Event, Rejection>,
) fails Mismatch<Command, Event, State, Rejection> {
  if first_difference(expected, @actual) is some(difference) {
    fail Mismatch {
      difference,
      expected,
      actual: @actual,
      command: @command,
      state: @state,
      given: @given,
    }
  }

  // Nothing reads this state. `handle` would panic if `evolve` does, so the test has to as well.
  if @actual is :accepted(events) {
    var state = copy @state
    @decider.fold(edit state, events)
  }
}

fn first_difference<Event: Equal, Rejection: Equal>(
  expected: Decision<Event, Rejection>,
  actual: Decision<Event, Rejection>,
) -> Difference? {
  claim (result is none) == (expected == actual)

  match (expected, actual) {
    (:accepted(wanted), :accepted(got)) => first_event_difference(wanted, got)
    (:rejected(wanted), :rejected(got)) => if wanted == got { none } else { :wrong_rejection }
    (:accepted(_), :rejected(_)) => :should_be_accepted
    (:rejected(_), :accepted(_)) => :should_be_rejected
  }
}

fn first_event_difference<Event: Equal>(expected: [Event], actual: [Event]) -> Difference? {
  claim (result is none) == (expected == actual)

  // The events agree up to the index, and differ there in the way that it says.
  claim if result is some(difference) {
    match difference {
      :wrong_event(at) => at < min(expected.size, actual.size)
        and expected[..at] == actual[..at]
        and expected[at] != actual[at]
      :missing_event(at) => at < expected.size and expected[..at] == actual
      :extra_event(at) => at < actual.size and actual[..at] == expected
      else => false
    }
  }

  for index, event in expected {
    if index == actual.size { return :missing_event(index) }
    if actual[index] != event { return :wrong_event(index) }
  }

  if actual.size > expected.size { :extra_event(expected.size) } else { none }
}
