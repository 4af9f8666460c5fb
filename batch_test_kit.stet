// Given these events for each key, when this batch comes, then its steps have those outcomes:
//
//     account.given_keys(Map.of_pairs([("ann", [:deposited(50)])]))
//       .when([Step("ann", 1, :withdraw(20)), Step("bob", 0, :deposit(20))])
//       .then([[:withdrawn(20)], [:deposited(20)]])

part of deciders

// A decider and the events that each key has had. It can be asked about any number of batches.
pub type GivenKeys<K: Key + Owned + Copy, C, E: Owned + Copy, S: Owned + Copy, R: Owned + Copy> {
  decider: Decider<C, E, S, R>,
  events: Map<K, List<E>>,
}

// What a batch did. It's for `then` or `then_rejected` to judge.
pub type BatchTrial<K: Key + Owned + Copy, C: Owned + Copy, E: Owned + Copy, S: Owned + Copy, R: Owned + Copy> {
  decider: Decider<C, E, S, R>,
  given: Map<K, List<E>>,
  batch: List<Step<K, C>>,
  // The snapshots that the batch was decided on.
  snapshots: Snapshots<K, S>,
  outcome: BatchOutcome<K, E, R>,
}
  claim if @outcome is :accepted(prepared) { prepared.commit.lists_each_key_once() }

type BatchOutcome<K: Owned + Copy, E: Owned + Copy, R: Owned + Copy> =
  | stale(StaleStep<K>)
  // An earlier step may be the first that differs from the test, so this has their events too.
  | rejected(rejection: RejectedStep<K, R>, earlier: List<List<E>>)
  | accepted(Prepared<K, E>)

// What `decide` said of a step, or none if the batch didn't get that far.
fn BatchOutcome.decision_at(self, step: Size) -> Decision<E, R>? {
  match self {
    :stale(_) => none
    :rejected(rejection, _) if step == rejection.step => :rejected(rejection.reason)
    :rejected(_, earlier) => :accepted(try earlier.get(step))
    :accepted(prepared) => :accepted(try prepared.events.get(step))
  }
}

// How a step differs from what the test expects.
pub type StepDifference =
  | outcome(Difference)
  // The step's version isn't the number of events that were given for its key.
  | stale(Stale)
  // The test expects something of a step that's past the batch's end.
  | missing_step
  // The test's events end before this step.
  | extra_step

// A failed test's report on the first step that differs. A step past the batch's end has no key.
pub data BatchMismatch<K: Key + Owned + Copy, C: Owned + Copy, E: Owned + Copy, R: Owned + Copy> {
  step: Size,
  key: K?,
  difference: StepDifference,
  // This step's outcomes, if the test names one and if it was decided.
  expected: Decision<E, R>?,
  actual: Decision<E, R>?,
  batch: List<Step<K, C>>,
  given: Map<K, List<E>>,
}

StepDifference is Shown {
  fn text(self) -> Text {
    match self {
      :outcome(difference) => "{difference}"
      :stale(stale) => "{stale}"
      :missing_step => "the batch has no such step"
      :extra_step => "the step wasn't expected"
    }
  }
}

BatchMismatch<K: Shown, C: Shown, E: Shown, R: Shown> is Shown {
  fn text(self) -> Text {
    var report = if @key is some(key) { step_text(@step, key) } else { "step {@step}" }
    report += ": {@difference}\n  given:    {@given}\n  when:     {@batch}"
    if @expected is some(expected) { report += "\n  expected: {expected}" }
    if @actual is some(actual) { report += "\n  actual:   {actual}" }
    report
  }
}

pub fn Decider.given_keys<Command, Event, State, Rejection, K: Key + Owned + Copy>(
  self,
  take events: Map<K, List<Event>>,
) -> GivenKeys<K, Command, Event, State, Rejection> {
  GivenKeys { decider: self, events }
}

pub fn GivenKeys.when<K, C: Owned + Copy, E, S, R>(
  self,
  batch: [Step<K, C>],
) -> BatchTrial<K, C, E, S, R> {
  snapshots = @snapshots_for(batch)
  outcome = @outcome_of(snapshots, batch)
  BatchTrial { decider: @decider, given: @events, batch: copy batch, snapshots, outcome }
}

// Like `handle_batch`, this evolves no key that the batch doesn't name.
fn GivenKeys.snapshots_for(self, batch: [Step<K, C>]) -> Snapshots<K, S> {
  var snapshots = Snapshots<K, S>()
  for Step { key, .. } in batch {
    if snapshots.has(key) { continue }
    events = @events.get(key) else continue
    var state = @decider.initial
    @decider.fold(edit state, events)
    snapshots[key] = Snapshot { version: events.size, state }
  }

  snapshots
}

fn GivenKeys.outcome_of(
  self,
  snapshots: Snapshots<K, S>,
  batch: [Step<K, C>],
) -> BatchOutcome<K, E, R> {
  claim if result is :accepted(prepared) { prepared.commit.lists_each_key_once() }

  prepared = @decider.prepare_batch(snapshots, batch) catch problem {
    match problem {
      StaleStep(stale) => return :stale(stale)
      RejectedStep(rejection) => {
        // The failure doesn't hold the earlier steps' events, so those are prepared again.
        earlier = @decider.prepare_batch(snapshots, batch[..rejection.step]) catch _ {
          panic("the steps before the first rejection were accepted")
        }

        return :rejected(rejection, earlier.events)
      }
    }
  }

  :accepted(prepared)
}

// Fails unless the batch was accepted, and each step had exactly these events. They're then
// applied, so that the test panics if `handle_batch` would.
pub fn BatchTrial.then<K, C, E: Equal, S, R: Equal>(self, take events: List<List<E>>)
    fails BatchMismatch<K, C, E, R> {
  match @outcome {
    :stale(stale) => fail @stale_mismatch(stale)
    :rejected(RejectedStep { step, .. }, _) => {
      @check_steps_before(step, events)
      fail @mismatch(step, :outcome(:should_be_accepted), @expected_at(step, events))
    }
    :accepted(prepared) => {
      @check_steps_before(max(@batch.size, events.size), events)

      // Nothing reads these snapshots.
      var snapshots = copy @snapshots
      @decider.apply_entries(edit snapshots, prepared.commit)
    }
  }
}

// Fails unless the batch was rejected at exactly this step, for exactly this reason.
pub fn BatchTrial.then_rejected<K, C, E: Equal, S, R: Equal>(self, step: Size, take reason: R)
    fails BatchMismatch<K, C, E, R> {
  match @outcome {
    :stale(stale) => fail @stale_mismatch(stale)
    :rejected(rejection, _) if rejection.step < step =>
      fail @mismatch(rejection.step, :outcome(:should_be_accepted), none)
    :rejected(_, _) | :accepted(_) => @check_step(step, :rejected(reason))
  }
}

// Fails unless each step before `end` was accepted with the events that the test gives it.
fn BatchTrial.check_steps_before<K, C, E: Equal, S, R: Equal>(self, end: Size, events: [List<E>])
    fails BatchMismatch<K, C, E, R> {
  for step in 0..end { @check_step(step, @expected_at(step, events)) }
}

// What a test's events expect of a step. It fails if they end before it.
fn BatchTrial.expected_at(self, step: Size, events: [List<E>]) -> Decision<E, R>
    fails BatchMismatch<K, C, E, R> {
  :accepted(events.get(step) else fail @mismatch(step, :extra_step, none))
}

// The steps before this one have to have been accepted, so one with no decision is past the end.
fn BatchTrial.check_step<K, C, E: Equal, S, R: Equal>(
  self,
  step: Size,
  take expected: Decision<E, R>,
) fails BatchMismatch<K, C, E, R> {
  actual = @outcome.decision_at(step) else fail @mismatch(step, :missing_step, expected)
  if first_difference(expected, actual) is some(difference) {
    fail @mismatch(step, :outcome(difference), expected)
  }
}

fn BatchTrial.stale_mismatch(self, stale: StaleStep<K>) -> BatchMismatch<K, C, E, R> {
  @mismatch(stale.step, :stale(Stale { expected: stale.expected, actual: stale.actual }), none)
}

fn BatchTrial.mismatch(
  self,
  step: Size,
  difference: StepDifference,
  take expected: Decision<E, R>?,
) -> BatchMismatch<K, C, E, R> {
  BatchMismatch {
    step,
    key: @batch.get(step)?.key,
    difference,
    expected,
    actual: @outcome.decision_at(step),
    batch: @batch,
    given: @given,
  }
}
