// Given these events for each key, when this batch comes, then its steps have those outcomes:
//
//     account.given_keys(Map.of_pairs([("ann", [:deposited(50)])]))
//       .when([Step("ann", 1, :withdraw(20)), Step("bob", 0, :deposit(20))])
//       .then([[:withdrawn(20)], [:deposited(20)]])

part of deciders

// A decider and the events that each key has had. It can be asked about any number of batches.
pub type GivenKeys<K: Key + Owned + Copy, C, E: Owned + Copy, S: Owned + Copy, R: Owned + Copy> {
  decider: Decider<C, E, S, R>,
  events: Map<K, List<E>>,
}

// What a batch did. It's for `then` or `then_rejected` to judge.
pub type BatchTrial<K: Key + Owned + Copy, C: Owned + Copy, E: Owned + Copy, S: Owned + Copy, R: Owned + Copy> {
  decider: Decider<C, E, S, R>,
  given: Map<K, List<E>>,
  batch: List<Step<K, C>>,
  snapshots: Snapshots<K, S> = Map(),
  stale: StaleStep<K>? = none,
  // Each step's decision, as far as the first rejection. A stale batch has none.
  actual: List<Decision<E, R>> = [],
  commit: BatchCommit<K, E>? = none,
}
  claim if @commit is some(commit) { commit.lists_each_key_once() }

// How a step differs from what the test expects.
pub type StepDifference =
  | outcome(Difference)
  // The step's version isn't the number of events that were given for its key.
  | stale(Stale)
  // The test expects something of a step that's past the batch's end.
  | missing_step
  // The test's events end before this step.
  | extra_step

// A failed test's report on the first step that differs. A step past the batch's end has no key.
pub data BatchMismatch<K: Key + Owned + Copy, C: Owned + Copy, E: Owned + Copy, R: Owned + Copy> {
  step: Size,
  key: K?,
  difference: StepDifference,
  // This step's outcomes, if the test names one and if it was decided.
  expected: Decision<E, R>?,
  actual: Decision<E, R>?,
  batch: List<Step<K, C>>,
  given: Map<K, List<E>>,
}

StepDifference is Shown {
  fn text(self) -> Text {
    match self {
      :outcome(difference) => "{difference}"
      :stale(stale) => "{stale}"
      :missing_step => "the batch has no such step"
      :extra_step => "the step wasn't expected"
    }
  }
}

BatchMismatch<K: Shown, C: Shown, E: Shown, R: Shown> is Shown {
  fn text(self) -> Text {
    var report = if @key is some(key) { step_text(@step, key) } else { "step {@step}" }
    report += ": {@difference}\n  given:    {@given}\n  when:     {@batch}"
    if @expected is some(expected) { report += "\n  expected: {expected}" }
    if @actual is some(actual) { report += "\n  actual:   {actual}" }
    report
  }
}

pub fn Decider.given_keys<Command, Event, State, Rejection, K: Key + Owned + Copy>(
  self,
  take events: Map<K, List<Event>>,
) -> GivenKeys<K, Command, Event, State, Rejection> {
  GivenKeys { decider: self, events }
}

pub fn GivenKeys.when<K, C: Owned + Copy, E, S, R>(
  self,
  batch: [Step<K, C>],
) -> BatchTrial<K, C, E, S, R> {
  var trial = BatchTrial<K, C, E, S, R> { decider: @decider, given: @events, batch: copy batch }

  // Like `handle_batch`, this evolves no key that the batch doesn't name.
  for Step { key, .. } in batch {
    if trial.snapshots.has(key) { continue }
    events = @events.get(key) else continue
    var state = @decider.initial
    @decider.fold(edit state, events)
    trial.snapshots[key] = Snapshot { version: events.size, state }
  }

  {
    prepared = @decider.prepare_batch(trial.snapshots, batch)
    trial.actual = prepared.events.map(events => :accepted(events))
    trial.commit = prepared.commit
  } catch problem {
    match problem {
      StaleStep(stale) => trial.stale = stale
      // An earlier step may be the first that differs, so the report needs those too.
      RejectedStep { step, reason, .. } => {
        earlier = @decider.prepare_batch(trial.snapshots, batch[..step]) catch _ {
          panic("the steps before the first rejection were accepted")
        }

        trial.actual = earlier.events.map(events => :accepted(events))
        trial.actual.push(:rejected(reason))
      }
    }
  }

  trial
}

// Fails unless the batch was accepted, and each step had exactly these events. They're then
// applied, so that the test panics if `handle_batch` would.
pub fn BatchTrial.then<K, C, E: Equal, S, R: Equal>(self, take events: List<List<E>>)
    fails BatchMismatch<K, C, E, R> {
  @check_versions()
  for step, expected in events { @check_step(step, :accepted(expected)) }
  if events.size < @batch.size { fail @mismatch(events.size, :extra_step, none) }

  // Nothing reads these snapshots.
  if @commit is some(commit) {
    var snapshots = copy @snapshots
    @decider.apply_checked(edit snapshots, commit)
  }
}

// Fails unless the batch was rejected at exactly this step, for exactly this reason.
pub fn BatchTrial.then_rejected<K, C, E: Equal, S, R: Equal>(self, step: Size, take reason: R)
    fails BatchMismatch<K, C, E, R> {
  @check_versions()
  if @actual.last() is some(:rejected(_)) and @actual.size <= step {
    fail @mismatch(@actual.size - 1, :outcome(:should_be_accepted), none)
  }

  @check_step(step, :rejected(reason))
}

fn BatchTrial.check_versions(self) fails BatchMismatch<K, C, E, R> {
  if @stale is some(StaleStep { step, expected, actual, .. }) {
    fail @mismatch(step, :stale(Stale { expected, actual }), none)
  }
}

// The steps before this one have to have been accepted.
fn BatchTrial.check_step<K, C, E: Equal, S, R: Equal>(
  self,
  step: Size,
  take expected: Decision<E, R>,
) fails BatchMismatch<K, C, E, R> {
  if step >= @batch.size { fail @mismatch(step, :missing_step, expected) }
  if first_difference(expected, @actual[step]) is some(difference) {
    fail @mismatch(step, :outcome(difference), expected)
  }
}

fn BatchTrial.mismatch(
  self,
  step: Size,
  difference: StepDifference,
  take expected: Decision<E, R>?,
) -> BatchMismatch<K, C, E, R> {
  BatchMismatch {
    step,
    key: @batch.get(step)?.key,
    difference,
    expected,
    actual: @actual.get(step),
    batch: @batch,
    given: @given,
  }
}
