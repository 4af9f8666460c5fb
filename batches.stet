// Handles commands for several keys as one batch, which lands on all of them or on none.
//
// `handle_batch` does it all for histories in memory. With your own storage, call `prepare_batch`,
// write the commit, and then call `apply_batch`.

part of deciders

// One command of a batch. The version is the one that the sender last saw for the key, from before
// the batch, even if an earlier step names the same key.
pub data Step<K: Owned + Copy, Command> { key: K, expected_version: Version, command: Command }

pub fn Step.new(take key: K, expected_version: Version, take command: Command) -> Step<K, Command> {
  Step { key, expected_version, command }
}

// An accepted batch that hasn't been written yet: what to write, and each step's events.
pub data Prepared<K: Owned + Copy, Event: Owned + Copy> {
  commit: BatchCommit<K, Event>,
  events: List<List<Event>>,
}

// The version that a step expected isn't its key's current one. Steps are numbered from 0.
pub data StaleStep<K: Owned + Copy> { step: Size, key: K, expected: Version, actual: Version }

StaleStep<K: Shown> is Shown {
  fn text(self) -> Text {
    "{step_text(@step, @key)}: {Stale { expected: @expected, actual: @actual }}"
  }
}

// `decide` rejected a step's command.
pub data RejectedStep<K: Owned + Copy, Rejection: Owned + Copy> {
  step: Size,
  key: K,
  reason: Rejection,
}

RejectedStep<K: Shown, Rejection: Shown> is Shown {
  fn text(self) -> Text { "{step_text(@step, @key)}: {Rejected { reason: @reason }}" }
}

// The events on hand can't bring the snapshot of a step's key up to date.
pub data OutOfRangeStep<K: Owned + Copy> { step: Size, key: K, problem: OutOfRange }

OutOfRangeStep<K: Shown> is Shown {
  fn text(self) -> Text { "{step_text(@step, @key)}: {@problem}" }
}

fn step_text<K: Shown>(step: Size, key: K) -> Text { "step {step}, key {part_text(key)}" }

// Checks every step's version, decides the steps in order, and returns what to write. It changes
// nothing. As with `prepare`, the snapshots of the batch's keys should be up to date.
pub fn Decider.prepare_batch<Command, Event, State, Rejection, K: Key + Owned + Copy>(
  self,
  snapshots: Snapshots<K, State>,
  batch: [Step<K, Command>],
) -> Prepared<K, Event> fails StaleStep<K> | RejectedStep<K, Rejection> {
  claim if succeeds { result.commit.lists_each_key_once() }

  check_steps(batch, key => version_in(snapshots, key))

  var entries = Map<K, KeyCommit<K, Event>>(), drafts = Map<K, Draft<State>>()
  var step_events = List<List<Event>>()
  for index, step in batch {
    invariant every key, entry in entries { entry.key == key }

    key = step.key
    edit entry = entries.get_or_insert_by(key, () => KeyCommit {
      key,
      expected_version: step.expected_version,
      events: [],
    })

    decision = if entry.events.is_empty() {
      @decide(@state_in(snapshots, key), step.command)
    } else {
      edit draft = drafts.get_or_insert_by(key, () => Draft { state: @state_in(snapshots, key) })
      @fold(edit draft.state, entry.events[draft.applied..])
      draft.applied = entry.events.size
      @decide(draft.state, step.command)
    }

    match take decision {
      :accepted(events) => {
        entry.events.extend(events)
        step_events.push(events)
      }
      :rejected(reason) => fail RejectedStep { step: index, key, reason }
    }
  }

  Prepared { commit: BatchCommit { entries: entries.values() }, events: step_events }
}

// A copy of a key's state, with the first few of the batch's events for it applied. It's only made
// when a key comes up again after getting events, and then serves all of that key's later steps.
type Draft<State: Owned + Copy> { state: State, applied: Size = 0 }

// Decides a batch, appends its events to the histories and the snapshots, and returns each step's.
// Its keys' snapshots are brought up to date first, and stay so if it's then rejected.
pub fn Decider.handle_batch<Command, Event, State, Rejection, K: Key + Owned + Copy>(
  self,
  edit histories: Histories<K, Event>,
  edit snapshots: Snapshots<K, State>,
  batch: [Step<K, Command>],
) -> List<List<Event>> fails StaleStep<K> | OutOfRangeStep<K> | RejectedStep<K, Rejection> {
  check_steps(batch, key => histories.version(key))
  for index, step in batch {
    @resume_key(edit snapshots, step.key, histories.get(step.key)) catch failure {
      fail OutOfRangeStep { step: index, key: step.key, problem: failure.problem }
    }
  }

  prepared = @prepare_batch(snapshots, batch)
  check_room(prepared.commit)

  // The snapshots take the events first, so that no history gets one on which `evolve` panics.
  @apply_checked(edit snapshots, prepared.commit)
  histories.append_checked(prepared.commit)
  prepared.events
}

fn check_steps<K: Owned + Copy, Command>(batch: [Step<K, Command>], version_of: fn(K) -> Version)
    fails StaleStep<K> {
  for index, step in batch {
    actual = version_of(step.key)
    if step.expected_version != actual {
      fail StaleStep { step: index, key: step.key, expected: step.expected_version, actual }
    }
  }
}
