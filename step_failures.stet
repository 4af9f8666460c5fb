// The ways in which a batch fails. Each names the first step at fault, and its key.

part of deciders

// The version that a step expected isn't its key's current one. Steps are numbered from 0.
pub data StaleStep<K: Owned + Copy> { step: Size, key: K, expected: Version, actual: Version }

StaleStep<K: Shown> is Shown {
  fn text(self) -> Text {
    "{step_text(@step, @key)}: {Stale { expected: @expected, actual: @actual }}"
  }
}

// `decide` rejected a step's command.
pub data RejectedStep<K: Owned + Copy, Rejection: Owned + Copy> {
  step: Size,
  key: K,
  reason: Rejection,
}

RejectedStep<K: Shown, Rejection: Shown> is Shown {
  fn text(self) -> Text { "{step_text(@step, @key)}: {Rejected { reason: @reason }}" }
}

// The events on hand can't bring the snapshot of a step's key up to date.
pub data OutOfRangeStep<K: Owned + Copy> { step: Size, key: K, problem: OutOfRange }

OutOfRangeStep<K: Shown> is Shown {
  fn text(self) -> Text { "{step_text(@step, @key)}: {@problem}" }
}

fn step_text<K: Shown>(step: Size, key: K) -> Text { "step {step}, key {part_text(key)}" }
