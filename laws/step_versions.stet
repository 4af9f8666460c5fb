// The laws of a step's version: every number is checked, and so is the write of a step with none.

part of proved

// Only the payer's number can make a payment stale, and it always does if it's wrong. That's so
// whichever step comes first, whatever events the payee has had, and even if the two are one key.
pub fn only_the_payer_makes_a_payment_stale(
  decider: Tabled,
  edit histories: Histories<Int, Int>,
  edit snapshots: Snapshots<Int, Int>,
  payer: Int,
  seen: Version,
  payee: Int,
  commands: (Int, Int),
  is_payer_first: Bool,
) {
  claim (fails StaleStep) == (seen != (old histories).version(payer))

  debit = Step(payer, seen, commands.0)
  credit = Step.at_any_version(payee, commands.1)
  batch = if is_payer_first { [debit, credit] } else { [credit, debit] }
  _ = decider.handle_batch(edit histories, edit snapshots, batch)
}

// The ways in which a caller can put a number in a step.
pub type Making = passed | built | copied | edited

// Whatever number a sender gives, and however it gets into a step, the batch is stale unless that's
// the key's version. This leaves only a panic as the step is made, which is before any change.
pub fn no_number_skips_the_version_check(
  decider: Tabled,
  edit histories: Histories<Int, Int>,
  edit snapshots: Snapshots<Int, Int>,
  key: Int,
  number: Int,
  command: Int,
  making: Making,
) {
  claim (fails StaleStep) == (number != (old histories).version(key))

  var step = Step(key, 0, command)
  match making {
    :passed => step = Step(key, number, command)
    :built => step = Step { key, expected_version: number, command }
    :copied => step = Step { ..step, expected_version: number }
    :edited => step.expected_version = number
  }

  _ = decider.handle_batch(edit histories, edit snapshots, [step])
}

// However old a writer's snapshots are, no step's events land on a key that has had others since it
// was decided. So even steps at any version can't spend the same money twice.
pub fn no_step_lands_on_events_that_decide_missed(
  decider: Tabled,
  edit histories: Histories<Int, Int>,
  snapshots: Snapshots<Int, Int>,
  batch: TabledBatch,
) {
  claim if succeeds {
    every step in batch {
      decider.snapshot_of(snapshots, step.key).version == (old histories).version(step.key)
    }
  }

  histories.append(decider.prepare_batch(snapshots, batch).commit)
}
