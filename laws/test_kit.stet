// The laws of the test kit: it agrees with `handle`, and its reports are true.

part of proved

// A scenario passes exactly when a real history of its events would give its command that outcome.
pub fn scenarios_agree_with_handling(
  decider: Tabled,
  given: List<Int>,
  command: Int,
  expected: Decision<Int, Int>,
) -> Bool {
  claim succeeds and result

  var history = History.of(given), snapshot = decider.start()
  actual = Decision<Int, Int>.accepted(
    decider.handle(edit history, edit snapshot, given.size, command)
  ) catch Rejected { reason } {
    :rejected(reason)
  }

  trial = decider.given(given).when(command)
  match expected {
    :accepted(events) => trial.then(events) catch _ { return actual != expected }
    :rejected(reason) => trial.then_rejected(reason) catch _ { return actual != expected }
  }

  actual == expected
}

// A failed scenario's report gives what was asked, what happened, and where the two first differ.
pub fn reports_are_true(
  decider: Tabled,
  given: List<Int>,
  command: Int,
  expected: Decision<Int, Int>,
) -> Bool {
  claim succeeds and result

  state = decider.rebuild(History.of(given)).state
  actual = decider.decide(state, command)
  trial = decider.given(given).when(command)
  {
    match expected {
      :accepted(events) => trial.then(events)
      :rejected(reason) => trial.then_rejected(reason)
    }
  } catch report {
    difference = report.difference
    return report == Mismatch { difference, expected, actual, command, state, given }
      and is_first_difference(difference, expected, actual)
  }

  true
}

fn is_first_difference(
  difference: Difference,
  expected: Decision<Int, Int>,
  actual: Decision<Int, Int>,
) -> Bool {
  match (difference, expected, actual) {
    (:wrong_event(at), :accepted(wanted), :accepted(got)) =>
      at < min(wanted.size, got.size) and wanted[..at] == got[..at] and wanted[at] != got[at]
    (:missing_event(at), :accepted(wanted), :accepted(got)) =>
      at < wanted.size and wanted[..at] == got
    (:extra_event(at), :accepted(wanted), :accepted(got)) => at < got.size and got[..at] == wanted
    (:wrong_rejection, :rejected(wanted), :rejected(got)) => wanted != got
    (:should_be_accepted, :accepted(_), :rejected(_)) => true
    (:should_be_rejected, :rejected(_), :accepted(_)) => true
    else => false
  }
}
