import sim
import tasks

test "a step gives its number back, and one at any version has none" {
  version = each(0, 1, 1 << 56)
  expect Step(1, version, 'a').version() == version
  expect Step.at_any_version(1, 'a').version() is none
}

test "no number that's passed to `Step` stands for any version" {
  sim.allow_panics(1)
  number = each(-1, (1 << 56) + 1)
  expect tasks.isolated(() => Step(1, number, 'a')) fails tasks.StopReport { reason: :panic, .. }
}

test "a step at any version reads as 0, and stays at any version whatever its number is set to" (
  number: Version,
) {
  var step = Step<Int, Text>.at_any_version(1, "x")
  expect step.expected_version == 0 and step != Step(1, 0, "x")

  step.expected_version = number
  expect step.version() is none
  expect recorder.prepare_batch(snapshots_of(words([(1, "ab")])), [step]).commit
    == commit_of([(1, 2, "x")])
}
