// A batch's steps. Each is a command for one key, at a given version or at any.

part of deciders

// The mark of a step at any version. Only this package can make one. If it were a Bool, a caller's
// tests would draw such steps without having asked for them.
pub type AnyVersion {}

AnyVersion is Equal

// One command of a batch.
pub data Step<K: Owned + Copy, Command> {
  key: K,
  // This comes before the number, so that a test's report that's cut short can't show just that.
  any_version: AnyVersion? = none,
  // The version that the sender last saw for the key, from before the batch, even if an earlier
  // step names the same key. It means nothing in a step at any version.
  expected_version: Version,
  command: Command,
}

pub fn Step.new(take key: K, expected_version: Version, take command: Command) -> Step<K, Command> {
  claim result.version() == expected_version

  Step { key, expected_version, command }
}

// A step that's decided on its key's current state, however many events the key has had.
pub fn Step.at_any_version(take key: K, take command: Command) -> Step<K, Command> {
  claim result.version() is none

  Step { key, any_version: AnyVersion {}, expected_version: 0, command }
}

// The number that a step gives, or none if it's at any version.
pub fn Step.version(self) -> Version? {
  claim if @any_version is none { result == @expected_version } else { result is none }

  if @any_version is none { @expected_version } else { none }
}

// Whether a step gives a number, and it's not this version.
pub spec fn Step.is_stale_at(self, version: Version) -> Bool {
  @any_version is none and @expected_version != version
}
