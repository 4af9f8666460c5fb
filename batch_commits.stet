// Writes the events of several keys together, or not at all.

part of deciders

// What an accepted batch writes: an entry for each key that it names, in order of first mention.
// Storage has to check every entry's version and append all of their events, as one atomic step.
pub data BatchCommit<K: Owned + Copy, Event: Owned + Copy> { entries: List<KeyCommit<K, Event>> }

// One key's share of a batch. If it has no events, its version still has to be checked.
pub data KeyCommit<K: Owned + Copy, Event: Owned + Copy> {
  key: K,
  expected_version: Version,
  events: List<Event>,
}

// The version that a commit expected of a key isn't the current one.
pub data StaleKey<K: Owned + Copy> { key: K, expected: Version, actual: Version }

StaleKey<K: Shown> is Shown {
  fn text(self) -> Text {
    "key {part_text(@key)}: {Stale { expected: @expected, actual: @actual }}"
  }
}

// A commit lists a key twice. Both entries could pass the version check, and spend the same money.
pub data DuplicateKey<K: Owned + Copy> { key: K }

DuplicateKey<K: Shown> is Shown {
  fn text(self) -> Text { "the commit lists key {part_text(@key)} twice" }
}

// Appends all of a commit's events, or none. Your own storage has to do the same.
pub fn Histories.append(edit self, commit: BatchCommit<K, Event>)
    fails DuplicateKey<K> | StaleKey<K> {
  check_commit(commit, key => @version(key))
  @append_checked(commit)
}

fn Histories.append_checked(edit self, commit: BatchCommit<K, Event>) {
  for entry in commit.entries {
    if entry.events.is_empty() { continue }
    @by_key.get_or_insert(entry.key, History.new()).events.extend(entry.events)
  }
}

// Brings the snapshots of all of a commit's keys past it, or none of them. Call it only once
// storage has taken the commit.
pub fn Decider.apply_batch<Command, Event, State, Rejection, K: Key + Owned + Copy>(
  self,
  edit snapshots: Snapshots<K, State>,
  commit: BatchCommit<K, Event>,
) fails DuplicateKey<K> | StaleKey<K> {
  check_commit(commit, key => version_in(snapshots, key))
  @apply_checked(edit snapshots, commit)
}

fn Decider.apply_checked<Command, Event, State, Rejection, K: Key + Owned + Copy>(
  self,
  edit snapshots: Snapshots<K, State>,
  commit: BatchCommit<K, Event>,
) {
  for entry in commit.entries {
    if entry.events.is_empty() { continue }
    edit snapshot = snapshots.get_or_insert_by(entry.key, () => @start())
    snapshot.version += entry.events.size
    @fold(edit snapshot.state, entry.events)
  }
}

fn version_in<K: Key + Owned + Copy, State: Owned + Copy>(
  snapshots: Snapshots<K, State>,
  key: K,
) -> Version {
  snapshots.get(key)?.version else 0
}

// Finds whatever could stop a commit partway, before any key has changed.
fn check_commit<K: Key + Owned + Copy, Event: Owned + Copy>(
  commit: BatchCommit<K, Event>,
  version_of: fn(K) -> Version,
) fails DuplicateKey<K> | StaleKey<K> {
  var listed = Set<K>()
  for entry in commit.entries {
    if not listed.add(entry.key) { fail DuplicateKey { key: entry.key } }
  }

  for entry in commit.entries {
    actual = version_of(entry.key)
    if entry.expected_version != actual {
      fail StaleKey { key: entry.key, expected: entry.expected_version, actual }
    }
  }

  check_room(commit)
}

fn check_room<K: Owned + Copy, Event: Owned + Copy>(commit: BatchCommit<K, Event>) {
  for entry in commit.entries {
    if entry.expected_version + entry.events.size > max_version { panic("a version is past 2^56") }
  }
}
