// Writes the events of several keys together, or not at all.

part of deciders

// What an accepted batch writes: an entry for each key that it names, in order of first mention.
// Storage has to check every entry's version and append all of their events, as one atomic step.
pub data BatchCommit<K: Owned + Copy, Event: Owned + Copy> { entries: List<KeyCommit<K, Event>> }

// One key's share of a batch. If it has no events, its version still has to be checked.
pub data KeyCommit<K: Owned + Copy, Event: Owned + Copy> {
  key: K,
  expected_version: Version,
  events: List<Event>,
}

pub spec fn BatchCommit.lists_each_key_once<K: Key, Event>(self) -> Bool {
  every later in 0..@entries.size {
    every earlier in 0..later { @entries[earlier].key != @entries[later].key }
  }
}

// The version that a commit expected of a key isn't the current one.
pub data StaleKey<K: Owned + Copy> { key: K, expected: Version, actual: Version }

StaleKey<K: Shown> is Shown {
  fn text(self) -> Text {
    "key {part_text(@key)}: {Stale { expected: @expected, actual: @actual }}"
  }
}

// A commit lists a key twice. Both entries could pass the version check, and spend the same money.
pub data DuplicateKey<K: Owned + Copy> { key: K }

DuplicateKey<K: Shown> is Shown {
  fn text(self) -> Text { "the commit lists key {part_text(@key)} twice" }
}

// Appends all of a commit's events, or none. Your own storage has to do the same.
pub fn Histories.append(edit self, commit: BatchCommit<K, Event>)
    fails DuplicateKey<K> | StaleKey<K> {
  spec before = old self

  // Only the keys that the commit lists can make it stale.
  claim succeeds
    == (commit.lists_each_key_once()
      and every entry in commit.entries { entry.expected_version == before.version(entry.key) })
  claim (fails DuplicateKey) == not commit.lists_each_key_once()
  claim if fails StaleKey { key, expected, actual } {
    commit.entries.first_where(entry => entry.expected_version != before.version(entry.key))
        is some(first)
      and key == first.key
      and expected == first.expected_version
      and actual == before.version(key)
  }

  claim if succeeds { @has_appended(before, commit) } else { identical(self, before) }

  check_commit(commit, key => @version(key))
  @append_entries(commit)
}

// Whether each of the commit's keys has gained just its events, and every other key is as it was.
pub spec fn Histories.has_appended(
  self,
  before: Histories<K, Event>,
  commit: BatchCommit<K, Event>,
) -> Bool {
  (every entry in commit.entries {
    @get(entry.key).start == before.get(entry.key).start
      and identical(@get(entry.key).events, before.get(entry.key).events + entry.events)
  })
    and every key: K {
      (any entry in commit.entries { entry.key == key }) or identical(@get(key), before.get(key))
    }
}

// Gives each key's history its events. It checks nothing, so the caller answers for the commit.
fn Histories.append_entries(edit self, commit: BatchCommit<K, Event>) {
  proved require commit.lists_each_key_once()
  claim @has_appended(old self, commit)

  for at, entry in commit.entries {
    invariant every done in commit.entries[..at] {
      @get(done.key).start == (old self).get(done.key).start
        and identical(@get(done.key).events, (old self).get(done.key).events + done.events)
    }

    invariant every key: K {
      (any done in commit.entries[..at] { done.key == key })
        or identical(@get(key), (old self).get(key))
    }

    if entry.events.is_empty() { continue }
    @by_key.get_or_insert(entry.key, History.new()).events.extend(entry.events)
  }
}

// Brings the snapshots of all of a commit's keys past it, or none of them. Call it only once
// storage has taken the commit.
pub fn Decider.apply_batch<Command, Event, State, Rejection, K: Key + Owned + Copy>(
  self,
  edit snapshots: Snapshots<K, State>,
  commit: BatchCommit<K, Event>,
) fails DuplicateKey<K> | StaleKey<K> {
  spec before = old snapshots

  claim succeeds
    == (commit.lists_each_key_once()
      and every entry in commit.entries { entry.expected_version == version_in(before, entry.key) })
  claim (fails DuplicateKey) == not commit.lists_each_key_once()
  claim if fails StaleKey { key, expected, actual } {
    commit.entries.first_where(entry => entry.expected_version != version_in(before, entry.key))
        is some(first)
      and key == first.key
      and expected == first.expected_version
      and actual == version_in(before, key)
  }

  claim if succeeds {
    @has_applied(before, snapshots, commit)
  } else {
    identical(snapshots, before)
  }

  check_commit(commit, key => version_in(snapshots, key))
  @apply_entries(edit snapshots, commit)
}

// Whether each of the commit's keys has gained just its events, and every other key is as it was.
pub spec fn Decider.has_applied<Command, Event, State, Rejection, K: Key + Owned + Copy>(
  self,
  before: Snapshots<K, State>,
  after: Snapshots<K, State>,
  commit: BatchCommit<K, Event>,
) -> Bool {
  (every entry in commit.entries {
    version_in(after, entry.key) == version_in(before, entry.key) + entry.events.size
      and identical(
        @state_in(after, entry.key),
        @folded(@state_in(before, entry.key), entry.events),
      )
  })
    and every key: K {
      (any entry in commit.entries { entry.key == key })
        or identical(after.get(key), before.get(key))
    }
}

// Gives each key's snapshot its events. It checks nothing, so the caller answers for the commit.
fn Decider.apply_entries<Command, Event, State, Rejection, K: Key + Owned + Copy>(
  self,
  edit snapshots: Snapshots<K, State>,
  commit: BatchCommit<K, Event>,
) {
  proved require commit.lists_each_key_once()
  claim @has_applied(old snapshots, snapshots, commit)

  for at, entry in commit.entries {
    invariant every done in commit.entries[..at] {
      version_in(snapshots, done.key) == version_in(old snapshots, done.key) + done.events.size
        and identical(
          @state_in(snapshots, done.key),
          @folded(@state_in(old snapshots, done.key), done.events),
        )
    }

    invariant every key: K {
      (any done in commit.entries[..at] { done.key == key })
        or identical(snapshots.get(key), (old snapshots).get(key))
    }

    if entry.events.is_empty() { continue }
    edit snapshot = snapshots.get_or_insert_by(entry.key, () => @start())
    snapshot.version += entry.events.size
    @fold(edit snapshot.state, entry.events)
  }
}

// Finds whatever could stop a commit partway, before any key has changed.
fn check_commit<K: Key + Owned + Copy, Event: Owned + Copy>(
  commit: BatchCommit<K, Event>,
  version_of: fn(K) -> Version,
) fails DuplicateKey<K> | StaleKey<K> {
  check_keys(commit)
  for entry in commit.entries {
    actual = version_of(entry.key)
    if entry.expected_version != actual {
      fail StaleKey { key: entry.key, expected: entry.expected_version, actual }
    }
  }

  check_room(commit)
}

fn check_keys<K: Key + Owned + Copy, Event: Owned + Copy>(commit: BatchCommit<K, Event>)
    fails DuplicateKey<K> {
  claim succeeds == commit.lists_each_key_once()

  var listed = Set<K>()
  for at, entry in commit.entries {
    invariant every key: K {
      listed.has(key) == any earlier in 0..at { commit.entries[earlier].key == key }
    }

    if not listed.add(entry.key) { fail DuplicateKey { key: entry.key } }
  }
}

// A version that's too large would panic anyway, but only after earlier keys had changed.
fn check_room<K: Owned + Copy, Event: Owned + Copy>(commit: BatchCommit<K, Event>) {
  for entry in commit.entries {
    if entry.expected_version + entry.events.size > max_version { panic("a version is past 2^56") }
  }
}
