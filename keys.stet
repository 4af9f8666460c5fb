// Many histories under one decider, each with a key of the caller's own type.

part of deciders

// A history for each key. A key that hasn't been used has an empty one.
pub type Histories<K: Key + Owned + Copy, Event: Owned + Copy> {
  by_key: Map<K, History<Event>>,
  // What `get` lends for an unused key.
  unused: History<Event>,
}
  claim @unused.start == 0 and @unused.events.is_empty()

// A snapshot for each key. A key that has none is at version 0, with the initial state.
pub type Snapshots<K: Key + Owned + Copy, State: Owned + Copy> = Map<K, Snapshot<State>>

// The events on hand can't bring a key's snapshot up to date.
pub data OutOfRangeKey<K: Owned + Copy> { key: K, problem: OutOfRange }

OutOfRangeKey<K: Shown> is Shown {
  fn text(self) -> Text { "key {part_text(@key)}: {@problem}" }
}

pub fn Histories.new() -> Histories<K, Event> {
  claim every key: K { result.version(key) == 0 }

  Histories { by_key: Map(), unused: History.new() }
}

// Starts a key from a history that you've loaded, in place of any that it had. A snapshot belongs
// to its own history, and this leaves the key's old one in place, so remove or replace that too.
pub fn Histories.put(edit self, key: K, take history: History<Event>) {
  claim identical(@get(key), old history)
  claim every other: K {
    other == key or identical(@get(other), (old self).get(other))
  }

  @by_key[key] = history
}

// A key's history, which has its events.
pub fn Histories.get(self, key: K) -> read History<Event> {
  from self

  @by_key.get(key) else @unused
}

pub fn Histories.version(self, key: K) -> Version { @get(key).version() }

// The keys that have events, whether or not those were loaded.
pub fn Histories.keys(self) -> List<K> {
  @by_key.filter_map((key, history) => if history.version() > 0 { key } else { none })
}

// Brings a key's snapshot up to date with its history, as `resume` does.
pub fn Decider.resume_key<Command, Event, State, Rejection, K: Key + Owned + Copy>(
  self,
  edit snapshots: Snapshots<K, State>,
  key: K,
  history: History<Event>,
) fails OutOfRangeKey<K> {
  spec before = @snapshot_of(old snapshots, key)

  claim succeeds == (history.start <= before.version <= history.version())
  claim if fails OutOfRangeKey { key: named, .. } {
    named == key and identical(snapshots, old snapshots)
  }

  claim if succeeds {
    version_in(snapshots, key) == history.version()
      and identical(
        @state_in(snapshots, key),
        @folded(before.state, history.events[before.version - history.start..]),
      )
  }

  claim every other: K {
    other == key or identical(snapshots.get(other), (old snapshots).get(other))
  }

  {
    if edit snapshots.get(key) is some(snapshot) {
      @resume(edit snapshot, history)
    } else if history.version() > 0 {
      snapshots[key] = @rebuild(history)
    }
  } catch problem {
    fail OutOfRangeKey { key, problem }
  }
}

// Brings a key's snapshot up to date, and returns a copy of its state.
pub fn Decider.state_of<Command, Event, State, Rejection, K: Key + Owned + Copy>(
  self,
  histories: Histories<K, Event>,
  edit snapshots: Snapshots<K, State>,
  key: K,
) -> State fails OutOfRangeKey<K> {
  @resume_key(edit snapshots, key, histories.get(key))
  @state_in(snapshots, key)
}

// A copy of a key's snapshot as it stands, or `start()` if it has none.
pub fn Decider.snapshot_of<Command, Event, State, Rejection, K: Key + Owned + Copy>(
  self,
  snapshots: Snapshots<K, State>,
  key: K,
) -> Snapshot<State> {
  snapshots.get(key) else @start()
}

// The version of `snapshot_of`, without a copy of the state.
fn version_in<K: Key + Owned + Copy, State: Owned + Copy>(
  snapshots: Snapshots<K, State>,
  key: K,
) -> Version {
  snapshots.get(key)?.version else 0
}

// The state of `snapshot_of`, lent in place of a copy.
fn Decider.state_in<Command, Event, State, Rejection, K: Key + Owned + Copy>(
  self,
  snapshots: Snapshots<K, State>,
  key: K,
) -> read State {
  from self, snapshots

  if snapshots.get(key) is some(snapshot) { snapshot.state } else { @initial }
}

// Whether a key's events can bring its snapshot up to date.
pub spec fn Histories.reaches<K, Event, State: Owned + Copy>(
  self,
  snapshots: Snapshots<K, State>,
  key: K,
) -> Bool {
  @get(key).start <= version_in(snapshots, key) <= @version(key)
}

// A key's state after all of its events, if they reach its snapshot.
pub spec fn Decider.latest<Command, Event, State, Rejection, K: Key + Owned + Copy>(
  self,
  histories: Histories<K, Event>,
  snapshots: Snapshots<K, State>,
  key: K,
) -> State {
  if not histories.reaches(snapshots, key) { return @state_in(snapshots, key) }
  history = histories.get(key)
  @folded(@state_in(snapshots, key), history.events[version_in(snapshots, key) - history.start..])
}

// Whether a key's snapshot has gained all of its history's events, and no other.
pub spec fn Decider.is_caught_up<Command, Event, State, Rejection, K: Key + Owned + Copy>(
  self,
  histories: Histories<K, Event>,
  before: Snapshots<K, State>,
  after: Snapshots<K, State>,
  key: K,
) -> Bool {
  histories.reaches(before, key)
    and version_in(after, key) == histories.version(key)
    and identical(@state_in(after, key), @latest(histories, before, key))
}
