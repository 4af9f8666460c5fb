// Moves money between accounts in storage of your own, which several writers may share.
import deciders {
  BatchCommit, DuplicateKey, Histories, History, Snapshot, Snapshots, StaleKey, Step, Version,
}
import ./account { Account, Cents, Event, Request, account }
import ./storage { StorageError, events_per_snapshot }

// Every account's storage. A real provider would be a database.
pub port Accounts {
  latest_snapshot(name: Str) within 5s -> Snapshot<Account>?

  // It's `out_of_range` if the stored events start after this version, or end before it.
  events_after(name: Str, version: Version) within 5s -> ok(List<Event>) | out_of_range

  // All of the version checks and all of the writes have to be one atomic step, such as a
  // transaction.
  append(commit: BatchCommit<Text, Event>) keeps within 5s
    -> appended | conflict(StaleKey<Text>) | duplicate(DuplicateKey<Text>)

  save_snapshot(name: Str, snapshot: Snapshot<Account>) keeps within 5s -> saved
}

// An account, and the version at which the sender last saw it.
pub data Party { name: Text, version: Version }

// Withdraws from one account and deposits to another, or does neither. Returns their new snapshots.
pub fn transfer(payer: Party, payee: Party, cents: Cents) -> Snapshots<Text, Account> {
  // Both accounts go in one write, which is on condition that they're at the sender's versions.
  claim Accounts.append.calls.size <= 1
  claim before Accounts.append(commit) {
    [payer, payee].all(
      party => commit.entries.any(
        entry => entry.key == party.name and entry.expected_version == party.version
      )
    )
  }

  // The sender is told what became of the write.
  claim every Accounts.append(_) returned answer {
    match answer {
      :appended | :cut_short(:appended) => succeeds
      :conflict(_) | :cut_short(:conflict(_)) => fails StaleKey
      :duplicate(_) | :cut_short(:duplicate(_)) => fails DuplicateKey
      :timed_out | :canceled | :malformed => fails StorageError.unconfirmed
    }
  }

  claim if succeeds or fails StorageError.unconfirmed { Accounts.append called }
  claim before Accounts.save_snapshot(_, _) {
    last Accounts.append returned answer and answer is :appended | :cut_short(:appended)
  }

  batch: [Step<Text, Request>; 2] = [
    Step(payer.name, payer.version, :withdraw(cents)),
    Step(payee.name, payee.version, :deposit(cents)),
  ]

  // Another writer may get in between these reads. If so, the write finds a version stale.
  var snapshots = Snapshots<Text, Account>(), saved_versions = Map<Text, Version>()
  for step in batch {
    if saved_versions.has(step.key) { continue }
    saved_versions[step.key] = load(edit snapshots, step.key)
  }

  commit = account.prepare_batch(snapshots, batch).commit
  match Accounts.append(commit) {
    :appended | :cut_short(:appended) => account.apply_batch(edit snapshots, commit)
    :conflict(stale) | :cut_short(:conflict(stale)) => fail stale
    :duplicate(twice) | :cut_short(:duplicate(twice)) => fail twice
    :timed_out | :canceled | :malformed => fail StorageError.unconfirmed
  }

  // If one of these is lost, the next transfer only has more events to read.
  for name, snapshot in snapshots {
    if snapshot.version - saved_versions[name] >= events_per_snapshot {
      _ = Accounts.save_snapshot(name, snapshot)
    }
  }

  snapshots
}

// Reads an account's saved snapshot and the events since. Returns the saved snapshot's version.
fn load(edit snapshots: Snapshots<Text, Account>, name: Text) -> Version {
  :ok(saved) = Accounts.latest_snapshot(name) else fail StorageError.unreadable
  version = saved?.version else 0
  :ok(since) = Accounts.events_after(name, version) else fail StorageError.unreadable
  snapshots[name] = saved else account.start()
  account.resume_key(edit snapshots, name, History.after(version, since))
  version
}

// Storage in memory. No other task runs during one of its methods, so `append` is atomic.
pub shared type MemoryAccounts {
  pub histories: Histories<Text, Event> = Histories(),
  pub snapshots: Snapshots<Text, Account> = Map(),
}

pub MemoryAccounts is Accounts {
  fn latest_snapshot(self, name: Str) -> Accounts.latest_snapshot { :ok(@snapshots.get(name)) }

  fn events_after(self, name: Str, version: Version) -> Accounts.events_after {
    // It gives just the events that lead from this version to the latest, or else the read fails.
    spec stored = @histories.get(name)
    spec wanted = stored.version() - version

    claim (result is :ok(_)) == (0 <= wanted <= stored.events.size)
    claim if result is :ok(events) { events == stored.events.last_items(wanted) }
    claim never panics

    history = @histories.get(name)
    if version < history.start or version > history.version() { return :out_of_range }
    :ok(copy history.events[version - history.start..])
  }

  fn append(edit self, commit: BatchCommit<Text, Event>) -> Accounts.append {
    @histories.append(commit) catch problem {
      return match problem {
        StaleKey(stale) => :conflict(stale)
        DuplicateKey(twice) => :duplicate(twice)
      }
    }

    :appended
  }

  fn save_snapshot(edit self, name: Str, snapshot: Snapshot<Account>) -> Accounts.save_snapshot {
    @snapshots[name] = snapshot
    :saved
  }
}
