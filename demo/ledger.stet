// Keeps an account in storage of your own, which several writers may share.
import deciders { Commit, History, Rejected, Snapshot, Stale, Version }
import ./account { Account, Event, Request, account }
import ./storage { StorageError, events_per_snapshot }

// One account's storage. A real provider would be a database.
pub port Storage {
  latest_snapshot() within 5s -> Snapshot<Account>?
  events_after(version: Version) within 5s -> List<Event>

  // The version check and the write have to be one atomic step, such as a transaction.
  append(commit: Commit<Event>) keeps within 5s -> appended | conflict(actual: Version)
  save_snapshot(snapshot: Snapshot<Account>) keeps within 5s -> saved
}

// Handles a request from someone who last saw `expected_version`, and returns the new snapshot.
pub fn submit(expected_version: Version, request: Request) -> Snapshot<Account> {
  // It writes at most once, and only on condition that storage is at the sender's version.
  claim Storage.append.calls.size <= 1
  claim before Storage.append(commit) { commit.expected_version == expected_version }

  // It writes what `decide` says of the saved snapshot and all of the events since.
  claim before Storage.append(commit) {
    last Storage.latest_snapshot returned :ok(saved)
      and last Storage.events_after(from) returned :ok(since)
      and from == (saved?.version else 0)
      and from + since.size == expected_version
      and account.decide(state_after(saved, since), request) == :accepted(commit.events)
  }

  // A request that's up to date, and that `decide` accepts, is always sent to storage.
  claim Storage.append called
    or not (last Storage.latest_snapshot returned :ok(saved)
      and last Storage.events_after returned :ok(since)
      and (saved?.version else 0) + since.size == expected_version
      and account.decide(state_after(saved, since), request) is :accepted(_))

  // It only saves or returns a snapshot of events that storage has confirmed.
  claim before Storage.save_snapshot(newer) { is_confirmed(newer) }
  claim if succeeds { is_confirmed(result) }

  // The sender is told what became of the write.
  claim every Storage.append(_) returned answer {
    match answer {
      :appended | :cut_short(:appended) => succeeds
      :conflict(version) | :cut_short(:conflict(version)) =>
        fails Stale { expected, actual } and expected == expected_version and actual == version
      :timed_out | :canceled | :malformed => fails StorageError.unconfirmed
    }
  }

  // Nobody hears that nothing was written when something may have been, or the other way around.
  claim if fails StorageError.unreadable or fails Rejected { Storage.append never called }
  claim if succeeds or fails StorageError.unconfirmed { Storage.append called }

  // A read that fails is never taken for an empty account.
  claim (fails StorageError.unreadable)
    == not (Storage.latest_snapshot returned :ok(_) and Storage.events_after returned :ok(_))

  :ok(saved) = Storage.latest_snapshot() else fail StorageError.unreadable
  var snapshot = saved else account.start()
  saved_version = snapshot.version
  :ok(since) = Storage.events_after(saved_version) else fail StorageError.unreadable
  account.resume(edit snapshot, History.after(saved_version, since))

  commit = account.prepare(snapshot, expected_version, request)
  match Storage.append(commit) {
    :appended | :cut_short(:appended) => account.apply(edit snapshot, commit)
    :conflict(actual) | :cut_short(:conflict(actual)) => fail Stale {
      expected: expected_version,
      actual,
    }
    :timed_out | :canceled | :malformed => fail StorageError.unconfirmed
  }

  // If this is lost, the next request only has more events to read.
  if snapshot.version - saved_version >= events_per_snapshot { _ = Storage.save_snapshot(snapshot) }
  snapshot
}

// Whether storage took the commit, and this is the snapshot of all that was read and then written.
spec fn is_confirmed(snapshot: Snapshot<Account>) -> Bool {
  last Storage.latest_snapshot returned :ok(saved)
    and last Storage.events_after returned :ok(since)
    and last Storage.append(commit) returned answer
    and answer is :appended | :cut_short(:appended)
    and snapshot.version == commit.expected_version + commit.events.size
    and snapshot.state == account.folded(state_after(saved, since), commit.events)
}

spec fn state_after(saved: Snapshot<Account>?, since: [Event]) -> Account {
  account.folded(saved?.state else account.initial, since)
}
