import deciders { Rejected }
import tasks

shared type MemoryStorage {
  history: History<Event> = History(),
  snapshot: Snapshot<Account>? = none,
}

MemoryStorage is Storage {
  fn latest_snapshot(self) -> Storage.latest_snapshot { :ok(@snapshot) }

  fn events_after(self, version: Version) -> Storage.events_after {
    :ok(copy @history.events[version..])
  }

  fn append(edit self, commit: Commit<Event>) -> Storage.append {
    @history.append(commit) catch stale { return :conflict(stale.actual) }
    :appended
  }

  fn save_snapshot(edit self, snapshot: Snapshot<Account>) -> Storage.save_snapshot {
    @snapshot = snapshot
    :saved
  }
}

with Storage = MemoryStorage {}

test "a request reads only the events since the latest snapshot" {
  for version in 0..250 {
    expect submit(version, :deposit(1)).state.balance == version + 1
  }

  expect Storage.events_after.calls.last()?.args.version == 200
  expect Storage.snapshot == Snapshot { version: 200, state: Account { balance: 200 } }
}

test "a rejected or stale request isn't written" {
  expect submit(0, :withdraw(1)) fails Rejected { reason: :insufficient_funds(0) }
  expect submit(1, :deposit(1)) fails Stale { expected: 1, actual: 0 }
  expect Storage.append never called
}

// Returns whether the request was confirmed.
fn try_to_empty_account(writer: Int) -> Bool {
  _ = submit(1, if writer == 0 { :close } else { :withdraw(100) }) catch _ { return false }
  true
}

test "of three writers who race for the same money, exactly one gets it" {
  _ = submit(0, :deposit(100))
  confirmed = simulate(only: [], () => tasks.map_index(3, try_to_empty_account))
  expect confirmed.count(it => it) == 1
  expect Storage.history.events[1..]
    == if confirmed[0] {
      [Event.withdrawn(100), :closed].list()
    } else {
      [Event.withdrawn(100)].list()
    }
}

test "a request that's sent again after any failure is written once, and whole" {
  _ = submit(0, :deposit(100))
  simulate(() => { _ = tasks.map_index(2, _ => try_to_empty_account(0)) })
  _ = try_to_empty_account(0)
  expect Storage.history.events == [:deposited(100), :withdrawn(100), :closed]
}
