import deciders { Rejected }
import tasks

shared type MemoryStorage {
  history: History<Event> = History(),
  snapshot: Snapshot<Account>? = none,
}

MemoryStorage is Storage {
  fn latest_snapshot(self) -> Storage.latest_snapshot { :ok(@snapshot) }

  fn events_after(self, version: Version) -> Storage.events_after {
    :ok(copy @history.events[version - @history.start..])
  }

  fn append(edit self, commit: Commit<Event>) -> Storage.append {
    @history.append(commit) catch stale { return :conflict(stale.actual) }
    :appended
  }

  fn save_snapshot(edit self, snapshot: Snapshot<Account>) -> Storage.save_snapshot {
    @snapshot = snapshot
    :saved
  }
}

with Storage = MemoryStorage {}

test "a request reads only the events since the latest snapshot" {
  for version in 0..250 {
    expect submit(version, :deposit(1)).state.balance == version + 1
  }

  expect Storage.events_after.calls.last()?.args.version == 200
  expect Storage.snapshot == Snapshot { version: 200, state: Account { balance: 200 } }
}

test "a rejected or stale request isn't written" {
  expect submit(0, :withdraw(1)) fails Rejected { reason: :insufficient_funds(0) }
  expect submit(1, :deposit(1)) fails Stale { expected: 1, actual: 0 }
  expect Storage.append never called
}

test "a request whose snapshot can't be read isn't written" {
  Storage.latest_snapshot.answer_next(each(:timed_out, :canceled, :malformed))
  expect submit(0, :deposit(1)) fails StorageError.unreadable
  expect Storage.append never called
}

test "a request whose events can't all be read isn't written" {
  _ = submit(0, :deposit(100))
  Storage.events_after.answer_next(each(:timed_out, :canceled, :malformed, :cut_short(:ok([]))))
  expect submit(1, :withdraw(1)) fails StorageError.unreadable
  expect Storage.append.calls.size == 1
}

test "a snapshot that isn't saved fails no request, and the next one saves another" {
  for version in 0..99 { _ = submit(version, :deposit(1)) }
  Storage.save_snapshot.answer_next(each(:timed_out, :canceled, :malformed))
  expect submit(99, :deposit(1)).version == 100 and Storage.snapshot is none
  _ = submit(100, :deposit(1))
  expect Storage.snapshot == Snapshot { version: 101, state: Account { balance: 101 } }
}

test "a write that gets no answer is unconfirmed, and isn't sent again" {
  Storage.append.answer_next(each(:timed_out, :canceled, :malformed))
  expect submit(0, :deposit(1)) fails StorageError.unconfirmed
  expect Storage.append.calls.size == 1
}

test "a write whose reply is lost is unconfirmed, and sending it again finds it there" {
  simulate(replay: "lost_reply(Storage.append, 1)", () => {
    expect submit(0, :deposit(100)) fails StorageError.unconfirmed
  })

  expect submit(0, :deposit(100)) fails Stale { expected: 0, actual: 1 }
  expect Storage.history.events == [:deposited(100)]
}

test "a conflict gives the sender's version as expected, and storage's as actual" {
  _ = submit(0, :deposit(100))
  Storage.append.answer_next(each(:conflict(3), :cut_short(:conflict(3))))
  expect submit(1, :withdraw(1)) fails Stale { expected: 1, actual: 3 }
}

test "a write that's confirmed late has still succeeded" {
  Storage.append.answer_next(:cut_short(:appended))
  expect submit(0, :deposit(5)) == Snapshot { version: 1, state: Account { balance: 5 } }
}

// Returns whether the request was confirmed.
fn try_to_empty_account(writer: Int) -> Bool {
  _ = submit(1, if writer == 0 { :close } else { :withdraw(100) }) catch _ { return false }
  true
}

test "of three writers who race for the same money, exactly one gets it" {
  _ = submit(0, :deposit(100))
  confirmed = simulate(only: [], () => tasks.map_index(3, try_to_empty_account))
  expect confirmed.count(it => it) == 1
  expect Storage.history.events[1..]
    == if confirmed[0] {
      [Event.withdrawn(100), :closed].list()
    } else {
      [Event.withdrawn(100)].list()
    }
}

test "a request that's sent again after any failure is written once, and whole" {
  _ = submit(0, :deposit(100))
  simulate(() => { _ = tasks.map_index(2, _ => try_to_empty_account(0)) })
  _ = try_to_empty_account(0)
  expect Storage.history.events == [:deposited(100), :withdrawn(100), :closed]
}

test "whatever fails, what the sender is told is true of storage" {
  for version in 0..99 { _ = submit(version, :deposit(1)) }
  problem: StorageError? = simulate(() => {
    _ = submit(99, :close) catch StorageError(problem) { return problem }
    none
  })

  added = Storage.history.events[99..]
  match problem {
    none => expect added == [:withdrawn(99), :closed]
    some(:unreadable) => expect added.is_empty()
    some(:unconfirmed) => expect added.is_empty() or added == [:withdrawn(99), :closed]
  }

  if Storage.snapshot is some(saved) { expect saved == account.rebuild(Storage.history) }
}
