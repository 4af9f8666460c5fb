import deciders { RejectedStep, StaleStep }
import tasks

fn opening_accounts() -> MemoryAccounts {
  var histories = Histories<Text, Event>()
  histories.put("ann", History.of([:deposited(100)]))
  histories.put("bob", History.of([:deposited(100)]))
  histories.put("cy", History.of([:closed]))
  MemoryAccounts { histories }
}

with Accounts = opening_accounts()

fn at(name: Text, version: Version) -> Party { Party { name, version } }
fn events_of(name: Text) -> List<Event> { Accounts.histories.get(name).events }

test "a transfer reads only its two accounts, and lands on both" {
  snapshots = transfer(at("ann", 1), at("dee", 0), 30)
  expect snapshots["ann"].state.balance == 70 and snapshots["dee"].state.balance == 30
  expect events_of("ann") == [:deposited(100), :withdrawn(30)]
  expect events_of("dee") == [:deposited(30)]
  expect Accounts.events_after.calls.map(call => call.args.name) == ["ann", "dee"]
}

test "a transfer to the same account leaves its balance as it was" {
  expect transfer(at("ann", 1), at("ann", 1), 100)["ann"]
    == Snapshot { version: 3, state: Account { balance: 100 } }
}

test "a rejected or stale transfer isn't written" {
  expect transfer(at("ann", 1), at("cy", 1), 30) fails RejectedStep {
    step: 1,
    reason: :already_closed,
    ..,
  }

  expect transfer(at("ann", 1), at("bob", 0), 30) fails StaleStep { step: 1, key: "bob", .. }
  expect Accounts.append never called
}

test "a transfer reads only the events since each account's latest snapshot" {
  for n in 0..150 { _ = transfer(at("ann", 1 + 2 * n), at("ann", 1 + 2 * n), 1) }
  _ = transfer(at("ann", 301), at("bob", 1), 1)
  expect Accounts.events_after.calls.last_items(2).map(call => call.args.version) == [301, 0]
  expect Accounts.snapshots.keys() == ["ann"]
}

fn pay_shop_after(deposits: Size) {
  Accounts.histories.put("shop", History.of(List.filled(deposits, Event.deposited(1))))
  _ = transfer(at("ann", 1), at("shop", deposits), 30)
}

test "the payee's hundredth event saves a snapshot under the payee's own name" {
  pay_shop_after(deposits: 99)
  expect Accounts.snapshots.keys() == ["shop"]
  expect Accounts.snapshots["shop"] == holding(129, version: 100)
}

test "no snapshot is saved before an account's hundredth event" {
  pay_shop_after(deposits: 98)
  expect Accounts.snapshots.is_empty()
}

test "an account that can't be read isn't taken for an unused one" {
  if each(true, false) {
    Accounts.latest_snapshot.answer_next(each(:timed_out, :canceled, :malformed))
  } else {
    Accounts.events_after.answer_next(each(:timed_out, :canceled, :malformed, :cut_short(:ok([]))))
  }

  expect transfer(at("ann", 1), at("bob", 1), 30) fails StorageError.unreadable
  expect Accounts.append never called
}

// Gives Bob a history of just these events, which follow version 1.
fn start_bob_from(saved: Snapshot<Account>?, events: List<Event>) {
  if saved is some(snapshot) { Accounts.snapshots["bob"] = snapshot }
  Accounts.histories.put("bob", History.after(1, events))
}

fn holding(balance: Int, version: Version) -> Snapshot<Account> {
  Snapshot { version, state: Account { balance } }
}

test "an account that starts from a snapshot is paid at its true version, and no other" {
  start_bob_from(holding(20, version: 1), [:deposited(30)])
  expect transfer(at("ann", 1), at("bob", 1), 30) fails StaleStep {
    step: 1,
    key: "bob",
    expected: 1,
    actual: 2,
  }

  after = transfer(at("ann", 1), at("bob", 2), 30)
  expect after["ann"] == holding(70, version: 2) and after["bob"] == holding(80, version: 3)
  expect events_of("bob") == [:deposited(30), :deposited(30)]
}

test "an account with a snapshot and no stored events can be paid" {
  start_bob_from(holding(20, version: 1), [])
  expect transfer(at("ann", 1), at("bob", 1), 30)["bob"] == holding(50, version: 2)
}

test "an account whose snapshot is among its stored events gains just the later ones" {
  start_bob_from(holding(50, version: 2), [:deposited(30), :deposited(5)])
  expect transfer(at("ann", 1), at("bob", 3), 30)["bob"] == holding(85, version: 4)
}

test "an account whose events don't reach its snapshot is unreadable" {
  start_bob_from(each(none, holding(50, version: 3)), [:deposited(30)])
  expect transfer(at("ann", 1), at("bob", 2), 30) fails StorageError.unreadable
  expect Accounts.append never called
  expect events_of("ann") == [:deposited(100)]
}

test "storage's answer to a write is passed on, even if it comes late" {
  stale = StaleKey<Text> { key: "bob", expected: 1, actual: 2 }
  twice = DuplicateKey<Text> { key: "ann" }
  Accounts.append.answer_next(each(:conflict(stale), :cut_short(:conflict(stale))))
  expect transfer(at("ann", 1), at("bob", 1), 30) fails StaleKey { key: "bob", actual: 2, .. }
  Accounts.append.answer_next(each(:duplicate(twice), :cut_short(:duplicate(twice))))
  expect transfer(at("ann", 1), at("bob", 1), 30) fails DuplicateKey { key: "ann" }
  Accounts.append.answer_next(:cut_short(:appended))
  expect transfer(at("ann", 1), at("bob", 1), 30)["bob"].state.balance == 130
}

test "a write whose reply is lost is unconfirmed, and sending it again finds it there" {
  simulate(replay: "lost_reply(Accounts.append, 1)", () => {
    expect transfer(at("ann", 1), at("bob", 1), 30) fails StorageError.unconfirmed
  })

  expect transfer(at("ann", 1), at("bob", 1), 30) fails StaleStep { step: 0, .. }
  expect events_of("ann") == [:deposited(100), :withdrawn(30)]
  expect events_of("bob") == [:deposited(100), :deposited(30)]
}

type Told = done | not_done | unknown

fn try_to_transfer(payer: Party, payee: Party) -> Told {
  _ = transfer(payer, payee, 100) catch problem {
    return if problem is StorageError(:unconfirmed) { :unknown } else { :not_done }
  }

  :done
}

// Ann pays Dee or Eve, and Bob pays Eve, so the middle transfer shares a key with each of the
// others.
const rivals: List<(Text, Text)> = [("ann", "dee"), ("ann", "eve"), ("bob", "eve")]

fn race() -> List<Told> {
  tasks.map(rivals, ((payer, payee)) => try_to_transfer(at(payer, 1), at(payee, 0)))
}

// Which of the rivals' transfers landed. It fails the test unless storage has just those, whole.
fn landed() -> List<Bool> {
  first = not events_of("dee").is_empty()
  last = events_of("bob").size > 1
  middle = not last and not events_of("eve").is_empty()
  found = [first, middle, last].list()

  var expected = opening_accounts().histories
  for index, (payer, payee) in rivals {
    if not found[index] { continue }
    expected.put(payer, History.of(expected.get(payer).events + [Event.withdrawn(100)]))
    expected.put(payee, History.of(expected.get(payee).events + [Event.deposited(100)]))
  }

  expect Accounts.histories == expected and not (first and middle)
  found
}

test "of writers who race, a transfer loses only to one that shares an account with it" {
  told = simulate(only: [], () => race())
  expect told == [:done, :not_done, :done] or told == [:not_done, :done, :not_done]
  expect landed() == told.map(it => it == :done)
}

test "whatever fails in a race, each transfer lands whole or not at all, as its sender is told" {
  told = simulate(() => race())
  for index, has_landed in landed() {
    expect told[index] == :unknown or has_landed == (told[index] == :done)
  }
}

test "whatever fails, a snapshot is only saved of events that storage has" {
  for n in 0..49 { _ = transfer(at("ann", 1 + 2 * n), at("ann", 1 + 2 * n), 1) }
  _ = simulate(() => try_to_transfer(at("ann", 99), at("bob", 1)))
  for name, saved in Accounts.snapshots {
    expect saved == account.rebuild(Accounts.histories.get(name))
  }
}
