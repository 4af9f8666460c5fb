// Runs an account in memory, then two accounts as one, and then transfers that race.
import deciders {
  BatchCommit, Either, Histories, History, Snapshot, Version, combine, right_events,
}
import tasks
import ./account { Account, Event, Request, account }
import ./bank { Accounts, MemoryAccounts, Party, transfer }

fn run_one_account() {
  var history = History<Event>(), snapshot = account.start()
  _ = account.handle(edit history, edit snapshot, 0, :deposit(500))
  var saved = copy snapshot

  // Each is the version that its sender last saw, and a request.
  requests: List<(Size, Request)> = [
    (1, :withdraw(200)),
    (1, :withdraw(50)),
    (2, :withdraw(900)),
    (2, :close),
  ]
  for (version, request) in requests {
    events = account.handle(edit history, edit snapshot, version, request) catch problem {
      Console.print("{request}: {problem}")
      continue
    }

    Console.print("{request}: {events}")
  }

  Console.print("rebuilt from the start: {account.rebuild(history)}")
  account.resume(edit saved, history)
  Console.print("resumed from version 1: {saved}")
}

type HouseholdRequest = spend(Request) | save(Request)

fn owner_of(request: HouseholdRequest) -> Either<Request, Request> {
  match request {
    :spend(own) => :left(own)
    :save(own) => :right(own)
  }
}

fn run_two_accounts() {
  household = combine(account, account).routed(owner_of)
  var history = History<Either<Event, Event>>(), snapshot = household.start()
  requests: List<HouseholdRequest> = [
    :spend(:deposit(30)),
    :save(:deposit(70)),
    :spend(:withdraw(50)),
  ]
  for request in requests {
    _ = household.handle(edit history, edit snapshot, history.version(), request) catch problem {
      Console.print("{request}: {problem}")
    }
  }

  Console.print("both accounts' events: {history.events}")
  Console.print("the savings account's: {right_events(history.events)}")
}

// Passes each call on. A write takes a moment to arrive, so others can get in ahead of it.
type SlowWrites {}

SlowWrites is Accounts {
  fn latest_snapshot(self, name: Str) -> Accounts.latest_snapshot { Accounts.latest_snapshot(name) }

  fn events_after(self, name: Str, version: Version) -> Accounts.events_after {
    Accounts.events_after(name, version)
  }

  fn append(self, commit: BatchCommit<Text, Event>) -> Accounts.append {
    _ = tasks.sleep(1ms)
    Accounts.append(commit)
  }

  fn save_snapshot(self, name: Str, snapshot: Snapshot<Account>) -> Accounts.save_snapshot {
    Accounts.save_snapshot(name, snapshot)
  }
}

// Three writers each move 100 to an unused account. Two of them are after the same money.
fn run_racing_transfers() {
  var histories = Histories<Text, Event>()
  for name in ["ann", "bob"] { histories.put(name, History.of([:deposited(100)])) }

  transfers: List<(Text, Text)> = [("ann", "cy"), ("ann", "dee"), ("bob", "eve")]
  outcomes = with Accounts = MemoryAccounts { histories } {
    with Accounts = SlowWrites {} { tasks.map(transfers, ((payer, payee)) => pay(payer, payee)) }
  }

  for outcome in outcomes { Console.print(outcome) }
}

fn pay(payer: Text, payee: Text) -> Text {
  after = transfer(
    Party { name: payer, version: 1 },
    Party { name: payee, version: 0 },
    100,
  ) catch problem {
    return "{payer} to {payee}: {problem}"
  }

  "{payer} to {payee}: balances of {after[payer].state.balance} and {after[payee].state.balance}"
}

fn main() {
  run_one_account()
  run_two_accounts()
  run_racing_transfers()
}
