// Runs an account in memory, and then two accounts as one.
import deciders { Either, History, combine, right_events }
import ./account { Event, Request, account }

fn run_one_account() {
  var history = History<Event>(), snapshot = account.start()
  _ = account.handle(edit history, edit snapshot, 0, :deposit(500))
  var saved = copy snapshot

  // Each is the version that its sender last saw, and a request.
  requests: List<(Size, Request)> = [
    (1, :withdraw(200)),
    (1, :withdraw(50)),
    (2, :withdraw(900)),
    (2, :close),
  ]
  for (version, request) in requests {
    events = account.handle(edit history, edit snapshot, version, request) catch problem {
      Console.print("{request}: {problem}")
      continue
    }

    Console.print("{request}: {events}")
  }

  Console.print("rebuilt from the start: {account.rebuild(history)}")
  account.resume(edit saved, history)
  Console.print("resumed from version 1: {saved}")
}

type HouseholdRequest = spend(Request) | save(Request)

fn owner_of(request: HouseholdRequest) -> Either<Request, Request> {
  match request {
    :spend(own) => :left(own)
    :save(own) => :right(own)
  }
}

fn run_two_accounts() {
  household = combine(account, account).routed(owner_of)
  var history = History<Either<Event, Event>>(), snapshot = household.start()
  requests: List<HouseholdRequest> = [
    :spend(:deposit(30)),
    :save(:deposit(70)),
    :spend(:withdraw(50)),
  ]
  for request in requests {
    _ = household.handle(edit history, edit snapshot, history.version(), request) catch problem {
      Console.print("{request}: {problem}")
    }
  }

  Console.print("both accounts' events: {history.events}")
  Console.print("the savings account's: {right_events(history.events)}")
}

fn main() {
  run_one_account()
  run_two_accounts()
}
