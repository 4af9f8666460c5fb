import deciders {
  BatchMismatch, Histories, History, KeyCommit, RejectedStep, Snapshot, Snapshots, StaleStep, Step,
}

test "the whole balance can be withdrawn, but no more" {
  funded = account.given([:deposited(500), :withdrawn(200)])
  expect funded.when(:withdraw(300)).then([:withdrawn(300)]) succeeds
  expect funded.when(:withdraw(301)).then_rejected(:insufficient_funds(300)) succeeds
}

test "closing pays out what's left" {
  expect account.given([:deposited(70)]).when(:close).then([:withdrawn(70), :closed]) succeeds
  expect account.given([:deposited(1)]).when(:close).then([:withdrawn(1), :closed]) succeeds
  expect account.given([]).when(:close).then([:closed]) succeeds
}

test "a closed account takes no requests" (request: Request) {
  expect account.given([:closed]).when(request).then_rejected(:already_closed) succeeds
}

test "a deposit can't overflow the balance" {
  full = account.given([:deposited(Int.max_value())])
  expect full.when(:deposit(1)).then_rejected(:balance_too_large) succeeds

  nearly_full = account.given([:deposited(Int.max_value() - 5)])
  expect nearly_full.when(:deposit(5)).then([:deposited(5)]) succeeds
  expect nearly_full.when(:deposit(6)).then_rejected(:balance_too_large) succeeds
}

test "a replay can stop between the events of one command" {
  var history = History<Event>.of([:deposited(100)]), snapshot = account.start()
  expect account.handle(edit history, edit snapshot, 1, :close) == [:withdrawn(100), :closed]

  var replay = account.start()
  account.resume_to(edit replay, history, 2)
  expect replay.state == Account { balance: 0, is_closed: false }
  account.resume_to(edit replay, history, 3)
  expect replay.state == Account { balance: 0, is_closed: true }
}

type Batch = List<Step<Text, Request>>

const opening = Map<Text, List<Event>>.of_pairs([
  ("ann", [:deposited(100)]),
  ("bob", [:deposited(20), :deposited(30)]),
])

// The opening accounts, which start with no snapshots.
type Books { histories: Histories<Text, Event>, snapshots: Snapshots<Text, Account> }

fn Books.new() -> Books {
  var histories = Histories<Text, Event>()
  for key, events in opening { histories.put(key, History.of(events)) }
  Books { histories, snapshots: Map() }
}

fn Books.handle(edit self, batch: Batch) -> List<List<Event>> {
  account.handle_batch(edit @histories, edit @snapshots, batch)
}

fn Books.failure_of(edit self, batch: Batch) -> Text {
  _ = @handle(batch) catch problem { return "{problem}" }
  "it landed"
}

test "replacing a key's history leaves its old snapshot in place" {
  var books = Books()
  expect account.state_of(books.histories, edit books.snapshots, "bob").balance == 50
  books.histories.put("bob", History.of([:deposited(5)]))
  batch: Batch = [Step("bob", 1, :withdraw(10))]
  expect books.failure_of(batch) == `step 0, key "bob": the snapshot is at version 2, past 1`

  _ = books.snapshots.swap_remove("bob")
  expect books.handle(batch) fails RejectedStep {
    step: 0,
    key: "bob",
    reason: :insufficient_funds(5),
  }
}

test "a step at any version whose key wasn't loaded is refused at the write" {
  var books = Books()
  batch: Batch = [Step.at_any_version("bob", :deposit(10))]
  commit = account.prepare_batch(books.snapshots, batch).commit
  expect commit.entries == [KeyCommit { key: "bob", expected_version: 0, events: [:deposited(10)] }]

  var failure = ""
  books.histories.append(commit) catch problem { failure = "{problem}" }
  expect failure == `key "bob": expected version 0, but found version 2`
  expect books.histories.get("bob").events == opening["bob"]
}

test "a step at any version stays so when it's copied with a number" {
  var books = Books()
  step = Step<Text, Request>.at_any_version("bob", :withdraw(10))
  copied = Step { ..step, expected_version: 7 }
  expect "{copied}" == `Step { key: "bob", expected_version: any, command: withdraw(10) }`

  for _ in 0..2 { expect books.handle([copied]) == [[:withdrawn(10)]] }
  expect books.histories.version("bob") == 4
  expect books.snapshots["bob"] == Snapshot { version: 4, state: Account { balance: 30 } }
  expect books.handle([Step(copied.key, 7, copied.command)]) fails StaleStep {
    step: 0,
    key: "bob",
    expected: 7,
    actual: 4,
  }
}

test "a snapshot stays caught up when a later step's key lacks events" {
  var books = Books()
  books.histories.put("cy", History.after(2, [:deposited(5)]))
  before = copy books.histories
  expect books.failure_of([Step("ann", 1, :withdraw(30)), Step("cy", 3, :deposit(30))])
    == `step 1, key "cy": the history lacks events 1 to 2`
  expect books.histories == before and books.snapshots.keys() == ["ann"]
  expect books.snapshots["ann"] == Snapshot { version: 1, state: Account { balance: 100 } }
}

test "the report on a stale batch has no outcomes, even if an earlier step would be rejected" {
  batch: Batch = [Step("ann", 1, :withdraw(500)), Step("bob", 1, :deposit(30))]
  trial = account.given_keys(opening).when(batch)
  var report = ""
  trial.then_rejected(0, :insufficient_funds(100)) catch mismatch { report = "{mismatch}" }

  expect report == """
    step 1, key "bob": expected version 1, but found version 2
      given:    Map \{ "ann": [deposited(100)], "bob": [deposited(20), deposited(30)] }
      when:     [Step \{ key: "ann", expected_version: 1, command: withdraw(500) }, Step \{ key: "bob", expected_version: 1, command: deposit(30) }]
    """
}

test "a report names a step that differs ahead of the one that's rejected" {
  trial = account.given_keys(opening)
    .when([Step("bob", 2, :deposit(10)), Step("bob", 2, :close), Step("bob", 2, :deposit(1))])
  expect trial.then_rejected(2, :already_closed) succeeds

  var report = ""
  trial.then([[:deposited(10)], [:withdrawn(60)], [:deposited(1)]]) catch mismatch {
    report = "{mismatch}"
  }

  expect report.lines()[0] == `step 1, key "bob": the event at index 1 wasn't expected`
  expect report.lines().last_items(2)
    == ["  expected: accepted([withdrawn(60)])", "  actual:   accepted([withdrawn(60), closed])"]
}
