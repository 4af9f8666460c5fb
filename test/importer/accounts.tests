import deciders {
  BatchCommit, BatchMismatch, DuplicateKey, Histories, History, KeyCommit, OutOfRangeStep,
  RejectedStep, Snapshot, Snapshots, StaleKey, StaleStep, Step, Version,
}
import sim
import tasks

type Batch = List<Step<Text, Request>>

const opening = Map<Text, List<Event>>.of_pairs([
  ("ann", [:deposited(100)]),
  ("bob", [:deposited(20), :deposited(30)]),
  ("cy", [:closed]),
])

const ann_pays_bob: Batch = [Step("ann", 1, :withdraw(30)), Step("bob", 2, :deposit(30))]
const ann_pays_cy: Batch = [Step("ann", 1, :withdraw(30)), Step("cy", 1, :deposit(30))]

type Bank { histories: Histories<Text, Event>, snapshots: Snapshots<Text, Account> }

fn Bank.new() -> Bank {
  var bank = Bank { histories: Histories(), snapshots: Map() }
  for key, events in opening {
    bank.histories.put(key, History.of(events))
    account.resume_key(edit bank.snapshots, key, bank.histories.get(key))
  }

  bank
}

fn Bank.handle(edit self, batch: Batch) -> List<List<Event>> {
  account.handle_batch(edit @histories, edit @snapshots, batch)
}

fn Bank.prepare(self, batch: Batch) -> BatchCommit<Text, Event> {
  account.prepare_batch(@snapshots, batch).commit
}

// Whether both the key's history and its snapshot are at this version, with this balance.
fn Bank.is_at(self, key: Text, version: Version, balance: Int) -> Bool {
  snapshot = account.snapshot_of(@snapshots, key)
  snapshot == account.rebuild(@histories.get(key))
    and snapshot.version == version
    and snapshot.state.balance == balance
}

test "a transfer lands on both accounts, and is stale when it's sent again" {
  var bank = Bank()
  expect bank.handle(ann_pays_bob) == [[:withdrawn(30)], [:deposited(30)]]
  expect bank.is_at("ann", 2, 70) and bank.is_at("bob", 3, 80)
  expect bank.handle(ann_pays_bob) fails StaleStep { step: 0, key: "ann", expected: 1, actual: 2 }
}

test "a rejected step undoes the steps before it" {
  var bank = Bank()
  expect bank.handle(ann_pays_cy) fails RejectedStep { step: 1, key: "cy", reason: :already_closed }
  expect bank.is_at("ann", 1, 100)
  expect bank.handle([
    Step("dee", 0, :deposit(5)),
    Step("ann", 1, :withdraw(500)),
  ]) fails RejectedStep { step: 1, key: "ann", reason: :insufficient_funds(100) }
  expect bank.histories.keys() == ["ann", "bob", "cy"]
}

test "every version is checked first, against the version from before the batch" {
  var bank = Bank()
  expect bank.handle([
    Step("ann", 1, :withdraw(500)),
    Step("bob", 1, :deposit(500)),
  ]) fails StaleStep { step: 1, key: "bob", expected: 1, actual: 2 }
  expect bank.handle([Step("ann", 1, :deposit(5)), Step("ann", 2, :deposit(5))]) fails StaleStep {
    step: 1,
    key: "ann",
    expected: 2,
    actual: 1,
  }
}

fn bob_twice(cents: Int) -> Batch {
  [Step("bob", 2, :deposit(10)), Step("ann", 1, :withdraw(10)), Step("bob", 2, :withdraw(cents))]
}

test "an account that comes up again can spend what the batch gave it" {
  var bank = Bank()
  commit = bank.prepare(bob_twice(60))
  expect commit.entries == [
    KeyCommit { key: "bob", expected_version: 2, events: [:deposited(10), :withdrawn(60)] },
    KeyCommit { key: "ann", expected_version: 1, events: [:withdrawn(10)] },
  ]
  bank.histories.append(commit)
  account.apply_batch(edit bank.snapshots, commit)
  expect bank.is_at("bob", 4, 0) and bank.is_at("ann", 2, 90)
}

test "an account that comes up again can spend no more than that" {
  var bank = Bank()
  expect bank.handle(bob_twice(61)) fails RejectedStep {
    step: 2,
    key: "bob",
    reason: :insufficient_funds(60),
  }

  expect bank.is_at("bob", 2, 50)
}

test "of batches that were prepared together, only one that shares a key is stale" {
  var bank = Bank()
  first = bank.prepare(ann_pays_bob)
  second = bank.prepare([Step("dee", 0, :deposit(5)), Step("bob", 2, :withdraw(5))])
  third = bank.prepare([Step("eve", 0, :deposit(7))])

  bank.histories.append(first)
  expect bank.histories.append(second) fails StaleKey { key: "bob", expected: 2, actual: 3 }
  bank.histories.append(third)
  expect bank.histories.keys() == ["ann", "bob", "cy", "eve"]

  account.apply_batch(edit bank.snapshots, first)
  expect account.apply_batch(edit bank.snapshots, second) fails StaleKey {
    key: "bob",
    expected: 2,
    actual: 3,
  }

  account.apply_batch(edit bank.snapshots, third)
  expect bank.is_at("dee", 0, 0) and bank.is_at("bob", 3, 80) and bank.is_at("eve", 1, 7)
}

test "a step with no events makes the write depend on its account" {
  var bank = Bank()
  commit = bank.prepare([Step("ann", 1, :has_at_least(100)), Step("bob", 2, :deposit(5))])
  expect commit.entries[0] == KeyCommit { key: "ann", expected_version: 1, events: [] }
  _ = bank.handle([Step("ann", 1, :withdraw(1))])
  expect bank.histories.append(commit) fails StaleKey { key: "ann", expected: 1, actual: 2 }
  expect bank.is_at("bob", 2, 50)
}

test "the test kit judges a transfer" {
  paid = account.given_keys(opening).when(ann_pays_bob)
  expect paid.then([[:withdrawn(30)], [:deposited(30)]]) succeeds

  var report = ""
  paid.then([[:withdrawn(30)], [:deposited(31)]]) catch mismatch { report = "{mismatch}" }
  expect report.lines()[0] == `step 1, key "bob": the event at index 0 is wrong`

  refused = account.given_keys(opening).when(ann_pays_cy)
  expect refused.then_rejected(1, :already_closed) succeeds
  expect refused.then_rejected(0, :already_closed) fails BatchMismatch {
    step: 0,
    key: some("ann"),
    difference: :outcome(:should_be_rejected),
    ..,
  }
}

test "steps with numbers can be built, read, edited and matched as plain records" {
  var step = Step<Text, Request> { key: "ann", expected_version: 0, command: :close }
  step.expected_version += 1
  Step { key, expected_version, command, .. } = step
  expect Step(key, expected_version, command) == step and "{expected_version}" == "1"

  versions: List<Version> = ann_pays_bob.map(it => it.expected_version)
  expect versions == [1, 2]
}

// Ann's withdrawal, built from its three fields with a number that a sender wrote.
fn withdrawal_at(sent: Str) -> Batch {
  number = sent.to_int() else panic("expected a number")
  [Step { key: "ann", expected_version: number, command: :withdraw(30) }]
}

test "a sender's number that isn't a version panics before there's a batch to handle" {
  sim.allow_panics(1)
  sent = each("72057594037927937", "72057594037927938", "-1")
  expect tasks.isolated(() => withdrawal_at(sent)) fails tasks.StopReport { reason: :panic, .. }
}

test "a sender's number that's a version lands only if it's the key's" {
  var bank = Bank()
  wrong = each(0, 72057594037927936)
  expect bank.handle(withdrawal_at("{wrong}")) fails StaleStep {
    step: 0,
    key: "ann",
    expected,
    actual: 1,
  } and expected == wrong

  expect bank.is_at("ann", 1, 100)
  expect bank.handle(withdrawal_at("1")) succeeds
  expect bank.is_at("ann", 2, 70)
}

fn payment(payer: Text, version: Version, payee: Text, cents: Int) -> Batch {
  [Step(payer, version, :withdraw(cents)), Step.at_any_version(payee, :deposit(cents))]
}

test "a payment needs only the payer's version, and is stale when it's sent again" {
  var bank = Bank()
  batch = payment("ann", 1, "bob", 30)
  expect bank.handle(batch) == [[:withdrawn(30)], [:deposited(30)]]
  expect bank.is_at("ann", 2, 70) and bank.is_at("bob", 3, 80)
  expect bank.handle(batch) fails StaleStep { step: 0, key: "ann", expected: 1, actual: 2 }
  expect bank.is_at("bob", 3, 80)
}

const customers: List<Text> = List.filled_by(8, n => "customer {n}")

fn bank_with_customers() -> Bank {
  var bank = Bank()
  for name in customers { bank.histories.put(name, History.of([:deposited(100)])) }
  bank
}

test "eight customers pay a shop without knowing its version" {
  var bank = bank_with_customers()
  for name in customers { expect bank.handle(payment(name, 1, "shop", 10)) succeeds }
  expect bank.is_at("shop", 8, 80)
  for name in customers { expect bank.is_at(name, 2, 90) }
}

test "a step at any version can be rejected, on a used key or an unused one" {
  var bank = Bank()
  expect bank.handle(payment("ann", 1, "cy", 30)) fails RejectedStep {
    step: 1,
    key: "cy",
    reason: :already_closed,
  }

  expect bank.is_at("ann", 1, 100)
  expect bank.handle([Step.at_any_version("dee", :withdraw(1))]) fails RejectedStep {
    step: 0,
    key: "dee",
    reason: :insufficient_funds(0),
  }

  expect bank.histories.keys() == ["ann", "bob", "cy"]
}

test "a number after a step at any version is still the version from before the batch" {
  var bank = Bank()
  deposit = Step<Text, Request>.at_any_version("bob", :deposit(10))
  expect bank.handle([deposit, Step("bob", 3, :withdraw(60))]) fails StaleStep {
    step: 1,
    key: "bob",
    expected: 3,
    actual: 2,
  }

  expect bank.handle([deposit, Step("bob", 2, :withdraw(60))]) succeeds
  expect bank.is_at("bob", 4, 0)
}

// Brings snapshots up to date with just the events that they lack, as a caller's storage would.
fn load(storage: Histories<Text, Event>, edit snapshots: Snapshots<Text, Account>, batch: Batch) {
  for Step { key, .. } in batch {
    version = account.snapshot_of(snapshots, key).version
    stored = storage.get(key)
    since = History.after(version, copy stored.events[version - stored.start..])
    account.resume_key(edit snapshots, key, since)
  }
}

test "payments are loaded, prepared, written and applied with a caller's own storage" {
  var bank = Bank { histories: Bank().histories, snapshots: Map() }
  for batch in [payment("ann", 1, "bob", 30), payment("ann", 2, "bob", 5)] {
    load(bank.histories, edit bank.snapshots, batch)
    commit = bank.prepare(batch)
    bank.histories.append(commit)
    account.apply_batch(edit bank.snapshots, commit)
  }

  expect bank.is_at("ann", 3, 65) and bank.is_at("bob", 4, 85)
}

test "a step at any version fails until its key's events reach its snapshot" {
  var bank = Bank()
  _ = bank.snapshots.swap_remove("bob")
  bank.histories.put("bob", History.after(1, [:deposited(30)]))
  batch = payment("ann", 1, "bob", 30)
  expect bank.handle(batch) fails OutOfRangeStep {
    step: 1,
    key: "bob",
    problem: :missing_events(0, 1),
  }

  expect bank.is_at("ann", 1, 100)

  bank.snapshots["bob"] = Snapshot { version: 1, state: Account { balance: 20 } }
  expect bank.handle(batch) succeeds
  expect bank.histories.version("bob") == 3
  expect bank.snapshots["bob"] == Snapshot { version: 3, state: Account { balance: 80 } }
}

test "the test kit judges a payment, and its report shows `any`" {
  paid = account.given_keys(opening).when(payment("ann", 1, "bob", 30))
  expect paid.then([[:withdrawn(30)], [:deposited(30)]]) succeeds

  var report = ""
  paid.then([[:withdrawn(30)], [:deposited(31)]]) catch mismatch { report = "{mismatch}" }
  expect report.lines()[0] == `step 1, key "bob": the event at index 0 is wrong`
  expect report.contains(`Step { key: "ann", expected_version: 1, command: withdraw(30) }`)
  expect report.contains(`Step { key: "bob", expected_version: any, command: deposit(30) }`)
}

test "a payment that loses a race to write lands once it's prepared again, unless it's rejected" {
  var bank = Bank()
  batch = payment("ann", 1, "bob", 30)
  commit = bank.prepare(batch)
  rival = each(Event.deposited(5), Event.closed)
  bank.histories.append(BatchCommit {
    entries: [KeyCommit { key: "bob", expected_version: 2, events: [rival] }],
  })

  expect bank.histories.append(commit) fails StaleKey { key: "bob", expected: 2, actual: 3 }

  load(bank.histories, edit bank.snapshots, batch)
  if rival == :closed {
    expect bank.prepare(batch) fails RejectedStep { step: 1, reason: :already_closed, .. }
    expect bank.is_at("ann", 1, 100)
  } else {
    again = bank.prepare(batch)
    bank.histories.append(again)
    account.apply_batch(edit bank.snapshots, again)
    expect bank.is_at("ann", 2, 70) and bank.is_at("bob", 4, 85)
  }
}

shared port Storage = Stored { contents, append }

type Stored { histories: Histories<Text, Event> }

fn Stored.contents(self) -> Histories<Text, Event> { @histories }

fn Stored.append(edit self, commit: BatchCommit<Text, Event>)
    fails StaleKey<Text> | DuplicateKey<Text> {
  @histories.append(commit)
}

// Prepares a batch again whenever its write is stale. Returns whether it landed.
fn send(batch: Batch) -> Bool {
  var snapshots = Snapshots<Text, Account>()
  loop {
    load(Storage.contents(), edit snapshots, batch)
    prepared = account.prepare_batch(snapshots, batch) catch _ { return false }
    _ = tasks.sleep(1ms)  // The other writers get in here.
    Storage.append(prepared.commit) catch StaleKey { continue }
    return true
  }
}

// Sends the batches at the same time, and returns how many landed.
fn Bank.race(edit self, batches: List<Batch>) -> Int {
  with Storage = Stored { histories: @histories } {
    landed = simulate(() => tasks.map(batches, batch => send(batch)))
    @histories = Storage.contents()
    for batch in batches { load(@histories, edit @snapshots, batch) }
    landed.count(it => it)
  }
}

test "eight customers who pay a shop at the same time all get through" {
  var bank = bank_with_customers()
  expect bank.race(customers.map(name => payment(name, 1, "shop", 10))) == 8
  expect bank.is_at("shop", 8, 80)
  for name in customers { expect bank.is_at(name, 2, 90) }
}

test "a payment that races with itself lands once" {
  var bank = Bank()
  expect bank.race(List.filled(3, payment("ann", 1, "bob", 30))) == 1
  expect bank.is_at("ann", 2, 70) and bank.is_at("bob", 3, 80)
}

test "withdrawals at any version that race can't spend the same money" {
  var bank = Bank()
  batch: Batch = [Step.at_any_version("ann", :withdraw(40))]
  expect bank.race(List.filled(3, batch)) == 2
  expect bank.is_at("ann", 3, 20)
}
