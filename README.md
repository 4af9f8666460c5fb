# deciders

This Stet package is for programs that keep a history of events and work out their state from it, as
a ledger does for accounts, or a board game for moves. You write two pure functions: `decide` says
whether a command yields events or a rejection, and `evolve` applies an event to a state. With an
initial state, they make a **decider**.

The package handles commands against a versioned history, or against several at once. It also takes
snapshots, rebuilds state, runs two deciders as one, and tests them with given-when-then. It touches
no storage, and needs no grants.

## A first program
Add the package to your project with `stet add PATH_TO_THIS_FOLDER acme/deciders`, under any scope
you like. Save this program, which books seats, as main.stet. `stet run main.stet` then prints what
its comments show, and `stet test main.stet` runs its test.

```stet
import acme/deciders { Decider, Decision, History }

type Request = book(Int) | cancel(Int)
type Event = booked(Int) | canceled(Int)
type Rejection = taken | not_booked

fn decide(seats: Set<Int>, request: Request) -> Decision<Event, Rejection> {
  match request {
    :book(seat) => if seats.has(seat) { :rejected(:taken) } else { :accepted([:booked(seat)]) }
    :cancel(seat) if seats.has(seat) => :accepted([:canceled(seat)])
    :cancel(_) => :rejected(:not_booked)
  }
}

fn evolve(edit seats: Set<Int>, event: Event) {
  match event {
    :booked(seat) => seats.add(seat)
    :canceled(seat) => _ = seats.swap_remove(seat)
  }
}

const show = Decider { initial: Set<Int>(), decide, evolve }

fn main() {
  var history = History<Event>(), snapshot = show.start()

  // The number is the version that the sender last saw, which is how many events there were.
  events = show.handle(edit history, edit snapshot, 0, :book(7))
  Console.print("{events}")  // [booked(7)]

  _ = show.handle(edit history, edit snapshot, 0, :book(8)) catch problem {
    Console.print("{problem}")  // expected version 0, but found version 1
  }

  Console.print("{show.rebuild(history).state}")  // Set { 7 }
}

test "a seat can be booked again only once it's canceled" {
  expect show.given([:booked(7)]).when(:book(7)).then_rejected(:taken) succeeds
  expect show.given([:booked(7), :canceled(7)]).when(:book(7)).then([:booked(7)]) succeeds
}
```

`decide` and `evolve` are named functions, which can't use ports. Pass the time or a dice roll in
the command, and settings as in `decide: decide_with(limits, _, _)`. Events are kept for good, so
`decide` has to reject anything on which `evolve` would panic.

[demo/main.stet](demo/main.stet) is a program that runs a bank account, alone, combined and in
transfers that race.

The next sections cover each job in turn, and the last two say [what's proved](#whats-proved) and
[what's only tested](#whats-only-tested). If you used an earlier copy of the package, read
[UPGRADING.md](UPGRADING.md) before you take this one, since you may have saved data to convert.

## Commands and snapshots
A `Snapshot` is a version and the state at that version. To keep one, copy or save it.

| A decider's call | What it does | Fails with |
|-|-|-|
| `start()` | Returns the snapshot of an empty history | |
| `rebuild(history)` | Folds a whole history into a snapshot | `OutOfRange` |
| `resume(edit snapshot, history)` | Applies the events since the snapshot | `OutOfRange` |
| `resume_to(edit snapshot, history, version)` | The same, up to a version, as for a replay | `OutOfRange` |
| `handle(edit history, edit snapshot, version, command)` | Resumes, decides, appends and returns the events | `Stale`, `Rejected`, `OutOfRange` |
| `prepare(snapshot, version, command)` | Decides, and returns a `Commit` for you to write | `Stale`, `Rejected` |
| `apply(edit snapshot, commit)` | Brings a snapshot past a commit that was written | `Stale` |

`History.of(events)` is a whole history, and `History.after(version, events)` is just its end.
`OutOfRange` means that the events given don't reach the snapshot, or that it's ahead of them. Stet
lets a function pass on only one type of `Rejected`, so one that calls deciders with different
rejection types has to catch them.

## Your own storage
[demo/ledger.stet](demo/ledger.stet) shows these steps, with writers who race.

1. Load a snapshot, or `start()`, and `resume` it with `History.after(snapshot.version, events)`.
2. `prepare` the command.
3. **In one atomic step,** check that storage is at `commit.expected_version` and append all of
   `commit.events`. The package can't do this for you. `History.append` is the model to follow.
4. If that worked, `apply` the commit. Save the snapshot as often as you like.

Only the write is checked against storage. `prepare` sees just the snapshot, so if that's behind, a
`Stale` or a `Rejected` is about the snapshot's version. If a write gets no answer, send it again
with the same version. If that's stale, the first one may have got there, so read the new events
before you try at a later version.

A snapshot doesn't record where it came from. Keep it with its own history, and discard it if you
change `evolve` or `initial`, or restore an older history.

## Many keys, and batches
One decider, plain, combined or routed, can run many histories, each under a key of your own type.
A **batch** is a list of steps that lands on all of its keys or on none.

```stet
import acme/deciders { Decider, Decision, Histories, History, Snapshots, Step }

type Request = deposit(Int) | withdraw(Int)
type Event = deposited(Int) | withdrawn(Int)
type Rejection = bad_amount | insufficient_funds(balance: Int)

fn decide(balance: Int, request: Request) -> Decision<Event, Rejection> {
  match request {
    :deposit(n) | :withdraw(n) if n <= 0 => :rejected(:bad_amount)
    :deposit(n) if balance.checked_add(n) is none => :rejected(:bad_amount)
    :deposit(n) => :accepted([:deposited(n)])
    :withdraw(n) if n > balance => :rejected(:insufficient_funds(balance))
    :withdraw(n) => :accepted([:withdrawn(n)])
  }
}

fn evolve(edit balance: Int, event: Event) {
  match event {
    :deposited(n) => balance += n
    :withdrawn(n) => balance -= n
  }
}

const account = Decider { initial: 0, decide, evolve }

// A step is a key, the version that the sender last saw for it, and a command.
const transfer: List<Step<Text, Request>> = [
  Step("ann", 1, :withdraw(30)),
  Step("bob", 0, :deposit(30)),
]

// A sender who doesn't know a key's version can ask for any.
fn payment(payer: Text, version: Int, cents: Int) -> List<Step<Text, Request>> {
  [Step(payer, version, :withdraw(cents)), Step.at_any_version("shop", :deposit(cents))]
}

fn main() {
  var histories = Histories<Text, Event>(), snapshots = Snapshots<Text, Int>()
  histories.put("ann", History.of([:deposited(100)]))

  events = account.handle_batch(edit histories, edit snapshots, transfer)
  Console.print("{events}")  // [[withdrawn(30)], [deposited(30)]]

  _ = account.handle_batch(edit histories, edit snapshots, transfer) catch problem {
    Console.print("{problem}")  // step 0, key "ann": expected version 1, but found version 2
  }

  balance = account.state_of(histories, edit snapshots, "ann")
  Console.print("{balance} at version {histories.version("ann")}")  // 70 at version 2
  Console.print("{histories.get("bob").events}")  // [deposited(30)]
  Console.print("{histories.keys()}")  // ["ann", "bob"]

  _ = account.handle_batch(edit histories, edit snapshots, payment("ann", 2, 10))
  _ = account.handle_batch(edit histories, edit snapshots, payment("bob", 1, 5))
  Console.print("{snapshots["shop"]}")  // Snapshot { version: 2, state: 15 }
}

test "a transfer needs the money" {
  rich = account.given_keys(Map<Text, List<Event>>.of_pairs([("ann", [:deposited(100)])]))
  expect rich.when(transfer).then([[:withdrawn(30)], [:deposited(30)]]) succeeds

  poor = account.given_keys(Map<Text, List<Event>>.of_pairs([("ann", [:deposited(20)])]))
  expect poor.when(transfer).then_rejected(0, :insufficient_funds(20)) succeeds
}
```

- A step may be [at any version](#a-step-at-any-version), in place of giving a number.
- You can also build a step as `Step { key, expected_version, command }`. Its number is an ordinary
  `Version`, so one below 0 or past 2^56 panics, however it gets there.
- **A pattern has to end in `..`,** as in `Step { key, expected_version, command, .. }`.
- Steps are numbered from 0, and decided in order. A key may come up again, and that step sees the
  state after the batch's earlier events for it. It still carries the version from before the batch.
- Every number is checked before anything is decided. A step that's accepted with no events has its
  version checked too, also at the write, so a batch can depend on a key that it doesn't change.
- After a failure no history has changed, and no snapshot holds any of the batch's events.
- A batch costs only the keys that it names, and their events since their snapshots. It copies a
  used key's state only if it names that key again, and then just once.

`Histories` has `get(key)` for a key's `History`, `version(key)`, and `keys()` for those that have
events. `Snapshots` is a plain `Map` from a key to its `Snapshot`. An unused key is at version 0
with the initial state. To start a key from a snapshot, put that in the map, and call
`histories.put(key, History.after(version, events))`, which replaces any history that the key had.

**A snapshot belongs to its own history, and `put` leaves the key's old snapshot in place.** So when
you give a key a different history, remove or replace its snapshot too. Otherwise its commands are
decided on the wrong state, and there's a failure only if the new events don't reach that snapshot.

| A decider's call | What it does | Fails with |
|-|-|-|
| `handle_batch(edit histories, edit snapshots, batch)` | Resumes, decides, appends and returns each step's events | `StaleStep`, `OutOfRangeStep`, `RejectedStep` |
| `state_of(histories, edit snapshots, key)` | Resumes a key, and returns a copy of its state | `OutOfRangeKey` |
| `snapshot_of(snapshots, key)` | Returns a copy of a key's snapshot as it stands, or `start()` | |
| `resume_key(edit snapshots, key, history)` | Applies a key's events since its snapshot | `OutOfRangeKey` |
| `prepare_batch(snapshots, batch)` | Decides, and returns a `Prepared` with the `commit` to write and each step's `events` | `StaleStep`, `RejectedStep` |
| `apply_batch(edit snapshots, commit)` | Brings all of the snapshots past a commit that was written, or none | `DuplicateKey`, `StaleKey` |

Each failure has the `key`, and those that end in `Step` have the first `step` at fault. They also
have the `expected` and `actual` versions, the `reason`, or the `OutOfRange` as `problem`. As with
`Rejected`, a function can pass on these failures for only one type of key and of rejection.

### Batches on your own storage
[demo/bank.stet](demo/bank.stet) shows these steps in a transfer, with writers who race.

1. For each key that the batch names, load its snapshot if it has one, and call `resume_key` with
   the events since. If storage's events don't reach the snapshot, the read has to fail, since
   `History.after` takes your word for where they start. A key that you don't load counts as unused.
2. Call `prepare_batch`. Its `BatchCommit` has `entries`, with one `KeyCommit` for each key in order
   of first mention: the `key`, its `expected_version`, and all of its `events` in order.
3. **In one atomic step,** check every entry's version, even if it has no events, and append all of
   the events. Refuse a commit that lists a key twice. `Histories.append` is the model to follow,
   and fails with `DuplicateKey`, or with `StaleKey` for the first stale key.
4. If that worked, call `apply_batch`.

In a database, nobody may write to any of those keys between the check and the end of the
transaction. A unique index on the key and the version isn't enough, since an entry with no events
inserts no row. What's said above of old snapshots and unanswered writes holds here too.

### A step at any version
A payer knows their own account's version, but not the shop's. `Step.at_any_version(key, command)`
is decided on its key's current state, however many events the key has had. `payment` in the example
above has such a step.

- It works on an unused key too. Like any step, it can be rejected, and fails with `OutOfRangeStep`
  if the key's events don't reach its snapshot.
- A batch may mix both kinds, even for one key. A number is still the key's version from before the
  batch, and a `StaleStep` names the first step whose number is wrong.
- **A batch that's sent twice can land twice,** unless it has a number for a key that it gives
  events.
- No number stands for any version. Such a step has a mark in a fourth field, `any_version`, which
  only `Step.at_any_version` makes. So Stet never generates one for your tests, and notes that.
- `step.version()` is a step's number, or none if it's at any version. Such a step's
  `expected_version` reads as 0, and a batch ignores it. **Setting it leaves the step at any
  version,** as does `Step { ..step, expected_version: 3 }`. To have a number checked, make a new
  step with `Step(step.key, number, step.command)`.

**On your own storage,** load the key as you would any other. The commit has the version that the
step was decided at, and storage checks it as usual, or two writers could spend the same money.

- If another writer got in after you loaded, the write fails with `StaleKey`. **Load again, and
  prepare the same batch again.** You need nothing new from the sender: if one of their numbers is
  now wrong, `prepare_batch` says so with `StaleStep`.
- If a write gets no answer, send the same *commit* again. If that's stale, read the new events
  before you prepare another, since the first may have got there.

## Combining deciders
`combine(left, right)` is a decider whose commands, events and rejections are `:left(…)` or
`:right(…)`, and whose state is `Pair { left, right }`. The two share one history, and so one
version. Combine the result again for three or more. That nests the events and states, so **anything
that you've already saved has to be [converted first](#adding-a-decider-to-saved-data).**

- `.routed(route)` lets it take your own flat type of command. `route` says who owns each one.
- `left_events(events)` and `right_events(events)` give each one's share of the history.

## Testing a decider
`given(events).when(command)` is followed by `then(events)` or `then_rejected(reason)`. If the
events are the expected ones, `then` applies them, so the test panics if `evolve` does. Any other
outcome fails with a `Mismatch`, whose fields the test runner prints. If your types are printable,
`"{mismatch}"` lays them out:

    the event at index 0 is wrong
      given:    [booked(7)]
      state:    Set { 7 }
      when:     book(8)
      expected: accepted([booked(9)])
      actual:   accepted([booked(8)])

For a batch, `given_keys(events).when(batch)` takes a map of each key's events. It's followed by
`then(events)`, with a list for each step, or by `then_rejected(step, reason)`. A step's version, if
it gives one, has to be the number of events given for its key. A `BatchMismatch` names the first
step that differs. In a string, it reads:

    step 1, key "bob": the event at index 0 is wrong
      given:    Map { "ann": [deposited(100)] }
      when:     [Step { key: "ann", expected_version: 1, command: withdraw(30) }, Step { key: "bob", expected_version: 0, command: deposit(30) }]
      expected: accepted([deposited(31)])
      actual:   accepted([deposited(30)])

A step at any version shows as `any`, there and in any other string:

    step 1, key "shop": the event at index 0 is wrong
      given:    Map { "ann": [deposited(100)] }
      when:     [Step { key: "ann", expected_version: 1, command: withdraw(10) }, Step { key: "shop", expected_version: any, command: deposit(10) }]
      expected: accepted([deposited(11)])
      actual:   accepted([deposited(10)])

The test runner's own report prints a step's fields instead. One at any version has
`any_version: some(…)`, and the 0 after that means nothing. If the runner cuts a long report short,
it names a file that has the whole of it.

    deciders.Step<Text, Request> { key: "ann", any_version: none, expected_version: 1, command: withdraw(30) }
    deciders.Step<Text, Request> { key: "bob", any_version: some(AnyVersion {  }), expected_version: 0, command: deposit(30) }

## Printing
A command's failure, a `Mismatch`, a `Snapshot`, a `Commit`, a `Decision`, an `Either` and a `Pair`
each print whenever your types in them do, at any depth of combining. So do a batch's steps, commit,
failures and test report.

    the command was rejected: left(right("negative"))
    Snapshot { version: 2, state: Pair { left: Set { 7 }, right: 5 } }
    Commit { expected_version: 0, events: [booked(7)] }

Each of your types has to print by itself. An optional, `()` and a list of bytes don't, so neither
does a `Snapshot<Int?>` or an `Either<(), Text>`. To print one, put it in a `data` record or a
variant, as in `data Slot { number: Int? }`. A decider whose types don't print can still be run,
combined and tested.

`Log.line` and `Console.line` treat these texts as data, so they quote and escape them.

## Saving
`Snapshot`, `Commit`, `BatchCommit`, `KeyCommit`, `Decision`, `Either` and `Pair` can be written as
JSON, as bytes or in another format if your types can. Saved by themselves as JSON or bytes, they
record the `version` of each of your values that's past its first. So if you give an event, a state
or a key an `upgrade`, old values get it and new ones don't, at any depth of combining, and inside
lists, maps and optionals.

    {"left":{"amount":3}}                       a first-version payment, in dollars
    {"left":{"stet_version":2,"amount":300}}    the same payment at version 2, in cents

A value with no recorded version is read as a first-version value, whichever program wrote it.

Those seven all count as saved types whatever they hold, so **run `stet accept` before a release**
of a program that reads one by itself, and commit saved/. Stet then checks changes to your types in
them.

Inside a type of your own, it's that type's line that counts. Say `is_saved = true` there, or no
versions are recorded and no upgrade runs.

If you add an `upgrade` to a type inside one of these, Stet reports `old-bytes` because some code
"can see how a type or a function is declared". That's this package's printing, and nothing is
wrong. Run `stet accept` with the `:same` words that the errors give.

### Adding a decider to saved data
**Saved data doesn't say how many deciders wrote it,** and the package doesn't guess. Under
`combine(first, second)`, `{"right":…}` is the second one's event. Under
`combine(combine(first, second), third)`, it's the third's. If their events look alike, it reads
with no error, and the third gets the second one's money.

1. Stop whatever reads or writes the data, and back it up. If some of it is from
   [an earlier copy](UPGRADING.md#converting-what-an-earlier-copy-saved), follow those steps first.
2. **Convert every event:** read it as the old type, wrap it in `:left`, and save it. That includes
   the events in a saved commit. Their order and all version numbers stay the same.
3. **Discard your saved snapshots,** and rebuild them from the converted events. Or convert them
   too, as you must if you no longer have the events before one. Keep its version, put its state on
   the left, and put the new decider's `initial` on the right.
4. Switch every program to the new decider and the converted data together. If Stet reports
   `old-bytes`, run `stet accept` with the `:lost` words that the errors give, which deletes none of
   your data. It only reports that for types that are already in saved/.

Convert each value exactly once. Save the results in a new place, since you can't count on telling
old from new. If you put the old deciders on the right, swap left and right in these steps.

```stet
import acme/deciders { Decider, Decision, Either, History, Pair, Snapshot, combine }
import json { Json }

type Event is Json = deposited(Int)

fn decide(balance: Int, deposit: Int) -> Decision<Event, Text> {
  if deposit <= 0 or balance.checked_add(deposit) is none { return :rejected("bad amount") }
  :accepted([:deposited(deposit)])
}

fn evolve(edit balance: Int, event: Event) {
  match event {
    :deposited(n) => balance += n
  }
}

const account = Decider { initial: 0, decide, evolve }
const two = combine(account, account)
const three = combine(two, account)

type EventOfTwo = Either<Event, Event>
type EventOfThree = Either<EventOfTwo, Event>

fn convert_event(saved: Str) -> Text {
  json.encode(EventOfThree.left(json.decode<EventOfTwo>(saved)))
}

fn convert_snapshot(saved: Str) -> Text {
  Snapshot { version, state } = json.decode<Snapshot<Pair<Int, Int>>>(saved)
  json.encode(Snapshot { version, state: Pair { left: state, right: three.initial.right } })
}

fn main() {
  saved = [`{"left":{"deposited":30}}`, `{"right":{"deposited":70}}`]
  converted = saved.map(text => convert_event(text))
  Console.print(converted[0])  // {"left":{"left":{"deposited":30}}}
  Console.print(converted[1])  // {"left":{"right":{"deposited":70}}}

  events = converted.map(text => json.decode<EventOfThree>(text))
  rebuilt = three.rebuild(History.of(events))
  Console.print("{rebuilt.version}")  // 2
  Console.print("{rebuilt.state}")  // Pair { left: Pair { left: 30, right: 70 }, right: 0 }

  snapshot = convert_snapshot(`{"version":2,"state":{"left":30,"right":70}}`)
  Console.print(snapshot)  // {"version":2,"state":{"left":{"left":30,"right":70},"right":0}}
}
```

## What's proved
The proofs are for a decider over Ints that looks up its answers in arbitrary tables, so they don't
depend on what it decides. The keys of its batches are Ints too. The proofs cover calls that don't
panic, unless they say more. A claim about one call is on its function, and the laws that span
several calls are in the file that each part below names.

The proofs take a snapshot that you pass in at its word. Nothing checks that it came from the same
history and functions, and with one that didn't, commands are decided on the wrong state. Nor can
anything here check that your storage's write is atomic. That a version stays within 2^56 is checked
at run time.

### Histories
The laws are in [laws/histories.stet](laws/histories.stet).

- `handle` appends nothing for a stale or rejected command. For an accepted one it appends exactly
  the events that `decide` gave for the latest state, and earlier events stay as they were.
- `handle` and `handle_batch` append events only once `evolve` has taken all of them, so a history
  never gets one on which `evolve` panics. With your own storage the write comes first, so there
  only `decide` can prevent that.
- Of two commands that were prepared from one snapshot, a `History` gets the events of at most one.
  If the snapshot was up to date, that's the first one that has any.
- Resuming a snapshot from any version equals rebuilding the whole history, and so does the snapshot
  that `handle` leaves, for the events up to its version. If the events don't reach the snapshot,
  resuming fails and changes nothing.
- The package's `Stale` failures give the right versions, and so does `resume_to`'s `OutOfRange`.
- `resume`, `resume_to` and `handle` apply each event that the snapshot gains once, and no other.

### Combining
The laws are in [laws/combining.stet](laws/combining.stet).

- Two combined deciders each decide as they would alone, and have the state that their own events
  would give them alone. With `routed`, each command is decided by the owner that `route` names,
  and the states are the same as without it.
- If two deciders' events are each wrapped in `:left`, then with a third on the right they rebuild
  to the same version and the same two states, and the third has its initial state.

### The test kit
The laws are in [laws/test_kit.stet](laws/test_kit.stet).

- A given-when-then test of one command passes exactly when `handle` would give that outcome.
- If it fails, the `Mismatch` holds the true scenario, state and outcome, and names the first
  difference.

### Batches
The laws are in [laws/batches.stet](laws/batches.stet).

- `handle_batch` changes no history if it fails, and at most brings snapshots up to date. If it
  succeeds, each key has the history and the snapshot that `handle` would give it for its own
  commands, sent one by one. A key that it doesn't name is left as it was, either way.
- `handle_batch` fails for just three causes, which it looks for in this order: a step is stale, a
  key's events don't reach its snapshot, or `decide` rejects a step. The failure names the first
  step with that cause and its key. A stale step has the right versions, and a rejected one its
  reason.
- `prepare_batch` decides in the same way from the snapshots. Its commit lists each named key once,
  and no other, with its version and just its events.
- `Histories.append` and `apply_batch` take a commit exactly when it lists no key twice and all of
  its versions are current. Each key then gains just its own events. Otherwise nothing changes, and
  a `StaleKey` names the first stale key.
- Of two commits that were current together, the second is refused exactly when it names a key that
  the first gave events.

### Steps' versions
The laws are in [laws/step_versions.stet](laws/step_versions.stet).

- A batch is stale exactly when some step gives a number that isn't its key's version, and so never
  for a step at any version. No number escapes the check, whether it's passed to `Step(…)`, written
  in `Step { … }`, or set in a step that gave another.
- `Histories.append` refuses a prepared commit if any of its keys isn't at the version that it was
  decided at, even for a step at any version.

### The demos
The claims are in each demo's own file. They take storage's answers at their word.

- [The ledger](demo/ledger.stet) writes at most once for each request, at the sender's version, and
  only what `decide` says of all that it read. It always tries to write a request that's up to date
  and accepted, if both reads worked. It saves or returns a snapshot only after a confirmed write.
- It reports `unreadable` exactly when a read failed, and then has sent no write. A write with no
  answer is `unconfirmed`, and a conflict is `Stale` with the sender's version as `expected`.
- [The bank's transfer](demo/bank.stet) sends at most one write, which has both accounts at the
  sender's versions. It succeeds exactly when storage confirms that write, and only then saves a
  snapshot. It's `unconfirmed` exactly when the write got no answer.
- The bank's storage in memory gives exactly an account's events after the version asked for,
  wherever its history starts. The read fails just when they don't reach that version, and never
  panics.
- [The account](demo/account.stet) accepts nothing that would overdraw it, overflow it, or close it
  with money left, and nothing once it's closed. A deposit or a withdrawal moves just the amount
  that was asked for.

## What's only tested
- **Other types.** Deciders and keys of other types run the same generic code that's proved for
  Ints, and tests try several.
- **Histories.** Tests check the numbers in the `OutOfRange` of `rebuild`, `resume` and `handle`,
  and that resuming and handling do no work on the history or the state beyond the events that they
  apply.
- **Combining.** Apart from the one law above, three deciders combined are only tested. That
  includes reading and saving their converted data ([test/third_decider.sh](test/third_decider.sh)).
- **The test kit.** Tests check the whole kit for batches, and that a scenario doesn't pass when
  `handle` would panic.
- **Batches.** Tests check `keys()`, `state_of`, and how a key's version, history and snapshot are
  looked up, which the claims share with the code. They also check that a commit's keys are in order
  of first mention, the key in a `DuplicateKey`, and the `problem` in a key's or a step's failure.
- **Steps' versions.** Tests check that racing payers all get through by preparing again, and that a
  caller can use a step's number as any other version
  ([test/numbered_steps.sh](test/numbered_steps.sh)).
- **Printing and saving.** A separate project that has added the package tests printing, the wording
  of reports, types that don't print, the saved forms, and upgrades inside them
  ([test/importer.sh](test/importer.sh)). Other scripts check how the test runner shows a step
  ([test/runner_report.sh](test/runner_report.sh)), and the steps for converting what an earlier
  copy saved ([test/earlier_copy.sh](test/earlier_copy.sh)).
- **The bank.** Tests check what a transfer reads, the amounts that it writes, what's in the
  snapshots that it saves and returns, and the names that they're saved under. They also check that
  it's `unreadable`, and sends no write, if an account's events don't reach its snapshot.
- **The rest of the demos.** Tests check that the account accepts good requests, what becomes of
  writers who race, how often a snapshot is saved, and what's reported for a request that's found
  stale or rejected before writing.
- **Running time.** A million commands on a state that grows to a million entries take under a
  second, and the same run replays them one at a time ([test/large.stet](test/large.stet)). A
  million transfers among 100,000 accounts take under a second too, as does a batch of a million
  steps. A million batches on large states show that none is copied
  ([test/large_batches.stet](test/large_batches.stet)).
- **Misuse, and this page.** Scripts check that a caller can't edit a `History`'s fields
  ([test/misuse.sh](test/misuse.sh)), and run the examples here ([test/readme.sh](test/readme.sh)
  and [test/third_decider.sh](test/third_decider.sh)).
