# deciders

A Stet package for event-sourced decision logic. You write two pure functions: `decide` says whether
a command yields events or a rejection, and `evolve` applies an event to a state. The package
handles commands against a versioned history, takes snapshots, rebuilds state, runs two deciders as
one, and tests them with given-when-then. It touches no storage, and needs no grants.

Add it to your project with `stet add PATH_TO_THIS_FOLDER acme/deciders`, under any scope you like.

```stet
import acme/deciders { Decider, Decision, History }

type Request = book(Int) | cancel(Int)
type Event = booked(Int) | canceled(Int)
type Rejection = taken | not_booked

fn decide(seats: Set<Int>, request: Request) -> Decision<Event, Rejection> {
  match request {
    :book(seat) => if seats.has(seat) { :rejected(:taken) } else { :accepted([:booked(seat)]) }
    :cancel(seat) if seats.has(seat) => :accepted([:canceled(seat)])
    :cancel(_) => :rejected(:not_booked)
  }
}

fn evolve(edit seats: Set<Int>, event: Event) {
  match event {
    :booked(seat) => seats.add(seat)
    :canceled(seat) => _ = seats.swap_remove(seat)
  }
}

const show = Decider { initial: Set<Int>(), decide, evolve }

fn main() {
  var history = History<Event>(), snapshot = show.start()

  // The number is the version that the sender last saw, which is how many events there were.
  events = show.handle(edit history, edit snapshot, 0, :book(7))
  Console.print("{events}")  // [booked(7)]

  _ = show.handle(edit history, edit snapshot, 0, :book(8)) catch problem {
    Console.print("{problem}")  // expected version 0, but found version 1
  }

  Console.print("{show.rebuild(history).state}")  // Set { 7 }
}

test "a seat can be booked again only once it's canceled" {
  expect show.given([:booked(7)]).when(:book(7)).then_rejected(:taken) succeeds
  expect show.given([:booked(7), :canceled(7)]).when(:book(7)).then([:booked(7)]) succeeds
}
```

`decide` and `evolve` are named functions, which can't use ports. Pass the time or a dice roll in
the command, and settings as in `decide: decide_with(limits, _, _)`. Events are kept for good, so
`decide` has to reject anything on which `evolve` would panic.

[demo/main.stet](demo/main.stet) is a program that runs a bank account, alone and combined.

## Commands and snapshots
A `Snapshot` is a version and the state at that version. To keep one, copy or save it.

| A decider's call | What it does | Fails with |
|-|-|-|
| `start()` | Returns the snapshot of an empty history | |
| `rebuild(history)` | Folds a whole history into a snapshot | `OutOfRange` |
| `resume(edit snapshot, history)` | Applies the events since the snapshot | `OutOfRange` |
| `resume_to(edit snapshot, history, version)` | The same, up to a version, as for a replay | `OutOfRange` |
| `handle(edit history, edit snapshot, version, command)` | Resumes, decides, appends and returns the events | `Stale`, `Rejected`, `OutOfRange` |
| `prepare(snapshot, version, command)` | Decides, and returns a `Commit` for you to write | `Stale`, `Rejected` |
| `apply(edit snapshot, commit)` | Brings a snapshot past a commit that was written | `Stale` |

`History.of(events)` is a whole history, and `History.after(version, events)` is just its end.
`OutOfRange` means that the events given don't reach the snapshot, or that it's ahead of them. Stet
lets a function pass on only one type of `Rejected`, so one that calls deciders with different
rejection types has to catch them.

## Your own storage
[demo/ledger.stet](demo/ledger.stet) shows these steps, with writers who race.

1. Load a snapshot, or `start()`, and `resume` it with `History.after(snapshot.version, events)`.
2. `prepare` the command.
3. **In one atomic step,** check that storage is at `commit.expected_version` and append all of
   `commit.events`. The package can't do this for you. `History.append` is the model to follow.
4. If that worked, `apply` the commit. Save the snapshot as often as you like.

Only the write is checked against storage. `prepare` sees just the snapshot, so if that's behind, a
`Stale` or a `Rejected` is about the snapshot's version. If a write gets no answer, send it again
with the same version. If that's stale, the first one may have got there, so read the new events
before you try at a later version.

A snapshot doesn't record where it came from. Keep it with its own history, and discard it if you
change `evolve` or `initial`, or restore an older history.

## Saving
`Snapshot`, `Commit`, `Decision`, `Either` and `Pair` can be written as JSON, as bytes or in another
format if your types can. Saved by themselves as JSON or bytes, they record the `version` of each of
your values that's past its first. So if you give an event or a state an `upgrade`, old values get
it and new ones don't, at any depth of combining, and inside lists, maps and optionals.

    {"left":{"amount":3}}                       a first-version payment, in dollars
    {"left":{"stet_version":2,"amount":300}}    the same payment at version 2, in cents

These five count as saved types whatever they hold, so **run `stet accept` before a release** of a
program that reads one by itself, and commit saved/. Stet then checks changes to your types in them.

Inside a type of your own, it's that type's line that counts. Say `is_saved = true` there, or no
versions are recorded and no upgrade runs.

Stet reports `old-bytes` in two cases where nothing is wrong. In both, run `stet accept` with the
`:same` words that the errors give.

- You add an `upgrade` to a type inside one of these five, and Stet says that some code "can see how
  a type or a function is declared". That's this package's printing.
- You ran `stet accept` with a copy of this package that had no printing.stet.

### If you saved with an earlier copy
**A value with no recorded version is read as a first-version value,** as it is by itself. Earlier
copies of this package recorded no versions in these five, so 300 cents that one saved at version 2
would be upgraded again, and read as 30000. Nothing can tell such data from first-version data.
First-version values need nothing done, and nor does anything inside a saved record of your own.

If you have such data, do this **before you take this copy:**

1. Stop whatever writes it, and back it up. Only you can tell which values were written after a type
   got its second version, as from the date of that release.
2. In a one-off program that has the earlier copy, read each of those as the types that it was
   written with. Save it again as `Versioned(value)`, which writes just what this copy would. Leave
   the first-version ones alone.

       type Versioned = distinct Either<Payment, Text>
       Versioned is Json, Bytes { is_saved = true }

3. Discard your snapshots and rebuild them later, if they may have been folded from old events that
   were read without their upgrade.
4. Take this copy, for every program that reads or writes the data. If Stet reports `old-bytes`
   because a type "is now read with its version", run `stet accept` with the `:lost` words that the
   errors give. That deletes none of your data. Stet only reports this for types that are already in
   saved/, so don't count on being warned.

The same rule holds for one of the five that you send by itself, as in a request, and for a list, a
map, a tuple or a stand-in that has one. To go on sending it with no versions, wrap it in a
`distinct` type whose line doesn't say `is_saved`.

## Combining deciders
`combine(left, right)` is a decider whose commands, events and rejections are `:left(…)` or
`:right(…)`, and whose state is `Pair { left, right }`. The two share one history, and so one
version. Combine the result again for three or more, which nests the events that you store.

- `.routed(route)` lets it take your own flat type of command. `route` says who owns each one.
- `left_events(events)` and `right_events(events)` give each one's share of the history.

## Testing a decider
`given(events).when(command)` is followed by `then(events)` or `then_rejected(reason)`. If the
events are the expected ones, `then` applies them, so the test panics if `evolve` does. Any other
outcome fails with a `Mismatch`, whose fields the test runner prints. If your types are printable,
`"{mismatch}"` lays them out:

    the event at index 0 is wrong
      given:    [booked(7)]
      state:    Set { 7 }
      when:     book(8)
      expected: accepted([booked(9)])
      actual:   accepted([booked(8)])

## Printing
A command's failure, a `Mismatch`, a `Snapshot`, a `Commit`, a `Decision`, an `Either` and a `Pair`
each print whenever your types in them do, at any depth of combining.

    the command was rejected: left(right("negative"))
    Snapshot { version: 2, state: Pair { left: Set { 7 }, right: 5 } }
    Commit { expected_version: 0, events: [booked(7)] }

Each of your types has to print by itself. An optional, `()` and a list of bytes don't, so neither
does a `Snapshot<Int?>` or an `Either<(), Text>`. To print one, put it in a `data` record or a
variant, as in `data Slot { number: Int? }`. A decider whose types don't print can still be run,
combined and tested.

`Log.line` and `Console.line` treat these texts as data, so they quote and escape them.

## What's proved
The proofs are for a decider over Ints that looks up its answers in arbitrary tables, so they don't
depend on what it decides. Other types run the same generic code, and are tested. The proofs cover
calls that don't panic, unless they say more. [proved.stet](proved.stet) has the laws that span
several calls.

- `handle` appends nothing for a stale or rejected command. For an accepted one it appends exactly
  the events that `decide` gave for the latest state, and earlier events stay as they were.
- `handle` appends a commit only once `evolve` has taken all of its events, so the history never
  gets one on which `evolve` panics. With your own storage the write comes first, so there only
  `decide` can prevent that.
- Of two commands that were prepared from one snapshot, a `History` gets the events of at most one.
  If the snapshot was up to date, that's the first one that has any.
- Resuming a snapshot from any version equals rebuilding the whole history, and so does the snapshot
  that `handle` leaves, for the events up to its version. If the events don't reach the snapshot,
  resuming fails and changes nothing.
- The package's `Stale` failures give the right versions, and so does `resume_to`'s `OutOfRange`.
- `resume`, `resume_to` and `handle` apply each event that the snapshot gains once, and no other.
  That they do no other work on the history or the state is only tested.
- Two combined deciders each decide as they would alone, and have the state that their own events
  would give them alone. With `routed`, each command is decided by the owner that `route` names,
  and the states are the same as without it.
- A given-when-then test passes exactly when `handle` would give that outcome. If it fails, the
  `Mismatch` holds the true scenario, state and outcome, and names the first difference. That
  it doesn't pass when `handle` would panic is only tested.

In the demos:

- [The ledger](demo/ledger.stet) writes at most once for each request, at the sender's version, and
  only what `decide` says of all that it read. It always tries to write a request that's up to date
  and accepted, if both reads worked. It saves or returns a snapshot only after a confirmed write.
- It reports `unreadable` exactly when a read failed, and then has sent no write. A write with no
  answer is `unconfirmed`, and a conflict is `Stale` with the sender's version as `expected`. These
  proofs take storage's answers at their word.
- [The account](demo/account.stet) accepts nothing that would overdraw it, overflow it, or close it
  with money left, and nothing once it's closed. A deposit or a withdrawal moves just the amount
  that was asked for. That it accepts good requests is only tested.

These are only tested:

- Three deciders combined, and the numbers in the `OutOfRange` of `rebuild`, `resume` and `handle`.
- Printing, the wording of reports, the saved forms, and upgrades inside them. These are tested from
  a separate project that has added the package ([test/importer.sh](test/importer.sh)), as are types
  that don't print.
- The steps for rewriting what an earlier copy saved ([test/earlier_copy.sh](test/earlier_copy.sh)).
- That a caller can't edit a `History`'s fields ([test/misuse.sh](test/misuse.sh)), and the example
  at the top of this page ([test/readme.sh](test/readme.sh)).
- The rest of the demos, including the ledger's writers who race, how often it saves a snapshot, and
  what it reports for a request that it finds stale or rejected before writing.
- Running time. A million commands on a state that grows to a million entries take under a second,
  and the same run replays them one at a time ([test/large.stet](test/large.stet)).

That a version stays within 2^56 is checked at run time. Nothing here can check that your storage's
write is atomic.
