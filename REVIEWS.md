# Reviews

## 2027-01-06, at b53f1f2
Two bugs, both new with steps at any version. Each was run from a separate project that had added
the package, and again with the package at f498b1e, from before that ticket.

### Bug 1: some programs that make their steps with numbers no longer compile

    import acme/deciders { Step, Version }

    fn show(seen: Map<Text, Version>) { Console.print("{seen}") }

    fn main() {
      batch: List<Step<Text, Int>> = [Step("ann", 1, 30), Step("bob", 2, 30)]
      seen = Map.of(batch, step => (step.key, step.expected_version))
      show(seen)
    }

**Right answer:** it prints `Map { "ann": 1, "bob": 2 }`, as it did before. The ticket says "Programs
that make their steps with numbers need no change", and see rule 24 in NOTES.md.

**What happened:** `type-mismatch` at `show(seen)`. README.md gives no warning. These three also
passed before, and make no step at any version. In each, `step` is a `Step<Text, Int>`.

- `bump(edit step.expected_version)`, with `fn bump(edit version: Version)`, is refused with
  `edit-exact`.
- Under `must not panic`, `pub fn seen(step: …) -> Version { step.expected_version }` makes
  `stet prove` end with "NOT READY: it compiles, but a release rejects 1 unproved guard".
- A test that takes a generated `step` and calls `Step("t/{step.key}", step.expected_version,
  step.command)` panics under `stet test --thorough`, with "not a valid Size".

### Bug 2: one wrong number gets past the version check
With the demo's account, "ann" has deposited 100. A caller reads the number 72057594037927937 from a
sender, and passes `[Step { key: "ann", expected_version: number, command: :withdraw(30) }]` to
`handle_batch` twice.

**Right answer:** nothing is appended. It used to panic as the step was built. The ticket says "A step
that gives a number is checked just as it is today". NOTES.md allows this form (rule 24), says that
every number is checked (rule 20), and says that a version past 2^56 panics before anything changes.

**What happened:** both withdrawals landed, and ann has 40. It takes exactly this number, so it's
likelier to be chosen than met by accident. README.md warns of it, but a program that was written
before the warning has to change to stay safe.

### For the owner to decide
README.md or NOTES.md names each of these gaps. Each was tried with the demo's account.

- **Payers who race on your own storage still lose.** Eight payments to "shop" at any version were
  prepared from the same snapshots. One landed, and seven got `StaleKey`, so the caller has to load
  and prepare those again. This is the open question in NOTES.md.
- **A key that wasn't loaded gives a false rejection.** "bob" has 50 in storage, but no snapshot.
  `prepare_batch` rejects his withdrawal of 10 at any version with `insufficient_funds(0)`. Storage
  never sees a rejection, so nothing shows the slip, as a step's number would by being stale.
- **A batch with no number lands each time it's sent.** Two sends of bob's withdrawal left him 30.
- **Replacing a history keeps its old snapshot.** "cy" deposited 100, and `state_of` was called. Then
  `histories.put` gave her a history with one deposit of 5. A withdrawal of 100 at version 1 was
  accepted, and her history now rebuilds to -95.

### Tried, with nothing wrong
- 300,000 random batches against a separate model, with both kinds of step, repeated and unused keys,
  empty batches, steps with no events, histories cut short, and snapshots behind or ahead.
  `handle_batch` agreed on every outcome, history and state. So did prepare, append and apply for the
  accepted batches, and the test kit's verdicts.
- Saving as JSON and bytes: upgrades inside sets, tuples, map keys and `Frozen`, the order of sets and
  maps, a key named `stet_version`, none, `()`, infinity and version 2^56.
- Three deciders combined and routed, with states, settings and key counts of 10 and of a million.
  Batches took about the same time, unless they named a key twice. That copies the state, as README.md
  says, and took 29 ms a batch at the larger size.
- The demo, and the two full-size programs in test/.

## 2027-01-06, at 37f87ff
A second look at the same code, so the two bugs above still stand. It found two more, and neither
loses data. Each was run from a separate project that had added the package, with copies of the
demo's files.

### Bug 3: a failing test shows a step at any version as 72057594037927937
This is the ticket's case 7, written as README.md writes its tests, and run by `stet test`:

    import acme/deciders { Step }
    import ./account { account, Event }

    test "a payment" {
      given = account.given_keys(Map<Text, List<Event>>.of_pairs([
        ("ann", [:deposited(100)]),
        ("bob", [:deposited(20), :deposited(30)]),
        ("cy", [:closed]),
      ]))
      trial = given.when([Step("ann", 1, :withdraw(30)), Step.at_any_version("bob", :deposit(30))])
      expect trial.then([[:withdrawn(30)], [:deposited(31)]]) succeeds
    }

**Right answer:** the test fails, and bob's step shows `expected_version: any`. The ticket asks for
that "also in a test's report", and README.md says that it shows as `any` in the report "and wherever
else it's printed".

**What happened:** the test fails with a report that has `{ key: "bob", expected_version:
72057594037927937, …`, which reads as a corrupt version that the test never gave. A plain call of
`then`, with no `expect`, shows the same, and so does a failing `expect` that compares two steps. In
a test, `any` only appears if you catch the mismatch and put it in a string yourself.

### Bug 4: the demo's storage misreads an account that starts from a snapshot
Start bob as README.md says to start a key, with `Snapshot { version: 1, state: Account { balance:
20 } }` and `histories.put("bob", History.after(1, [:deposited(30)]))`. "ann" has deposited 100. Under
`MemoryAccounts { histories, snapshots }`, `transfer` 30 from ann at version 1 to bob at version 2.

**Right answer:** it lands, and bob is at version 3 with 80. Both versions are current.

**What happened:** `step 1, key "bob": expected version 2, but found version 1`. Sent again with 1, it
gets `key "bob": expected version 1, but found version 2`, so bob can't be paid at either. With
`History.after(1, [])` and version 1, it panics with "The range is out of bounds". The demo's own
`main` only uses whole histories, so this reaches just those who use or copy demo/bank.stet.

### For the owner to decide
README.md names each of these gaps, and earlier tickets settled the last two. Each was tried.

- **A record of your own with no `is_saved` skips the upgrade.** `data Row is Json { event:
  Either<Payment, Text> }` reads an old $3 as 3 cents, with no warning. By itself, that event reads
  as 300.
- **Adding a third decider changes whose the stored events are.** `{"right":70}` was the second
  decider's, and then reads as the third's if their events have the same type. `stet check` refuses
  the change if you ran `stet accept` before. README.md only says that the events nest, and gives no
  way to convert them.
- **A current value with no recorded version is upgraded again.** `{"left":{"amount":300}}`, as an
  earlier copy or another program would write 300 cents, reads as 30000.
- **Your own storage can take an event on which `evolve` panics.** A `u8` total of 200 was given 100
  by `prepare` and `append`, and that history can no longer be rebuilt.

### Tried, with nothing wrong
- A single history against a separate model, for 4,000 generated runs. The decider was combined and
  routed, with histories cut short, snapshots behind, stale versions and the test kit.
- Optionals and `()` as keys, commands, events and rejections, an optional state, and commands that
  borrow text or come from the history or state that's being edited.
- Those cases, and the importer's tests of accounts and the theater, as JavaScript and as Wasm. The
  three tests that race don't run there.
- Printing 28 kinds of type inside a snapshot, a commit, a combined value and a rejection. Each
  printed exactly when it does by itself. A chain of 24 combined deciders built and ran in a second.
- Upgrades in JSON through tagged and untagged variants, `Flat`, `AsText`, `json.Unknown`, `Box`, a
  stand-in and the keys of `Snapshots`. A version from the future and a commit whose bytes were cut
  short were refused.
- `stet accept` followed by a renamed case, field or key field, or by swapped sides, was always
  caught. Moving to this copy from four earlier ones left first-version data's JSON and bytes the same.
- `handle`, and preparing and applying a command or a batch, took about as long with states, settings
  and histories of a million as of 10. Batches of 300,000 steps took under 0.3 s, with number, tuple
  or text keys, and in the test kit.
