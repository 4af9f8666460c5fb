# Reviews

## 2027-01-06, at b53f1f2
Two bugs, both new with steps at any version. Each was run from a separate project that had added
the package, and again with the package at f498b1e, from before that ticket.

### Bug 1: some programs that make their steps with numbers no longer compile

    import acme/deciders { Step, Version }

    fn show(seen: Map<Text, Version>) { Console.print("{seen}") }

    fn main() {
      batch: List<Step<Text, Int>> = [Step("ann", 1, 30), Step("bob", 2, 30)]
      seen = Map.of(batch, step => (step.key, step.expected_version))
      show(seen)
    }

**Right answer:** it prints `Map { "ann": 1, "bob": 2 }`, as it did before. The ticket says "Programs
that make their steps with numbers need no change", and see rule 24 in NOTES.md.

**What happened:** `type-mismatch` at `show(seen)`. README.md gives no warning. These three also
passed before, and make no step at any version. In each, `step` is a `Step<Text, Int>`.

- `bump(edit step.expected_version)`, with `fn bump(edit version: Version)`, is refused with
  `edit-exact`.
- Under `must not panic`, `pub fn seen(step: …) -> Version { step.expected_version }` makes
  `stet prove` end with "NOT READY: it compiles, but a release rejects 1 unproved guard".
- A test that takes a generated `step` and calls `Step("t/{step.key}", step.expected_version,
  step.command)` panics under `stet test --thorough`, with "not a valid Size".

### Bug 2: one wrong number gets past the version check
With the demo's account, "ann" has deposited 100. A caller reads the number 72057594037927937 from a
sender, and passes `[Step { key: "ann", expected_version: number, command: :withdraw(30) }]` to
`handle_batch` twice.

**Right answer:** nothing is appended. It used to panic as the step was built. The ticket says "A step
that gives a number is checked just as it is today". NOTES.md allows this form (rule 24), says that
every number is checked (rule 20), and says that a version past 2^56 panics before anything changes.

**What happened:** both withdrawals landed, and ann has 40. It takes exactly this number, so it's
likelier to be chosen than met by accident. README.md warns of it, but a program that was written
before the warning has to change to stay safe.

### For the owner to decide
README.md or NOTES.md names each of these gaps. Each was tried with the demo's account.

- **Payers who race on your own storage still lose.** Eight payments to "shop" at any version were
  prepared from the same snapshots. One landed, and seven got `StaleKey`, so the caller has to load
  and prepare those again. This is the open question in NOTES.md.
- **A key that wasn't loaded gives a false rejection.** "bob" has 50 in storage, but no snapshot.
  `prepare_batch` rejects his withdrawal of 10 at any version with `insufficient_funds(0)`. Storage
  never sees a rejection, so nothing shows the slip, as a step's number would by being stale.
- **A batch with no number lands each time it's sent.** Two sends of bob's withdrawal left him 30.
- **Replacing a history keeps its old snapshot.** "cy" deposited 100, and `state_of` was called. Then
  `histories.put` gave her a history with one deposit of 5. A withdrawal of 100 at version 1 was
  accepted, and her history now rebuilds to -95.

### Tried, with nothing wrong
- 300,000 random batches against a separate model, with both kinds of step, repeated and unused keys,
  empty batches, steps with no events, histories cut short, and snapshots behind or ahead.
  `handle_batch` agreed on every outcome, history and state. So did prepare, append and apply for the
  accepted batches, and the test kit's verdicts.
- Saving as JSON and bytes: upgrades inside sets, tuples, map keys and `Frozen`, the order of sets and
  maps, a key named `stet_version`, none, `()`, infinity and version 2^56.
- Three deciders combined and routed, with states, settings and key counts of 10 and of a million.
  Batches took about the same time, unless they named a key twice. That copies the state, as README.md
  says, and took 29 ms a batch at the larger size.
- The demo, and the two full-size programs in test/.
