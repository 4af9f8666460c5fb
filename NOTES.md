# Notes

## Open questions
None.

## Rules that must always hold
1. A command that's stale or rejected appends nothing. An accepted one appends all of its events
   together and in order, and earlier events never change.
2. Of two commands that were decided at the same version of a history, at most one appends events.
3. `handle` and `handle_batch` never append an event on which `evolve` panics.
4. Resuming from any snapshot gives the state that folding the whole history gives. An event is
   never skipped or applied twice. A snapshot holds only a version and a state, so the caller has to
   keep it with its own history and functions.
5. Resuming costs only the events since the snapshot, and a batch costs only that for the keys that
   it names. It copies a used key's state only if it names that key again.
6. Combined deciders each decide and evolve as they would alone. They share one history and one
   version, so one's events make the other's pending command stale.
7. A batch lands on all of its keys or on none, even when writers race. Each key ends up just as if
   its own accepted commands had been handled alone, in order. After a failure no history has
   changed, and no snapshot holds any of the batch's events. The failure names the first step at
   fault and its key.
8. A step gives a number, which is an ordinary `Version`, unless its maker asked for any version.
   No number stands for that, and one that isn't a version panics before anything changes, however
   the step is built. Every number is checked against its key's version from before the batch,
   before any step is decided, and nothing else makes a batch stale. A step at any version is
   decided on its key's current state, whatever events its sender hasn't seen.
9. A batch's commit lists just the keys that the batch names, once each and in order of first
   mention, with the versions that they were decided at. Writing it, or applying it to snapshots,
   checks each of those, even for a step with no events or at any version. It does all or nothing,
   and refuses a commit that lists a key twice. So if a step at any version loses a race to write,
   the caller loads and prepares the same batch again.
10. A given-when-then test passes exactly when `handle`, or `handle_batch` for a batch, would give
    the outcome that the test names, and so never when it would panic.
11. If a user's types print, then so do these in the user's own project, for deciders alone or
    combined to any depth: failures, test reports, snapshots, steps, commits, decisions, and
    combined commands, events, rejections and states. A decider whose types don't print can still be
    run, combined and tested.
12. A saved value means the same after an upgrade, whether it was saved by itself or at any depth
    inside a snapshot, a commit (of a command or a batch), a decision, a combined value or a
    combined state. No upgrade is skipped or run twice on what this copy saves. So each of those,
    when it's saved by itself, records the version of every value in it that's past its first, and
    of no other. A value with no recorded version is a first-version value. Inside a user's own
    type, that type alone says whether versions are recorded.
13. The demo's ledger and bank never say that nothing was written when something may have been, and
    never report a write that storage hasn't confirmed as a success.
14. The demo's storage gives exactly an account's events after the version asked for, wherever its
    history starts, or the read fails. A transfer is then `unreadable`, and writes nothing.

## Other rules
- A version that's ahead of the history is stale, just as one that's behind is.
- A command's version is checked first, so a stale command is never reported as rejected. `handle`
  checks it against the history, and `prepare` against the snapshot.
- A command may be accepted with no events. The version then stays as it was.
- `handle` and `handle_batch` bring old snapshots up to date before they decide, and those stay so
  if the call then fails. A stale command or batch leaves them all alone.
- A history doesn't record where each command's events end, so `resume_to` can stop among them.
- A version past 2^56 panics before anything changes. No real history gets there.
- A commit that lists a key twice is refused for that, even if it's stale too.
- A key has events if its version is past 0, even if none of them were loaded. Reading an unused
  key, or naming it in a batch that gives it no events, stores nothing for it.
- A test of a batch fails if it expects events for more or fewer steps than the batch has.
