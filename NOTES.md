# Notes

## Open questions
None.

## Rules that must always hold
1. A command that's rejected, or that carries a stale version, appends nothing.
2. An accepted command appends all of its events together and in order, and earlier events never
   change.
3. Of two commands that were decided at the same version, at most one appends events.
4. Resuming from any snapshot gives the state that folding the whole history gives. An event is
   never skipped or applied twice.
5. Resuming costs only the events since the snapshot.
6. Combined deciders each decide and evolve as they would alone.
7. A given-when-then test passes exactly when `handle`, or `handle_batch` for a batch, would give
   the outcome that the test names, and so never when it would panic.
8. Combined deciders share one history and one version, so one's events make the other's pending
   command stale.
9. A snapshot holds only a version and a state. The caller keeps it with its own history and
   functions.
10. If a user's types print, then so do these in the user's own project, for deciders alone or
    combined to any depth: a command's failure, a test report, a snapshot, a commit, a decision, and
    combined commands, events, rejections and states. So do a batch's steps, commit and failures.
11. Their text in an ordinary string doesn't change, and nor do the saved forms, as JSON and as
    bytes. A snapshot, a commit (of a command or a batch), a decision, a combined value or a
    combined state that's saved by itself records the version of each value in it that's past its
    first, and of no other.
    Inside a user's own type, that type alone says whether versions are recorded.
12. A decider whose types don't print can still be run, combined and tested.
13. `handle` and `handle_batch` never append an event on which `evolve` panics.
14. The demo's ledger and bank never say that nothing was written when something may have been, and
    never report a write that storage hasn't confirmed as a success.
15. A saved value means the same after an upgrade, whether it was saved by itself or inside those
    types, at any depth. No upgrade is skipped or run twice on what this copy saves.
16. A value in them with no recorded version is a first-version value, as it is by itself.
17. A batch lands on all of its keys or on none, even when writers race. After a failure no history
    has changed, and no snapshot holds any of the batch's events.
18. Each key ends up just as if its own accepted commands had been handled alone, in order.
19. A batch is never made stale by a key that it doesn't name.
20. Every step that gives a number is checked against its key's version from before the batch,
    whatever else is in the batch, and before any step is decided. A failure names the first step at
    fault and its key.
21. A batch's commit lists each key once, in order of first mention, with the version that it was
    decided at. Writing it, or applying it to snapshots, checks each of those, even for a step with
    no events or at any version. It does all or nothing, and refuses one that lists a key twice.
22. A batch costs only the keys that it names and their events since their snapshots. It copies a
    used key's state only if it names that key again.
23. A step at any version is decided on its key's current state, and isn't refused just because the
    key has had events that its sender hasn't seen. If it loses a race to write, rules 3 and 18
    win: storage refuses the commit, and the caller loads and prepares the same batch again.
24. A program that makes its steps with numbers can build, read, edit and match them as records of a
    key, a `Version` and a command, except that a pattern has to end in `..`.
25. A step is at any version only if its maker asked for that. No number stands for it, and one that
    isn't a version panics before anything changes, however the step is built.
26. The demo's storage gives exactly an account's events after the version asked for, wherever its
    history starts, or the read fails. A transfer is then `unreadable`, and writes nothing.

## Other rules
- A version that's ahead of the history is stale, just as one that's behind is.
- The version is checked first, so a stale command is never reported as rejected. `handle` checks it
  against the history, and `prepare` against the snapshot.
- A command may be accepted with no events. The version then stays as it was.
- `handle` brings an old snapshot up to date even if it then rejects the command. A stale command
  leaves the snapshot alone.
- A history doesn't record where each command's events end, so `resume_to` can stop among them.
- A version past 2^56 panics before anything changes. No real history gets there.
- `handle_batch` checks every version, then catches up every snapshot that it names, and then
  decides. So events that don't reach a snapshot are reported ahead of an earlier step's rejection.
  Snapshots that were caught up stay so if it then fails. A stale batch leaves them all alone.
- A step at any version doesn't make its batch safe to send twice. Only a number for a key that the
  batch gives events does.
- A commit that lists a key twice is refused for that, even if it's stale too.
- A key has events if its version is past 0, even if none of them were loaded. Reading an unused
  key, or naming it in a batch that gives it no events, stores nothing for it.
- A test of a batch fails if the batch is stale for the given events, or if it expects events for
  more or fewer steps than the batch has.
