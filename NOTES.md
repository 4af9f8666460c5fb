# Notes

## Rules that must always hold
1. A command that's rejected, or that carries a stale version, appends nothing.
2. An accepted command appends all of its events together and in order, and earlier events never
   change.
3. Of two commands that were decided at the same version, at most one appends events.
4. Resuming from any snapshot gives the state that folding the whole history gives. An event is
   never skipped or applied twice.
5. Resuming costs only the events since the snapshot.
6. Combined deciders each decide and evolve as they would alone.
7. A given-when-then test passes exactly when the command has the outcome that the test names.
8. Combined deciders share one history and one version, so one's events make the other's pending
   command stale.
9. A snapshot holds only a version and a state. The caller keeps it with its own history and
   functions.

## Other rules
- A version that's ahead of the history is stale, just as one that's behind is.
- The version is checked first, so a stale command is never reported as rejected.
- A command may be accepted with no events. The version then stays as it was.
- `handle` brings an old snapshot up to date even if it then rejects the command. A stale command
  leaves the snapshot alone.
- A history doesn't record where each command's events end, so `resume_to` can stop among them.
- A version past 2^56 panics before anything changes. No real history gets there.
