// The laws of batches: they conflict only on shared keys, and each key ends as it would alone.

part of proved

// Two writers prepare batches at the current versions, and race to append them. The first lands.
// The second lands too, unless it names a key that the first gave events, and then it changes
// nothing.
pub fn batches_conflict_only_on_shared_keys(
  edit histories: Histories<Int, Int>,
  first: TabledCommit,
  second: TabledCommit,
) -> Bool {
  proved require is_current(first, histories) and is_current(second, histories)
  claim succeeds
    and result == not any won in first.entries {
      won.events.size > 0 and any late in second.entries { late.key == won.key }
    }

  claim succeeds and (result or histories.has_appended(old histories, first))

  histories.append(first)
  histories.append(second) catch _ { return false }
  true
}

spec fn is_current(commit: TabledCommit, histories: Histories<Int, Int>) -> Bool {
  commit.lists_each_key_once()
    and every entry in commit.entries { entry.expected_version == histories.version(entry.key) }
}

// If a batch was prepared from up-to-date snapshots, the histories and the snapshots both take its
// commit, and any key gains just the events that its own commands would give it alone.
pub fn a_prepared_batch_lands(
  decider: Tabled,
  edit histories: Histories<Int, Int>,
  edit snapshots: Snapshots<Int, Int>,
  batch: TabledBatch,
  key: Int,
) {
  proved require every step in batch {
    decider.snapshot_of(snapshots, step.key).version == histories.version(step.key)
  }

  spec before = decider.snapshot_of(old snapshots, key)
  spec gained = decider.events_alone(before.state, key, batch)
  claim succeeds or fails StaleStep or fails RejectedStep
  claim if succeeds {
    after = decider.snapshot_of(snapshots, key)
    histories.get(key).events == (old histories).get(key).events + gained
      and after.version == before.version + gained.size
      and after.state == decider.folded(before.state, gained)
  }

  commit = decider.prepare_batch(snapshots, batch).commit
  histories.append(commit)
  decider.apply_batch(edit snapshots, commit)
}

// After an accepted batch, any key has the history and the snapshot that `handle` gives it when its
// own commands are sent one by one.
pub fn each_key_ends_as_if_handled_alone(
  decider: Tabled,
  edit histories: Histories<Int, Int>,
  edit snapshots: Snapshots<Int, Int>,
  batch: TabledBatch,
  key: Int,
) -> Bool {
  claim succeeds and result

  var history = copy histories.get(key), snapshot = decider.snapshot_of(snapshots, key)
  spec latest = decider.latest(histories, snapshots, key)
  spec first_history = history
  spec first_snapshot = snapshot
  _ = decider.handle_batch(edit histories, edit snapshots, batch) catch _ { return true }
  for at, step in batch {
    invariant history.start == first_history.start
    invariant history.events
      == first_history.events + decider.events_alone(latest, key, batch[..at])
    invariant if (any earlier in 0..at { batch[earlier].key == key }) {
      snapshot.version == history.version()
        and snapshot.state == decider.folded(latest, decider.events_alone(latest, key, batch[..at]))
    } else {
      snapshot == first_snapshot
    }

    if step.key != key { continue }
    spec earlier = decider.events_alone(latest, key, batch[..at])
    events = decider.handle(edit history, edit snapshot, history.version(), step.command)
    proof decider.folds_in_parts(latest, earlier + events, earlier.size)
  }

  history == histories.get(key) and snapshot == decider.snapshot_of(snapshots, key)
}
