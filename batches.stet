// Handles commands for several keys as one batch, which lands on all of them or on none.
//
// `handle_batch` does it all for histories in memory. With your own storage, call `prepare_batch`,
// write the commit, and then call `apply_batch`.

part of deciders

// An accepted batch that hasn't been written yet: what to write, and each step's events.
pub data Prepared<K: Owned + Copy, Event: Owned + Copy> {
  commit: BatchCommit<K, Event>,
  events: List<List<Event>>,
}

// Checks every step's number, decides the steps in order, and returns what to write. It changes
// nothing. As with `prepare`, the snapshots of the batch's keys should be up to date.
//
// The commit has each snapshot's version, even for a step at any version, since its events are only
// right for the state that they were decided on. If storage finds it stale, load and prepare again.
pub fn Decider.prepare_batch<Command, Event, State, Rejection, K: Key + Owned + Copy>(
  self,
  snapshots: Snapshots<K, State>,
  batch: [Step<K, Command>],
) -> Prepared<K, Event> fails StaleStep<K> | RejectedStep<K, Rejection> {
  claim (fails StaleStep) == any step in batch { step.is_stale_at(version_in(snapshots, step.key)) }
  claim if fails StaleStep { step, key, expected, actual } {
    batch.find_where(it => it.is_stale_at(version_in(snapshots, it.key))) == step
      and key == batch[step].key
      and expected == batch[step].expected_version
      and actual == version_in(snapshots, key)
  }

  claim if fails RejectedStep { step, key, reason } {
    step < batch.size
      and key == batch[step].key
      and @decision_alone(@state_in(snapshots, key), batch, step) is :rejected(given)
      and identical(given, reason)
      and every at in 0..step {
        @decision_alone(@state_in(snapshots, batch[at].key), batch, at) is :accepted(_)
      }
  }

  claim if succeeds {
    result.events.size == batch.size and every at, step in batch {
      @decision_alone(@state_in(snapshots, step.key), batch, at) is :accepted(events)
        and identical(events, result.events[at])
    }
  }

  // The commit has one entry for each key that the batch names, and no other.
  claim if succeeds { result.commit.lists_each_key_once() }
  claim if succeeds {
    every key: K {
      (any entry in result.commit.entries { entry.key == key })
        == any step in batch { step.key == key }
    }
  }

  claim if succeeds {
    every entry in result.commit.entries {
      entry.expected_version == version_in(snapshots, entry.key)
        and identical(
          entry.events,
          @events_alone(@state_in(snapshots, entry.key), entry.key, batch),
        )
    }
  }

  check_steps(batch, key => version_in(snapshots, key))
  prove every step in batch { not step.is_stale_at(version_in(snapshots, step.key)) }

  var entries = Map<K, KeyCommit<K, Event>>(), drafts = Map<K, Draft<State>>()
  var step_events = List<List<Event>>()
  for index, step in batch {
    invariant step_events.size == index
    invariant every at in 0..index {
      @decision_alone(@state_in(snapshots, batch[at].key), batch, at) is :accepted(events)
        and identical(events, step_events[at])
    }

    invariant every key: K {
      entries.has(key) == any at in 0..index { batch[at].key == key }
    }

    invariant every key, entry in entries {
      entry.key == key and entry.expected_version == version_in(snapshots, key)
    }

    invariant every key: K {
      gained = @events_alone(@state_in(snapshots, key), key, batch[..index])
      if entries.get(key) is some(entry) {
        identical(entry.events, gained)
      } else {
        gained.size == 0
      }
    }

    invariant every key, draft in drafts {
      entries.get(key) is some(entry)
        and draft.applied <= entry.events.size
        and identical(
          draft.state,
          @folded(@state_in(snapshots, key), entry.events[..draft.applied]),
        )
    }

    // After `check_steps`, a step's number is its snapshot's version. So the entry gets that
    // version either way, and taking it from the step only saves a lookup.
    key = step.key
    edit entry = entries.get_or_insert_by(key, () => KeyCommit {
      key,
      expected_version: step.version() else version_in(snapshots, key),
      events: [],
    })

    decision = if entry.events.is_empty() {
      @decide(@state_in(snapshots, key), step.command)
    } else {
      edit draft = drafts.get_or_insert_by(key, () => Draft { state: @state_in(snapshots, key) })
      proof @folds_in_parts(@state_in(snapshots, key), entry.events, draft.applied)
      @fold(edit draft.state, entry.events[draft.applied..])
      draft.applied = entry.events.size
      @decide(draft.state, step.command)
    }

    match take decision {
      :accepted(events) => {
        entry.events.extend(events)
        step_events.push(events)
      }
      :rejected(reason) => fail RejectedStep { step: index, key, reason }
    }
  }

  Prepared { commit: BatchCommit { entries: entries.values() }, events: step_events }
}

// A copy of a key's state, with the first few of the batch's events for it applied. It's only made
// when a key comes up again after getting events, and then serves all of that key's later steps.
type Draft<State: Owned + Copy> { state: State, applied: Size = 0 }

// Decides a batch, appends its events to the histories and the snapshots, and returns each step's.
// Its keys' snapshots are brought up to date first, and stay so if it's then rejected.
pub fn Decider.handle_batch<Command, Event, State, Rejection, K: Key + Owned + Copy>(
  self,
  edit histories: Histories<K, Event>,
  edit snapshots: Snapshots<K, State>,
  batch: [Step<K, Command>],
) -> List<List<Event>> fails StaleStep<K> | OutOfRangeStep<K> | RejectedStep<K, Rejection> {
  spec before = old histories
  spec from = old snapshots

  // Only the keys that it names can make it stale.
  spec is_stale = any step in batch { step.is_stale_at(before.version(step.key)) }
  claim (fails StaleStep) == is_stale
  claim if fails StaleStep { step, key, expected, actual } {
    batch.find_where(it => it.is_stale_at(before.version(it.key))) == step
      and key == batch[step].key
      and expected == batch[step].expected_version
      and actual == before.version(key)
      and identical(snapshots, from)
  }

  claim (fails OutOfRangeStep)
    == (not is_stale and any step in batch { not before.reaches(from, step.key) })
  claim if fails OutOfRangeStep { step, key, .. } {
    batch.find_where(it => not before.reaches(from, it.key)) == step and key == batch[step].key
  }

  // Each step's outcome is what `decide` says of its key alone, after all of the key's events.
  claim if fails RejectedStep { step, key, reason } {
    step < batch.size
      and key == batch[step].key
      and @decision_alone(@latest(before, from, key), batch, step) is :rejected(given)
      and identical(given, reason)
      and every at in 0..step {
        @decision_alone(@latest(before, from, batch[at].key), batch, at) is :accepted(_)
      }
  }

  claim if succeeds {
    result.size == batch.size and every at, step in batch {
      @decision_alone(@latest(before, from, step.key), batch, at) is :accepted(events)
        and identical(events, result[at])
    }
  }

  // It lands on all of its keys or on none.
  claim if fails {
    identical(histories, before) and every key: K {
      identical(snapshots.get(key), from.get(key)) or @is_caught_up(before, from, snapshots, key)
    }
  }

  claim if succeeds {
    every step in batch {
      key = step.key
      latest = @latest(before, from, key)
      gained = @events_alone(latest, key, batch)
      histories.get(key).start == before.get(key).start
        and identical(histories.get(key).events, before.get(key).events + gained)
        and version_in(snapshots, key) == histories.version(key)
        and identical(@state_in(snapshots, key), @folded(latest, gained))
    }
  }

  claim every key: K {
    (any step in batch { step.key == key })
      or (identical(histories.get(key), before.get(key))
        and identical(snapshots.get(key), from.get(key)))
  }

  // No history gets an event on which `evolve` panics, since the snapshots take it first.
  claim before Histories<K, Event>.append_entries(_, written) {
    any Decider<Command, Event, State, Rejection>.apply_entries<K>(_, _, applied) returned _ {
      identical(applied, written)
    }
  }

  check_steps(batch, key => histories.version(key))
  @resume_steps(histories, edit snapshots, batch)
  prepared = @prepare_batch(snapshots, batch)

  // The rest of `check_commit` can't fail here. `prepare_batch` lists each key once, at the version
  // of its snapshot, which `resume_steps` has just brought level with its history.
  check_room(prepared.commit)
  @apply_entries(edit snapshots, prepared.commit)
  histories.append_entries(prepared.commit)
  prepared.events
}

fn Decider.resume_steps<Command, Event, State, Rejection, K: Key + Owned + Copy>(
  self,
  histories: Histories<K, Event>,
  edit snapshots: Snapshots<K, State>,
  batch: [Step<K, Command>],
) fails OutOfRangeStep<K> {
  spec from = old snapshots

  claim succeeds == every step in batch { histories.reaches(from, step.key) }
  claim if fails OutOfRangeStep { step, key, .. } {
    batch.find_where(it => not histories.reaches(from, it.key)) == step and key == batch[step].key
  }

  claim if succeeds {
    every step in batch { @is_caught_up(histories, from, snapshots, step.key) }
  }

  claim every key: K {
    identical(snapshots.get(key), from.get(key))
      or (@is_caught_up(histories, from, snapshots, key) and any step in batch { step.key == key })
  }

  for index, step in batch {
    invariant every at in 0..index { @is_caught_up(histories, from, snapshots, batch[at].key) }
    invariant every key: K {
      identical(snapshots.get(key), from.get(key)) or any at in 0..index { batch[at].key == key }
    }

    @resume_key(edit snapshots, step.key, histories.get(step.key)) catch failure {
      fail OutOfRangeStep { step: index, key: step.key, problem: failure.problem }
    }
  }
}

fn check_steps<K: Owned + Copy, Command>(batch: [Step<K, Command>], version_of: fn(K) -> Version)
    fails StaleStep<K> {
  for index, step in batch {
    expected = step.version() else continue
    actual = version_of(step.key)
    if expected != actual {
      fail StaleStep { step: index, key: step.key, expected, actual }
    }
  }
}
