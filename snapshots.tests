test "an empty history rebuilds to the initial state" {
  expect recorder.rebuild(History.new()) == Snapshot { version: 0, state: "^" }
  expect recorder.start() == Snapshot { version: 0, state: "^" }
}

test "a rebuild applies every event in order" {
  history = History<StackEvent>.of([:pushed(1), :pushed(2), :popped(2), :pushed(3)])
  snapshot = stack.rebuild(history)
  expect snapshot.version == 4 and snapshot.state == [1, 3]
}

test "a rebuild refuses a history that lacks its beginning" {
  expect recorder.rebuild(letters_after(2, "cd")) fails :missing_events(0, 2)
}

test "any snapshot and any events that reach it give the whole history's state" {
  word = "abcde"
  taken_at = each(0..=5)
  loaded_after = each(0..=taken_at)
  var snapshot = recorder.rebuild(letters_after(0, word[..taken_at]))
  recorder.resume(edit snapshot, letters_after(loaded_after, word[loaded_after..]))
  expect snapshot == Snapshot { version: 5, state: "^abcde" }
}

test "a history can be resumed a page at a time, and a repeated page does nothing" {
  var snapshot = recorder.start()
  for page in [letters_after(0, "ab"), letters_after(0, "ab"), letters_after(2, "cd")] {
    recorder.resume(edit snapshot, page)
  }

  expect snapshot == Snapshot { version: 4, state: "^abcd" }
}

test "a replay stops at each version that it's asked for" {
  var snapshot = recorder.start()
  for version in 0..=3 {
    recorder.resume_to(edit snapshot, letters_after(0, "abc"), version)
    expect snapshot == Snapshot<Text> { version, state: "^abc"[..=version] }
  }
}

test "events that don't reach a snapshot leave it as it was" {
  var snapshot = recorder.rebuild(letters_after(0, "ab"))
  expect recorder.resume(edit snapshot, letters_after(3, "de")) fails :missing_events(2, 3)
  expect recorder.resume(edit snapshot, letters_after(0, "a")) fails :snapshot_ahead(2, 1)
  expect recorder.resume_to(edit snapshot, letters_after(2, "c"), 5) fails :missing_events(3, 5)
  expect recorder.resume_to(edit snapshot, letters_after(0, "abc"), 1) fails :snapshot_ahead(2, 1)
  expect snapshot == Snapshot { version: 2, state: "^ab" }
}

test "events from before a snapshot aren't evolved" {
  // Evolving the first event would panic.
  history = History<StackEvent>.of([:popped(9), :pushed(2)])
  var snapshot = Snapshot<List<u8>> { version: 1, state: [1] }
  stack.resume(edit snapshot, history)
  expect snapshot.state == [1, 2]
}

test "however long a history is, only the events between a snapshot and its target are evolved" {
  // Evolving any of these would panic.
  version = each(1, 10, 200, 5000)
  untouchable = List.filled(version, StackEvent.popped(9))
  saved = Snapshot<List<u8>> { version, state: [1] }
  var history = History.of(untouchable + [StackEvent.pushed(2)])
  var resumed = copy saved, handled = copy saved, replayed = copy saved

  stack.resume(edit resumed, history)
  stack.resume_to(edit replayed, History.of(history.events + untouchable), version + 1)
  expect resumed.state == [1, 2] and replayed == resumed
  expect stack.handle(edit history, edit handled, version + 1, :pop) == [:popped(2)]
}

expect "{OutOfRange.missing_events(2, 5)}" == "the history lacks events 3 to 5"
expect "{OutOfRange.snapshot_ahead(7, 4)}" == "the snapshot is at version 7, past 4"
