test "each key has its own version, events and state" {
  histories = words([(1, "a"), (2, "bc")])
  var snapshots = Snapshots<Int, Text>()
  expect histories.version(1) == 1 and histories.version(2) == 2
  expect histories.get(1).events == ['a'] and histories.get(2).events == ['b', 'c']
  expect recorder.state_of(histories, edit snapshots, 2) == "^bc"
  expect recorder.state_of(histories, edit snapshots, 1) == "^a"
  expect recorder.snapshot_of(snapshots, 2) == Snapshot { version: 2, state: "^bc" }
}

test "an unused key is at version 0 with the initial state, and reading it stores nothing" {
  histories = words([(1, "a")])
  var snapshots = Snapshots<Int, Text>()
  expect histories.version(9) == 0 and histories.get(9).events.is_empty()
  expect recorder.state_of(histories, edit snapshots, 9) == "^"
  expect recorder.snapshot_of(snapshots, 9) == recorder.start()
  expect histories.keys() == [1] and snapshots.is_empty()
}

test "the keys that have events are listed, even if their events weren't loaded" {
  var histories = words([(3, "a"), (2, ""), (1, "b")])
  histories.put(7, History.after(5, []))
  expect histories.keys() == [3, 1, 7]
}

test "a key starts from any snapshot and any events that reach it" {
  word = "abcd"
  taken_at = each(0..=4)
  loaded_after = each(0..=taken_at)
  var histories = Histories<Int, Char>(), snapshots = Snapshots<Int, Text>()
  snapshots[1] = recorder.rebuild(letters_after(0, word[..taken_at]))
  histories.put(1, letters_after(loaded_after, word[loaded_after..]))
  expect recorder.state_of(histories, edit snapshots, 1) == "^abcd"
  expect histories.version(1) == 4 and snapshots[1].version == 4
}

test "events that don't reach a key's snapshot are a failure that names it, and change nothing" {
  var snapshots = Snapshots<Int, Text>()
  snapshots[1] = Snapshot { version: 2, state: "^ab" }
  before = copy snapshots
  expect recorder.resume_key(edit snapshots, 1, letters_after(3, "d")) fails OutOfRangeKey {
    key: 1,
    problem: :missing_events(2, 3),
  }

  expect recorder.resume_key(edit snapshots, 2, letters_after(3, "")) fails OutOfRangeKey {
    key: 2,
    problem: :missing_events(0, 3),
  }

  expect recorder.state_of(Histories<Int, Char>(), edit snapshots, 1) fails OutOfRangeKey {
    key: 1,
    problem: :snapshot_ahead(2, 0),
  }

  expect snapshots == before
}

expect "{OutOfRangeKey<Text> { key: "ann", problem: :missing_events(2, 5) }}"
  == `key "ann": the history lacks events 3 to 5`
