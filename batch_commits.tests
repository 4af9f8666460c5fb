import sim
import tasks

test "a commit's events are appended and applied for each of its keys, and for no other" {
  var histories = words([(1, "a"), (2, "bc"), (3, "d")])
  var snapshots = snapshots_of(histories)
  commit = commit_of([(2, 2, "xy"), (4, 0, "z"), (1, 1, "")])
  histories.append(commit)
  recorder.apply_batch(edit snapshots, commit)
  expect histories == words([(1, "a"), (2, "bcxy"), (3, "d"), (4, "z")])
  expect snapshots == snapshots_of(histories)
}

test "a commit with no events stores nothing, even for an unused key" {
  var histories = words([]), snapshots = Snapshots<Int, Text>()
  commit = each(commit_of([]), commit_of([(1, 0, "")]))
  histories.append(commit)
  recorder.apply_batch(edit snapshots, commit)
  expect histories == words([]) and snapshots.is_empty()
}

test "a stale commit names its first stale key and changes nothing, even if that has no events" {
  before = words([(1, "a"), (2, "bc"), (3, "d")])
  var histories = copy before, snapshots = snapshots_of(before)
  version = each(0, 1, 3)
  commit = commit_of([(9, 0, "w"), (1, 1, "x"), (2, version, each("", "y")), (3, 0, "z")])
  expect histories.append(commit) fails StaleKey { key: 2, expected, actual: 2 }
    and expected == version
  expect recorder.apply_batch(edit snapshots, commit) fails StaleKey { key: 2, expected, actual: 2 }
    and expected == version
  expect histories == before and snapshots == snapshots_of(before)
}

test "a commit that lists a key twice is refused, whatever its versions and events" {
  before = words([(1, "a")])
  var histories = copy before, snapshots = snapshots_of(before)
  word = each("", "x")
  commit = commit_of([(1, 1, word), (2, each(0, 1), "y"), (1, each(1, 2), word)])
  expect histories.append(commit) fails DuplicateKey { key: 1 }
  expect recorder.apply_batch(edit snapshots, commit) fails DuplicateKey { key: 1 }
  expect histories == before and snapshots == snapshots_of(before)
}

test "a key can reach version 2^56" {
  var histories = words([]), snapshots = Snapshots<Int, Text>()
  histories.put(1, letters_after(last_version - 1, ""))
  snapshots[1] = Snapshot { version: last_version - 1, state: "^" }
  commit = commit_of([(1, last_version - 1, "a")])
  histories.append(commit)
  recorder.apply_batch(edit snapshots, commit)
  expect histories.version(1) == last_version and snapshots[1].version == last_version
}

test "a commit that would take any key past version 2^56 panics in its check" {
  sim.allow_panics(1)
  commit = commit_of([(1, 0, "a"), (2, last_version, "b")])
  expect tasks.isolated(() => {
    check_commit(commit, key => if key == 2 { last_version } else { 0 })
  }) fails tasks.StopReport { reason: :panic, .. }
}

expect "{StaleKey<Text> { key: "bob", expected: 2, actual: 3 }}"
  == `key "bob": expected version 2, but found version 3`

expect "{DuplicateKey { key: 7 }}" == "the commit lists key 7 twice"
