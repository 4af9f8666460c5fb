import bytes
import json { Json }

type SavedSnapshot = Snapshot<Pair<Int, Text>>
type SavedCommit = Commit<Either<Int, Text>>

// Callers keep these for years, so the exact text mustn't change.
test "the JSON of a snapshot and of a commit" {
  snapshot = SavedSnapshot { version: 3, state: Pair { left: 7, right: "a" } }
  commit = SavedCommit { expected_version: 3, events: [:left(7), :right("a")] }
  expect json.encode(snapshot) == `{"version":3,"state":{"left":7,"right":"a"}}`
  expect json.encode(commit) == `{"expected_version":3,"events":[{"left":7},{"right":"a"}]}`
}

test "snapshots and commits read back" (snapshot: SavedSnapshot, commit: SavedCommit) {
  expect json.decode<SavedSnapshot>(json.encode(snapshot)) == snapshot
  expect json.decode<SavedCommit>(json.encode(commit)) == commit
  expect bytes.try_decode<SavedSnapshot>(bytes.encode(snapshot)) == snapshot
  expect bytes.try_decode<SavedCommit>(bytes.encode(commit)) == commit
}

test "a saved snapshot needs a version that's in range" {
  text = each(`{"state":"^"}`, `{"version":-1,"state":"^"}`, `{"version":1.5,"state":"^"}`)
  expect json.decode<Snapshot<Text>>(text) fails json.Error { .. }
}

test "a snapshot resumes after being saved" {
  history = History.of("abcd".char_list())
  var snapshot = recorder.start()
  recorder.resume_to(edit snapshot, history, 2)
  var loaded = json.decode<Snapshot<Text>>(json.encode(snapshot))
  recorder.resume(edit loaded, history)
  expect loaded == Snapshot { version: 4, state: "^abcd" }
}

data Unlined { count: Int }
data Envelope is Json { snapshot: Snapshot<Pair<Unlined, Int>>, event: Either<Unlined, Int> }

test "inside a caller's own record, its types need no lines" (envelope: Envelope) {
  expect json.decode<Envelope>(json.encode(envelope)) == envelope
}
