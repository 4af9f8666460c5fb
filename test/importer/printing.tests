import deciders

data Guest { name: Text, seat: Int?, photo: List<u8> }
type Plan = empty | split(List<Plan>) | seated(guest: Guest)
type Name = distinct Text
type Row = Text where it.size <= 3
type Usd = Decimal(2)

type Pin { digits: Text }

Pin is Shown {
  fn text(self) -> Text { "[{@digits.size} \"digits\"]" }
}

test "snapshots print as a user's own records do" (
  version: Size,
  text: Text,
  letter: Char,
  byte: u8,
  guests: Map<Text, List<Guest>>,
  pin: Pin,
) {
  expect "{deciders.Snapshot { version, state: text }}" == "{Snapshot { version, state: text }}"
  expect "{deciders.Snapshot { version, state: letter }}" == "{Snapshot { version, state: letter }}"
  expect "{deciders.Snapshot { version, state: byte }}" == "{Snapshot { version, state: byte }}"
  expect "{deciders.Snapshot { version, state: guests }}" == "{Snapshot { version, state: guests }}"
  expect "{deciders.Snapshot { version, state: pin }}" == "{Snapshot { version, state: pin }}"
}

test "commits print as a user's own records do" (
  expected_version: Size,
  texts: List<Text>,
  bytes: List<u8>,
  plans: List<Plan>,
) {
  expect "{deciders.Commit { expected_version, events: texts }}"
    == "{Commit { expected_version, events: texts }}"
  expect "{deciders.Commit { expected_version, events: bytes }}"
    == "{Commit { expected_version, events: bytes }}"
  expect "{deciders.Commit { expected_version, events: plans }}"
    == "{Commit { expected_version, events: plans }}"
}

test "decisions print as a user's own variants do" (
  plans: List<Plan>,
  bytes: List<u8>,
  text: Text,
  names: Set<Name>,
) {
  expect "{deciders.Decision<Plan, Text>.accepted(plans)}"
    == "{Decision<Plan, Text>.accepted(plans)}"
  expect "{deciders.Decision<u8, Text>.accepted(bytes)}" == "{Decision<u8, Text>.accepted(bytes)}"
  expect "{deciders.Decision<Plan, Text>.rejected(text)}" == "{Decision<Plan, Text>.rejected(text)}"
  expect "{deciders.Decision<Int, Set<Name>>.rejected(names)}"
    == "{Decision<Int, Set<Name>>.rejected(names)}"
}

test "combined states print at any depth" (
  name: Name,
  row: Row,
  price: Usd,
  seats: Set<Int>,
  plan: (Plan, F64),
) {
  theirs = deciders.Pair {
    left: deciders.Pair { left: deciders.Pair { left: name, right: row }, right: price },
    right: deciders.Pair { left: seats, right: plan },
  }

  ours = Pair {
    left: Pair { left: Pair { left: name, right: row }, right: price },
    right: Pair { left: seats, right: plan },
  }

  expect "{theirs}" == "{ours}"
}

test "combined commands, events and rejections print at any depth" (
  ours: Either<Either<Text, Plan>, Either<Pin, Char>>,
) {
  theirs: deciders.Either<deciders.Either<Text, Plan>, deciders.Either<Pin, Char>> = match ours {
    :left(:left(text)) => :left(:left(text))
    :left(:right(plan)) => :left(:right(plan))
    :right(:left(pin)) => :right(:left(pin))
    :right(:right(letter)) => :right(:right(letter))
  }

  expect "{theirs}" == "{ours}"
  expect "{[theirs]}" == "{[ours]}"
  expect "{deciders.Rejected { reason: theirs }}" == "the command was rejected: {ours}"
}

data Slot { number: Int?, text: Text?, nothing: () }

test "optionals and () print inside a user's record" (state: Slot) {
  expect "{deciders.Snapshot { version: 1, state }}" == "{Snapshot { version: 1, state }}"
  expect "{deciders.Pair { left: 1, right: state }}" == "{Pair { left: 1, right: state }}"
  expect "{deciders.Either<Slot, Int>.left(state)}" == "{Either<Slot, Int>.left(state)}"
}

fn printed<State: Shown + Owned + Copy>(state: State) -> Text {
  "{deciders.Snapshot { version: 0, state }}"
}

test "generic code can print a snapshot" {
  expect printed<Text>("a") == `Snapshot { version: 0, state: "a" }`
}

type Tree =
  | leaf
  | fork(deciders.Pair<Tree, Tree>)
  | turn(deciders.Either<Tree, Int>)
  | saved(deciders.Snapshot<Tree>)

test "a type prints that holds itself inside the package's types" {
  saved = Tree.saved(deciders.Snapshot { version: 0, state: :leaf })
  tree = Tree.fork(deciders.Pair { left: :turn(:left(:leaf)), right: saved })
  expect "{tree}"
    == `fork(Pair { left: turn(left(leaf)), right: saved(Snapshot { version: 0, state: leaf }) })`
}

test "steps print as a user's own records do" (key: Text, expected_version: Size, command: Char) {
  expect "{deciders.Step { key, expected_version, command }}"
    == "{Step { key, expected_version, command }}"
}

expect "{deciders.Step<Text, Char>.at_any_version("bob", 'x')}"
  == `Step { key: "bob", expected_version: any, command: 'x' }`

fn expect_same_text<K: Shown + Owned + Copy, Event: Shown + Owned + Copy>(
  ours: Prepared<K, Event>,
) {
  entries = ours.commit.entries.map(entry => deciders.KeyCommit {
    key: entry.key,
    expected_version: entry.expected_version,
    events: entry.events,
  })

  commit = deciders.BatchCommit { entries }
  expect "{commit}" == "{ours.commit}"
  expect "{deciders.Prepared { commit, events: ours.events }}" == "{ours}"
}

test "a batch's commit prints as a user's own records do" (
  by_text: Prepared<Text, Plan>,
  by_tuple: Prepared<(Name, Int), u8>,
) {
  expect_same_text(by_text)
  expect_same_text(by_tuple)
}

test "a batch's failures print a user's own key and a combined rejection" {
  key = Guest { name: "a", seat: none, photo: [] }
  reason = deciders.Either<Int, Text>.right("no")
  problem = deciders.OutOfRange.missing_events(0, 2)
  expect "{deciders.StaleStep { step: 1, key, expected: 2, actual: 3 }}"
    == "step 1, key {key}: expected version 2, but found version 3"
  expect "{deciders.RejectedStep { step: 1, key, reason }}"
    == "step 1, key {key}: the command was rejected: right(\"no\")"
  expect "{deciders.OutOfRangeStep { step: 1, key, problem }}"
    == "step 1, key {key}: the history lacks events 1 to 2"
  expect "{deciders.StaleKey { key, expected: 2, actual: 3 }}"
    == "key {key}: expected version 2, but found version 3"
  expect "{deciders.OutOfRangeKey { key, problem }}" == "key {key}: the history lacks events 1 to 2"
  expect "{deciders.DuplicateKey { key }}" == "the commit lists key {key} twice"
}
