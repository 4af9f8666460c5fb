import deciders {
  BatchMismatch, Either, Histories, History, Mismatch, Pair, Rejected, RejectedStep, Snapshots,
  StaleKey, Step, left_events, right_events,
}

test "a combined decider's report prints" {
  var report = ""
  trial = both.given([:left(:booked(7)), :right(5)]).when(:left(:book(8)))
  trial.then([:left(:booked(9))]) catch mismatch { report = "{mismatch}" }

  expect report == """
    the event at index 0 is wrong
      given:    [left(booked(7)), right(5)]
      state:    Pair \{ left: Set \{ 7 }, right: 5 }
      when:     left(book(8))
      expected: accepted([left(booked(9))])
      actual:   accepted([left(booked(8))])
    """
}

fn printed_outcome(version: Size, amount: Int) -> Text {
  var history = History<Either<Event, Int>>(), snapshot = both.start()
  events = both.handle(edit history, edit snapshot, version, :right(amount)) catch problem {
    return "{problem}"
  }

  "{events}"
}

test printed_outcome {
  0, -1 => `the command was rejected: right("negative")`
  1, 5  => "expected version 1, but found version 0"
  0, 5  => "[right(5)]"
}

test "a rejection prints through two levels of combining" {
  three = combine(both, seats)
  var printed = ""
  _ = three.prepare(three.start(), 0, :left(:right(-1))) catch problem { printed = "{problem}" }
  expect printed == `the command was rejected: left(right("negative"))`
}

test "a lone decider's text rejection has no quotes" {
  var printed = ""
  _ = tally.prepare(tally.start(), 0, -1) catch problem { printed = "{problem}" }
  expect printed == "the command was rejected: negative"
}

test "a snapshot, a commit and a decision print" {
  snapshot = seats.rebuild(History.of([:booked(7)]))
  commit = seats.prepare(seats.start(), 0, :book(7))
  expect "{snapshot}" == `Snapshot { version: 1, state: Set { 7 } }`
  expect "{commit}" == `Commit { expected_version: 0, events: [booked(7)] }`
  expect "{seats.decide(Set(), :book(7))}" == "accepted([booked(7)])"
}

// This can't be printed, since it isn't a `data` record.
type Token { code: Text }

fn decide_door(last: Token, token: Token) -> Decision<Token, Token> {
  if token == last { :rejected(token) } else { :accepted([token]) }
}

fn evolve_door(edit last: Token, token: Token) { last = token }

const door = Decider { initial: Token { code: "" }, decide: decide_door, evolve: evolve_door }

test "a decider whose types don't print can be run, combined and tested" {
  token = Token { code: "a" }
  hall = combine(door, seats)
  var history = History<Either<Token, Event>>(), snapshot = hall.start()
  expect hall.handle(edit history, edit snapshot, 0, :left(token)) == [:left(token)]
  expect hall.handle(edit history, edit snapshot, 1, :left(token)) fails Rejected { .. }
  expect hall.rebuild(history) == snapshot
  expect door.given([token]).when(token).then_rejected(token) succeeds
  expect hall.given([]).when(:left(token)).then([]) fails Mismatch {
    difference: :extra_event(0),
    ..,
  }
}

fn door_for(token: Token) -> Either<Token, Token> {
  if token.code.starts_with("front") { :left(token) } else { :right(token) }
}

const doors = combine(door, door).routed(door_for)
const front = Token { code: "front" }
const back = Token { code: "back" }

test "a decider whose types don't print can be routed, stored, replayed and split" {
  var history = History<Either<Token, Token>>(), snapshot = doors.start()
  for token in [front, back] {
    commit = doors.prepare(snapshot, history.version(), token)
    history.append(commit)
    doors.apply(edit snapshot, commit)
  }

  var replay = doors.start()
  doors.resume_to(edit replay, history, 1)
  expect replay.state.left == front and replay.state.right == door.initial
  doors.resume(edit replay, History.after(1, copy history.events[1..]))
  expect replay == snapshot
  expect left_events(history.events) == [front] and right_events(history.events) == [back]
}

fn printed_batch_outcome(version: Size, amount: Int) -> Text {
  var histories = Histories<Text, Either<Event, Int>>()
  var snapshots = Snapshots<Text, Pair<Set<Int>, Int>>()
  batch: List<Step<Text, Either<Request, Int>>> = [
    Step("a", 0, :left(:book(7))),
    Step("b", version, :right(amount)),
  ]
  events = both.handle_batch(edit histories, edit snapshots, batch) catch problem {
    return "{problem}"
  }

  "{events} {snapshots["b"]}"
}

test printed_batch_outcome {
  0, -1 => `step 1, key "b": the command was rejected: right("negative")`
  1, 5  => `step 1, key "b": expected version 1, but found version 0`
  0, 5  => `[[left(booked(7))], [right(5)]] Snapshot { version: 1, state: Pair { left: Set {}, right: 5 } }`
}

test "a routed decider whose types and keys don't print can be run and tested in batches" {
  var histories = Histories<Token, Either<Token, Token>>()
  var snapshots = Snapshots<Token, Pair<Token, Token>>()
  batch = [Step(front, 0, front), Step(back, 0, front), Step(front, 0, back)].list()
  events: List<List<Either<Token, Token>>> = [[:left(front)], [:left(front)], [:right(back)]]
  commit = doors.prepare_batch(snapshots, batch).commit

  expect doors.handle_batch(edit histories, edit snapshots, batch + batch) fails RejectedStep {
    step: 3,
    ..,
  }

  expect doors.handle_batch(edit histories, edit snapshots, batch) == events
  expect histories.append(commit) fails StaleKey { expected: 0, actual: 2, .. }
  expect doors.apply_batch(edit snapshots, commit) fails StaleKey { expected: 0, actual: 2, .. }
  expect doors.state_of(histories, edit snapshots, front).right == back
  expect histories.keys() == [front, back]

  trial = doors.given_keys(Map<Token, List<Either<Token, Token>>>()).when(batch)
  expect trial.then(events) succeeds
  expect trial.then([]) fails BatchMismatch { difference: :extra_step, .. }
}
