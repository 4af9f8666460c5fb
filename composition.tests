type BothEvent = Either<StackEvent, Char>

const both = combine(stack, recorder)

test "each command goes to its owner, and they share a version" {
  var history = History<BothEvent>(), snapshot = both.start()
  expect both.handle(edit history, edit snapshot, 0, :left(:push([7]))) == [:left(:pushed(7))]
  expect both.handle(edit history, edit snapshot, 0, :right("a")) fails Stale { actual: 1, .. }
  expect both.handle(edit history, edit snapshot, 1, :right("ab")) == [:right('a'), :right('b')]
  expect both.handle(edit history, edit snapshot, 3, :right("!")) fails Rejected {
    reason: :right("no shouting"),
  }

  expect snapshot.state.left == [7] and snapshot.state.right == "^ab"
}

test "a decider that's combined with itself keeps two states" {
  twins = combine(stack, stack)
  snapshot = twins.rebuild(History.of([:left(:pushed(1))]))
  expect twins.prepare(snapshot, 1, :left(:pop)).events == [:left(:popped(1))]
  expect twins.prepare(snapshot, 1, :right(:pop)) fails Rejected { reason: :right(:empty) }
}

type Chore = wash(u8) | dry | note(Text)

fn owner_of(chore: Chore) -> Either<Either<StackCommand, Text>, StackCommand> {
  match chore {
    :wash(plate) => :left(:left(:push([plate])))
    :note(word) => :left(:right(word))
    :dry => :right(:pop)
  }
}

test "three deciders take one flat type of command" {
  kitchen = combine(both, stack).routed(owner_of)
  var history = History<Either<BothEvent, StackEvent>>(), snapshot = kitchen.start()
  _ = kitchen.handle(edit history, edit snapshot, 0, :wash(4))
  _ = kitchen.handle(edit history, edit snapshot, 1, :note("a"))
  expect kitchen.handle(edit history, edit snapshot, 2, :dry) fails Rejected {
    reason: :right(:empty),
  }

  expect history.events == [:left(:left(:pushed(4))), :left(:right('a'))]
  expect kitchen.rebuild(history) == snapshot
}

test "combined deciders behave as they do alone" (commands: List<Either<StackCommand, Text>>) {
  var history = History<BothEvent>(), snapshot = both.start()
  var stack_history = History<StackEvent>(), stack_snapshot = stack.start()
  var word_history = History<Char>(), word_snapshot = recorder.start()
  for command in commands {
    var together: Either<StackRejection, Text>? = none, alone: Either<StackRejection, Text>? = none
    _ = both.handle(
      edit history,
      edit snapshot,
      history.version(),
      command,
    ) catch Rejected { reason } {
      together = reason
    }

    match command {
      :left(own) => _ = stack.handle(
        edit stack_history,
        edit stack_snapshot,
        stack_history.version(),
        own,
      ) catch Rejected { reason } {
        alone = :left(reason)
      }
      :right(own) => _ = recorder.handle(
        edit word_history,
        edit word_snapshot,
        word_history.version(),
        own,
      ) catch Rejected { reason } {
        alone = :right(reason)
      }
    }

    expect together == alone
    expect snapshot.state == Pair { left: stack_snapshot.state, right: word_snapshot.state }
    expect left_events(history.events) == stack_history.events
    expect right_events(history.events) == word_history.events
  }
}

test "a routed command is handled just as its owner's marked one is" (chores: List<Chore>) {
  marked = combine(both, stack)
  kitchen = marked.routed(owner_of)
  var history = History<Either<BothEvent, StackEvent>>(), snapshot = kitchen.start()
  for chore in chores {
    version = history.version()
    match marked.decide(snapshot.state, owner_of(chore)) {
      :accepted(events) =>
        expect kitchen.handle(edit history, edit snapshot, version, chore) == events
      :rejected(reason) => expect kitchen.handle(
        edit history,
        edit snapshot,
        version,
        chore,
      ) fails Rejected { reason: given } and given == reason
    }

    expect snapshot == marked.rebuild(history)
  }
}
