import sim
import tasks

test "an accepted command appends all of its events" {
  var history = History<StackEvent>(), snapshot = stack.start()
  expect stack.handle(edit history, edit snapshot, 0, :push([1, 2])) == [:pushed(1), :pushed(2)]
  expect stack.handle(edit history, edit snapshot, 2, :pop) == [:popped(2)]
  expect history.events == [:pushed(1), :pushed(2), :popped(2)]
  expect snapshot.version == 3 and snapshot.state == [1]
}

test "a rejected command appends nothing" {
  var history = History<StackEvent>(), snapshot = stack.start()
  expect stack.handle(edit history, edit snapshot, 0, :pop) fails Rejected { reason: :empty }
  expect history.events.is_empty() and snapshot == stack.start()
}

test "any version but the current one is stale, even if the command would be rejected" {
  var history = History.of("ab".char_list())
  var snapshot = recorder.rebuild(history)
  version = each(0, 1, 3, 1 << 56)
  expect recorder.handle(edit history, edit snapshot, version, each("c", "c!")) fails Stale {
    expected,
    actual: 2,
  } and expected == version

  expect history.events == ['a', 'b'] and snapshot == Snapshot { version: 2, state: "^ab" }
}

test "a command that yields no events keeps the version" {
  var history = History.of("ab".char_list()), snapshot = recorder.start()
  expect recorder.handle(edit history, edit snapshot, 2, "").is_empty()
  expect history.version() == 2 and snapshot.version == 2
}

test "a command is decided on the latest state, however old the snapshot" {
  var history = History<StackEvent>.after(1, [:pushed(2), :pushed(3)])
  var snapshot = Snapshot<List<u8>> { version: 1, state: [1] }
  expect stack.handle(edit history, edit snapshot, 3, :pop) == [:popped(3)]
  expect history.version() == 4 and snapshot.version == 4 and snapshot.state == [1, 2]
}

test "a snapshot that the history doesn't reach appends nothing" {
  var history = History.after(2, "c".char_list())
  var behind = recorder.start(), ahead = Snapshot<Text> { version: 4, state: "^abcd" }
  expect recorder.handle(edit history, edit behind, 3, "x") fails :missing_events(0, 2)
  expect recorder.handle(edit history, edit ahead, 3, "x") fails :snapshot_ahead(4, 3)
  expect history.events == ['c']
}

test "of two commits that were prepared at one version, only the first is appended or applied" {
  var history = History<Char>(), snapshot = recorder.start()
  first = recorder.prepare(snapshot, 0, "ab")
  second = recorder.prepare(snapshot, 0, "c")
  history.append(first)
  recorder.apply(edit snapshot, first)
  for late in [second, first] {
    expect history.append(late) fails Stale { expected: 0, actual: 2 }
    expect recorder.apply(edit snapshot, late) fails Stale { expected: 0, actual: 2 }
  }

  expect history.events == ['a', 'b'] and snapshot == Snapshot { version: 2, state: "^ab" }
}

test "a history can reach version 2^56" {
  var history = History<Char>.after(last_version - 1, [])
  var snapshot = Snapshot<Text> { version: last_version - 1, state: "^" }
  expect recorder.handle(edit history, edit snapshot, last_version - 1, "a") == ['a']
  expect history.version() == last_version and snapshot.version == last_version
}

type Growth = handle | append | apply | load

test "every way past version 2^56 panics" {
  sim.allow_panics(1)
  growth = each(Growth.all)
  expect tasks.isolated(() => {
    var history = History<Char>.after(last_version, [])
    var snapshot = Snapshot<Text> { version: last_version, state: "^" }
    commit = recorder.prepare(snapshot, last_version, "a")
    match growth {
      :handle => _ = recorder.handle(edit history, edit snapshot, last_version, "a")
      :append => history.append(commit)
      :apply => recorder.apply(edit snapshot, commit)
      :load => _ = History.after(last_version, commit.events)
    }
  }) fails tasks.StopReport { reason: :panic, .. }
}

expect recorder.prepare(recorder.start(), 1, "a") fails Stale { expected: 1, actual: 0 }
expect recorder.prepare(recorder.start(), 0, "a!") fails Rejected { reason: "no shouting" }
expect "{Stale { expected: 1, actual: 3 }}" == "expected version 1, but found version 3"
expect "{Rejected { reason: StackRejection.full }}" == "the command was rejected: full"

type Plates = List<u8> where it.size <= 3

// `snapshot` picks one of the snapshots that have been taken so far.
data Turn { plates: Plates?, version: DrawnVersion, snapshot: u8 }

test "commands agree with a plain stack, from whichever snapshot" (steps: List<Turn>) {
  var history = History<StackEvent>(), snapshots = [stack.start()].list()
  var plates = List<u8>(), log = List<StackEvent>()
  for step in steps {
    var snapshot = snapshots[Int(step.snapshot) % snapshots.size]
    version = step.version.near(log.size, skewed_one_in: 2)
    command = if step.plates is some(more) { StackCommand.push(more) } else { :pop }
    if version != log.size {
      expect stack.handle(edit history, edit snapshot, version, command) fails Stale { .. }
    } else if step.plates is some(more) and plates.size + more.size > 5 {
      expect stack.handle(edit history, edit snapshot, version, command) fails Rejected {
        reason: :full,
      }
    } else if step.plates is none and plates.is_empty() {
      expect stack.handle(edit history, edit snapshot, version, command) fails Rejected {
        reason: :empty,
      }
    } else {
      if step.plates is some(more) {
        plates.extend(more)
        for plate in more { log.push(:pushed(plate)) }
      } else {
        log.push(:popped(try plates.pop()))
      }

      expect stack.handle(edit history, edit snapshot, version, command) == log[version..]
      expect snapshot.version == log.size and snapshot.state == plates
    }

    expect history.events == log
    snapshots.push(snapshot)
  }

  for edit snapshot in snapshots {
    stack.resume(edit snapshot, history)
    expect snapshot.version == log.size and snapshot.state == plates
  }
}
