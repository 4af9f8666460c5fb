// Runs a million commands through a combined decider whose state grows to a million entries. If a
// command, a resume or a step of a replay ever copied the state or walked the history, this would
// take hours.
import deciders { Either, History, combine }
import ./support/halls { hall_with }
import ./support/timer { Timer }

const command_count = 1_000_000
const time_limit = 60s  // It takes under a second.

fn hall_of(seat: Int) -> Either<Int, Int> {
  if seat % 2 == 0 { :left(seat) } else { :right(seat) }
}

fn main() {
  hall = hall_with(taken: Set())
  theater = combine(hall, hall).routed(hall_of)
  var history = History<Either<Int, Int>>()
  var writer = theater.start(), follower = theater.start()

  handling = Timer("a million commands, each handled and resumed", time_limit)
  for seat in 0..command_count {
    _ = theater.handle(edit history, edit writer, seat, seat)
    theater.resume(edit follower, history)
    if seat % 1000 == 0 { handling.check() }
  }

  handling.finish()

  replaying = Timer("a rebuild, and a replay in a million steps", time_limit)
  rebuilding = Timer("the rebuild alone", time_limit)
  rebuilt = theater.rebuild(history)
  rebuilding.finish()

  var replay = theater.start()
  for version in 1..=command_count {
    theater.resume_to(edit replay, history, version)
    if version % 1000 == 0 { replaying.check() }
  }

  replaying.finish()

  if rebuilt.state.left.size + rebuilt.state.right.size != command_count {
    panic("seats were lost")
  }

  if writer != rebuilt or follower != rebuilt or replay != rebuilt {
    panic("a snapshot differs from the rebuilt state")
  }
}
