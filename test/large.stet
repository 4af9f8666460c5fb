// Runs a million commands through a combined decider whose state grows to a million entries. If a
// command, a resume or a step of a replay ever copied the state or walked the history, this would
// take hours.
import deciders { Decider, Decision, Either, History, combine }

const command_count = 1_000_000
const time_limit = 60s  // It takes under a second.

type Claimed = claimed(seat: Int)

fn decide(seats: Set<Int>, seat: Int) -> Decision<Claimed, Text> {
  if seats.has(seat) { :rejected("taken") } else { :accepted([:claimed(seat)]) }
}

fn evolve(edit seats: Set<Int>, event: Claimed) {
  :claimed(seat) = event
  seats.add(seat)
}

fn hall_of(seat: Int) -> Either<Int, Int> {
  if seat % 2 == 0 { :left(seat) } else { :right(seat) }
}

fn main() {
  hall = Decider { initial: Set<Int>(), decide, evolve }
  theater = combine(hall, hall).routed(hall_of)
  var history = History<Either<Claimed, Claimed>>()
  var writer = theater.start(), follower = theater.start()

  started = Clock.monotonic()
  for seat in 0..command_count {
    _ = theater.handle(edit history, edit writer, seat, seat)
    theater.resume(edit follower, history)
    if seat % 1000 == 0 and Clock.monotonic() - started > time_limit {
      panic("a command or a resume costs more than its own events")
    }
  }

  handled = Clock.monotonic()
  rebuilt = theater.rebuild(history)
  Console.print(
    "handled and resumed in {handled - started}, rebuilt in {Clock.monotonic() - handled}"
  )

  var replay = theater.start()
  for version in 1..=command_count {
    theater.resume_to(edit replay, history, version)
    if version % 1000 == 0 and Clock.monotonic() - handled > time_limit {
      panic("a step of a replay costs more than its own event")
    }
  }

  if rebuilt.state.left.size + rebuilt.state.right.size != command_count {
    panic("seats were lost")
  }

  if writer != rebuilt or follower != rebuilt or replay != rebuilt {
    panic("a snapshot differs from the rebuilt state")
  }
}
