// A decider for the full-size runs in test/. Its state grows with each event, so a copy is costly.
import deciders { Decider, Decision }

// A command and its event are both a seat's number, and the state is the seats that are taken.
pub type Hall = Decider<Int, Int, Set<Int>, Text>

pub fn hall_with(take taken: Set<Int>) -> Hall { Decider { initial: taken, decide, evolve } }

fn decide(seats: Set<Int>, seat: Int) -> Decision<Int, Text> {
  if seats.has(seat) { :rejected("taken") } else { :accepted([seat]) }
}

fn evolve(edit seats: Set<Int>, seat: Int) { seats.add(seat) }
