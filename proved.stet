// The package's laws, which users can't import. Each subject has a file in laws/, and README.md
// gives what's proved under the same subjects.
//
// A proof about a stored function only covers the functions that the program stores, and would say
// nothing if there were none. So this file stores a decider that looks its answers up in tables.
// The proofs hold whatever is in those, and any run of any decider can be written as such tables.
import ./deciders {
  BatchCommit, Decider, Decision, Difference, Either, Histories, History, Mismatch, Pair, Rejected,
  RejectedStep, Snapshot, Snapshots, StaleStep, Step, Version, combine, left_events, right_events,
}

part laws/histories
part laws/combining
part laws/test_kit
part laws/batches
part laws/step_versions

pub type Tabled = Decider<Int, Int, Int, Int>
pub type TabledBatch = List<Step<Int, Int>>
pub type TabledCommit = BatchCommit<Int, Int>

// Both are keyed by a state, and then a command or an event.
pub type Decisions = Map<(Int, Int), Decision<Int, Int>>
pub type Transitions = Map<(Int, Int), Int>

pub fn tabled(initial: Int, decisions: Decisions, transitions: Transitions) -> Tabled {
  Decider {
    initial,
    decide: decide_by_table(decisions, _, _),
    evolve: evolve_by_table(transitions, _, _),
  }
}

fn decide_by_table(decisions: Decisions, state: Int, command: Int) -> Decision<Int, Int> {
  decisions.get((state, command)) else :accepted([])
}

fn evolve_by_table(transitions: Transitions, edit state: Int, event: Int) {
  state = transitions.get((state, event)) else state
}
