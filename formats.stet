// Lets a caller save these types as JSON, as bytes or in any other format, if its own types can be.
// A format refuses a type that has its own wording, unless it has one of these lines.
//
// Stet writes versions and runs upgrades only if the outermost type says `is_saved`, and any of
// these may be outermost. They say it whatever they hold, since a list of saved records doesn't say
// it itself, and one decider's saved form mustn't depend on the other's types.

part of deciders

import format { Coded }

pub Snapshot<State: Coded<F>> is Coded { is_saved = true }
pub Commit<Event: Coded<F>> is Coded { is_saved = true }
pub Decision<Event: Coded<F>, Rejection: Coded<F>> is Coded { is_saved = true }
pub Either<Left: Coded<F>, Right: Coded<F>> is Coded { is_saved = true }
pub Pair<Left: Coded<F>, Right: Coded<F>> is Coded { is_saved = true }
pub BatchCommit<K: Coded<F>, Event: Coded<F>> is Coded { is_saved = true }
pub KeyCommit<K: Coded<F>, Event: Coded<F>> is Coded { is_saved = true }
