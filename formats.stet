// Lets a caller save these types as JSON, as bytes or in any other format, if its own types can be.
// A format refuses a type that has its own wording, unless it has one of these lines.

part of deciders

import format { Coded }

pub Snapshot<State: Coded<F>> is Coded
pub Commit<Event: Coded<F>> is Coded
pub Decision<Event: Coded<F>, Rejection: Coded<F>> is Coded
pub Either<Left: Coded<F>, Right: Coded<F>> is Coded
pub Pair<Left: Coded<F>, Right: Coded<F>> is Coded
