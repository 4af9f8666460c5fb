// A user's own types with the names and shapes of the package's. Stet prints these by their parts,
// so they say what text the package's types should have.

data Snapshot<State> { version: Size, state: State }
data Commit<Event> { expected_version: Size, events: List<Event> }
type Decision<Event, Rejection> = accepted(List<Event>) | rejected(Rejection)
type Either<Left, Right> = left(Left) | right(Right)
data Pair<Left, Right> { left: Left, right: Right }
data Step<K, Command> { key: K, expected_version: Size, command: Command }
data KeyCommit<K, Event> { key: K, expected_version: Size, events: List<Event> }
data BatchCommit<K, Event> { entries: List<KeyCommit<K, Event>> }
data Prepared<K, Event> { commit: BatchCommit<K, Event>, events: List<List<Event>> }
