// The events of one account, game or other entity, numbered by version.

part of deciders

// How many events a history has had. An empty history is at version 0.
pub type Version = Size

const max_version = 1 << 56  // The largest Size.

// A history's events, or just those after some version. It knows where they start, so that they
// can't be applied to a snapshot that they don't follow.
pub type History<Event: Owned + Copy> {
  // The version before the first of `events`. It's 0 if this is the whole history.
  pub readonly start: Version,
  pub readonly events: List<Event>,
} where start + events.size <= max_version

pub fn History.new() -> History<Event> {
  claim result.start == 0 and result.events.is_empty()

  History { start: 0, events: [] }
}

// A whole history, from its first event.
pub fn History.of(take events: List<Event>) -> History<Event> {
  claim result.start == 0 and identical(result.events, old events)

  History { start: 0, events }
}

// The events that follow a version, as when you load only those that a snapshot lacks.
pub fn History.after(version: Version, take events: List<Event>) -> History<Event> {
  require version + events.size <= max_version
  claim result.start == version and identical(result.events, old events)

  History { start: version, events }
}

// The version after the last event.
pub fn History.version(self) -> Version {
  claim result == @start + @events.size

  @start + @events.size
}
