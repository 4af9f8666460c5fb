// Times the full-size runs in test/.

// Prints how long some work takes, and gives up as soon as it's past its limit.
pub type Timer { name: Text, limit: Duration, started: MonotonicTime }

pub fn Timer.new(name: Str, limit: Duration) -> Timer {
  Timer { name, limit, started: Clock.monotonic() }
}

pub fn Timer.check(self) {
  if Clock.monotonic() - @started > @limit { panic("{@name} took over {@limit}") }
}

pub fn Timer.finish(self) {
  @check()
  Console.print("{@name}: {Clock.monotonic() - @started}")
}
