// Lets a caller print these types, if its own types print.
//
// Stet won't print an installed package's type by its parts if it holds text or a collection. So
// each has a line here, which gives the text that its parts would. Only test/importer.sh notices if
// one is missing.
//
// Asking for Shown leaves out optionals. A trait of our own could let them in, but a caller's
// `T: Shown` wouldn't meet it, and Stet crashes on it if a type holds itself inside one of these.

part of deciders

Snapshot<State: Shown> is Shown {
  fn text(self) -> Text {
    "Snapshot \{ version: {@version}, state: {part_text(@state)} }"
  }
}

Commit<Event: Shown> is Shown {
  fn text(self) -> Text {
    "Commit \{ expected_version: {@expected_version}, events: {@events} }"
  }
}

Decision<Event: Shown, Rejection: Shown> is Shown {
  fn text(self) -> Text {
    match self {
      :accepted(events) => "accepted({events})"
      :rejected(reason) => "rejected({part_text(reason)})"
    }
  }
}

Either<Left: Shown, Right: Shown> is Shown {
  fn text(self) -> Text {
    match self {
      :left(own) => "left({part_text(own)})"
      :right(own) => "right({part_text(own)})"
    }
  }
}

Pair<Left: Shown, Right: Shown> is Shown {
  fn text(self) -> Text {
    "Pair \{ left: {part_text(@left)}, right: {part_text(@right)} }"
  }
}

Step<K: Shown, C: Shown> is Shown {
  fn text(self) -> Text {
    version = if @version() is some(number) { "{number}" } else { "any" }
    "Step \{ key: {part_text(@key)}, expected_version: {version}, "
      + "command: {part_text(@command)} }"
  }
}

KeyCommit<K: Shown, Event: Shown> is Shown {
  fn text(self) -> Text {
    "KeyCommit \{ key: {part_text(@key)}, expected_version: {@expected_version}, "
      + "events: {@events} }"
  }
}

BatchCommit<K: Shown, Event: Shown> is Shown {
  fn text(self) -> Text { "BatchCommit \{ entries: {@entries} }" }
}

Prepared<K: Shown, Event: Shown> is Shown {
  fn text(self) -> Text { "Prepared \{ commit: {@commit}, events: {@events} }" }
}

// Inside another value, a Text or a Char is quoted and escaped. Printing a list of one leaves those
// rules to Stet.
fn part_text<T: Shown>(value: T) -> Text {
  alone: [read T; 1] = [value]
  "{alone}".trim_prefix("[").trim_suffix("]")
}
