#!/bin/sh
# Checks that a caller can't rewrite a history's past, or move its version, except by appending.
set -eu
. test/support/project.sh

enter_project

# Writes a caller's program that has this line in it.
write_program() {
  echo "Trying: $1"
  cat > main.stet <<END
import acme/deciders { History }

fn main() {
  var history = History<Int>.of([1])
  $1
  Console.print("{history.start} {history.events}")
}
END
}

write_program 'history = History.after(1, [2])'
stet check main.stet

for line in 'history.events[0] = 2' '_ = history.events.pop()' 'history.start = 1'; do
  write_program "$line"
  expect_error private-field main.stet
done
