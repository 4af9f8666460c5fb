#!/bin/sh
# Checks that a caller can't rewrite a history's past, or move its version, except by appending, and
# that Stet points out a pattern that lists only three of a step's fields.
set -eu

package=$PWD
project=$(mktemp -d)
trap 'rm -rf "$project"' EXIT

cp package.stet "$project"
cd "$project"
stet add "$package" acme/deciders

# Checks a caller's program that has this line in it.
check() {
  cat > main.stet <<END
import acme/deciders { History, Step }

fn main() {
  var history = History<Int>.of([1])
  $1
  Console.print("{history.start} {history.events}")
}
END
  stet check main.stet > said.txt 2>&1
}

check 'history = History.after(1, [2])' || { cat said.txt >&2; exit 1; }

# Takes an error's code, and a line that has to get it.
expect_error() {
  if check "$2" || ! grep -q "error: $1" said.txt; then
    echo "Expected $1 for: $2" >&2
    cat said.txt >&2
    exit 1
  fi
}

for line in 'history.events[0] = 2' '_ = history.events.pop()' 'history.start = 1'; do
  expect_error private-field "$line"
done

expect_error fields-left 'Step { key: _, expected_version: _, command: _ } = Step(1, 2, 3)'
