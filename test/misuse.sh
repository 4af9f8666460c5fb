#!/bin/sh
# Checks that a caller can't rewrite a history's past, or move its version, except by appending.
set -eu

package=$PWD
project=$(mktemp -d)
trap 'rm -rf "$project"' EXIT

cp package.stet "$project"
cd "$project"
stet add "$package" acme/deciders

# Checks a caller's program that has this line in it.
check() {
  cat > main.stet <<END
import acme/deciders { History }

fn main() {
  var history = History<Int>.of([1])
  $1
  Console.print("{history.start} {history.events}")
}
END
  stet check main.stet > said.txt 2>&1
}

check 'history = History.after(1, [2])' || { cat said.txt >&2; exit 1; }

for line in 'history.events[0] = 2' '_ = history.events.pop()' 'history.start = 1'; do
  if check "$line" || ! grep -q 'error: private-field' said.txt; then
    echo "Expected private-field for: $line" >&2
    cat said.txt >&2
    exit 1
  fi
done
