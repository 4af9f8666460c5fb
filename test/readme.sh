#!/bin/sh
# Runs README.md's examples as a reader would: in a new project that has added the package. What
# each prints has to be what the comments on its `Console.print` lines say.
set -eu

package=$PWD
project=$(mktemp -d)
trap 'rm -rf "$project"' EXIT

cp package.stet "$project"
cd "$project"
stet add "$package" acme/deciders

# Takes an example's number, a scenario that fails on it, and the first words of the report that
# README.md shows for that scenario.
check_example() {
  awk -v wanted="$1" '/^```/ { inside = /stet/ && ++seen == wanted; next } inside' \
    "$package/README.md" > main.stet
  sed -n 's|^ *Console\.print(.*)  // ||p' main.stet > promised.txt
  [ -s promised.txt ] || { echo "README.md's example $1 doesn't say what it prints" >&2; exit 1; }

  cat > main.tests <<END
test "the report is as README.md shows it" {
  var report = ""
  $2 catch mismatch { report = "{mismatch}" }
  expect report == """
$(sed -n "/^    $3/,/^      actual:/{s/{/\\\\{/g;p;}" "$package/README.md")
    """
}
END

  stet run main.stet > printed.txt
  diff promised.txt printed.txt
  stet test --thorough main.stet
}

check_example 1 'show.given([:booked(7)]).when(:book(8)).then([:booked(9)])' 'the event at index'

given='account.given_keys(Map<Text, List<Event>>.of_pairs([("ann", [:deposited(100)])]))'
check_example 2 "$given.when(transfer).then([[:withdrawn(30)], [:deposited(31)]])" \
  'step 1, key "bob"'
check_example 3 "$given.when(payment(\"ann\", 1, 10)).then([[:withdrawn(10)], [:deposited(11)]])" \
  'step 1, key "shop"'
