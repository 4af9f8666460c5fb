#!/bin/sh
# Runs README.md's examples as a reader would: in a new project that has added the package.
set -eu
. test/support/project.sh

enter_project

# Prints a test of a report that README.md shows. It takes the report's first words, and the scenario
# that has to fail with it.
report_test() {
  cat <<END
test "the report is as README.md shows it" {
  var report = ""
  $2 catch mismatch { report = "{mismatch}" }
  expect report == """
$(sed -n "/^    $1/,/^      actual:/{s/{/\\\\{/g;p;}" "$readme")
    """
}
END
}

report_test 'the event at index' 'show.given([:booked(7)]).when(:book(8)).then([:booked(9)])' |
  check_example '# deciders'

given='account.given_keys(Map<Text, List<Event>>.of_pairs([("ann", [:deposited(100)])]))'
report_test 'step 1, key "bob"' "$given.when(transfer).then([[:withdrawn(30)], [:deposited(31)]])" |
  check_example '## Many keys, and batches'
report_test 'step 1, key "shop"' \
  "$given.when(payment(\"ann\", 1, 10)).then([[:withdrawn(10)], [:deposited(11)]])" |
  check_example '### A step at any version'
