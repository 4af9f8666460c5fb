#!/bin/sh
# Runs README.md's examples as a reader would: in a new project that has added the package.
set -eu
. test/support/project.sh

enter_project

# Prints a test of a report that README.md shows. It takes the report's first words, the scenario
# that has to fail with it, and a name for that scenario.
report_test() {
  cat <<END
test "README.md's report on $3" {
  var report = ""
  $2 catch mismatch { report = "{mismatch}" }
  expect report == """
$(sed -n "/^    $1/,/^      actual:/{s/{/\\\\{/g;p;}" "$readme")
    """
}
END
}

report_test 'the event at index' 'show.given([:booked(7)]).when(:book(8)).then([:booked(9)])' \
  'a booking' | check_example '## A first program'

given='account.given_keys(Map<Text, List<Event>>.of_pairs([("ann", [:deposited(100)])]))'
transfer='when(transfer).then([[:withdrawn(30)], [:deposited(31)]])'
payment='when(payment("ann", 1, 10)).then([[:withdrawn(10)], [:deposited(11)]])'
{
  report_test 'step 1, key "bob"' "$given.$transfer" 'a transfer'
  report_test 'step 1, key "shop"' "$given.$payment" 'a payment'
  cat <<'END'
test "payers needn't know the shop's version, and their own stops a payment from landing twice" {
  var histories = Histories<Text, Event>(), snapshots = Snapshots<Text, Int>()
  histories.put("ann", History.of([:deposited(100)]))
  histories.put("bob", History.of([:deposited(20), :deposited(30)]))

  from_ann = payment("ann", 1, 10)
  _ = account.handle_batch(edit histories, edit snapshots, from_ann)
  expect account.handle_batch(edit histories, edit snapshots, payment("bob", 2, 5))
    == [[:withdrawn(5)], [:deposited(5)]]

  var failure = ""
  _ = account.handle_batch(edit histories, edit snapshots, from_ann) catch problem {
    failure = "{problem}"
  }

  expect failure == `step 0, key "ann": expected version 1, but found version 2`
  expect account.state_of(histories, edit snapshots, "shop") == 15
  expect histories.version("shop") == 2
}
END
} | check_example '## Many keys, and batches'
