#!/bin/sh
# Reads what the test runner says of a caller's failing test. The runner prints a value's fields, and
# not its text in a string, so no test inside Stet can see this.
set -eu
. test/support/project.sh

enter_project
copy_in "$package/demo/account.stet"

refuse() { fail "$1" report.txt; }

# Runs a test that fails at this line, and checks how its report shows Ann's step and Bob's.
check_report() {
  cat > payment.stet <<END
import acme/deciders { Step }
import ./account { Event, Request, account }

const given = account.given_keys(Map<Text, List<Event>>.of_pairs([
  ("ann", [:deposited(100)]),
  ("bob", [:deposited(20), :deposited(30)]),
]))

const ann = Step<Text, Request>("ann", 1, :withdraw(30))
const bob = Step<Text, Request>.at_any_version("bob", :deposit(30))

test "a payment" {
  $1
}
END
  if stet test payment.stet > report.txt 2>&1; then refuse "Expected a failure for: $1"; fi

  # The runner cuts a long value short, and names a file that has all of it.
  whole=$(sed -n 's/^ *whole values: //p' report.txt)
  if [ -n "$whole" ]; then cat "$whole" >> report.txt; fi

  if grep -q 72057594037927937 report.txt; then refuse "A number that no test gave, for: $1"; fi
  grep -q 'key: "ann"[^}]*expected_version: 1,' report.txt || refuse "No number for Ann, for: $1"
  grep -q 'key: "bob"[^}]*any' report.txt || refuse "No mark on Bob's step, for: $1"
}

check_report 'expect given.when([ann, bob]).then([[:withdrawn(30)], [:deposited(31)]]) succeeds'
check_report 'given.when([ann, bob]).then([[:withdrawn(30)], [:deposited(31)]])'
check_report 'given.when([bob, ann]).then_rejected(0, :already_closed)'
check_report 'expect ann == bob'
check_report 'expect [ann, bob].list().is_empty()'

# That report has both steps as README.md shows them.
sed -n 's/^    \(deciders\.Step<\)/\1/p' "$readme" > promised.txt
grep -oFf promised.txt report.txt | diff promised.txt - && [ -s promised.txt ] ||
  refuse "README.md shows other steps"
