#!/bin/sh
# Runs README.md's example as a reader would: in a new project that has added the package. What it
# prints has to be what the comments on its `Console.print` lines say.
set -eu

package=$PWD
project=$(mktemp -d)
trap 'rm -rf "$project"' EXIT

cp package.stet "$project"
sed -n '/^```stet$/,/^```$/{/^```/!p;}' README.md > "$project/main.stet"

cd "$project"
sed -n 's|^ *Console\.print(.*)  // ||p' main.stet > promised.txt
[ -s promised.txt ] || { echo "README.md has no example that says what it prints" >&2; exit 1; }

stet add "$package" acme/deciders
stet run main.stet > printed.txt
diff promised.txt printed.txt

# The report that README.md shows under "Testing a decider" is one of the example's.
cat > main.tests <<END
test "the report is as README.md shows it" {
  var report = ""
  show.given([:booked(7)]).when(:book(8)).then([:booked(9)]) catch mismatch { report = "{mismatch}" }
  expect report == """
$(sed -n '/^    the event at index/,/^      actual:/{s/{/\\{/g;p;}' "$package/README.md")
    """
}
END
stet test --thorough main.stet
