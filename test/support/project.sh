# What the scripts in test/ share. Each reads this file from the package's folder, and then works in
# a scratch project that has added the package, as a user's would.

package=$PWD
readme=$package/README.md
scratch=$(mktemp -d)
trap 'rm -rf "$scratch"' EXIT

# Makes the project and goes into it. It adds the package, or the copy in the folder that's given.
enter_project() {
  mkdir "$scratch/project"
  cd "$scratch/project"
  cp "$package/package.stet" .
  stet add "${1:-$package}" acme/deciders
}

# Copies files into the project, where they import the package by its installed name.
copy_in() {
  for file in "$@"; do
    sed 's|^import deciders|import acme/deciders|' "$file" > "${file##*/}"
  done
}

# Ends the script with a message, and then the contents of a file if one is given.
fail() {
  echo "$1" >&2
  if [ $# -gt 1 ]; then cat "$2" >&2; fi
  exit 1
}

# Takes a pattern for an error that `stet check` has to report, and then any arguments for it.
# What it said is left in said.txt.
expect_error() {
  pattern=$1
  shift
  if stet check "$@" > said.txt 2>&1 || ! grep -q "error: $pattern" said.txt; then
    fail "Expected \"$pattern\" from: stet check $*" said.txt
  fi
}

# Expects an `old-bytes` error, with these words if any are given, and accepts the change with the
# `:lost` words that it gives, as a user is told to.
accept_old_bytes() {
  expect_error "old-bytes: .*${1:-}"
  stet accept $(grep -o '[^ ]*:lost' said.txt | sort -u)
}

# Writes the example under one of README.md's headings to example.stet, and runs it. What it prints
# has to be what the comments on its `Console.print` lines say. Then its own tests have to pass,
# along with those on standard input.
check_example() {
  cat > example.tests
  awk -v heading="$1" '
    /^#/ { is_wanted = $0 == heading }
    /^```/ { inside = is_wanted && /stet/; next }
    inside
  ' "$readme" > example.stet
  sed -n 's|^ *Console\.print(.*)  *// ||p' example.stet > promised.txt
  [ -s promised.txt ] || fail "README.md has no example that says what it prints under: $1"

  stet run example.stet > printed.txt
  diff promised.txt printed.txt
  stet test --thorough example.stet
  rm example.stet example.tests
}
