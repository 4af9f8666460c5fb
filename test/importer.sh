#!/bin/sh
# Runs test/importer's tests in a separate project that has added the package. Stet is stricter about
# an installed package's types, so a line that compiles in this folder may not compile for a user.
set -eu

package=$PWD
project=$(mktemp -d)
trap 'rm -rf "$project"' EXIT

cp package.stet "$project"
for file in test/importer/*; do
  sed 's|^import deciders|import acme/deciders|' "$file" > "$project/${file##*/}"
done

cd "$project"
stet add "$package" acme/deciders
stet test --thorough .
