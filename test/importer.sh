#!/bin/sh
# Runs test/importer's tests in a separate project that has added the package. Stet is stricter about
# an installed package's types, so a line that compiles in this folder may not compile for a user.
set -eu
. test/support/project.sh

enter_project
copy_in "$package"/test/importer/*
stet test --thorough .
