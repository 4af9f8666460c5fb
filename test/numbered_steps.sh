#!/bin/sh
# Checks that a program that only makes steps with numbers can use those as ordinary versions, and
# that Stet points out a pattern that lacks `..`. It's a separate project, since that's where a
# caller's code is proved and its steps are generated.
set -eu
. test/support/project.sh

enter_project

cat > main.stet <<'END'
import acme/deciders { Step, Version }

fn show(seen: Map<Text, Version>) { Console.print("{seen}") }

fn main() {
  batch: List<Step<Text, Int>> = [Step("ann", 1, 30), Step("bob", 2, 30)]
  seen = Map.of(batch, step => (step.key, step.expected_version))
  show(seen)
}
END

cat > main.tests <<'END'
fn bump(edit version: Version) { version += 1 }

test "a step's number can be edited in place as a version" {
  var step = Step<Text, Int>("ann", 1, 30)
  bump(edit step.expected_version)
  expect step.expected_version == 2 and step.version() == 2
}

test "a generated step's number can go in another step" (step: Step<Text, Int>) {
  moved = Step("t/{step.key}", step.expected_version, step.command)
  expect moved.expected_version == step.expected_version
}

test "a program that asks for no step at any version is given none" (step: Step<Text, Int>) {
  expect step.version() == step.expected_version
  expect step == Step(step.key, step.expected_version, step.command)
  expect Set.of([step]).has(Step(step.key, step.expected_version, step.command))
}
END

cat > careful.stet <<'END'
must not panic

import acme/deciders { Step, Version }

pub fn seen(step: Step<Text, Int>) -> Version { step.expected_version }

// Any step's number is a version, and any version can be a step's number.
pub fn exchange(edit step: Step<Text, Int>, edit version: Version) {
  claim version == old step.expected_version and step.expected_version == old version

  swap(edit step.expected_version, edit version)
}
END

stet run main.stet > printed.txt
echo 'Map { "ann": 1, "bob": 2 }' | diff - printed.txt
stet test --thorough main.stet
stet prove careful.stet

cat > pattern.stet <<'END'
import acme/deciders { Step }

fn main() {
  Step { key, expected_version, command } = Step(1, 2, 3)
  Console.print("{key} {expected_version} {command}")
}
END
expect_error fields-left pattern.stet
