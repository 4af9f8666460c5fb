#!/bin/sh
# Follows README.md's steps for a user who adds a third decider to two that have saved data.
# Afterwards, each of the two has to have its own money, and the third none.
set -eu
. test/support/project.sh

enter_project

check_example '### Adding a decider to saved data' <<'END'
test "two accounts keep their own deposits" {
  saved = [`{"left":{"deposited":30}}`, `{"right":{"deposited":70}}`]
  converted = saved.map(text => convert_event(text))
  expect converted == [`{"left":{"left":{"deposited":30}}}`, `{"left":{"right":{"deposited":70}}}`]

  rebuilt = three.rebuild(History.of(converted.map(text => json.decode<EventOfThree>(text))))
  expect rebuilt.version == 2
  expect rebuilt.state == Pair { left: Pair { left: 30, right: 70 }, right: 0 }
  expect convert_snapshot(`{"version":2,"state":{"left":30,"right":70}}`) == json.encode(rebuilt)
}

test "the package doesn't guess whose an unconverted event was" {
  expect json.decode<EventOfThree>(`{"right":{"deposited":70}}`) == :right(:deposited(70))
}
END

# Writes the user's program, which reads events and states of these two types.
write_reader() {
  mkdir -p src
  cat > src/main.stet <<END
import acme/deciders { Either, Pair, Snapshot }
import json

fn main() {
  [event, snapshot] = Env.args() else panic("expected an event and a snapshot")
  Console.print("{json.decode<$1>("{event}")} {json.decode<Snapshot<$2>>("{snapshot}")}")
}
END
}

write_reader 'Either<Int, Int>' 'Pair<Int, Int>'
stet accept

write_reader 'Either<Either<Int, Int>, Int>' 'Pair<Pair<Int, Int>, Int>'
accept_old_bytes
stet check
