#!/bin/sh
# Follows UPGRADING.md's steps for a user who saved second-version values with an earlier copy of the
# package. Afterwards, every event has to mean what it did when it was saved.
set -eu
. test/support/project.sh

# An earlier copy is this one without the versions.
earlier=$scratch/earlier
mkdir -p "$earlier/laws"
cp ./*.stet "$earlier"
cp laws/*.stet "$earlier/laws"
sed 's/ { is_saved = true }//' formats.stet > "$earlier/formats.stet"
enter_project "$earlier"
mkdir src

cat > src/payments.stet <<'END'
import bytes { Bytes }
import json { Json }

data PaymentV1 { amount: u32 }
pub PaymentV1 is Json, Bytes

pub data Payment { amount: Int }

pub Payment is Json, Bytes {
  is_saved = true
  version = 2
  fn upgrade(take old: PaymentV1) -> Payment { Payment { amount: Int(old.amount) * 100 } }
}
END

# The user's program prints the event that it's given as JSON and as bytes in hex.
cat > src/main.stet <<'END'
import acme/deciders { Either }
import bytes
import codec
import json
import ./payments { Payment }

fn main() {
  [text, hex] = Env.args() else panic("expected an event in both formats")
  saved = codec.from_hex("{hex}") else panic("expected hex")
  from_json = json.decode_saved<Either<Payment, Text>>("{text}")
  from_bytes = bytes.try_decode<Either<Payment, Text>>(saved) else panic("unreadable")
  Console.print("{from_json} {from_bytes}")
}
END

# The one-off program that rewrites an event of 300 cents, with UPGRADING.md's own type.
cat > rewrite.stet <<END
import acme/deciders { Either }
import bytes { Bytes }
import codec
import json { Json }
import ./src/payments { Payment }

$(sed -n 's/^ *\(\(type \)\{0,1\}Versioned .*\)/\1/p' "$package/UPGRADING.md")

fn main() {
  saved = codec.from_hex("c13afe81cc39192c01") else panic("expected hex")
  from_json = json.decode<Either<Payment, Text>>(\`{"left":{"amount":300}}\`)
  from_bytes = bytes.try_decode<Either<Payment, Text>>(saved) else panic("unreadable")
  Console.print(json.encode(Versioned(from_json)))
  Console.print(codec.hex(bytes.encode(Versioned(from_bytes))))
}
END

stet accept
stet run rewrite.stet > rewritten.txt
rm rewrite.stet

stet add "$package" acme/deciders
accept_old_bytes ' is now read with its version'

# The rewritten event, and one of 3 dollars that was left alone.
expected='left(Payment { amount: 300 }) left(Payment { amount: 300 })'
for event in "$(cat rewritten.txt)" '{"left":{"amount":3}} c13afe81cc3903'; do
  read_back=$(stet run -- $event)
  [ "$read_back" = "$expected" ] || fail "$event was read as $read_back"
done
