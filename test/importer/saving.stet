// A user's records that hold the package's values. `Count` has no line for any format.
import bytes { Bytes }
import deciders { BatchCommit, Commit, Decision, Either, KeyCommit, Pair, Snapshot }
import json { Json }
import xml { Xml }

data Count { n: Int }

data Archive is Json, Bytes {
  snapshot: Snapshot<Pair<Count, Text>>,
  commit: Commit<Either<Count, Text>>,
  decisions: List<Decision<Count, Text>>,
}

data Journal is Json, Bytes { commit: BatchCommit<Count, Either<Count, Text>> }

data Export is Xml { snapshot: Snapshot<Pair<Count, Text>> }

// An event or a state whose unit has changed. It was saved in dollars, and is now in cents.
data Payment { amount: Int }
data PaymentV1 is Json, Bytes { amount: u32 }

Payment is Json, Bytes {
  is_saved = true
  version = 2
  fn upgrade(take old: PaymentV1) -> Payment { Payment { amount: Int(old.amount) * 100 } }
}

// Saved records of the user's own.
data Books<Amount: Owned + Copy> {
  snapshot: Snapshot<Pair<Amount, Text>>,
  commit: Commit<Either<Amount, Text>>,
}

Books<Amount: Json> is Json { is_saved = true }
Books<Amount: Bytes<For>> is Bytes { is_saved = true }

data Row { event: Either<Payment, Text> }
Row is Json, Bytes { is_saved = true }

// A type that's only sent. Stet writes no versions anywhere inside it.
type Message<Body> = distinct Body
Message<Body: Json> is Json
Message<Body: Bytes<For>> is Bytes

// A third version. Its line doesn't say `is_saved`, so it's up to whatever holds it.
data Receipt { cents: Int }

Receipt is Json, Bytes {
  version = 3
  fn upgrade(take old: Payment) -> Receipt { Receipt { cents: old.amount } }
}

// A user's variant that holds payments, and has no line for any format.
type Entry<Amount> = paid(Amount) | voided
