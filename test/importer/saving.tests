import codec

const snapshot = Snapshot<Pair<Count, Text>> {
  version: 1,
  state: Pair { left: Count { n: 1 }, right: "a" },
}

const archive = Archive {
  snapshot,
  commit: Commit { expected_version: 1, events: [:left(Count { n: 2 }), :right("b")] },
  decisions: [:accepted([Count { n: 3 }]), :rejected("no")],
}

// Callers keep these for years, so they mustn't change.
test "the exact JSON and bytes" {
  expect json.encode(archive)
    == `{"snapshot":{"version":1,"state":{"left":{"n":1},"right":"a"}},`
      + `"commit":{"expected_version":1,"events":[{"left":{"n":2}},{"right":"b"}]},`
      + `"decisions":[{"accepted":[{"n":3}]},{"rejected":"no"}]}`
  expect codec.hex(bytes.encode(archive))
    == "832ea1b7e3bdfe82c74ae6e88206553afe4161813ddf0101825cf118fd"
      + "62c13afe813ddf02c1065541620162c1802aa1013ddf03c1389e426e6f"
  expect json.decode<Archive>(json.encode(archive)) == archive
  expect bytes.try_decode<Archive>(bytes.encode(archive)) == archive
}

test "a format that the package doesn't name writes the fields too" {
  expect xml.encode(Export { snapshot }, "export")
    .contains("<version>1</version><state><left><n>1</n></left><right>a</right></state>")
}

fn books_of<Amount: Owned + Copy>(amount: Amount) -> Books<Amount> {
  Books {
    snapshot: Snapshot { version: 1, state: Pair { left: amount, right: "a" } },
    commit: Commit { expected_version: 1, events: [:left(amount)] },
  }
}

test "inside a user's saved record, old events and states are upgraded, and new ones aren't" {
  before = books_of(PaymentV1 { amount: 3 })
  now = books_of(Payment { amount: 300 })
  for saved in [json.encode(before), json.encode(now)] {
    expect json.decode<Books<Payment>>(saved) == now
  }

  for saved in [bytes.encode(before), bytes.encode(now)] {
    expect bytes.try_decode<Books<Payment>>(saved) == now
  }
}

fn forms_of<T: Json + Bytes<bytes.Anywhere>>(value: T) -> Text {
  "{json.encode(value)} {codec.hex(bytes.encode(value))}"
}

test "the exact JSON and bytes of first-version values, saved by themselves" {
  payment = PaymentV1 { amount: 3 }
  expect forms_of(Snapshot { version: 1, state: payment })
    == `{"version":1,"state":{"amount":3}} 82c74ae6e881cc390301`
  expect forms_of(Commit<PaymentV1> { expected_version: 1, events: [payment, payment] })
    == `{"expected_version":1,"events":[{"amount":3},{"amount":3}]} 825cf118fda201cc39030301`
  expect forms_of(Decision<PaymentV1, Text>.accepted([payment]))
    == `{"accepted":[{"amount":3}]} c1802aa101cc3903`
  expect forms_of(Either<PaymentV1, Text>.left(payment)) == `{"left":{"amount":3}} c13afe81cc3903`
  expect forms_of(Pair { left: payment, right: 1 })
    == `{"left":{"amount":3},"right":1} 8206553afe0181cc3903`
}

test "the exact JSON and bytes of later versions, saved by themselves" {
  payment = Payment { amount: 300 }
  expect forms_of(Snapshot { version: 1, state: payment })
    == `{"version":1,"state":{"stet_version":2,"amount":300}} 82c74ae6e8820000cc3902192c0101`
  expect forms_of(Commit<Payment> { expected_version: 1, events: [payment] })
    == `{"expected_version":1,"events":[{"stet_version":2,"amount":300}]}`
      + " 825cf118fda1020000cc3902192c0101"
  expect forms_of(Decision<Payment, Text>.accepted([payment]))
    == `{"accepted":[{"stet_version":2,"amount":300}]} c1802aa1020000cc3902192c01`
  expect forms_of(Either<Payment, Text>.left(payment))
    == `{"left":{"stet_version":2,"amount":300}} c13afe820000cc3902192c01`
  expect forms_of(Pair { left: payment, right: 1 })
    == `{"left":{"stet_version":2,"amount":300},"right":1} 8206553afe01820000cc3902192c01`
}

test "a user's own type says whether the versions inside it are written" {
  event = Either<Payment, Text>.left(Payment { amount: 300 })
  saved = `{"event":{"left":{"stet_version":2,"amount":300}}}`
  expect forms_of(Row { event }) == "{saved} 81af2ec13afe820000cc3902192c01"
  expect json.decode<Row>(saved).event == event

  sent = `{"left":{"amount":300}}`
  expect forms_of(Message(event)) == "{sent} c13afe81cc39192c01"
  expect json.decode<Message<Either<Payment, Text>>>(sent).value == event
}

const old_payment = PaymentV1 { amount: 3 }
const new_payment = Payment { amount: 300 }

// What was saved before an upgrade, and what's saved after it, both have to read as `now`.
fn expect_upgrade<Old: Json + Bytes<bytes.Anywhere>, New: Json + Bytes<bytes.Anywhere> + Equal + Owned>(
  before: Old,
  now: New,
) {
  expect json.try_decode<New>(json.encode(before)) == now
  expect json.try_decode<New>(json.encode(now)) == now
  expect bytes.try_decode<New>(bytes.encode(before)) == now
  expect bytes.try_decode<New>(bytes.encode(now)) == now
}

test "a payment is upgraded in a combined event" {
  expect_upgrade(Either<PaymentV1, Text>.left(old_payment), Either<Payment, Text>.left(new_payment))
}

test "a payment is upgraded in an event of three combined deciders" {
  expect_upgrade(
    Either<Either<Text, PaymentV1>, Int>.left(:right(old_payment)),
    Either<Either<Text, Payment>, Int>.left(:right(new_payment)),
  )
}

test "a payment is upgraded in a snapshot of a combined state" {
  expect_upgrade(
    Snapshot { version: 2, state: Pair { left: 5, right: old_payment } },
    Snapshot { version: 2, state: Pair { left: 5, right: new_payment } },
  )
}

test "a payment is upgraded in a snapshot of a map or a list" {
  expect_upgrade(
    Snapshot<Map<Text, PaymentV1>> { version: 1, state: Map.of_pairs([("k", old_payment)]) },
    Snapshot<Map<Text, Payment>> { version: 1, state: Map.of_pairs([("k", new_payment)]) },
  )
  expect_upgrade(
    Snapshot<List<PaymentV1>> { version: 1, state: [old_payment] },
    Snapshot<List<Payment>> { version: 1, state: [new_payment] },
  )
}

test "a payment is upgraded in a commit" {
  expect_upgrade(
    Commit<Either<PaymentV1, Text>> {
      expected_version: 4,
      events: [:left(old_payment), :right("b")],
    },
    Commit<Either<Payment, Text>> {
      expected_version: 4,
      events: [:left(new_payment), :right("b")],
    },
  )
}

test "a payment is upgraded in a decision" {
  expect_upgrade(
    Decision<PaymentV1, Text>.accepted([old_payment]),
    Decision<Payment, Text>.accepted([new_payment]),
  )
  expect_upgrade(
    Decision<Text, PaymentV1>.rejected(old_payment),
    Decision<Text, Payment>.rejected(new_payment),
  )
}

test "a value with no recorded version is a first-version value, as it is by itself" {
  expect json.decode<Payment>(`{"amount":300}`) == Payment { amount: 30000 }
  expect json.decode<Either<Payment, Text>>(`{"left":{"amount":300}}`)
    == :left(Payment { amount: 30000 })
}

// Tries every place that the package's types have for a user's value. Each type gets a turn on the
// outside, since that's the one that says whether versions are written.
fn expect_upgrade_everywhere<Old: Json + Bytes<bytes.Anywhere> + Owned + Copy, New: Json + Bytes<bytes.Anywhere> + Equal + Owned + Copy>(
  before: Old,
  now: New,
) {
  expect_upgrade(Snapshot { version: 1, state: before }, Snapshot { version: 1, state: now })
  expect_upgrade(
    Commit<Old> { expected_version: 1, events: [before, before] },
    Commit<New> { expected_version: 1, events: [now, now] },
  )
  expect_upgrade(Decision<Old, Text>.accepted([before]), Decision<New, Text>.accepted([now]))
  expect_upgrade(Decision<Text, Old>.rejected(before), Decision<Text, New>.rejected(now))
  expect_upgrade(Either<Old, Text>.left(before), Either<New, Text>.left(now))
  expect_upgrade(Either<Text, Old>.right(before), Either<Text, New>.right(now))
  expect_upgrade(Pair { left: before, right: 1 }, Pair { left: now, right: 1 })
  expect_upgrade(Pair { left: 1, right: before }, Pair { left: 1, right: now })
  expect_upgrade(batch_of(1, before), batch_of(1, now))
  expect_upgrade(batch_of(before, 1), batch_of(now, 1))
  expect_upgrade(batch_of(before, before).entries[0], batch_of(now, now).entries[0])
}

fn in_dollars(dollars: u32) -> PaymentV1 { PaymentV1 { amount: dollars } }
fn in_cents(dollars: u32) -> Payment { Payment { amount: Int(dollars) * 100 } }

test "any payment means the same by itself and inside the package's types" (dollars: u32) {
  expect_upgrade(in_dollars(dollars), in_cents(dollars))
  expect_upgrade_everywhere(in_dollars(dollars), in_cents(dollars))
}

test "any list of payments means the same by itself and inside them" (amounts: List<u32>) {
  expect_upgrade(amounts.map(in_dollars), amounts.map(in_cents))
  expect_upgrade_everywhere(amounts.map(in_dollars), amounts.map(in_cents))
}

test "any map of optional payments means the same by itself and inside them" (
  amounts: Map<Text, u32?>,
) {
  var before = Map<Text, PaymentV1?>(), now = Map<Text, Payment?>()
  for key, dollars in amounts {
    before[key] = dollars.map(in_dollars)
    now[key] = dollars.map(in_cents)
  }

  expect_upgrade(before, now)
  expect_upgrade_everywhere(before, now)
}

type Deep<Amount> = Either<Text, Either<List<Pair<Int, Amount?>>, Entry<Amount>>>

fn deep_of<Amount: Owned + Copy>(shape: Deep<u32>, amount_of: fn(u32) -> Amount) -> Deep<Amount> {
  match shape {
    :left(text) => :left(text)
    :right(:left(pairs)) =>
      :right(:left(pairs.map(pair => Pair { left: pair.left, right: pair.right.map(amount_of) })))
    :right(:right(:paid(dollars))) => :right(:right(:paid(amount_of(dollars))))
    :right(:right(:voided)) => :right(:right(:voided))
  }
}

test "payments are upgraded at any depth of combining" (shape: Deep<u32>) {
  expect_upgrade_everywhere(deep_of(shape, in_dollars), deep_of(shape, in_cents))
}

test "a value gets just the upgrades that came after it was saved" (dollars: u32) {
  now = Receipt { cents: Int(dollars) * 100 }
  expect_upgrade_everywhere(in_dollars(dollars), now)
  expect_upgrade_everywhere(in_cents(dollars), now)
}

test "first-version values are written as they would be with no versions" (shape: Deep<u32>) {
  event = deep_of(shape, in_dollars)
  expect forms_of(event) == forms_of(Message(event))
}

fn batch_of<K: Owned + Copy, Event: Owned + Copy>(key: K, event: Event) -> BatchCommit<K, Event> {
  BatchCommit { entries: [KeyCommit { key, expected_version: 4, events: [event] }] }
}

test "the exact JSON and bytes of a batch's commit" {
  expect forms_of(batch_of(7, old_payment))
    == `{"entries":[{"key":7,"expected_version":4,"events":[{"amount":3}]}]}`
      + " 81abeda10379a05cf118fd07a101cc390304"
  expect forms_of(batch_of(7, new_payment))
    == `{"entries":[{"key":7,"expected_version":4,"events":[{"stet_version":2,"amount":300}]}]}`
      + " 81abeda10379a05cf118fd07a1020000cc3902192c0104"
}

test "a batch's commit reads back, by itself and inside a user's record" (
  commit: BatchCommit<Text, Either<Int, Text>>,
  journal: Journal,
) {
  expect_upgrade(commit, commit)
  expect_upgrade(journal, journal)
}
