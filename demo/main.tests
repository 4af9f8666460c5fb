import system { FakeLog, FakeStdout }

test "the demo shows each outcome, and the same state both ways" {
  var stdout = FakeStdout.new()
  code = with Console = edit stdout, Log = FakeLog.new() { main() }
  expect code == 0
  expect stdout.out.utf8_lossy().lines() == [
    "withdraw(200): [withdrawn(200)]",
    "withdraw(50): expected version 1, but found version 2",
    "withdraw(900): the command was rejected: insufficient_funds(300)",
    "close: [withdrawn(300), closed]",
    "rebuilt from the start: Snapshot \{ version: 4, state: Account \{ balance: 0, is_closed: true } }",
    "resumed from version 1: Snapshot \{ version: 4, state: Account \{ balance: 0, is_closed: true } }",
    "spend(withdraw(50)): the command was rejected: left(insufficient_funds(30))",
    "both accounts' events: [left(deposited(30)), right(deposited(70))]",
    "the savings account's: [deposited(70)]",
    "ann to cy: balances of 0 and 100",
    `ann to dee: key "ann": expected version 1, but found version 2`,
    "bob to eve: balances of 0 and 100",
  ]
}
