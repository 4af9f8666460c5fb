test "the whole balance can be withdrawn, but no more" {
  funded = account.given([:deposited(500), :withdrawn(200)])
  expect funded.when(:withdraw(300)).then([:withdrawn(300)]) succeeds
  expect funded.when(:withdraw(301)).then_rejected(:insufficient_funds(300)) succeeds
}

test "closing pays out what's left" {
  expect account.given([:deposited(70)]).when(:close).then([:withdrawn(70), :closed]) succeeds
  expect account.given([:deposited(1)]).when(:close).then([:withdrawn(1), :closed]) succeeds
  expect account.given([]).when(:close).then([:closed]) succeeds
}

test "a closed account takes no requests" (request: Request) {
  expect account.given([:closed]).when(request).then_rejected(:already_closed) succeeds
}

test "a deposit can't overflow the balance" {
  full = account.given([:deposited(Int.max_value())])
  expect full.when(:deposit(1)).then_rejected(:balance_too_large) succeeds

  nearly_full = account.given([:deposited(Int.max_value() - 5)])
  expect nearly_full.when(:deposit(5)).then([:deposited(5)]) succeeds
  expect nearly_full.when(:deposit(6)).then_rejected(:balance_too_large) succeeds
}
