// Runs batches at full size. If one ever copied a state that it needn't, walked a history, or
// visited keys that it doesn't name, this would take hours.
import deciders { Histories, History, Snapshots, Step }
import /demo/account { Account, Event, Request, account }
import ./support/halls { Hall, hall_with }
import ./support/timer { Timer }

const account_count = 100_000
const batch_count = 1_000_000
const seat_count = 1_000_000

fn transfer_around_a_ring() {
  timer = Timer("a million transfers", 10s)  // The limit is a requirement.
  var histories = Histories<Int, Event>(), snapshots = Snapshots<Int, Account>()
  for key in 0..account_count { histories.put(key, History.of([:deposited(1000)])) }

  for i in 0..batch_count {
    payer = i % account_count
    payee = (i + 1) % account_count
    _ = account.handle_batch(edit histories, edit snapshots, [
      Step(payer, histories.version(payer), :withdraw(1)),
      Step(payee, histories.version(payee), :deposit(1)),
    ])
    if i % 1000 == 0 { timer.check() }
  }

  for key in 0..account_count {
    balance = account.state_of(histories, edit snapshots, key).balance
    if histories.version(key) != 21 or balance != 1000 { panic("account {key} is wrong") }
  }

  timer.finish()
}

// Even the initial state is large, so a needless copy of that shows too.
fn large_hall() -> Hall {
  hall_with(taken: Set.of(List.filled_by(100_000, i => -1 - i)))
}

fn book_in_large_states() {
  timer = Timer("a million batches on large states", 60s)
  hall = large_hall()
  var histories = Histories<Int, Int>()
  var writer = Snapshots<Int, Set<Int>>(), follower = Snapshots<Int, Set<Int>>()
  for seat in 0..seat_count {
    batch = [Step(0, seat, seat), Step(1, seat, seat)]
    commit = hall.prepare_batch(follower, batch).commit
    _ = hall.handle_batch(edit histories, edit writer, batch)
    hall.apply_batch(edit follower, commit)
    if seat % 100 == 0 { timer.check() }
  }

  if writer != follower or writer[1] != hall.rebuild(histories.get(1)) {
    panic("a snapshot differs from the rebuilt state")
  }

  timer.finish()
}

fn book_at_any_version() {
  timer = Timer("a million batches, and then a million steps, at any version", 60s)
  hall = large_hall()
  var histories = Histories<Int, Int>(), snapshots = Snapshots<Int, Set<Int>>()
  for seat in 0..seat_count {
    _ = hall.handle_batch(edit histories, edit snapshots, [Step.at_any_version(0, seat)])
    if seat % 100 == 0 { timer.check() }
  }

  batch = List.filled_by(seat_count, seat => Step.at_any_version(0, seat_count + seat))
  _ = hall.handle_batch(edit histories, edit snapshots, batch)
  if histories.version(0) != 2 * seat_count { panic("seats were lost") }
  timer.finish()
}

fn name_one_key_in_every_step() {
  timer = Timer("a million steps for one key", 60s)
  var histories = Histories<Int, Int>(), snapshots = Snapshots<Int, Set<Int>>()
  batch = List.filled_by(seat_count, seat => Step(0, 0, seat))
  _ = large_hall().handle_batch(edit histories, edit snapshots, batch)
  if histories.version(0) != seat_count { panic("seats were lost") }
  timer.finish()
}

fn name_a_new_key_in_every_step() {
  timer = Timer("a step for each of a million keys", 60s)
  var histories = Histories<Int, Event>(), snapshots = Snapshots<Int, Account>()
  batch = List.filled_by(batch_count, key => Step(key, 0, Request.deposit(1)))
  _ = account.handle_batch(edit histories, edit snapshots, batch)
  if histories.keys().size != batch_count { panic("accounts were lost") }
  timer.finish()
}

fn main() {
  transfer_around_a_ring()
  name_a_new_key_in_every_step()

  // A function can pass on only one decider's rejections.
  book_in_large_states() catch problem { panic("{problem}") }
  book_at_any_version() catch problem { panic("{problem}") }
  name_one_key_in_every_step() catch problem { panic("{problem}") }
}
