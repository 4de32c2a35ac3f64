// The server's own chores, which it does once a second.
import shared_state
import tasks
import ./commands { Name }
import ./village { Shared }

// Keeps every game moving, and forgets those that nobody has come back to.
pub fn keep_time() {
  // The computers' turns take time, which mustn't add to the second between rounds.
  var now = Clock.monotonic()
  while tasks.sleep(max(now + 1s - Clock.monotonic(), 0s)) is :woke {
    now = Clock.monotonic()
    tend(
      shared_state.read(Shared, state => state.abandoned_parties(now)),
      "forget a party",
      party => shared_state.change(Shared, (state, _) => state.stop_waiting(party, now)),
    )
    tend(
      shared_state.read(Shared, state => state.overdue_parties(now)),
      "end an overdue turn",
      party => shared_state.change(Shared, (state, tx) => state.hurry(edit tx, party, now)),
    )
    tend(
      shared_state.read(Shared, state => state.parties_awaiting_computers()),
      "play a computer's turn",
      party => shared_state.change(Shared, (state, tx) => state.play_computer(edit tx, party)),
    )
  }
}

// Does a chore for each party. A panic in one party's doesn't stop the others.
fn tend(parties: [Name], purpose: LogLine, chore: fn(Name)) {
  for party in parties {
    tasks.isolated(() => chore(party)) catch why { Log.line("couldn't {purpose}: {why}") }
  }
}
