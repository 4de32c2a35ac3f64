test "whatever clients do, seats and connections match, and nothing outlasts them by over a minute" (
  seed: u32,
  acts: List<(Who, Act)>,
) {
  var world = World(3, seed, outsiders: 3), tx = Tx.for_test()
  for (who, act) in acts {
    // A stall is long, so that some games reach their end.
    for _ in 0..(if act is :stall { 8 } else { 1 }) { world.act(who, act) }

    state = world.state
    seated = state.parties.keys()
      .flat_map(name => state.parties.at(name).clients().map(client => (client, name)))
    expect seated.sorted()
      == world.clients
        .filter_map(client => state.clients.at(client).party.map(name => (client, name)))
        .sorted()
    expect state.waiting_games == state.parties.count((_, party) => party.clients().is_empty())
  }

  edit state = world.state
  for client in world.clients { state.disconnect(edit tx, client) }
  state.forget_abandoned(Clock.monotonic() + 60s)
  expect state.clients.is_empty() and state.parties.is_empty() and state.waiting_games == 0
}

test "a player who quits has left, even before their goodbye has been sent" {
  var world = World(3, 0)
  _ = world.take_seen(1)
  world.send(0, :quit)
  expect world.take_seen(1).0 == "p0 leaves.\n"
  expect world.state.overdue_parties(Clock.monotonic() + 60s) == ["oak"]
}
