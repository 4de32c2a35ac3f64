import ../seat_key { key_in }

// Three people start a game and are cut off. Returns the command that the first would rejoin with.
fn Village.desert_game(edit self, party: Name) -> Command {
  var tx = Tx.for_test()
  clients = List.filled_by(3, _ => @connect(edit tx))
  for seat, client in clients { @obey(edit tx, client, :join(party, "p{seat}")) }
  @obey(edit tx, clients[0], :start)
  told = @take_outbox(clients[0]).text
  for client in clients { @disconnect(edit tx, client) }
  :rejoin(party, key_in(told, party))
}

type WaitEnding = rejoin | game_over | minute_up

test "a thousand games may wait, and there's room for one more when a wait ends" {
  var state = Village {}, tx = Tx.for_test()
  began = Clock.monotonic()
  rejoin = state.desert_game("oak")
  _ = tasks.sleep(10s)
  for number in 2..=1001 { _ = state.desert_game("elm-{number}") }
  expect state.parties.size() == 1000 and not state.parties.has("elm-1001")

  // A game that's waiting already keeps its place as it goes on.
  state.hurry(edit tx, "oak", began + 1h)
  expect state.parties.has("oak")

  ending = each(WaitEnding.all)
  match ending {
    :rejoin => {
      client = state.connect(edit tx)
      state.obey(edit tx, client, rejoin)
      state.stop_waiting("oak", began + 60s)  // The timer may have listed it just before.
    }
    :game_over => for _ in 0..17 { state.hurry(edit tx, "oak", began + 1h) }
    :minute_up => state.forget_abandoned(began + 60s)
  }

  expect state.parties.has("oak") == (ending is :rejoin)
  for party in ["ash", "yew"] { _ = state.desert_game(party) }
  expect state.parties.has("ash") and not state.parties.has("yew")
}
