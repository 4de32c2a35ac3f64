test "a client that never reads is cut off, and the others hear everything" {
  var state = Village {}, tx = Tx.for_test()
  deaf = state.connect(edit tx)
  busy = state.connect(edit tx)
  state.obey(edit tx, deaf, :join("oak", "ann"))
  for _ in 0..2000 {
    state.obey(edit tx, busy, :join("oak", "bob"))
    state.obey(edit tx, busy, :leave)
    expect state.take_outbox(busy).text
      .ends_with("bob joins oak: ann, bob.\nYou leave the party.\n")
  }

  outbox = state.take_outbox(deaf)
  expect outbox.is_last and outbox.text.ends_with("\nYou fell too far behind. Goodbye.\n")
  expect outbox.text.size < max_outbox_size + 100
}

type Visit = Int where 0 <= it < 6
type Step = send(Visit, Command) | join(Visit) | take_seat(Visit, of: Visit) | drop(Visit) | stall

test "whatever clients do, seats and connections match, and nothing outlasts them" (
  steps: List<Step>,
) {
  var state = Village {}, tx = Tx.for_test()
  var clients = List.filled_by(6, _ => state.connect(edit tx))
  for step in [Step.join(0), :join(1), :join(2), :send(0, :start)].list() + steps {
    // As in the server, a refused command's draft is dropped.
    var draft = copy state
    {
      match step {
        :send(visit, command) => draft.obey(edit tx, clients[visit], command)
        :join(visit) => draft.obey(edit tx, clients[visit], :join("oak", "p{visit}"))
        :take_seat(visit, seat) => {
          key = (draft.parties.get("oak")?.players else []).get(seat)?.key else "none"
          draft.obey(edit tx, clients[visit], :rejoin("oak", key))
        }
        :drop(visit) => {
          for _ in 0..2 { draft.disconnect(edit tx, clients[visit]) }
          clients[visit] = draft.connect(edit tx)
        }
        :stall => for _ in 0..8 { draft.hurry(edit tx, "oak", Clock.monotonic() + 1h) }
      }
    } catch _ {
      continue
    }

    state = draft
    seated = state.parties.keys()
      .flat_map(name => state.parties.at(name).clients().map(client => (client, name)))
    expect seated.sorted()
      == clients
        .filter_map(client => state.clients.at(client).party.map(name => (client, name)))
        .sorted()
  }

  for client in clients { state.disconnect(edit tx, client) }
  expect state.clients.is_empty() and state.parties.is_empty()
}
