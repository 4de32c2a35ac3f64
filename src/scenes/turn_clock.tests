// How long a turn lasts, as its player comes and goes.
import server/scenarios { close, wait }
import ../main { with_server }
import ./clients { Departure, depart, receive, send, wait_until }
import ./setups { Started, dress_bear, expect_forfeit, gather, start_game }

test "a turn lasts two minutes, however many moves are made in it" with scenarios {
  with_server(() => {
    _ = start_game()
    wait(110s)
    _ = send("ann", "tie 1")
    expect receive("cat") == "ann puts on bundle 7.\n"
    wait(10s)
    expect receive("cat") == "ann has run out of time.\nann puts on bundle 8.\nIt's bob's turn.\n"
    wait(110s)
    expect receive("cat") == ""
  })
}

test "nothing that a player does restarts their turn's clock, in any party" with scenarios {
  with_server(() => {
    gather("elm", ["eve", "fay", "gus"])
    rejoin = start_game().rejoins[0]
    _ = dress_bear()
    _ = send("eve", "start")
    wait(100s)
    for line in ["feel 1", "pluck 24", "look", "start", "pluck 99"] { _ = send("ann", line) }
    _ = send("phone", rejoin)
    _ = send("bob", "leave")
    expect not receive("cat").contains("out of time")

    wait(20s)
    expect receive("cat")
      .starts_with("ann has run out of time.\nann keeps bundle 24, for 4 points.\n")
    expect receive("gus").contains("eve has run out of time.")
  })
}

test "a game ends although two have gone and the third does nothing" with scenarios {
  with_server(() => {
    _ = start_game()
    close("ann")
    _ = send("bob", "leave")
    wait(77s)
    expect receive("cat").contains("> Put on bundle 11")

    wait(15m, jumps: 1000)
    expect receive("cat").contains("The year's luck goes to")
    expect send("cat", "look") == "Waiting to start: cat.\n"
    expect receive("bob") == ""
  })
}

test "a player who rejoins within a minute has the rest of their turn" with scenarios {
  with_server(() => {
    Started { start, rejoins } = start_game()
    wait_until(start, 20s)
    depart("ann", each(Departure.all))
    wait_until(start, 75s)
    _ = send("phone", rejoins[0])
    wait_until(start, 115s)
    expect send("phone", "tie 1").starts_with("ann puts on bundle 7.\n")
    expect receive("cat") == "ann leaves.\nann is back.\nann puts on bundle 7.\n"
  })
}

test "a player who doesn't come back runs out of time a minute after leaving" with scenarios {
  with_server(() => {
    start = start_game().start
    wait_until(start, 20s)
    depart("ann", each(Departure.all))
    expect_forfeit("ann", start, 80s)
  })
}

test "leaving again starts a new minute, but adds nothing to the turn's two" with scenarios {
  (back, gone_again, forfeit) = each((60s, 100s, 120s), (20s, 30s, 90s))
  with_server(() => {
    Started { start, rejoins } = start_game()
    wait_until(start, 10s)
    _ = send("ann", "leave")
    wait_until(start, back)
    _ = send("ann", rejoins[0])
    wait_until(start, gone_again)
    close("ann")
    expect_forfeit("ann", start, forfeit)
  })
}

test "a player who left before their turn has their minute, and 15 seconds of the turn"
    with scenarios {
  (turn_ends, forfeit) = each((10s, 65s), (90s, 105s))
  with_server(() => {
    start = start_game().start
    wait_until(start, 5s)
    close("bob")
    wait_until(start, turn_ends)
    _ = send("ann", "tie 1\ntie 1")
    expect_forfeit("bob", start, forfeit)
  })
}

test "the minute isn't restarted by a connection that has left, or by the others" with scenarios {
  with_server(() => {
    Started { start, rejoins } = start_game()
    wait_until(start, 10s)
    _ = send("ann", "leave")
    wait_until(start, 40s)
    _ = send("ann", "leave\nquit")
    _ = send("bob", "leave\n{rejoins[1]}\nleave")
    expect_forfeit("ann", start, 70s)
  })
}
