// How long a party lasts with no person connected to it.
import server/scenarios { close }
import ../main { with_server }
import ./clients { Departure, depart, mid_game, send, send_and_wait, wait_until }
import ./setups { Started, start_alone, start_game }

test "a party that everyone has left is forgotten a minute after the last of them" with scenarios {
  with_server(() => {
    start = start_game().start
    departure = each(Departure.all)
    for name in ["ann", "cat"] { depart(name, departure) }
    wait_until(start, 30s)
    depart("bob", departure)
    wait_until(start, 90s - 300ms)
    expect send("dan", "join oak ann").ends_with(mid_game)
    wait_until(start, 91s)
    expect send("dan", "join oak ann").ends_with("ann joins oak: ann.\n")
  })
}

test "a game waits when everyone is away, and its turns are forfeited as usual" with scenarios {
  with_server(() => {
    Started { start, rejoins } = start_game()
    for (name, time) in [("ann", 5s), ("bob", 10s), ("cat", 40s)] {
      wait_until(start, time)
      close(name)
    }

    wait_until(start, 90s)
    told = send("phone", rejoins[0])
    expect told.contains("  worth 6       7   8    9  10\n  Your knots")
    expect told.ends_with("It's cat's turn.\n")

    // The rejoin has ended the wait.
    wait_until(start, 3m)
    expect send("phone", "tie 1").contains("ann puts on bundle 13.\n")
  })
}

test "someone who plays alone has a minute to come back" with scenarios {
  is_in_time = each(true, false)
  with_server(() => {
    Started { start, rejoins } = start_alone()
    wait_until(start, 20s)
    close("ann")
    wait_until(start, 50s)
    expect send("bob", "join oak bob").ends_with(mid_game)
    if is_in_time {
      wait_until(start, 75s)
      expect send("phone", rejoins[0]).contains("> Put on bundle 7,")
    } else {
      wait_until(start, 82s)
      expect send("phone", rejoins[0]).ends_with("No seat has that key. Goodbye.\n")
      expect send("bob", "join oak bob") == "bob joins oak: bob.\n"
    }
  })
}

test "computers play on during the wait, and a game that they finish is forgotten" with scenarios {
  with_server(() => {
    rejoin = start_alone().rejoins[0]
    _ = send_and_wait("ann", "tie 1\ntie 1\nleave")
    expect send("ann", rejoin).contains("> Put on bundle 13,")

    for line in ["tie 1\ntie 1", "tie 1\ntie 1", "stop", "stop", "stop\nleave"] {
      _ = send_and_wait("ann", line)
    }

    expect send("ann", "join oak bob") == "bob joins oak: bob.\n"
  })
}

test "between games, computers don't keep a party from being forgotten" with scenarios {
  with_server(() => {
    _ = send("ann", "join oak ann\ninvite dot\ninvite eve")
    depart("ann", each(Departure.all))
    expect send("bob", "join oak bob").ends_with("\nbob joins oak: bob.\n")
  })
}
