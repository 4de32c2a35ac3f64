// Keys, and taking a seat again with one.
import tasks
import server/scenarios { close, wait, write_bytes }
import ../main { with_server }
import ../words
import ./clients { expect_heard, expect_last_words, receive, send, too_busy }
import ./setups { abandon_game, dress_bear, pass_at_every_door, rejoin_line, start_game }

const replaced = "You've rejoined from somewhere else. Goodbye.\n"

test "a player who is cut off gets their seat and their secrets back with the key" with scenarios {
  with_server(() => {
    rejoin = start_game().rejoins[0]
    _ = send("ann", "tie 4")
    close("ann")
    expect receive("bob").ends_with("ann leaves.\n")
    expect send("bob", rejoin) == "! Leave your party first.\n"

    expect send("phone", rejoin).contains("  Your knots   1-dancer  2-dancer  7-4\n")
    expect receive("bob") == "ann is back.\n"
    wait(1m)
    expect send("phone", "tie 7").starts_with("ann puts on bundle 8.\n")
  })
}

test "a rejoin may be typed in capitals, and ends the seat's earlier connection" with scenarios {
  with_server(() => {
    rejoin = start_game().rejoins[0]
    look = send("ann", "look")
    expect look.ends_with("> Put on bundle 7, worth 6: tie A, or tie A B (from 1 to 6).\n")
    _ = receive("phone")
    expect send("phone", rejoin.upper_ascii()) == "ann is back.\n{look}"
    expect_last_words("ann", replaced)
  })
}

test "a key takes its seat between games too" with scenarios {
  with_server(() => {
    rejoin = start_game().rejoins[0]
    _ = dress_bear()
    pass_at_every_door()
    for name in ["ann", "bob", "cat", "phone"] { _ = receive(name) }

    expect send("phone", rejoin) == "ann is back.\nWaiting to start: bob, cat, ann.\n"
    expect_last_words("ann", replaced)
    expect_heard(["bob", "cat"], "ann is back.\n")
  })
}

test "a key is never given twice, even to the same name in the same party" with scenarios {
  with_server(() => {
    var given = Set<Text>()
    for _ in 0..3 {
      for rejoin in start_game().rejoins {
        expect rejoin.size == "rejoin oak ".size + 32 and given.add(rejoin)
      }

      abandon_game()
    }
  })
}

test "a key lasts into the next game, unless its player leaves and joins again" with scenarios {
  with_server(() => {
    before = start_game().rejoins
    _ = dress_bear()
    pass_at_every_door()
    _ = send("ann", "leave\njoin oak ann")
    _ = receive("bob")

    expect rejoin_line(send("ann", "start")) != before[0]
    expect rejoin_line(receive("bob")) == before[1]
    expect send("eve", before[0]).ends_with("No seat has that key. Goodbye.\n")
    expect send("phone", before[1]).contains("bob is back.")
  })
}

test "a key is no use once its game has ended without its player" with scenarios {
  with_server(() => {
    rejoin = start_game().rejoins[0]
    close("ann")
    wait(28m, jumps: 2000)
    expect receive("cat").contains("The year's luck goes to")
    expect send("phone", rejoin).ends_with("No seat has that key. Goodbye.\n")
  })
}

test "a wrong key ends the connection, and shows nothing" with scenarios {
  with_server(() => {
    _ = start_game()
    reply =
      write_bytes("eve", "rejoin {each("oak", "elm")} {each("ann", "0".repeat(32))}\nlook\n", 1s)
    expect reply.bytes() == "{words.welcome}\nNo seat has that key. Goodbye.\n"
    expect reply.is_closed()
  })
}

test "when several rejoin one seat at once, just one connection keeps it" with scenarios {
  with_server(() => {
    rejoin = start_game().rejoins[0]
    replies =
      simulate(only: [], () => tasks.map_index(3, i => write_bytes("new-{i}", "{rejoin}\n", 1s)))
    expect replies.count(reply => reply.is_closed()) == 2
    expect receive("ann") == replaced
    expect receive("bob") == "ann is back.\n".repeat(3)
  })
}

test "a seat is kept although the connections that want it each ask more than once" with scenarios {
  with_server(() => {
    rejoin = start_game().rejoins[0]
    lines = "{rejoin}\n".repeat(3)
    replies = simulate(only: [], () => tasks.map_index(2, i => write_bytes("new-{i}", lines, 1s)))
    expect replies.count(reply => reply.is_closed()) == 1
    expect not receive("bob").contains("ann leaves.")
  })
}

test "a player who rejoins too often has to wait, but nobody else does" with scenarios {
  with_server(() => {
    rejoins = start_game().rejoins
    replies = send("ann", "leave\n{rejoins[0]}\n".repeat(21))
    expect replies.count("ann is back.") == 20 and replies.ends_with(too_busy)
    expect send("phone", rejoins[1]).contains("bob is back.")

    wait(10s)
    expect send("ann", rejoins[0]).ends_with("(from 1 to 6).\n")
  })
}
