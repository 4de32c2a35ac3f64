// Playing a game, and what each player is told of it.
import server/scenarios
import ../main { with_server }
import ../words
import ./clients { receive, send }
import ./setups { abandon_game, dress_bear, gather, start_game, trio }

test "only its maker is told what a bundle is tied to" with scenarios {
  with_server(() => {
    _ = start_game()
    expect send("bob", "tie 1") == "! It isn't your turn.\n"
    expect send("ann", "pluck 1") == "! The bear is still being dressed.\n"
    expect send("ann", "tie 3 5").lines() == [
      "ann puts on bundle 7.",
      "  (secret) 7 is tied to 3, by ann's tight knot.",
      "  (secret) 7 is tied to 5, by ann's tight knot.",
      "> Put on bundle 8, worth 6: tie A, or tie A B (from 1 to 7).",
    ]

    _ = send("ann", "tie 7")
    expect receive("cat") == "ann puts on bundle 7.\nann puts on bundle 8.\nIt's bob's turn.\n"
  })
}

test "a bundle's number may have a sign or a leading zero" with scenarios {
  with_server(() => {
    _ = start_game()
    expect send("ann", "tie -1") == "! The bear isn't wearing a bundle -1.\n"
    expect send("ann", "tie 03 3") == "! Choose two different bundles, or just one.\n"
    expect send("ann", "tie 05 +3").lines()[..3] == [
      "ann puts on bundle 7.",
      "  (secret) 7 is tied to 5, by ann's tight knot.",
      "  (secret) 7 is tied to 3, by ann's tight knot.",
    ]
  })
}

test "a party plays to the end, and can play again in a new order" with scenarios {
  with_server(() => {
    _ = start_game()
    _ = dress_bear()
    expect send("ann", "feel 23").contains("  (secret) 24 is tied to 23, by cat's")
    _ = send("ann", "pluck 23")
    expect receive("cat").lines() == [
      "ann feels bundle 23.",
      "ann plucks bundle 23, worth 4.",
      "The bear sheds bundle 24! ann is charged 1.",
      "ann spills bundle 23, and is charged 1.",
      "It's bob's turn.",
    ]

    expect send("bob", "pluck 7")
      .ends_with("> You have 6 points at stake: feel N, pluck N or stop.\n")
    expect send("bob", "stop").starts_with("bob keeps bundle 7, for 6 points.\n")
    for turn in 2..9 { _ = send(trio[turn % 3], "stop") }
    ending = receive("ann")
    expect ending.contains("*** The bear dances home.\n")
    expect ending.contains("+6 for holding bundle 7") and ending.contains("The year's luck goes to")
    expect send("ann", "start").contains("The order of play is bob, cat, ann.")
  })
}

test "a player is shown the bear as their turn begins, and anyone may look" with scenarios {
  with_server(() => {
    gather("elm", ["eve"])
    expect send("eve", "look") == "Waiting to start: eve.\n"
    expect send("eve", "rules") == "{words.rules}\n"

    _ = start_game()
    _ = send("ann", "tie 1\ntie 7")
    expect receive("bob").contains("  Your knots   3-dancer  4-dancer\n> Put on bundle 9")
    _ = receive("cat")
    expect send("cat", "look").lines() == [
      "  Dressed by   ann      bob      cat",
      "  worth 7       1   2    3   4    5   6",
      "  worth 6       7   8",
      "  Your knots   5-dancer  6-dancer",
      "  ann has 0",
      "  bob has 0",
      "  cat has 0",
      "It's bob's turn.",
    ]
  })
}

test "nobody else can make a player's move in the parade" with scenarios {
  with_server(() => {
    _ = start_game()
    _ = dress_bear()
    _ = send("ann", "pluck 24")
    _ = receive("bob")
    for line in ["stop", "pluck 22", "feel 1", "retie 7"] {
      expect send("bob", line) == "! It isn't your turn.\n"
    }

    expect receive("ann") == ""
  })
}

test "a look in the parade shows your own ties, whoever's turn it is" with scenarios {
  with_server(() => {
    _ = start_game()
    _ = dress_bear()
    _ = send("ann", "feel 23")
    _ = receive("bob")

    // The first dance has loosened some knots at random.
    lines = send("bob", "look").replace("~", "-").lines()
    expect lines.filter(line => line.contains("Your knots") or line.contains("Other ties"))
      == ["  Your knots   3-dancer  4-dancer  9-4  10-5  15-4  16-5  21-4  22-5"]
  })
}

test "games that are played alike don't dance alike" with scenarios {
  with_server(() => {
    var boards = Set<Text>()
    for _ in 0..3 {
      _ = start_game()
      _ = dress_bear()
      expect boards.add(send("ann", "look"))
      abandon_game()
    }
  })
}

test "everyone hears who is charged for a fall" with scenarios {
  with_server(() => {
    _ = start_game()
    _ = dress_bear(:hung_on_1)
    _ = send("ann", "stop")
    for name in trio { _ = receive(name) }
    for told in [send("bob", "pluck 3"), receive("ann"), receive("cat")] {
      expect told.lines()[..3] == [
        "bob plucks bundle 3, worth 7.",
        "The bear sheds bundle 7! bob is charged 1.",
        "bob spills bundle 3, and is charged 1.",
      ]
    }
  })
}

// Starts games until the first dance loosens 23 and not 24.
fn reach_door_with_23_loose() {
  for _ in 0..100 {
    _ = start_game()
    board = dress_bear(:hung_on_1)
    if board.contains(" 23~") and not board.contains(" 24~") { return }
    abandon_game()
  }

  panic("no dance loosened 23 and not 24")
}

test "feeling a bundle tells you alone whether its knot is loose" with scenarios {
  (number, secret) = each(
    (23, "  (secret) 23 is tied to 1, by cat's loose knot."),
    (24, "  (secret) 24 is tied to 1, by cat's tight knot."),
  )
  with_server(() => {
    reach_door_with_23_loose()
    expect send("ann", "feel {number}").lines()[..2] == ["ann feels bundle {number}.", secret]
    for name in trio[1..] { expect receive(name) == "ann feels bundle {number}.\n" }
  })
}

test "everyone's look accounts for a retie" with scenarios {
  with_server(() => {
    reach_door_with_23_loose()
    _ = send("ann", "feel 23\nretie 23")
    for name in trio {
      expect send(name, "look").lines().has("  ann has 5: +5 for 1 retie")
    }
  })
}
