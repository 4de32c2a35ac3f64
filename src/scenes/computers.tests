// Inviting and dismissing computers, and how they take their turns.
import tasks
import server/scenarios { checkpoint, wait, write_bytes }
import ../main { with_server }
import ./clients {
  may_start, mid_game, name_taken, receive, send, send_and_wait, time_since, too_busy,
}
import ./setups { expect_forfeit, gather, start_alone }

const fill_oak = "join oak ann\ninvite dot\ninvite eve\ninvite fay\ninvite gus"

test "computers make up the numbers" with scenarios {
  with_server(() => {
    gather("oak", ["ann"])
    expect send("ann", "invite dot") == "dot joins oak: ann, dot (computer).\n"
    expect send("ann", "start") == "! A game needs at least 3 players.\n"
    expect send("ann", "invite eve")
      == "eve joins oak: ann, dot (computer), eve (computer).\n{may_start}"
    expect send("ann", "start").count("rejoin oak") == 1
  })
}

test "computers dress the bear by themselves, and their ties are secret" with scenarios {
  with_server(() => {
    _ = start_alone()
    _ = send("ann", "tie 1")
    expect send_and_wait("ann", "tie 1").lines() == [
      "ann puts on bundle 8.",
      "  (secret) 8 is tied to 1, by ann's tight knot.",
      "It's dot's turn.",
      "dot puts on bundle 9.",
      "dot puts on bundle 10.",
      "It's eve's turn.",
      "eve puts on bundle 11.",
      "eve puts on bundle 12.",
      "  Dressed by   ann      dot      eve",
      "  worth 7       1   2    3   4    5   6",
      "  worth 6       7   8    9  10   11  12",
      "  Your knots   1-dancer  2-dancer  7-1  8-1",
      "> Put on bundle 13, worth 5: tie A, or tie A B (from 1 to 12).",
    ]
  })
}

test "computers play to the end, and move round for the next game" with scenarios {
  with_server(() => {
    _ = start_alone()
    var told = ""
    for round in 1..=6 {
      told.add(send_and_wait("ann", if round <= 3 { "tie 1\ntie 1" } else { "stop" }))
    }

    ending = told.cut_text("parade is over.").1 else panic("it didn't end")
    for name in ["ann", "dot", "eve"] { expect ending.contains("\n  {name} has ") }
    expect not told.contains("out of time") and not told.contains("(computer)")

    next = send_and_wait("ann", "start")
    expect next.lines()[0]
      == "*** Time to dress the bear. The order of play is dot (computer), eve (computer), ann."
    expect next.contains("> Put on bundle 11,")
  })
}

test "a computer's turn takes under two seconds, and the next person has two minutes"
    with scenarios {
  with_server(() => {
    _ = send("ann", "join oak ann\ninvite dot")
    _ = send("cat", "join oak cat\nstart")
    wait(100s)
    moved = checkpoint()
    _ = send("ann", "tie 1\ntie 1")
    while not write_bytes("cat", "", 10ms).bytes().contains("> Put on bundle 11,") {
      expect time_since(moved) < 2s
    }

    // The prompt came 100 ms before `write_bytes` returned it.
    expect_forfeit("cat", checkpoint(), 2m - 100ms)
  })
}

test "an invitation is refused as a join is, and for the first reason that applies" with scenarios {
  with_server(() => {
    expect send("ann", "invite dot").ends_with("! Join a party first.\n")
    _ = send("ann", fill_oak)
    for name in ["hal", "gus"] {
      expect send("ann", "invite {name}") == "! That party is full.\n"
    }

    _ = send("ann", "start")
    expect send("ann", "invite gus") == mid_game

    _ = send("bob", "join elm bob\ninvite dot")
    _ = send("cat", "join elm cat\nleave\n".repeat(18))
    _ = receive("bob")
    for name in ["bob", "dot"] { expect send("bob", "invite {name}") == name_taken }
    expect send("bob", "invite eve") == too_busy
  })
}

test "anyone in a party may dismiss its computers between games, but no person" with scenarios {
  with_server(() => {
    expect send("ann", "dismiss dot").ends_with("! Join a party first.\n")
    _ = send("cat", "join elm cat\ninvite fay")
    gather("oak", ["ann", "bob"])
    _ = send("ann", "invite dot")
    expect receive("bob") == "dot joins oak: ann, bob, dot (computer).\n{may_start}"
    expect send("ann", "invite bob") == name_taken
    for name in ["ann", "bob", "fay"] {
      expect send("ann", "dismiss {name}") == "! No computer in your party has that name.\n"
    }

    expect send("bob", "dismiss dot") == "dot leaves.\n"
    expect send("ann", "look") == "dot leaves.\nWaiting to start: ann, bob.\n"

    _ = send("ann", "invite dot")
    _ = send("bob", "start")
    for line in ["dismiss dot", "dismiss ann", "invite eve"] {
      expect send("bob", line) == mid_game
    }
  })
}

test "the last computer in a full party gives way to a person" with scenarios {
  with_server(() => {
    _ = send("ann", fill_oak)
    expect send("ann", "invite hal") == "! That party is full.\n"
    expect send("bob", "join oak gus").ends_with(name_taken)
    expect receive("ann") == ""

    joined = "bob joins oak: ann, dot (computer), eve (computer), fay (computer), bob.\n{may_start}"
    expect send("bob", "join oak bob") == joined
    expect receive("ann") == "gus leaves.\n{joined}"
    _ = send("cat", "join oak cat")
    expect receive("bob")
      == "fay leaves.\ncat joins oak: ann, dot (computer), eve (computer), bob, cat.\n{may_start}"

    _ = send("ann", "start")
    expect send("dan", "join oak dan").ends_with(mid_game)
  })
}

test "invitations use up a party's joins, and a join that's refused removes nobody" with scenarios {
  with_server(() => {
    expect not send("ann", fill_oak + "\ndismiss gus\ninvite gus".repeat(15)).contains("!")
    expect send("bob", "join oak bob").ends_with(too_busy)
    expect send("ann", "look")
      == "Waiting to start: ann, dot (computer), eve (computer), fay (computer), gus (computer).\n"
  })
}

test "of six who join and invite at once, four get in, and no computer keeps one out"
    with scenarios {
  with_server(() => {
    _ = send("ann", "join oak ann\ninvite dot")
    replies =
      simulate(only: [], () => tasks.map_index(6, i => send("p{i}", "join oak p{i}\ninvite c{i}")))
    expect replies.count(reply => reply.contains("joins oak")) == 4
    waiting = send("ann", "look").cut_text("Waiting to start: ").1 else panic("no list")
    expect waiting.count(", p") == 4 and not waiting.contains("(computer)")
  })
}
