// Joining and leaving a party, and starting its game.
import tasks
import server/scenarios { close, wait }
import ../main { with_server }
import ../words
import ./clients { may_start, mid_game, receive, send, too_busy }
import ./setups { gather, trio }

test "players hear who joins and leaves their own party, and no other" with scenarios {
  with_server(() => {
    gather("elm", ["eve"])
    expect receive("ann") == "{words.welcome}\n"
    expect send("ann", "join oak ann\r") == "ann joins oak: ann.\n"
    gather("oak", ["bob", "cat"])
    expect receive("ann") == "bob joins oak: ann, bob.\ncat joins oak: ann, bob, cat.\n{may_start}"

    expect send("bob", "leave") == "You leave the party.\n"
    close("cat")
    expect receive("ann") == "bob leaves.\ncat leaves.\n"
    expect receive("eve") == ""
  })
}

test "of seven who join at once, five get in" with scenarios {
  with_server(() => {
    replies = simulate(only: [], () => tasks.map_index(7, i => send("p{i}", "join oak p{i}")))
    expect replies.count(reply => reply.contains("joins oak")) == 5
    expect replies.count(reply => reply.contains("That party is full.")) == 2
  })
}

test "a party takes twenty joins at once, and more ten seconds later" with scenarios {
  with_server(() => {
    gather("oak", ["ann"])
    replies = send("bob", "{"join oak bob\nleave\n".repeat(19)}join oak bob")
    expect replies.count("bob joins oak") == 19 and replies.ends_with(too_busy)

    wait(10s)
    expect send("bob", "join oak bob") == "bob joins oak: ann, bob.\n"
  })
}

test "a game starts once, with at least three players, and then nobody can join" with scenarios {
  with_server(() => {
    gather("oak", ["ann", "bob"])
    expect send("ann", "start") == "! A game needs at least 3 players.\n"
    expect send("ann", "tie 1") == "! The game hasn't started.\n"

    gather("oak", ["cat"])
    replies = simulate(only: [], () => tasks.map(trio, name => send(name, "start")))
    expect replies.all(reply => reply.count("Time to dress the bear") == 1)
    expect replies.count(reply => reply.contains("! The game has already started.")) == 2
    expect send("dan", "join oak dan").ends_with(mid_game)
  })
}
