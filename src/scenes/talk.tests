// Who hears talk, how it's tidied, and how much of it there may be.
import tasks
import server/scenarios { wait, write_bytes }
import ../main { with_server }
import ./clients {
  Departure, depart, expect_heard, receive, remark, send, send_and_wait, too_much_talk, wait_until,
}
import ./setups { Started, expect_forfeit, gather, start_game, trio }

test "talk is heard in the speaker's party, and nowhere else" with scenarios {
  with_server(() => {
    gather("oak", ["ann", "bob"])
    gather("elm", ["cat"])
    _ = receive("dan")
    expect send("ann", "say Ready, Bob?") == "ann says: Ready, Bob?\n"
    expect_heard(["bob"], "ann says: Ready, Bob?\n")
    for line in ["say hello", "say", "say \u{1b}"] {
      expect send("dan", line) == "! Join a party first.\n"
    }

    expect_heard(["ann", "bob", "cat"], "")
  })
}

test "talk keeps its capitals and accents, but not its extra spaces" with scenarios {
  with_server(() => {
    gather("oak", ["ann", "bob"])
    expect send("bob", "  SAY\tGrüß   DICH! \r") == "bob says: Grüß DICH!\n"
    expect_heard(["ann"], "bob says: Grüß DICH!\n")
  })
}

test "only the speaker hears that talk was refused" with scenarios {
  with_server(() => {
    gather("oak", ["ann", "bob"])
    for line in ["say", "say   ", "say\r"] { expect send("ann", line) == "! Say what?\n" }
    for line in ["say a\rb", "say \u{1b}[2J", "say\rb", "say a\r\r", "say \u{c}"] {
      expect send("ann", line) == "! Use plain text only.\n"
    }

    expect write_bytes("ann", concat(["say ", [0xff], "\n"]), 200ms).bytes()
      == "! That isn't a command. Try \"help\".\n"
    expect_heard(["bob"], "")
    expect send("ann", "say sorry") == "ann says: sorry\n"
  })
}

test "talk can't start a row of its own with other spaces, or be reversed" with scenarios {
  with_server(() => {
    gather("oak", ["ann", "bob"])
    for gap in ["\u{a0}".repeat(68), "\u{2028}"] {
      heard = "bob says: hi cat has run out of time.\n"
      expect send("bob", "say hi{gap}cat has run out of time.") == heard
      expect_heard(["ann"], heard)
    }

    expect send("bob", "say hi\u{202e}cat has run out of time.") == "! Use plain text only.\n"
    expect send("bob", "say \u{3000}") == "! Say what?\n"
    expect send("bob", "say Grüß 🐻") == "bob says: Grüß 🐻\n"
    expect_heard(["ann"], "bob says: Grüß 🐻\n")
  })
}

test "talk may fill a line, and computers don't answer it" with scenarios {
  ending = each("", "\r")
  with_server(() => {
    _ = send("ann", "join oak ann\ninvite dot\ninvite eve")
    expect send_and_wait("ann", "say {remark}{ending}") == "ann says: {remark}\n"
    reply = write_bytes("ann", "say {remark}a{ending}\n", 1s)
    expect reply.bytes() == "That line is too long. Goodbye.\n" and reply.is_closed()
  })
}

test "talk isn't a move, and adds nothing to a turn" with scenarios {
  with_server(() => {
    start = start_game().start
    wait_until(start, 60s)
    expect send("bob", "say tie 1") == "bob says: tie 1\n"
    expect_heard(["ann", "cat"], "bob says: tie 1\n")
    wait_until(start, 110s)
    expect send("ann", "say thinking") == "ann says: thinking\n"
    expect_heard(["bob", "cat"], "ann says: thinking\n")
    expect send("ann", "look")
      .ends_with("> Put on bundle 7, worth 6: tie A, or tie A B (from 1 to 6).\n")
    expect_forfeit("ann", start, 2m)
  })
}

test "talk isn't kept for a player who is away" with scenarios {
  departure = each(Departure.all)
  with_server(() => {
    Started { start, rejoins } = start_game()
    look = send("cat", "look")
    wait_until(start, 5s)
    depart("cat", departure)
    wait_until(start, 10s)
    expect send("ann", "say Where is cat?") == "cat leaves.\nann says: Where is cat?\n"
    expect_heard(["bob"], "cat leaves.\nann says: Where is cat?\n")
    if departure is :leave { expect send("cat", "say here") == "! Join a party first.\n" }

    wait_until(start, 20s)
    _ = receive("phone")
    expect send("phone", rejoins[2]) == "cat is back.\n{look}"
    expect send("phone", "say here") == "cat says: here\n"
    expect_heard(["ann", "bob"], "cat is back.\ncat says: here\n")
  })
}

test "when several talk at once, everyone hears all of it in the same order" with scenarios {
  with_server(() => {
    gather("oak", trio)
    var heard: List<Text> = ["", "", ""]
    for first in 0..50 by 5 {
      lines = List.filled_by(5, at => "say {first + at}").join("\n")
      replies = simulate(only: [], () => tasks.map(trio, name => send(name, lines)))
      for at, name in trio { heard[at].add(replies[at] + receive(name)) }
      wait(10s)
    }

    expect heard.all(text => text == heard[0]) and heard[0].lines().size == 150
    for name in trio {
      expect heard[0].lines().filter_map(line => line.strip_prefix("{name} says: ")).join(" ")
        == List.filled_by(50, number => "{number}").join(" ")
    }
  })
}

test "a seat may say five lines in ten seconds, and rejoining doesn't renew them" with scenarios {
  with_server(() => {
    Started { start, rejoins } = start_game()
    five = "say 1\nsay 2\nsay 3\nsay 4\nsay 5"
    heard = "bob says: 1\nbob says: 2\nbob says: 3\nbob says: 4\nbob says: 5\n"
    expect send("bob", "{five}\nsay 6") == "{heard}{too_much_talk}"
    expect_heard(["ann", "cat"], heard)
    expect send("bob", "say\nsay \u{1b}") == "! Say what?\n! Use plain text only.\n"
    expect send("ann", "say hi") == "ann says: hi\n"
    expect_heard(["bob", "cat"], "ann says: hi\n")

    wait_until(start, 5s)
    _ = send("bob", "leave\n{rejoins[1]}")
    wait_until(start, 9s)
    expect send("bob", five) == too_much_talk.repeat(5)
    expect_heard(["ann", "cat"], "bob leaves.\nbob is back.\n")
    wait_until(start, 12s)
    expect send("bob", five) == heard
    expect_heard(["ann", "cat"], heard)
  })
}

test "starting a game doesn't renew a seat's five lines" with scenarios {
  with_server(() => {
    gather("oak", trio)
    expect send("ann", "{"say one\n".repeat(5)}start").count("ann says: one\n") == 5
    expect send("ann", "say hi") == too_much_talk
    for name in ["bob", "cat"] { _ = receive(name) }
    expect send("bob", "say hi") == "bob says: hi\n"
    expect_heard(["ann", "cat"], "bob says: hi\n")
  })
}

test "a party may say 25 lines in ten seconds, however its seats change" with scenarios {
  with_server(() => {
    gather("oak", ["ann"])
    gather("elm", ["eve"])
    visit = "join oak bob\n{"say hi\n".repeat(5)}leave\n"
    expect send("bob", "{visit.repeat(5)}join oak bob\nsay hi").ends_with(too_much_talk)
    expect receive("ann").count("bob says: hi\n") == 25
    expect send("ann", "say hi") == too_much_talk
    expect send("eve", "say hi") == "eve says: hi\n"

    // What the party's limit refuses doesn't count toward her seat's.
    wait(5s)
    expect send("ann", "say hi\n".repeat(5)) == too_much_talk.repeat(5)
    wait(6s)
    expect send("ann", "say hi") == "ann says: hi\n"
    expect_heard(["bob"], "ann says: hi\n")
  })
}
