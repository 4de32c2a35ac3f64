// These tests run the real main on a simulated network and clock.
import tasks
import server/scenarios { checkpoint, close, send_sigterm, write_bytes }
import ./words

fn with_server(scenario: fn()) {
  scenarios.run(main, settings: ["--listen", "127.0.0.1:8090"], scenario)
}

// Sends a line on the named connection, and returns all that has arrived since it was last read.
fn send(connection: Str, line: Str) -> Text {
  write_bytes(connection, "{line}\n", 200ms).bytes().utf8_lossy()
}

fn receive(connection: Str) -> Text { write_bytes(connection, "", 200ms).bytes().utf8_lossy() }

// Connects each player under their own name, has them join, and discards what they're told.
fn gather(party: Str, names: [Str]) {
  for name in names {
    expect send(name, "join {party} {name}").contains("{name} joins {party}")
  }

  for name in names { _ = receive(name) }
}

test "players hear who joins and leaves their own party, and no other" with scenarios {
  with_server(() => {
    gather("elm", ["eve"])
    expect receive("ann") == "{words.welcome}\n"
    expect send("ann", "join oak ann\r") == "ann joins oak: ann.\n"
    gather("oak", ["bob", "cat"])
    expect receive("ann") == "bob joins oak: ann, bob.\ncat joins oak: ann, bob, cat.\n"

    expect send("bob", "leave") == "You leave the party.\n"
    close("cat")
    expect receive("ann") == "bob leaves.\ncat leaves.\n"
    expect receive("eve") == ""
  })
}

test "a mistake is explained, and the connection stays open" with scenarios {
  with_server(() => {
    gather("oak", ["ann"])
    _ = receive("bob")
    expect send("bob", "") == ""
    expect send("bob", "jion") == "! That isn't a command. Try \"help\".\n"
    expect send("bob", "leave") == "! Join a party first.\n"
    expect send("bob", "join oak ann") == "! Someone in that party has that name.\n"
    expect send("ann", "join elm ann") == "! Leave your party first.\n"
    expect send("bob", "help") == "{words.help}\n"
  })
}

test "quitting or an overlong line ends the connection" with scenarios {
  with_server(() => {
    gather("oak", ["ann", "bob"])
    expect write_bytes("bob", "quit\nhelp\n", 1s).bytes() == "Goodbye.\n"

    reply = write_bytes("ann", "{"a".repeat(300)}\n", 1s)
    expect reply.bytes() == "bob leaves.\nThat line is too long. Goodbye.\n"
    expect reply.is_closed()
  })
}

test "of seven who join at once, five get in" with scenarios {
  with_server(() => {
    replies = simulate(only: [], () => tasks.map_index(7, i => send("p{i}", "join oak p{i}")))
    expect replies.count(reply => reply.contains("joins oak")) == 5
    expect replies.count(reply => reply.contains("That party is full.")) == 2
  })
}

test "a shutdown doesn't wait for an idle player" with scenarios {
  with_server(() => {
    gather("oak", ["ann"])
    since = checkpoint()
    send_sigterm()
    expect since.exit_codes() == [0]
    expect checkpoint().at - since.at < 1000
    expect receive("ann") == "The server is shutting down. Goodbye.\n"
  })
}
