// Mistakes, the ways that a connection ends, and clients that read late or slowly.
import tasks
import server/scenarios { checkpoint, wait, write_bytes }
import ../main { with_server }
import ../words
import ./clients { connect, drain, expect_heard, name_taken, receive, send, type_in, wait_until }
import ./pest { expect_ann_leaves, pest }
import ./setups { gather }

test "a mistake is explained, and the connection stays open" with scenarios {
  with_server(() => {
    gather("oak", ["ann"])
    _ = receive("bob")
    expect send("bob", "") == ""
    expect send("bob", "jion") == "! That isn't a command. Try \"help\".\n"
    expect send("bob", "leave") == "! Join a party first.\n"
    expect send("bob", "join oak ann") == name_taken
    expect send("ann", "join elm ann") == "! Leave your party first.\n"
    expect send("bob", "help") == "{words.help}\n"
  })
}

test "quitting or an overlong line ends the connection" with scenarios {
  with_server(() => {
    gather("oak", ["ann", "bob"])
    expect write_bytes("bob", "quit\nhelp\n", 1s).bytes() == "Goodbye.\n"

    reply = write_bytes("ann", "{"a".repeat(300)}\n", 1s)
    expect reply.bytes() == "bob leaves.\nThat line is too long. Goodbye.\n"
    expect reply.is_closed()
  })
}

test "a client that closes its side is answered, except for an unfinished line" with scenarios {
  with_server(() => {
    gather("oak", ["ann"])
    bob = connect()
    type_in(bob, "join oak bob\n")
    _ = drain(bob)
    _ = receive("ann")

    expect Net.write(bob, "say one\nsay two") is :sent
    Net.shutdown(bob)
    expect drain(bob) == "bob says: one\n"
    var rest = List<u8>()
    expect tasks.limit_waits(200ms, () => Net.read(bob, edit rest, 1)) is :closed
    expect_heard(["ann"], "bob says: one\nbob leaves.\n")
  })
}

test "a client that reads late gets every reply, and then its goodbye" with scenarios {
  requests = each(1, 80, 500)
  (last, goodbye) =
    each(("quit\n", "Goodbye.\n"), ("a".repeat(300), "That line is too long. Goodbye.\n"), ("", ""))
  with_server(() => {
    eve = connect()
    type_in(eve, "{"rules\n".repeat(requests)}{last}")
    if last == "" { Net.shutdown(eve) }
    wait(30s)
    expect drain(eve) == "{words.welcome}\n{"{words.rules}\n".repeat(requests)}{goodbye}"
  })
}

test "a client that keeps asking while it reads slowly gets each byte once" with scenarios {
  with_server(() => {
    eve = connect()
    var bytes = List<u8>()
    for _ in 0..2000 {
      type_in(eve, "rules\n")
      expect Net.read(eve, edit bytes, 500) is :ok(_)
    }

    type_in(eve, "quit\n")
    told = bytes.utf8_lossy() + drain(eve)
    expected = "{words.welcome}\n{"{words.rules}\n".repeat(2000)}Goodbye.\n"
    expect told.size == expected.size
    expect told == expected
  })
}

test "a player's own replies that pile up end their connection, in a minute unless they've had talk"
    with scenarios {
  (line, time) = each(("look", 1m), ("say hello", 30m))
  with_server(() => {
    ann = connect()
    type_in(ann, "join oak ann\n")
    _ = send(pest, "join oak {pest}\n{line}")
    asked = checkpoint()
    type_in(ann, "rules\n".repeat(200))
    wait_until(asked, 30s)
    _ = send(pest, "")
    expect_ann_leaves(asked, time)
  })
}
