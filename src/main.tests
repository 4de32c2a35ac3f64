// These tests run the real main on a simulated network and clock.
import tasks
import server/scenarios { checkpoint, close, send_sigterm, wait, write_bytes }
import ./words
import ./scenes/clients {
  connect, drain, expect_heard, name_taken, receive, remark, send, time_since, too_much_talk,
  type_in, wait_until,
}
import ./scenes/pest { expect_ann_leaves, flood, gather_around_pest, pest, with_bots }
import ./scenes/setups { expect_forfeit, gather, rejoin_line, start_game }

pub fn with_server(scenario: fn()) {
  scenarios.run(main, settings: ["--listen", "127.0.0.1:8090"], scenario)
}

test "a mistake is explained, and the connection stays open" with scenarios {
  with_server(() => {
    gather("oak", ["ann"])
    _ = receive("bob")
    expect send("bob", "") == ""
    expect send("bob", "jion") == "! That isn't a command. Try \"help\".\n"
    expect send("bob", "leave") == "! Join a party first.\n"
    expect send("bob", "join oak ann") == name_taken
    expect send("ann", "join elm ann") == "! Leave your party first.\n"
    expect send("bob", "help") == "{words.help}\n"
  })
}

test "quitting or an overlong line ends the connection" with scenarios {
  with_server(() => {
    gather("oak", ["ann", "bob"])
    expect write_bytes("bob", "quit\nhelp\n", 1s).bytes() == "Goodbye.\n"

    reply = write_bytes("ann", "{"a".repeat(300)}\n", 1s)
    expect reply.bytes() == "bob leaves.\nThat line is too long. Goodbye.\n"
    expect reply.is_closed()
  })
}

test "a shutdown doesn't wait for an idle player" with scenarios {
  with_server(() => {
    gather("oak", ["ann"])
    since = checkpoint()
    send_sigterm()
    expect since.exit_codes() == [0]
    expect checkpoint().at - since.at < 1000
    expect receive("ann") == "The server is shutting down. Goodbye.\n"
  })
}

test "a stranger who keeps joining and leaving can't get a slow player cut off" with scenarios {
  with_server(() => {
    gather("oak", ["ann", "bob"])
    for _ in 0..20 {
      _ = send("eve", "join oak eve-the-stranger\nleave\n".repeat(100))
    }

    expect send("ann", "look").ends_with("Waiting to start: ann, bob.\n")
  })
}

test "a flood of talk can't get a player cut off, or cost them any news or time" with scenarios {
  with_server(() => {
    start = start_game().start
    for _ in 0..10 {
      heard = "cat says: {remark}\n".repeat(5)
      expect send("cat", "say {remark}\n".repeat(50)) == heard + too_much_talk.repeat(45)
      expect_heard(["bob"], heard)
      wait(10s)
    }

    // Ann has read nothing all this time.
    _ = send("bob", "leave")
    wait_until(start, 110s)
    expect receive("ann").replace("cat says: {remark}\n", "") == "bob leaves.\n"
    expect send("ann", "tie 1").starts_with("ann puts on bundle 7.\n")
    expect send("cat", "say sorry") == "bob leaves.\nann puts on bundle 7.\ncat says: sorry\n"
    expect_heard(["ann"], "cat says: sorry\n")
    expect_forfeit("ann", start, 2m)
  })
}

test "a flood of talk doesn't hold up a slow reader's prompt" with scenarios {
  with_server(() => {
    gather("oak", ["bob", "ann"])
    _ = send("bob", "invite dot\nstart")
    _ = receive("ann")
    for _ in 0..20 { _ = send("bob", "say {remark}\n".repeat(100)) }
    _ = send("bob", "tie 1\ntie 1")

    // At 2,000 bytes a second, she reads all of this within three seconds.
    told = receive("ann")
    expect told.size <= 6000 and told.count("bob says: ") == 5
    expect told.ends_with("> Put on bundle 9, worth 6: tie A, or tie A B (from 1 to 8).\n")
    expect send("ann", "tie 1").starts_with("ann puts on bundle 9.\n")
  })
}

test "a flood can't get a player cut off before their silence is up" with scenarios {
  (until, lines) = each((30m, 5), (7m + 10s, 5), (30m, 0))
  reads_again = each(true, false)
  with_server(() => {
    ann = connect()
    joined = gather_around_pest(ann)
    flood(joined, 11s, if reads_again { min(until, 28m) } else { until }, lines)
    if not reads_again { return expect_ann_leaves(joined, 30m) }

    wait_until(joined, 28m)
    type_in(ann, "look\n")
    expect drain(ann).ends_with("\nWaiting to start: {with_bots}.\n")

    // Now that she has caught up, she misses nothing.
    type_in(ann, "say enough\n")
    expect drain(ann) == "ann says: enough\n"
    _ = send(pest, "leave")
    expect drain(ann) == "{pest} leaves.\n"
  })
}

const quartet: List<Text> = List.filled_by(4, at => "a-long-long-foe{at}")

// Ann and four opponents dress a bear, and she reads nothing until the parade. Each opponent takes
// a minute over their turn, in which all four do `pester` every 11 seconds. Returns what she reads.
fn dress_with_quartet(pester: fn(Str) -> Text) -> Text {
  ann = connect()
  type_in(ann, "join oak ann\n")
  for name in quartet { _ = send(name, "join oak {name}") }
  for name in quartet { _ = receive(name) }
  type_in(ann, "start\n")
  rejoins = quartet.map(name => rejoin_line(receive(name)))
  for round in 1..=3 {
    type_in(ann, "tie 1\ntie 1\n")
    for name in quartet {
      expect receive(name).contains("ann puts on bundle {10 * round + 2}.\n")
    }

    for mover in quartet {
      began = checkpoint()
      for seconds in 0..60 by 11 {
        wait_until(began, 1s * seconds + 1s)
        for at, name in quartet { expect not send(name, pester(rejoins[at])).contains("\n! ") }
      }

      wait_until(began, 65s)
      expect send(mover, "tie 1\ntie 1").contains("{mover} puts on bundle")
    }
  }

  drain(ann)
}

// The lines after the key, less talk, notices, and what chance decides.
fn game_lines(told: Str) -> List<Text> {
  game = told.cut_text("If you're cut off").1 else panic("no key was given")
  game.replace("~", " ")
    .lines()[1..]
    .filter(line => not ["says: {remark}", " leaves.", " is back."].any(end => line.ends_with(end)))
    .map(line => line.replace("-", " ").words().list().join(" "))
}

test "opponents' floods don't delay a player's moves, or cost her any of the game" with scenarios {
  var calm = "", flooded = ""
  with_server(() => {
    calm = dress_with_quartet(_ => "")
    for name in quartet { close(name) }
    wait(31m, jumps: 2000)
    flooded =
      dress_with_quartet(rejoin => "say {remark}\n".repeat(5) + "leave\n{rejoin}\n".repeat(19))
  })

  expect flooded.ends_with("> Your move: feel N, pluck N, retie N or stop.\n")
  expect game_lines(flooded) == game_lines(calm)
}

test "a player's own replies that pile up end their connection, in a minute unless they've had talk"
    with scenarios {
  (line, time) = each(("look", 1m), ("say hello", 30m))
  with_server(() => {
    ann = connect()
    type_in(ann, "join oak ann\n")
    _ = send(pest, "join oak {pest}\n{line}")
    asked = checkpoint()
    type_in(ann, "rules\n".repeat(200))
    wait_until(asked, 30s)
    _ = send(pest, "")
    expect_ann_leaves(asked, time)
  })
}

test "notices that have filled a connection don't let a player's replies end it" with scenarios {
  with_server(() => {
    ann = connect()
    start = gather_around_pest(ann)
    flood(start, 11s, 5m, lines: 0)
    type_in(ann, "rules\n".repeat(70))
    wait_until(start, 20m)
    expect drain(ann).count(words.rules) == 70
  })
}

test "a client that reads late gets every reply, and then its goodbye" with scenarios {
  requests = each(1, 80, 500)
  (last, goodbye) =
    each(("quit\n", "Goodbye.\n"), ("a".repeat(300), "That line is too long. Goodbye.\n"), ("", ""))
  with_server(() => {
    eve = connect()
    type_in(eve, "{"rules\n".repeat(requests)}{last}")
    if last == "" { Net.shutdown(eve) }
    wait(30s)
    expect drain(eve) == "{words.welcome}\n{"{words.rules}\n".repeat(requests)}{goodbye}"
  })
}

test "a shutdown ends in time, although a player isn't reading" with scenarios {
  with_server(() => {
    ann = connect()
    joined = gather_around_pest(ann)
    flood(joined, 11s, 3m)
    since = checkpoint()
    send_sigterm()
    expect since.exit_codes() == [0] and time_since(since) <= 4s
  })
}

test "a bad option or a busy address stops the server, and it says why" with scenarios {
  (arguments, code, reason) = each(
    ("", 2, "--listen"),
    ("--listen nonsense", 2, "HOST:PORT"),
    ("--listen 127.0.0.1:8090", 1, "in use"),
  )
  with_server(() => {
    ended = scenarios.run_command(arguments)
    expect ended.exit_code == code and ended.stdout == "" and ended.stderr.contains(reason)
  })
}

test "a client that closes its side is answered, except for an unfinished line" with scenarios {
  with_server(() => {
    gather("oak", ["ann"])
    bob = connect()
    type_in(bob, "join oak bob\n")
    _ = drain(bob)
    _ = receive("ann")

    expect Net.write(bob, "say one\nsay two") is :sent
    Net.shutdown(bob)
    expect drain(bob) == "bob says: one\n"
    var rest = List<u8>()
    expect tasks.limit_waits(200ms, () => Net.read(bob, edit rest, 1)) is :closed
    expect_heard(["ann"], "bob says: one\nbob leaves.\n")
  })
}

test "a client that keeps asking while it reads slowly gets each byte once" with scenarios {
  with_server(() => {
    eve = connect()
    var bytes = List<u8>()
    for _ in 0..2000 {
      type_in(eve, "rules\n")
      expect Net.read(eve, edit bytes, 500) is :ok(_)
    }

    type_in(eve, "quit\n")
    told = bytes.utf8_lossy() + drain(eve)
    expected = "{words.welcome}\n{"{words.rules}\n".repeat(2000)}Goodbye.\n"
    expect told.size == expected.size
    expect told == expected
  })
}
