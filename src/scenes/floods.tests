// Nobody's flood of talk or notices may harm another player. silence.tests checks that none
// keeps a silent player seated.
import server/scenarios { checkpoint, close, wait }
import ../main { with_server }
import ../words
import ./clients {
  connect, drain, expect_heard, receive, remark, send, too_much_talk, type_in, wait_until,
}
import ./pest { expect_ann_leaves, flood, gather_around_pest, pest, with_bots }
import ./setups { expect_forfeit, gather, rejoin_line, start_game }

test "a stranger who keeps joining and leaving can't get a slow player cut off" with scenarios {
  with_server(() => {
    gather("oak", ["ann", "bob"])
    for _ in 0..20 {
      _ = send("eve", "join oak eve-the-stranger\nleave\n".repeat(100))
    }

    expect send("ann", "look").ends_with("Waiting to start: ann, bob.\n")
  })
}

test "a flood of talk can't get a player cut off, or cost them any news or time" with scenarios {
  with_server(() => {
    start = start_game().start
    for _ in 0..10 {
      heard = "cat says: {remark}\n".repeat(5)
      expect send("cat", "say {remark}\n".repeat(50)) == heard + too_much_talk.repeat(45)
      expect_heard(["bob"], heard)
      wait(10s)
    }

    // Ann has read nothing all this time.
    _ = send("bob", "leave")
    wait_until(start, 110s)
    expect receive("ann").replace("cat says: {remark}\n", "") == "bob leaves.\n"
    expect send("ann", "tie 1").starts_with("ann puts on bundle 7.\n")
    expect send("cat", "say sorry") == "bob leaves.\nann puts on bundle 7.\ncat says: sorry\n"
    expect_heard(["ann"], "cat says: sorry\n")
    expect_forfeit("ann", start, 2m)
  })
}

test "a flood of talk doesn't hold up a slow reader's prompt" with scenarios {
  with_server(() => {
    gather("oak", ["bob", "ann"])
    _ = send("bob", "invite dot\nstart")
    _ = receive("ann")
    for _ in 0..20 { _ = send("bob", "say {remark}\n".repeat(100)) }
    _ = send("bob", "tie 1\ntie 1")

    // At 2,000 bytes a second, she reads all of this within three seconds.
    told = receive("ann")
    expect told.size <= 6000 and told.count("bob says: ") == 5
    expect told.ends_with("> Put on bundle 9, worth 6: tie A, or tie A B (from 1 to 8).\n")
    expect send("ann", "tie 1").starts_with("ann puts on bundle 9.\n")
  })
}

test "a flood can't get a player cut off before their silence is up" with scenarios {
  (until, lines) = each((30m, 5), (7m + 10s, 5), (30m, 0))
  reads_again = each(true, false)
  with_server(() => {
    ann = connect()
    joined = gather_around_pest(ann)
    flood(joined, 11s, if reads_again { min(until, 28m) } else { until }, lines)
    if not reads_again { return expect_ann_leaves(joined, 30m) }

    wait_until(joined, 28m)
    type_in(ann, "look\n")
    expect drain(ann).ends_with("\nWaiting to start: {with_bots}.\n")

    // Now that she has caught up, she misses nothing.
    type_in(ann, "say enough\n")
    expect drain(ann) == "ann says: enough\n"
    _ = send(pest, "leave")
    expect drain(ann) == "{pest} leaves.\n"
  })
}

test "notices that have filled a connection don't let a player's replies end it" with scenarios {
  with_server(() => {
    ann = connect()
    start = gather_around_pest(ann)
    flood(start, 11s, 5m, lines: 0)
    type_in(ann, "rules\n".repeat(70))
    wait_until(start, 20m)
    expect drain(ann).count(words.rules) == 70
  })
}

const quartet: List<Text> = List.filled_by(4, at => "a-long-long-foe{at}")

// Ann and four opponents dress a bear, and she reads nothing until the parade. Each opponent takes
// a minute over their turn, in which all four do `pester` every 11 seconds. Returns what she reads.
fn dress_with_quartet(pester: fn(Str) -> Text) -> Text {
  ann = connect()
  type_in(ann, "join oak ann\n")
  for name in quartet { _ = send(name, "join oak {name}") }
  for name in quartet { _ = receive(name) }
  type_in(ann, "start\n")
  rejoins = quartet.map(name => rejoin_line(receive(name)))
  for round in 1..=3 {
    type_in(ann, "tie 1\ntie 1\n")
    for name in quartet {
      expect receive(name).contains("ann puts on bundle {10 * round + 2}.\n")
    }

    for mover in quartet {
      began = checkpoint()
      for seconds in 0..60 by 11 {
        wait_until(began, 1s * seconds + 1s)
        for at, name in quartet { expect not send(name, pester(rejoins[at])).contains("\n! ") }
      }

      wait_until(began, 65s)
      expect send(mover, "tie 1\ntie 1").contains("{mover} puts on bundle")
    }
  }

  drain(ann)
}

// The lines after the key, less talk, notices, and what chance decides.
fn game_lines(told: Str) -> List<Text> {
  game = told.cut_text("If you're cut off").1 else panic("no key was given")
  game.replace("~", " ")
    .lines()[1..]
    .filter(line => not ["says: {remark}", " leaves.", " is back."].any(end => line.ends_with(end)))
    .map(line => line.replace("-", " ").words().list().join(" "))
}

test "opponents' floods don't delay a player's moves, or cost her any of the game" with scenarios {
  var calm = "", flooded = ""
  with_server(() => {
    calm = dress_with_quartet(_ => "")
    for name in quartet { close(name) }
    wait(31m, jumps: 2000)
    flooded =
      dress_with_quartet(rejoin => "say {remark}\n".repeat(5) + "leave\n{rejoin}\n".repeat(19))
  })

  expect flooded.ends_with("> Your move: feel N, pluck N, retie N or stop.\n")
  expect game_lines(flooded) == game_lines(calm)
}
