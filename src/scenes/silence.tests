// The cut-off after 30 minutes without a line.
import server/scenarios { Checkpoint, checkpoint, wait, write_bytes }
import ../main { with_server }
import ./clients { connect, receive, send, too_much_talk, type_in, wait_until }
import ./pest { expect_ann_leaves, flood, gather_around_pest, pest }
import ./setups { gather, trio }

// The connection is open until `time`, and has then been told goodbye and closed.
fn expect_silence_ends(connection: Str, start: Checkpoint, time: Duration) {
  wait_until(start, time - 500ms)
  expect not receive(connection).contains("Goodbye")
  wait_until(start, time + 100ms)
  reply = write_bytes(connection, "", 200ms)
  expect reply.bytes().ends_with("You've been silent for too long. Goodbye.\n")
    and reply.is_closed()
}

// Ann joins, and then the others. Returns when she did.
fn gather_around_ann() -> Checkpoint {
  joined = checkpoint()
  _ = send("ann", "join oak ann")
  gather("oak", ["bob", "cat"])
  joined
}

// Bob and Cat look every few minutes, and then Bob starts a game. Returns when he did.
fn start_after_29_minutes(joined: Checkpoint) -> Checkpoint {
  for minutes in 4..=29 by 5 {
    wait_until(joined, 1m * minutes)
    for name in ["bob", "cat"] { _ = send(name, "look") }
  }

  start = checkpoint()
  expect send("bob", "start").contains("Time to dress the bear")
  start
}

test "a player who has waited 29 minutes for a game still gets their turn" with scenarios {
  with_server(() => {
    start = start_after_29_minutes(gather_around_ann())
    wait_until(start, 110s)
    expect send("ann", "tie 1").contains("ann puts on bundle 7.\n")
    expect_silence_ends("ann", start, 30m + 110s)
  })
}

test "silence counts from the start of a game, in every seat, however it goes on" with scenarios {
  with_server(() => {
    start = start_after_29_minutes(gather_around_ann())
    expect_silence_ends(each(trio), start, 30m)
  })
}

test "a second game starts the silence again" with scenarios {
  with_server(() => {
    first = start_after_29_minutes(gather_around_ann())

    // Ann runs out of time in each round, and then the others take their turns.
    for round in 1..=6 {
      wait(122s)
      for name in ["bob", "cat"] {
        _ = send(name, if round <= 3 { "tie 1\ntie 1" } else { "stop" })
      }
    }

    wait_until(first, 20m)
    second = checkpoint()
    expect send("bob", "start").contains("The order of play is bob, cat, ann.")
    expect_silence_ends("ann", second, 30m)
  })
}

test "nothing else that the others do restarts a silence" with scenarios {
  with_server(() => {
    joined = gather_around_ann()
    for minutes in 5..=25 by 5 {
      wait_until(joined, 1m * minutes)
      expect send("bob", "leave\njoin oak bob").contains("bob joins oak")
    }

    // One start is refused, and the other is another party's.
    expect send("cat", "leave\njoin elm cat").contains("cat joins elm")
    expect send("bob", "start").ends_with("! A game needs at least 3 players.\n")
    gather("elm", ["eve", "fay"])
    expect send("eve", "start").contains("Time to dress the bear")
    expect_silence_ends("ann", joined, 30m)
  })
}

test "a game doesn't restart the silence of someone who left before it" with scenarios {
  with_server(() => {
    gather("oak", ["ann", "bob", "cat", "dan"])
    left = checkpoint()
    _ = send("dan", "leave")
    _ = start_after_29_minutes(left)
    expect_silence_ends("dan", left, 30m)
  })
}

test "any whole line ends a silence, but part of one doesn't" with scenarios {
  (typed, end) = each(("", 30m), ("loo", 30m), ("\n", 40m), ("jion\n", 40m), ("help\n", 40m))
  with_server(() => {
    connected = checkpoint()
    _ = receive("eve")
    wait_until(connected, 10m)
    _ = write_bytes("eve", typed, 200ms)
    expect_silence_ends("eve", connected, end)
  })
}

test "a player who has typed part of a line gets the new 30 minutes too" with scenarios {
  with_server(() => {
    joined = gather_around_ann()
    _ = write_bytes("ann", "loo", 200ms)
    expect_silence_ends("ann", start_after_29_minutes(joined), 30m)
  })
}

test "talk ends the speaker's silence, and nobody else's" with scenarios {
  with_server(() => {
    ann_joined = checkpoint()
    _ = send("ann", "join oak ann")
    bob_joined = checkpoint()
    _ = send("bob", "join oak bob")
    wait_until(ann_joined, 20m)
    _ = send("ann", "say anyone?")
    expect_silence_ends("bob", bob_joined, 30m)
    expect_silence_ends("ann", ann_joined, 50m)
  })
}

test "talk that's refused for being too much still ends a silence" with scenarios {
  with_server(() => {
    gather("oak", ["ann"])
    _ = send("ann", "say hi\n".repeat(5))
    wait(5s)
    refused = checkpoint()
    expect send("ann", "say hi") == too_much_talk
    expect_silence_ends("ann", refused, 30m)
  })
}

test "a flood doesn't keep a silent player seated" with scenarios {
  (from, until) = each((2m, 7m + 10s), (11s, 7m + 10s), (11s, 30m))
  with_server(() => {
    ann = connect()
    joined = gather_around_pest(ann)
    flood(joined, from, until)
    expect_ann_leaves(joined, 30m)
  })
}

// Ann asks for the rules some times, and reads nothing. Then there's a flood, and perhaps a game.
test "whatever is waiting to be sent to a silent player, their seat goes on time" with scenarios {
  requests = each(0, 50, 100, 150)
  (from, lines) = each((1m, 0), (15m, 0), (15m, 5))
  has_game = each(false, true)
  with_server(() => {
    ann = connect()
    _ = gather_around_pest(ann)
    _ = send(pest, "say hello")
    start = checkpoint()
    type_in(ann, "\n{"rules\n".repeat(requests)}")

    flood(start, from, from + 3m, lines)
    wait_until(start, 20m)
    if has_game { _ = send(pest, "start") }
    wait_until(start, 25m)
    expect not send(pest, "look").contains("ann leaves.")

    // Output of her own that piles up may end her connection sooner.
    deadline = if has_game { 50m } else { 30m }
    if requests <= 50 { return expect_ann_leaves(start, deadline) }
    wait_until(start, deadline + 800ms)
    expect receive(pest).contains("ann leaves.\n")
  })
}

test "a player who reads a little, late, is still cut off for silence on time" with scenarios {
  with_server(() => {
    ann = connect()
    type_in(ann, "join oak ann\n")
    _ = send(pest, "join oak {pest}\nsay hello")
    asked = checkpoint()
    type_in(ann, "rules\n".repeat(200))
    wait_until(asked, 20m)
    var bytes = List<u8>()
    expect Net.read(ann, edit bytes, 20_000) is :ok(_)
    _ = send(pest, "")
    expect_ann_leaves(asked, 30m)
  })
}

// For some of these counts, it's the game's news that makes her output pile up.
test "news that piles up doesn't keep a silent player seated" with scenarios {
  requests = each(100..141)
  with_server(() => {
    ann = connect()
    type_in(ann, "join oak ann\n")
    _ = send("bob", "join oak bob\ninvite dot\nsay hello")
    type_in(ann, "rules\n".repeat(requests))
    start = checkpoint()
    expect send("bob", "start").contains("Time to dress the bear")
    wait_until(start, 10m)
    told = send("bob", "look")
    wait_until(start, 30m + 800ms)
    expect (told + receive("bob")).contains("ann leaves.\n")
  })
}
