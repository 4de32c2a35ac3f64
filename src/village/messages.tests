import sim

test "a client that never reads is cut off by its own replies, and never by notices" {
  var state = Village {}, tx = Tx.for_test()
  deaf = state.connect(edit tx)
  busy = state.connect(edit tx)
  state.obey(edit tx, deaf, :join("oak", "ann"))
  for _ in 0..2000 {
    _ = tasks.sleep(1s)
    state.obey(edit tx, busy, :join("oak", "bob"))
    state.obey(edit tx, busy, :leave)
    expect state.take_outbox(busy).text
      .ends_with("bob joins oak: ann, bob.\nYou leave the party.\n")
  }

  expect not state.clients.at(deaf).outbox.is_last
  for _ in 0..100 { state.obey(edit tx, deaf, :rules) }
  outbox = state.take_outbox(deaf)
  expect outbox.is_last and outbox.text.ends_with("\nYou fell too far behind. Goodbye.\n")
  expect outbox.text.size < (64 << 10) + 100 and outbox.chatter.size <= 16 << 10
}

test "an opponent who keeps leaving and rejoining can't get a slow player cut off" {
  var world = World(3, 0)
  for _ in 0..3000 {
    world.act(1, :drop)
    world.act(1, :come_back)
  }

  expect not world.state.take_outbox(world.clients[0]).is_last
}

type Draws = List<(Who, Command)> where it.size <= 8

// Chooses something that another client might keep doing. `command` is any at all.
fn random_nuisance(drawn: Who, command: Command) -> Act {
  bot: Name = "a-long-long-bot{drawn}"
  sim.one_of([
    Act.send(:join("oak", "a-long-long-name")),
    :send(:invite(bot)),
    :send(:dismiss(bot)),
    :send(:leave),
    :send(:start),
    :send(:say("a".repeat(252))),
    :send(command),
    :play,
    :come_back,
    :drop,
  ])
}

fn World.pester(edit self, routine: [(Int, Act)], victim: Int) {
  for (who, act) in routine {
    if who == victim { continue }
    @act(who, act)
    _ = @state.take_outbox(@clients[who])
  }
}

// The others keep to their routine while no time passes, in a world of three and an outsider.
fn expect_little_is_sent(routine: [(Int, Act)], is_between_games: Bool) {
  var world = World(3, 0)
  while is_between_games and world.game() is not none { world.stall() }

  victim = 2
  _ = world.take_seen(victim)
  for _ in 0..50 { world.pester(routine, victim) }
  outbox = world.state.take_outbox(world.clients[victim])
  talk = outbox.chatter.lines().filter(line => line.contains(" says: ")).sum(line => line.size + 1)
  expect outbox.text_with_chatter().size - talk < 8 << 10 and talk < 8 << 10 and not outbox.is_last

  for _ in 0..50 { world.pester(routine, victim) }
  expect world.take_lines(victim) == []
}

test "whatever the others keep doing, a player is sent only a little until time passes" (
  draws: Draws,
  is_between_games: Bool,
) {
  routine = draws.map(((who, command)) => (who % 4, random_nuisance(who, command)))
  expect_little_is_sent(routine, is_between_games)
}

// The test above seldom draws this routine.
test "a player is sent only a little by someone who keeps taking a new seat to talk from" {
  talk = List.filled(5, Act.send(:say("a".repeat(252))))
  acts: List<Act> = [Act.join].list() + talk + [:send(:leave)]
  expect_little_is_sent(acts.map(act => (3, act)), true)
}

test "talk and news that wait together are sent in the order that they happened" {
  var world = World(3, 0)
  _ = world.take_seen(2)
  world.send(1, :say("One"))
  world.send(0, :move(:tie(1, none)))
  world.send(0, :say("Two"))
  world.send(1, :say("Three"))
  world.send(2, :quit)
  world.send(0, :say("Four"))
  expect world.take_lines(2)
    == ["p1 says: One", "p0 puts on bundle 7.", "p0 says: Two", "p1 says: Three", "Goodbye."]
}
