import sim

type Pause = Int where 0 <= it <= 70                  // in seconds
type Pauses = List<(Pause, Who)> where it.size <= 20  // so that no rejoin is refused

const acts_in_game: List<Act> = [
  :send(:leave),
  :send(:quit),
  :drop,
  :come_back,
  :play,
  :send(:look),
  :send(:say("stop")),
]

test "however players come and go, each turn and each wait ends at just the right second" (
  players: PlayerCount,
  pauses: Pauses,
) {
  var world = World(players, 0), tx = Tx.for_test()
  var now = 0, began = 0, away_since = Map<Int, Int>()
  timeline = pauses.map(((pause, drawn)) => (pause, drawn, sim.one_of(acts_in_game)))
  for (pause, drawn, act) in timeline + [(70, 0, :send(:look)), (70, 0, :send(:look))] {
    for _ in 0..pause {
      before = world.game() else return
      _ = tasks.sleep(1s)
      now += 1
      world.state.forget_abandoned(Clock.monotonic())
      is_abandoned = away_since.size == players and away_since.values().max() == now - 60
      expect world.state.parties.has("oak") == not is_abandoned
      if is_abandoned { return }

      for party in world.state.overdue_parties(Clock.monotonic()) {
        world.state.hurry(edit tx, party, Clock.monotonic())
      }

      is_due = now == began + 120
        or (away_since.get(before.mover()) is some(left) and now == max(began + 15, left + 60))
      expect (world.game()?.turn != before.turn) == is_due
      if is_due { began = now }
    }

    // Half of the acts are the mover's.
    play = world.game() else return
    who = if drawn < 3 { play.mover() } else { (play.mover() + drawn) % players }

    // After a quit, coming back takes a new connection.
    if act is :come_back { world.clients[who] = world.state.connect(edit tx) }
    world.act(who, act)

    if act is :send(:leave | :quit) | :drop { _ = away_since.get_or_insert(who, now) }
    if act is :come_back { _ = away_since.swap_remove(who) }
    if world.game()?.turn != play.turn { began = now }
  }
}
