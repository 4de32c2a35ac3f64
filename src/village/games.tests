import random
import ../bear { Bundle }
import ../model { Model, Temper, random_move }
import ../ties { Tie }

// Plays the game that has just started beside the model. `first` is the client in the first seat.
fn World.play_beside_model(
  edit self,
  first: Int,
  temper: Temper,
  seed: u32,
  computers: [Int] = [],
) {
  players = PlayerCount.of(@keys.size) else panic("each player has a key")
  seated = List.filled_by(players, seat => (first + seat) % players)
  var expected = Model(seated.map(who => "p{who}"), seed), rng = random.stream(seed, 1)
  @state.parties.at_to_edit("oak").game = Game.new(players, seed)
  people = List
    .filled_by(players, seat => (seat, seated[seat]))
    .filter(((_, who)) => not computers.has(who))
  for (seat, who) in people {
    opening = expected.heard_by(seat)
    expect @take_lines(who).last_items(opening.size) == opening
  }

  while expected.stage is not :over {
    for (seat, who) in people {
      @send(who, :look)
      expect @take_lines(who) == expected.seen_by(seat)
    }

    _ = tasks.sleep(2s)  // so that there isn't too much talk
    speaker = (rng.choice(people) else panic("someone is a person")).1
    @send(speaker, :say("pluck 1"))
    for (_, who) in people { expect @take_lines(who) == ["p{speaker} says: pluck 1"] }

    // On a person's turn, this has to do nothing.
    var tx = Tx.for_test()
    @state.play_computer(edit tx, "oak")
    if computers.has(seated[expected.mover]) {
      @follow_computer(edit expected, people)
      continue
    }

    move = random_move(edit rng, expected, temper)
    if move is some(made) { @send(seated[expected.mover], :move(made)) } else { @stall() }
    expected.step(move)
    for (seat, who) in people { expect @take_lines(who) == expected.heard_by(seat) }
  }
}

// Makes a computer's moves in the model, which knows only people. They have to be allowed, to make
// up one whole turn, and to be told in the same words. `people` has each person's seat and client.
fn World.follow_computer(edit self, edit expected: Model, people: [(Int, Int)]) {
  heard = people.map(((_, who)) => @take_lines(who))
  mover = expected.mover
  var owed = people.map(_ => List<Text>())
  for line in heard[0] {
    if expected.mover != mover { break }
    move = @move_in(line, mover) else continue
    expect expected.moves().has(move)
    expected.step(move)
    for at, (seat, _) in people { owed[at].append(expected.heard_by(seat)) }
  }

  expect heard == owed and expected.mover != mover
}

// Returns the move that a line tells of. Nobody is told a tie's anchors, so those come from the
// game.
fn World.move_in(self, line: Str, mover: Int) -> Move? {
  match line.words().list() {
    [_, "puts", "on", "bundle", number] => {
      ties = (try @game()).bear.ties_known_to(mover).filter(tie => "{tie.bundle}." == number)
      :tie(ties[0].anchor, ties.get(1)?.anchor)
    }
    [_, "feels", "bundle", number] => :feel(try number.trim_suffix(".").to_int())
    [_, "plucks", "bundle", number, ..] => :pluck(try number.trim_suffix(",").to_int())
    [_, "reties", "bundle", number, ..] => :retie(try number.trim_suffix(",").to_int())
    [_, "keeps" | "passes.", ..] => :stop
    else => none
  }
}

// In the second game, everyone has a different seat.
test "every player is told what really happened, in each of a party's games" (
  players: PlayerCount,
  temper: Temper,
  seed: u32,
) {
  var world = World(players, seed)
  world.play_beside_model(0, temper, seed)
  world.send(0, :start)
  world.play_beside_model(1, temper, ~seed)
}

test "a computer plays by a person's rules, and is told of in the same words" (
  players: PlayerCount,
  temper: Temper,
  seed: u32,
) {
  var rng = random.stream(seed, 2)
  computers = rng.sample(List.filled_by(players - 1, at => at + 1), rng.between(1, players - 1))
  var world = World(players, seed, computers)
  world.play_beside_model(0, temper, seed, computers)
  world.send(0, :start)
  world.play_beside_model(1, temper, ~seed, computers)
}

// The tests below play the same commands in two villages, which differ in every key and in some of
// the other players' ties. One player and an outsider have to be sent exactly the same in both, for
// as long as the same things happen to the bear.

// What an act would do that the rules let the viewer notice.
data Noticed {
  bundles: List<Bundle>,
  loose: List<Bool>,
  ties: List<Tie>,
  falls: List<Event>,
  snaps: List<Tie>,
}

fn World.foresee(self, who: Int, act: Act, viewer: Int) -> Noticed? {
  var play = try @game(), events = List<Event>()
  if act is :stall { events = play.forfeit_turn() }
  if act is :send(:move(move)) and @state.clients.at(@clients[who]).party is not none {
    events = play.play(who, move) catch _ { [] }
  }

  snaps = events.filter_map(event => if event is :snapped(tie) { tie } else { none })
  Noticed {
    bundles: play.bear.bundles,
    loose: List.filled_by(play.bear.bundles.size, at => play.bear.is_loose(at + 1)),
    ties: as_known(play.bear.ties_known_to(viewer), viewer),
    falls: events.filter(event => event is :fell(_, _)),
    snaps: as_known(snaps, viewer),
  }
}

fn as_known(all: [Tie], viewer: Int) -> List<Tie> {
  all.filter(tie => tie.known_to.has(viewer)).map(tie => Tie { ..tie, known_to: [] })
}

// Returns who acts, and their act in each world. Many of the moves are refused.
fn random_acts(edit rng: random.Rng, play: Game, viewer: Int) -> (Int, Act, Act) {
  anyone = rng.between(0, play.players)
  mover = if rng.below(10) == 0 { anyone } else { play.mover() }
  number = rng.between(1, play.bear.bundles.size + 1)
  if play.stage() is :dressing and rng.below(2) == 0 {
    second = if rng.below(3) == 0 { none } else { rng.between(1, play.bear.bundles.size) }
    other = if mover != viewer and rng.below(8) == 0 { rng.between(1, 6) } else { number }
    if not [number, other].any(first => first == second or not play.bear.is_worn(first)) {
      return (mover, :send(:move(:tie(number, second))), :send(:move(:tie(other, second))))
    }
  }

  (who, act): (Int, Act) = match rng.below(25) {
    0..=3 => (viewer, :send(:look))
    4 => (anyone, :send(:look))
    5 => (anyone, :send(:leave))
    6 => (anyone, :drop)
    7..=9 => (anyone, :come_back)
    10 => (play.mover(), :come_back)
    11 => (anyone, :send(:start))
    12 => (anyone, :send(:join("oak", "p0")))
    13 => (play.mover(), :stall)
    14..=15 => (mover, :send(:move(:feel(number))))
    16..=18 => (mover, :send(:move(:retie(number))))
    19..=22 => (mover, :send(:move(:pluck(number))))
    23 => (anyone, :send(:say("look")))
    else => (mover, :send(:move(:stop)))
  }

  (who, act, act)
}

// Returns whether the game was played to its end, with ties that differed.
fn compare_worlds(players: PlayerCount, seed: u32) -> Bool {
  var one = World(players, seed), other = World(players, seed), rng = random.stream(seed, 1)
  var has_differed = false
  viewer = rng.below(players)
  expect one.take_seen(viewer) == other.take_seen(viewer)
  while one.game() is some(play) {
    (who, act, other_act) = random_acts(edit rng, play, viewer)
    if one.foresee(who, act, viewer) != other.foresee(who, other_act, viewer) { return false }

    one.act(who, act)
    other.act(who, other_act)
    expect one.take_seen(viewer) == other.take_seen(viewer)
    if act != other_act { has_differed = true }
    if not one.state.parties.has("oak") { return false }  // It ended with everyone away.
  }

  has_differed
}

test "nothing that a player is sent depends on another's key or on a tie that they don't know" (
  players: PlayerCount,
  seed: u32,
) {
  _ = compare_worlds(players, seed)
}

// Without this, the test above could pass by giving up on every game before its parade.
test "some of those pairs of games are compared to their very end" {
  endings = List.filled_by(30, seed => compare_worlds(3, u32(seed)))
  expect endings.count(has_ended => has_ended) >= 5
}
