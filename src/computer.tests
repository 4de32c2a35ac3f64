import ./game { PlayerCount }

// A plain opponent ties each bundle to two random earlier ones. At a door it plucks the
// highest-numbered bundle, then the next highest, and stops.
fn take_plain_turn(edit play: Game, edit rng: random.Rng) {
  turn = play.turn
  while play.turn == turn {
    worn = play.bear.numbers_at(:worn)
    _ = play.play(
      play.mover(),
      if play.stage() is :dressing {
        anchors = rng.sample(worn, 2)
        :tie(anchors[0], anchors[1])
      } else if play.handful.size < 2 {
        :pluck(worn[worn.size - 1])
      } else {
        :stop
      },
    )
  }
}

// Plays a whole game, with such opponents wherever there's no computer. Returns the scores, and all
// that happened in the computers' turns.
fn play_out(
  players: PlayerCount,
  seed: Int,
  is_computer: fn(Int) -> Bool,
) -> (List<Int>, List<Event>) {
  var play = Game.new(players, seed), rng = random.stream(seed, 1), events = List<Event>()
  while play.stage() is not :over {
    turn = play.turn
    if is_computer(play.mover()) {
      events.append(take_turn(edit play, rng.next()))
    } else {
      take_plain_turn(edit play, edit rng)
    }

    expect play.turn == turn + 1
  }

  (List.filled_by(players, seat => play.score(seat)), events)
}

test "it wins at least 40% of 3,000 games against two plain opponents" {
  var wins = 0.0
  for seed in 0..3000 {
    seat = seed % 3
    (scores, _) = play_out(3, seed, mover => mover == seat)
    if scores.max() == scores[seat] {
      wins += 1.0 / F64(scores.count(score => score == scores[seat]))
    }
  }

  expect wins >= 1200.0
}

test "it feels, plucks, pushes its luck, stops and reties, each in at least one game in ten" {
  players = each(3, 4, 5)
  computers = each(1, players)
  games = List.filled_by(100, seed => play_out(players, seed, mover => mover < computers).1)
  expect games.count(events => events.any(event => event is :felt(_, _))) >= 10
  expect games.count(events => events.any(event => event is :plucked(_, _))) >= 10
  expect games.count(events => events.has(:tugged)) >= 10
  expect games.count(events => events.any(event => event is :stopped(_, [_, ..]))) >= 10
  expect games.count(events => events.any(event => event is :retied(_, _))) >= 10
}

test "computers in any seats finish any game, one turn at a time" (
  players: PlayerCount,
  seed: u32,
  is_computer: [Bool; 5],
) {
  _ = play_out(players, seed, mover => is_computer[mover])
}

test "its own luck decides where it ties a bundle, and every pair of anchors is about as likely" {
  var counts = Map<List<Int>, Int>()
  for luck in 0..1500 {
    var play = Game.new(3, 0)
    _ = take_turn(edit play, u64(luck))
    counts.increment(
      play.bear.ties_known_to(0).filter(tie => tie.bundle == 7).map(tie => tie.anchor).sorted()
    )
  }

  expect counts.size == 15 and counts.values().all(count => 60 <= count <= 140)
}

// Plays a game in which the first seat ties at random and passes at each door, and the others are
// computers. Returns whether one plucked the last of bundles 1 to 6 while a later one was worn.
fn wrecks_bear(seed: Int) -> Bool {
  var play = Game.new(3, seed), rng = random.stream(seed, 1)
  while play.stage() is not :over {
    if play.mover() == 0 {
      if play.stage() is :dressing {
        take_plain_turn(edit play, edit rng)
      } else {
        _ = play.play(0, :stop)
      }

      continue
    }

    var worn = play.bear.numbers_at(:worn)
    for event in take_turn(edit play, rng.next()) {
      if event is :fell(fallen, _) { worn.retain(number => not fallen.has(number)) }
      :plucked(_, plucked) = event else continue
      if worn.size > 1 and worn.filter(number => number <= 6) == [plucked] { return true }
      worn.retain(number => number != plucked)
    }
  }

  false
}

test "in 2,000 games, no computer plucks the top row's last bundle while a later one is worn" {
  expect List.filled_by(2000, seed => wrecks_bear(seed)).count(is_wrecked => is_wrecked) == 0
}

// Returns a game at the first seat's first door. The second seat has tied bundle 9 to `anchor`
// alone, and all the others hang on 3 and 4.
fn game_with_9_on(anchor: Int, seed: u32) -> Game {
  var play = Game.new(3, seed)
  for number in 7..=24 {
    _ = play.play(play.mover(), if number == 9 { :tie(anchor, none) } else { :tie(3, 4) })
  }

  play
}

fn is_move(event: Event) -> Bool {
  event is :felt(_, _) | :plucked(_, _) | :retied(_, _) | :stopped(_, _)
}

test "it makes the same moves in two games for as long as it's shown the same" (
  seed: u32,
  luck: u64,
) {
  var risky = game_with_9_on(1, seed), safe = game_with_9_on(5, seed)
  expect View.new(risky) == View.new(safe)

  one = game.news_for(0, take_turn(edit risky, luck))
  other = game.news_for(0, take_turn(edit safe, luck))
  expect one[0] == other[0]
  for at in 0..min(one.size, other.size) {
    if one[at] == other[at] { continue }
    expect not (is_move(one[at]) and is_move(other[at]))
    break
  }
}
