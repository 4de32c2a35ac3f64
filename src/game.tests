const ann = 0
const bob = 1
const cat = 2

test "each player starts with two bundles on the dancer" {
  game = Game.new(3, 0)
  expect game.bear.bundles.map(bundle => bundle.dressed_by) == [ann, ann, bob, bob, cat, cat]
  expect game.bear.ties_known_to(bob).map(tie => (tie.bundle, tie.anchor)) == [(3, 0), (4, 0)]
}

test "players dress in turn, two bundles at a time, in layers that are worth less and less" {
  players = each(3, 4, 5)
  var game = Game.new(players, 0)
  for worth in [6, 5, 4] {
    for seat in 0..players {
      for _ in 0..2 {
        expect game.stage() is :dressing
        _ = game.play(seat, :tie(1, 2))
        expect game.bear.bundles.last()?.worth == worth
      }
    }
  }

  expect game.stage() == :parade(1)
}

test "a new bundle has to be tied to different, earlier bundles" {
  var game = Game.new(3, 0)
  expect game.play(bob, :tie(1, none)) fails :not_your_turn
  expect game.play(ann, :tie(dancer, none)) fails :not_worn(0)
  expect game.play(ann, :tie(1, 7)) fails :not_worn(7)
  expect game.play(ann, :tie(2, 2)) fails :same_anchor
}

test "others hear that a bundle was put on, but not what it's tied to" {
  var game = Game.new(3, 0)
  events = game.play(ann, :tie(3, 5))
  expect news_for(ann, events) is [:dressed(0, 7), :uncovered(0, _), :uncovered(0, _)]
  expect news_for(bob, events) == [:dressed(ann, 7)]
}

// A game of three at its first door, where every bundle from 7 to 24 hangs from `anchor(number)`.
// One dance can only loosen knots, so all of the ties are still there.
fn paraded(seed: Int, anchor: fn(Int) -> Int) -> Game {
  var game = Game.new(3, seed)
  for number in 7..=24 { _ = game.play(game.mover(), :tie(anchor(number), none)) }
  game
}

test "a player who stops keeps the handful" {
  var game = paraded(0, _ => 1)
  expect game.play(ann, :pluck(2)) == [:plucked(ann, 2)]
  expect game.play(ann, :stop) == [:stopped(ann, [2])]
  expect (game.score(ann), game.mover(), game.handful.size) == (7, bob, 0)
}

test "a pluck that drops straw spills the handful, and all of it is charged" (seed: u32) {
  var game = paraded(seed, number => if number < 23 { 1 } else { number - 1 })
  _ = game.play(ann, :pluck(2))
  expect game.play(ann, :pluck(22))
    == [:plucked(ann, 22), :fell([23, 24], ann), :spilled(ann, [2, 22])]
  expect (game.score(ann), game.mover()) == (-4, bob)
}

test "a player who never stops is caught by a tug, or strips the bear" (seed: u32) {
  var game = paraded(seed, _ => 1), events = List<Event>()
  while game.turn == 12 {
    is_first = game.handful.is_empty()
    events = game.play(ann, :pluck(game.bear.numbers_at(:worn).last() else panic("it's bare")))
    expect events.has(:tugged) == not (is_first or events.last() is some(:stopped(_, _)))
  }

  expect game.score(ann)
    == if events.last() is some(:stopped(_, _)) {
      132
    } else {
      game.bear.numbers_at(:worn).size - 24
    }
}

test "a turn has one feel, and a retie has to come before any pluck" {
  var game = paraded(0, _ => 1)
  worn = game.bear.numbers_at(:worn)
  loose = worn.first_where(number => number > 2 and game.bear.is_loose(number)) else panic("none")
  tight = worn.first_where(number => not game.bear.is_loose(number)) else panic("none")
  expect game.play(ann, :tie(1, none)) fails :already_dressed
  expect game.play(ann, :retie(tight)) fails :not_loose(_)
  _ = game.play(ann, :feel(1))
  expect game.play(ann, :feel(2)) fails :already_felt
  _ = game.play(ann, :pluck(2))
  expect game.play(ann, :pluck(2)) fails :not_worn(2)
  expect game.play(ann, :retie(loose)) fails :already_plucked
  _ = game.play(ann, :stop)

  _ = game.play(bob, :feel(3))
  _ = game.play(bob, :retie(loose))
  expect (game.score(bob), game.mover(), game.bear.is_loose(loose)) == (5, cat, false)
}

test "the bear dances between the doors and home, and then the game is over" {
  var game = paraded(0, number => number % 6 + 1), dances = List<Event>()
  for door in 1..=3 {
    for seat in 0..3 {
      expect game.stage() == :parade(door)
      dances.append(game.play(seat, :stop).filter(event => event is :danced(_)))
    }
  }

  expect dances == [:danced(2), :danced(3), :danced(none)]
  expect game.stage() is :over
  expect game.play(ann, :stop) fails :not_your_turn
}

test "the game is over as soon as the bear is bare" {
  var game = paraded(0, number => if number == 7 { 1 } else { 7 })
  _ = game.play(ann, :pluck(1))
  while game.bear.numbers_at(:worn).first() is some(number) {
    _ = game.play(game.mover(), if game.handful.is_empty() { :pluck(number) } else { :stop })
  }

  expect game.stage() is :over and game.turn < 21 and game.handful.is_empty()
}

test "a forfeited turn finishes its bundles, or keeps its handful" (seed: u32) {
  var game = Game.new(3, seed)
  _ = game.play(ann, :tie(1, none))
  _ = game.forfeit_turn()
  expect (game.bear.bundles.size, game.mover()) == (8, bob)
  _ = game.forfeit_turn()
  expect (game.bear.bundles.size, game.mover()) == (10, cat)

  for _ in 0..7 { _ = game.forfeit_turn() }
  _ = game.play(ann, :pluck(24))
  expect game.forfeit_turn() == [:stopped(ann, [24])]
}
