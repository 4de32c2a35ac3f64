const ann = 0
const bob = 1
const cat = 2

test "each player starts with two bundles on the dancer" {
  game = Game.new(3, 0)
  expect game.bear.bundles.map(bundle => bundle.dressed_by) == [ann, ann, bob, bob, cat, cat]
  expect game.bear.ties_known_to(bob).map(tie => (tie.bundle, tie.anchor)) == [(3, 0), (4, 0)]
}

test "players dress in turn, two bundles at a time, in layers that are worth less and less" {
  players = each(3, 4, 5)
  var game = Game.new(players, 0)
  for worth in [4, 3, 2] {
    for seat in 0..players {
      for _ in 0..2 {
        expect game.stage() is :dressing
        _ = game.play(seat, :tie(1, 2))
        expect game.bear.bundles.last()?.worth == worth
      }
    }
  }

  expect game.stage() is not :dressing
}

test "a new bundle has to be tied to different, earlier bundles" {
  var game = Game.new(3, 0)
  expect game.play(bob, :tie(1, none)) fails :not_your_turn
  expect game.play(ann, :tie(dancer, none)) fails :not_worn(0)
  expect game.play(ann, :tie(1, 7)) fails :not_worn(7)
  expect game.play(ann, :tie(2, 2)) fails :same_anchor
}

test "others hear that a bundle was put on, but not what it's tied to" {
  var game = Game.new(3, 0)
  events = game.play(ann, :tie(3, 5))
  expect news_for(ann, events) is [:dressed(0, 7), :uncovered(0, _), :uncovered(0, _)]
  expect news_for(bob, events) == [:dressed(ann, 7)]
}
