import random

const trio: List<Text> = ["ann", "bob", "cassiopeia"]

test "the board shows where each bundle is, and the viewer's own ties" {
  var play = Game.new(3, 1)
  for number in 7..=24 {
    _ = play.play(play.mover(), :tie(if number == 24 { 23 } else { 1 }, none))
  }

  _ = play.play(0, :pluck(23))
  _ = play.play(1, :feel(9))
  _ = play.play(1, :pluck(7))
  _ = play.play(1, :stop)
  _ = play.play(2, :feel(2))
  expect board(play, trio, 2).lines() == [
    "  Dressed by   ann      bob      cassiope",
    "  worth 7       1   2    3   4    5   6",
    "  worth 6       .   8~   9  10   11  12~",
    "  worth 5      13~ 14   15~ 16   17~ 18~",
    "  worth 4      19  20   21  22    x   x",
    "  Your knots   5-dancer  6-dancer  11-1  12~1  17~1  18~1",
    "  Other ties   2-dancer",
    "  Door 1 of 3  ann -2, bob 6, cassiopeia 0   (~ loose, . held, x in the street)",
  ]
  expect accounts(play, trio).lines() == [
    "  ann has -2: -2 for losing bundles 23 and 24",
    "  bob has 6: +6 for holding bundle 7",
    "  cassiopeia has 0",
  ]
}

// Returns all that Bob is shown while the bear is dressed. The others choose their ties by `seed`.
fn seen_by_bob(seed: u32) -> List<Text> {
  var play = Game.new(3, 0), rng = random.new(seed), seen = List<Text>()
  for number in 7..24 {
    anchors = rng.sample(play.bear.numbers_at(:worn), 2)
    move: game.Move = if play.mover() == 1 {
      :tie(number - 1, none)
    } else {
      :tie(anchors[0], if rng.chance(0.5) { anchors[1] } else { none })
    }

    events = play.play(play.mover(), move)
    seen.append(news(play, trio, 1, events))
    seen.append([board(play, trio, 1), accounts(play, trio), prompt(play, trio, 1)])
  }

  seen
}

test "what a player is shown during the dressing doesn't depend on the others' ties" (
  a: u32,
  b: u32,
) {
  expect seen_by_bob(a) == seen_by_bob(b)
}

test "players who are level share the win" {
  expect ending(Game.new(3, 0), trio).contains("goes to ann, bob and cassiopeia!")
}

test explain {
  :not_your_turn   => "It isn't your turn."
  :still_dressing  => "The bear is still being dressed."
  :already_dressed => "The bear is already dressed."
  :not_worn(9)     => "The bear isn't wearing a bundle 9."
  :same_anchor     => "Choose two different bundles, or just one."
  :already_felt    => "You can feel only one bundle in a turn."
  :already_plucked => "You can't retie in a turn when you've plucked."
  :not_loose(9)    => "Bundle 9 isn't loose."
}
