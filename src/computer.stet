// Plays a computer's turn, by the same moves that a person makes.
import random
import ./game { Event, Game }
import ./strategy
import ./view { View }

// Makes every move of the turn. `seed` is the computer's own luck, which isn't the game's.
pub fn take_turn(edit play: Game, seed: u64) -> List<Event> {
  // It never holds up a game: no move is refused, and the turn comes to an end.
  claim before Game.play(played, seat, move) { played.allows(seat, move) }
  claim terminates
  claim play.turn == old play.turn + 1 or play.stage() is :over

  // It never plucks what plainly holds up the rest of the bear.
  claim before Game.play(played, _, move) {
    if move is :pluck(number) { not played.rest_hangs_on(number) }
  }

  // It can't cheat: each move is chosen from a view, and is made in this turn.
  claim before Game.play(played, _, move) {
    played.turn == old play.turn and last strategy.choose returned chosen and move == chosen
  }

  claim before View.new(seen) {
    seen.turn == old play.turn and seen.players == old play.players
  }

  claim before strategy.choose(given, _, _) {
    last View.new returned made and identical(given, made)
  }

  // Nor can it try a move on a copy: each is made in the game that the last one left, and is kept.
  claim before Game.play(played, _, _) {
    Game.play never called or (last Game.play(left) returned _ and identical(played, left))
  }

  claim Game.play never called or (last Game.play(left) returned _ and identical(play, left))

  var events = List<Event>(), luck = random.new(seed), felt: Int? = none
  turn = play.turn
  while play.turn == turn and play.stage() is not :over {
    decreases if play.turn == turn { 1 + play.most_moves_left() } else { 0 }

    move = strategy.choose(View.new(play), felt, luck.next())
    events.append(play.play(play.mover(), move) catch _ { panic("it chooses only allowed moves") })
    if move is :feel(number) { felt = number }
  }

  events
}
