// Plays a computer's turn, by the same moves that a person makes.
import random
import ./game { Event, Game }
import ./strategy
import ./view { View }

// Makes every move of the turn. `seed` is the computer's own luck, which isn't the game's.
pub fn take_turn(edit play: Game, seed: u64) -> List<Event> {
  require play.stage() is not :over

  var events = List<Event>(), luck = random.new(seed), felt: Int? = none
  turn = play.turn
  while play.turn == turn {
    move = strategy.choose(View.new(play), felt, luck.next())
    events.append(play.play(play.mover(), move) catch _ { panic("it chooses only allowed moves") })
    if move is :feel(number) { felt = number }
  }

  events
}
