// The rules of one game: whose turn it is, which moves are allowed, and what they score.
import random
import ./bear { Bear }
import ./ties { Seat, Tie, dancer }

pub const min_players = 3
pub const max_players = 5
pub const bundles_per_turn = 2

// What a bundle is worth in each layer, from the innermost. Each player has one turn for each
// layer.
pub const layer_worths: List<Int> = [5, 4, 3, 2]

pub type PlayerCount = Int where min_players <= it <= max_players
pub type Stage = dressing | over
pub type Move = tie(first: Int, second: Int?)

pub type Refusal = not_your_turn | not_worn(Int) | same_anchor

// Something that happened. Those that hold a tie are secret, so pass them through `news_for`.
pub type Event = dressed(Seat, bundle: Int) | uncovered(Seat, Tie)

pub type Game {
  pub readonly players: PlayerCount,
  pub readonly bear: Bear = Bear.new(),
  pub readonly turn: Size = 0,  // how many turns have ended
  rng: random.Rng,
}

// The innermost layer has only the dancer to be tied to, so it's put on without asking.
pub fn Game.new(players: PlayerCount, seed: i128) -> Game {
  var game = Game { players, rng: random.new(seed) }
  for seat in 0..players {
    for _ in 0..bundles_per_turn { game.bear.dress(seat, layer_worths[0], [dancer]) }
  }

  game.turn = players
  game
}

// A round is one turn for each player.
fn Game.round(self) -> Size { @turn / @players }

pub fn Game.stage(self) -> Stage {
  if @round() < layer_worths.size { :dressing } else { :over }
}

// Whose turn it is.
pub fn Game.mover(self) -> Seat { @turn % @players }

// What the next bundle to be put on is worth.
pub fn Game.next_worth(self) -> Int { layer_worths[@round()] }

// Says why this player can't make this move, or returns none if they can.
pub fn Game.refusal(self, seat: Seat, move: Move) -> Refusal? {
  if @stage() is :over or seat != @mover() { return :not_your_turn }
  :tie(first, second) = move
  if not @bear.is_worn(first) { return :not_worn(first) }
  if second is some(number) and not @bear.is_worn(number) { return :not_worn(number) }
  if second == first { :same_anchor } else { none }
}

pub fn Game.play(edit self, seat: Seat, move: Move) -> List<Event> fails Refusal {
  // Nobody can move for another player, and a move that's refused changes nothing.
  claim if seat != (old self).mover() { fails }
  claim fails == ((old self).refusal(seat, move) is not none)
  claim if fails { identical(self, old self) }

  if @refusal(seat, move) is some(refusal) { fail refusal }
  var events = List<Event>()
  match move {
    :tie(first, none) => @dress(edit events, [first])
    :tie(first, some(second)) => @dress(edit events, [first, second])
  }

  events
}

fn Game.dress(edit self, edit events: List<Event>, anchors: [Int]) {
  proved require anchors.size > 0 and every anchor in anchors { @bear.is_worn(anchor) }

  seat = @mover()
  @bear.dress(seat, @next_worth(), anchors)
  number = @bear.bundles.size
  events.push(:dressed(seat, number))
  @report_ties(edit events, number)
  if number % bundles_per_turn == 0 { @turn += 1 }
}

// Tells the player whose turn it is all that they know of the ties at this bundle.
fn Game.report_ties(self, edit events: List<Event>, number: Int) {
  for tie in @bear.ties_known_to(@mover()) {
    if tie.touches(number) { events.push(:uncovered(@mover(), tie)) }
  }
}

// Returns the events that this player may hear of.
pub fn news_for(seat: Seat, events: [Event]) -> List<Event> {
  claim every event in result {
    if event is :uncovered(_, tie) { tie.known_to.has(seat) }
  }

  events.filter(event => match event {
    :uncovered(finder, tie) => finder == seat and tie.known_to.has(seat)
    :dressed(_, _) => true
  })
}
