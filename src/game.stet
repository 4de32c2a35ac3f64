// The rules of one game: whose turn it is, which moves are allowed, and what they score.
part game_rules, proofs/game

import random
import ./bear { Bear, Shake, Snap, is_settled_from, reveals_nothing }
import ./ties { Seat, Tie, dancer, is_connected, is_remnant }

pub const min_players = 3
pub const max_players = 5
pub const bundles_per_turn = 2
pub const doors = 3
pub const retie_points = 5
pub const street_charge = 1  // for each bundle

// What a bundle is worth in each layer, from the innermost. Each player has one turn for each
// layer, and then one at each door.
pub const layer_worths: List<Int> = [7, 6, 5, 4]

pub type PlayerCount = Int where min_players <= it <= max_players
pub type Stage = dressing | parade(door: Int) | over
pub type Move = tie(first: Int, second: Int?) | feel(Int) | pluck(Int) | retie(Int) | stop

pub type Refusal =
  | not_your_turn
  | still_dressing
  | already_dressed
  | not_worn(Int)
  | same_anchor
  | already_felt
  | already_plucked
  | not_loose(Int)

// Something that happened. Those that hold a tie are secret, so pass them through `news_for`.
pub type Event =
  | dressed(Seat, bundle: Int)
  | felt(Seat, bundle: Int)
  | retied(Seat, bundle: Int)
  | plucked(Seat, bundle: Int)
  | tugged
  | stopped(Seat, handful: List<Int>)
  | spilled(Seat, handful: List<Int>)
  | danced(to_door: Int?)  // The last dance leads home.
  | fell(bundles: List<Int>, culprit: Seat)
  | uncovered(Seat, Tie)
  | snapped(Tie)

pub type Game {
  pub readonly players: PlayerCount,
  pub readonly bear: Bear,
  pub readonly turn: Size,               // how many turns have ended
  pub readonly handful: List<Int> = [],  // what has been plucked in this turn, and isn't yet safe
  pub readonly has_felt: Bool = false,   // in this turn
  retiers: List<Seat> = [],              // who made each retie
  rng: random.Rng,
}
  // While it's being dressed, there's always something to tie a bundle to.
  claim @turn >= 4 * @players or wears(@bear, 1)

// The innermost layer has only the dancer to be tied to, so it's put on without asking.
pub fn Game.new(players: PlayerCount, seed: i128) -> Game {
  claim identical(result.rng, random.new(seed))

  var bear = Bear.new()
  for at in 0..players * bundles_per_turn {
    bear.dress(at / bundles_per_turn, layer_worths[0], [dancer])
  }

  Game { players, bear, turn: players, rng: random.new(seed) }
}

// A round is one turn for each player.
fn Game.round(self) -> Size { @turn / @players }

pub fn Game.stage(self) -> Stage {
  // A game lasts seven rounds at most, and only a bare bear ends it sooner.
  claim (result is :over)
    == (@turn >= 7 * @players or every bundle in @bear.bundles { bundle.place is not :worn })

  door = @round() - layer_worths.size + 1
  if door < 1 {
    :dressing
  } else if door <= doors and not @bear.is_bare() {
    :parade(door)
  } else {
    :over
  }
}

// Whose turn it is.
pub fn Game.mover(self) -> Seat { @turn % @players }

// What the next bundle to be put on is worth.
pub fn Game.next_worth(self) -> Int { layer_worths[@round()] }

// Says why this player can't make this move, or returns none if they can.
pub fn Game.refusal(self, seat: Seat, move: Move) -> Refusal? {
  claim (result is none) == @allows(seat, move)

  if @stage() is :over or seat != @mover() { return :not_your_turn }
  if @stage() is :dressing and move is not :tie(_, _) { return :still_dressing }
  match move {
    :tie(_, _) if @stage() is not :dressing => :already_dressed
    :tie(number, _) | :feel(number) | :pluck(number) | :retie(number)
      if not @bear.is_worn(number) => :not_worn(number)
    :tie(_, some(number)) if not @bear.is_worn(number) => :not_worn(number)
    :tie(first, second) if second == first => :same_anchor
    :feel(_) if @has_felt => :already_felt
    :retie(_) if not @handful.is_empty() => :already_plucked
    :retie(number) if not @bear.is_loose(number) => :not_loose(number)
    :tie(_, _) | :feel(_) | :pluck(_) | :retie(_) | :stop => none
  }
}

pub fn Game.play(edit self, seat: Seat, move: Move) -> List<Event> fails Refusal {
  // Nobody can move for another player, and a move that's refused changes nothing.
  claim if seat != (old self).mover() { fails }
  claim succeeds == (old self).allows(seat, move)
  claim fails == ((old self).refusal(seat, move) is not none)
  claim if fails { identical(self, old self) }
  claim @follows(old self)

  // This says who knows each tie afterward, and who pays for each fall, in a dance as well.
  claim if succeeds { @results_from(old self, move) }
  claim if succeeds { news_follows(old @bear, result, seat, move) }

  // Nobody else is charged for a move, apart from in the dance at the end of a round.
  claim if @turn == old @turn or @turn % @players != 0 {
    every at, bundle in old @bear.bundles {
      if @bear.bundles[at].place is :street(culprit) {
        culprit == seat or bundle.place == :street(culprit)
      }
    }
  }

  // No move turns the game back, or skips anyone's turn.
  claim @players == old @players and old @turn <= @turn <= old @turn + 1

  // No turn can go on forever.
  claim if succeeds { @is_further_than(old self) }

  // A handful holds only what was plucked in this turn.
  claim every number in @handful {
    @turn == old @turn and ((old @handful).has(number) or move == :pluck(number))
  }

  if @refusal(seat, move) is some(refusal) { fail refusal }
  var events = List<Event>()
  match move {
    :tie(first, none) => @dress(edit events, [first])
    :tie(first, some(second)) => @dress(edit events, [first, second])
    :feel(number) => @feel(edit events, number)
    :pluck(number) => @pluck(edit events, number)
    :retie(number) => @retie(edit events, number)
    :stop => {
      prove @moves_to(@bear, seat, :stop)
      @stop(edit events)
    }
  }

  events
}

// Makes the rest of the turn's moves for a player who has run out of time. It ties bundles at
// random, or keeps the handful.
pub fn Game.forfeit_turn(edit self) -> List<Event> {
  require @stage() is not :over
  claim @turn == old @turn + 1 and @handful.is_empty() and @players == old @players
  claim terminates
  claim @follows(old self)
  claim if (old self).stage() is not :dressing { @results_from(old self, :stop) }
  claim knowledge_follows(old @bear, @bear, (old self).mover(), :stop)
  claim news_follows(old @bear, result, (old self).mover(), :stop)
  claim charges_are_earned(old @bear, @bear, none)

  var events = List<Event>()
  if @stage() is not :dressing {
    prove @moves_to(@bear, @mover(), :stop)
    @stop(edit events)
    return events
  }

  turn = @turn
  while @turn == turn {
    decreases if @turn == turn { 2 - @bear.bundles.size % 2 } else { 0 }
    invariant knowledge_follows(old @bear, @bear, (old self).mover(), :stop)
    invariant if @turn == turn {
      (every at, bundle in old @bear.bundles { @bear.bundles[at] == bundle })
        and every tie in @bear.all_ties() { not tie.is_loose or (old @bear).all_ties().has(tie) }
    }

    // So the panic can't be reached.
    prove @bear.numbers_at(:worn).has(1)
    anchor = @rng.choice(@bear.numbers_at(:worn)) else panic("nothing falls while it's dressed")
    @dress(edit events, [anchor])
  }

  events
}

fn Game.dress(edit self, edit events: List<Event>, anchors: [Int]) {
  proved require anchors.size > 0 and every anchor in anchors { @bear.is_worn(anchor) }
  proved require every j in 0..anchors.size {
    every i in 0..j { anchors[i] != anchors[j] }
  }

  claim @results_from(old self, :tie(anchors[0], anchors.get(1)))
  claim @is_further_than(old self)
  claim @follows(old self)
  claim every event in events {
    if event is :uncovered(_, tie) | :snapped(tie) {
      (old events).has(event) or is_rightly_known(tie, old @bear, (old self).mover(), :stop)
    }
  }

  seat = @mover()
  @bear.dress(seat, @next_worth(), anchors)
  number = @bear.bundles.size
  events.push(:dressed(seat, number))
  @report_ties(edit events, number)
  spec dressed = @bear
  if number % bundles_per_turn == 0 { @end_turn(edit events) }
  proof move_then_dance(old self, dressed, self, :tie(anchors[0], anchors.get(1)))
}

fn Game.feel(edit self, edit events: List<Event>, number: Int) {
  claim @results_from(old self, :feel(number))
  claim if (old events).is_empty() {
    news_follows(old @bear, events, (old self).mover(), :feel(number))
  }

  @bear.feel(@mover(), number)
  @has_felt = true
  events.push(:felt(@mover(), number))
  @report_ties(edit events, number)
}

fn Game.retie(edit self, edit events: List<Event>, number: Int) {
  claim @results_from(old self, :retie(number))
  claim if (old events).is_empty() {
    news_follows(old @bear, events, (old self).mover(), :retie(number))
  }

  claim @follows(old self)

  @bear.retie(@mover(), number)
  prove (old self).moves_to(@bear, @mover(), :retie(number))
  @retiers.push(@mover())
  events.push(:retied(@mover(), number))
  @report_ties(edit events, number)
  @end_turn(edit events)
}

// Each pluck after a turn's first also tugs a knot. If anything falls, the handful is spilled and
// the turn is over.
fn Game.pluck(edit self, edit events: List<Event>, number: Int) {
  proved require @round() >= layer_worths.size
  claim @results_from(old self, :pluck(number))
  claim if (old events).is_empty() {
    news_follows(old @bear, events, (old self).mover(), :pluck(number))
  }

  claim @follows(old self)
  claim @handful.is_empty() or (@turn == old @turn and @handful == old @handful + [number])
  claim @is_further_than(old self)

  seat = @mover()
  fallen = @bear.pluck(seat, number)
  spec plucked = @bear
  prove (old self).moves_to(@bear, seat, :pluck(number))
  @handful.push(number)
  events.push(:plucked(seat, number))
  if not fallen.is_empty() {
    events.push(:fell(fallen, seat))
    @spill(edit events)
    proof spill_is_part_of_pluck(old self, plucked, self, number)
    return
  }

  if @bear.is_bare() { return @stop(edit events) }

  // The turn goes on from here, unless a tug spills the handful.
  prove @turn == old @turn and @handful == old @handful + [number]
  if @handful.size > 1 {
    events.push(:tugged)
    has_fallen = @shake(edit events, :tug(seat))
    proof quiet_change_keeps_knowledge(old @bear, plucked, @bear, seat, :pluck(number))
    proof tug_is_part_of_pluck(old self, plucked, @bear, number)
    prove (old self).moves_to(@bear, seat, :pluck(number))
    if not has_fallen { return }

    spec tugged = @bear
    prove every at, bundle in old @bear.bundles {
      bundle.place is :worn or tugged.bundles[at] == bundle
    }

    @spill(edit events)
    proof spill_is_part_of_pluck(old self, tugged, self, number)
  }
}

fn Game.spill(edit self, edit events: List<Event>) {
  proved require @round() >= layer_worths.size
  claim @follows(old self) and @handful.is_empty() and @turn == old @turn + 1
  claim adds_news_of(old @bear, old events, events)
  claim any spilled: Bear {
    is_spilled(old @bear, spilled, (old self).mover()) and @ends_turn_from(spilled, old @turn)
  }

  @bear.spill(@mover(), @handful)
  events.push(:spilled(@mover(), @handful))
  @end_turn(edit events)
}

fn Game.stop(edit self, edit events: List<Event>) {
  events.push(:stopped(@mover(), @handful))
  @end_turn(edit events)
}

// The bear dances to each door, and home from the last.
fn Game.end_turn(edit self, edit events: List<Event>) {
  claim @ends_turn_from(old @bear, old @turn)
  claim @turn == old @turn + 1 and @handful.is_empty()
  claim adds_news_of(old @bear, old events, events)

  @turn += 1
  @handful = []
  @has_felt = false
  if @turn % @players != 0 or @bear.is_bare() { return }
  match @stage() {
    :dressing => return
    :parade(door) => events.push(:danced(door))
    :over => events.push(:danced(none))
  }

  _ = @shake(edit events, :dance)
}

// Returns whether anything fell.
fn Game.shake(edit self, edit events: List<Event>, cause: Shake) -> Bool {
  proved require @round() >= layer_worths.size
  claim is_settled_from(old @bear.bundles, @bear.bundles)
  claim reveals_nothing((old @bear).all_ties(), @bear.all_ties())
  claim identical(self, Game { ..old self, bear: @bear, rng: @rng })
  claim any snaps: List<Snap> { @bear.is_shaken_from(old @bear, cause, snaps) }
  claim adds_news_of(old @bear, old events, events)

  snaps = @bear.shake(edit @rng, cause)
  for snap in snaps {
    events.push(:snapped(snap.tie))
    if not snap.fallen.is_empty() { events.push(:fell(snap.fallen, snap.culprit)) }
  }

  snaps.any(snap => not snap.fallen.is_empty())
}

// Tells the player whose turn it is all that they know of the ties at this bundle.
fn Game.report_ties(self, edit events: List<Event>, number: Int) {
  claim adds_news_of(@bear, old events, events)

  for tie in @bear.ties_known_to(@mover()) {
    if tie.touches(number) { events.push(:uncovered(@mover(), tie)) }
  }
}

// Returns the events that this player may hear of.
pub fn news_for(seat: Seat, events: [Event]) -> List<Event> {
  claim every event in result {
    if event is :uncovered(_, tie) | :snapped(tie) { tie.known_to.has(seat) }
  }

  // All that's held back is what others uncover, and news of ties that the player doesn't know.
  claim every event in events {
    result.has(event) or match event {
      :uncovered(finder, tie) => finder != seat or not tie.known_to.has(seat)
      :snapped(tie) => not tie.known_to.has(seat)
      else => false
    }
  }

  events.filter(event => match event {
    :uncovered(finder, tie) => finder == seat and tie.known_to.has(seat)
    :snapped(tie) => tie.known_to.has(seat)
    :dressed(_, _) | :felt(_, _) | :retied(_, _) | :plucked(_, _) | :tugged => true
    :stopped(_, _) | :spilled(_, _) | :danced(_) | :fell(_, _) => true
  })
}

// This counts the handful, although that can still be spilled.
pub fn Game.score(self, seat: Seat) -> Int {
  held = @bear.bundles.filter(bundle => bundle.place == :held(seat)).sum(bundle => bundle.worth)
  lost = @bear.numbers_at(:street(seat)).size
  held + retie_points * @reties_by(seat) - street_charge * lost
}

pub fn Game.reties_by(self, seat: Seat) -> Int { @retiers.count(retier => retier == seat) }
