// What the player whose turn it is can see of a game: their board and their prompt, as data.
import ./game { Game, Move, bundles_per_turn }
import ./ties { dancer }

// A bundle that's still worn.
pub data Straw { number: Int, worth: Int, is_innermost: Bool, is_own: Bool, is_loose: Bool }

// A tie that the player knows. Unlike a Tie, it doesn't say who else does.
pub data Knot { bundle: Int, anchor: Int, is_loose: Bool }

pub data View {
  is_dressing: Bool,
  worn: List<Straw>,
  knots: List<Knot>,
  handful: List<Int>,  // what each of its bundles is worth
  has_felt: Bool,
}

pub fn View.new(play: Game) -> View {
  claim if play.stage() is not :over {
    result.worn.size > 0 and every move: Move {
      if result.allows(move) { play.allows(play.mover(), move) }
    }
  }

  claim every number: Int {
    if play.rest_hangs_on(number) { result.rest_hangs_on(number) }
  }

  bear = play.bear
  View {
    is_dressing: play.stage() is :dressing,
    worn: worn_straw(play),
    knots: bear.ties_known_to(play.mover())
      .map(tie => Knot { bundle: tie.bundle, anchor: tie.anchor, is_loose: tie.is_loose }),
    handful: play.handful.map(number => bear.bundles[number - 1].worth),
    has_felt: play.has_felt,
  }
}

fn worn_straw(play: Game) -> List<Straw> {
  play.bear.numbers_at(:worn).map(number => straw_at(play, number))
}

fn straw_at(play: Game, number: Int) -> Straw {
  bundle = play.bear.bundles[number - 1]
  Straw {
    number,
    worth: bundle.worth,
    is_innermost: number <= bundles_per_turn * play.players,
    is_own: bundle.dressed_by == play.mover(),
    is_loose: play.bear.is_loose(number),
  }
}

// Whether other bundles are worn, and it's plain that they would all fall with this one.
pub fn View.rest_hangs_on(self, number: Int) -> Bool {
  @worn.any(straw => straw.number != number)
    and not @worn.any(straw => straw.number != number and @may_be_tied_to_dancer(straw))
}

// Only the innermost can be, and a player knows when such a knot of their own has snapped.
fn View.may_be_tied_to_dancer(self, straw: Straw) -> Bool {
  straw.is_innermost
    and (not straw.is_own
      or @knots.any(knot => knot.touches(straw.number) and knot.touches(dancer)))
}

// A view is the same whatever the ties that its player doesn't know, and whatever chance has in
// store.
// Nothing calls this.
pub fn view_keeps_secrets(one: Game, other: Game) -> Bool {
  proved require one.looks_like(other, one.turn % one.players)
  claim result

  first = View.new(one)
  second = View.new(other)
  prove one.stage() == other.stage() and one.mover() == other.mover()
  prove every number in 1..=one.bear.bundles.size {
    straw_at(one, number) == straw_at(other, number)
  }

  first == second
}

// Whether the player can tell from their view that a move is allowed.
pub spec fn View.allows(self, move: Move) -> Bool {
  match move {
    :tie(first, none) => @is_dressing and @shows(first)
    :tie(first, some(second)) =>
      @is_dressing and @shows(first) and @shows(second) and first != second
    :feel(number) => not @is_dressing and @shows(number) and not @has_felt
    :pluck(number) => not @is_dressing and @shows(number)
    :retie(number) => not @is_dressing
      and @handful.size == 0
      and any straw in @worn { straw.number == number and straw.is_loose }
    :stop => not @is_dressing
  }
}

pub spec fn View.shows(self, number: Int) -> Bool {
  any straw in @worn { straw.number == number }
}

pub fn Knot.touches(self, end: Int) -> Bool { @bundle == end or @anchor == end }
