// What the player whose turn it is can see of a game: their board and their prompt, as data.
import ./game { Game, bundles_per_turn }

// A bundle that's still worn.
pub data Straw { number: Int, worth: Int, is_innermost: Bool, is_own: Bool, is_loose: Bool }

// A tie that the player knows. Unlike a Tie, it doesn't say who else does.
pub data Knot { bundle: Int, anchor: Int, is_loose: Bool }

pub data View {
  is_dressing: Bool,
  dressed: Int,  // how many bundles have been put on
  worn: List<Straw>,
  knots: List<Knot>,
  handful: List<Int>,  // what each of its bundles is worth
  has_felt: Bool,
}

pub fn View.new(play: Game) -> View {
  bear = play.bear
  View {
    is_dressing: play.stage() is :dressing,
    dressed: bear.bundles.size,
    worn: bear.numbers_at(:worn).map(number => Straw {
      number,
      worth: bear.bundles[number - 1].worth,
      is_innermost: number <= bundles_per_turn * play.players,
      is_own: bear.bundles[number - 1].dressed_by == play.mover(),
      is_loose: bear.is_loose(number),
    }),
    knots: bear.ties_known_to(play.mover())
      .map(tie => Knot { bundle: tie.bundle, anchor: tie.anchor, is_loose: tie.is_loose }),
    handful: play.handful.map(number => bear.bundles[number - 1].worth),
    has_felt: play.has_felt,
  }
}

pub fn Knot.touches(self, end: Int) -> Bool { @bundle == end or @anchor == end }
