// How a computer chooses a move. It's given a view of the game, and never the game itself.
import random
import ./game { Move, retie_points, street_charge }
import ./view { Knot, Straw, View }

const supposed_ties = 1.5  // for each of the others' bundles, since they make one or two

// A pluck nearly always looks better than a retie, so this is the chance that it reties anyway.
const retie_whim = 0.1

// `felt` is the bundle that it has felt in this turn.
pub fn choose(view: View, felt: Int?, luck: u64) -> Move {
  proved require view.worn.size > 0
  claim view.allows(result)
  claim if result is :pluck(number) { not view.rest_hangs_on(number) }

  // Chance picks the anchors, and decides between bundles that look equally good.
  var rng = random.new(luck), worn = copy view.worn
  rng.shuffle(edit worn)
  if view.is_dressing {
    first = worn[0].number
    return :tie(first, worn.first_where(straw => straw.number != first)?.number)
  }

  grips = view.worn.map(straw => grip_of(view, felt, straw))
  pluckable = worn.filter(straw => not view.rest_hangs_on(straw.number))
  best = pluckable.max_by(straw => pluck_gain(view, felt, grips, straw))
    else panic("something is worn, and the rest can hang on one bundle at most")
  if not view.has_felt { return :feel(best.number) }

  gain = pluck_gain(view, felt, grips, best)
  if view.handful.is_empty()
      and (gain < F64(retie_points) or rng.chance(retie_whim))
      and worn.first_where(straw => straw.is_loose) is some(loose) {
    return :retie(loose.number)
  }

  if gain > 0.0 { :pluck(best.number) } else { :stop }
}

// A guess at what holds a worn bundle on.
data Grip {
  straw: Straw,
  known: List<Knot>,
  hidden: F64,   // how many other ties it's likely to have
  frailty: F64,  // the chance that it has just one tie in all
}

fn grip_of(view: View, felt: Int?, straw: Straw) -> Grip {
  known = view.knots.filter(knot => knot.touches(straw.number))
  hidden = view.worn.sum(other => hidden_ties(felt, straw, other))

  // These come from the Poisson distribution, given that a worn bundle has at least one tie.
  frailty = match known.size {
    0 => if hidden > 0.0 { hidden / (hidden.exp() - 1.0) } else { 1.0 }
    1 => (-hidden).exp()
    else => 0.0
  }

  Grip { straw, known, hidden, frailty }
}

// How many unknown ties there are likely to be between two bundles.
fn hidden_ties(felt: Int?, one: Straw, other: Straw) -> F64 {
  later = if one.number > other.number { one } else { other }
  if one == other
      or later.is_own
      or later.is_innermost
      or felt == one.number
      or felt == other.number {
    return 0.0
  }

  supposed_ties / F64(later.number - 1)
}

// The chance that this bundle's only tie is to `support`.
fn Grip.hangs_from(self, felt: Int?, support: Straw) -> F64 {
  if @straw == support { return 0.0 }
  if @known.first() is some(knot) {
    return if knot.touches(support.number) { @frailty } else { 0.0 }
  }

  if @straw.is_innermost { return 0.0 }  // It's probably still tied to the dancer.
  if @hidden > 0.0 { @frailty * hidden_ties(felt, @straw, support) / @hidden } else { 0.0 }
}

// The points that plucking this bundle would add on average, allowing for a spill.
fn pluck_gain(view: View, felt: Int?, grips: [Grip], straw: Straw) -> F64 {
  var safety = 1.0
  for grip in grips { safety *= 1.0 - grip.hangs_from(felt, straw) }

  // A tug strains one knot, and there's at least one for each worn bundle.
  if not view.handful.is_empty() {
    safety *= 1.0
      - grips.sum(grip => if grip.straw.is_loose { grip.frailty } else { 0.0 }) / F64(grips.size)
  }

  // A spill loses the handful, and is charged for that, this bundle and at least one that fell.
  spill = view.handful.sum() + street_charge * (view.handful.size + 2)
  safety * F64(straw.worth) - (1.0 - safety) * F64(spill)
}
