// Plays random games beside a slow model that's written from the rules. The model takes only one
// thing from the game, which is the knots that chance has strained.
import random
import ./bear { Place }
import ./game { Event, Game, Move, PlayerCount }

data Knot { ends: (Int, Int), tied_by: Int, seen_by: Set<Int> }

type Model {
  players: Int,
  places: Map<Int, Place> = Map(),
  knots: List<Knot> = [],
  handful: List<Int> = [],
  retie_points: Map<Int, Int> = Map(),
}

fn Knot.is_at(self, number: Int) -> Bool { @ends.0 == number or @ends.1 == number }

fn Model.put_on(edit self, seat: Int, anchors: [Int]) {
  number = @places.size + 1
  @places[number] = :worn
  for anchor in anchors {
    @knots.push(Knot { ends: (number, anchor), tied_by: seat, seen_by: Set.of([seat]) })
  }
}

fn Model.hangs_on(self, number: Int, edit visited: Set<Int>) -> Bool {
  if number == 0 { return true }
  if not visited.add(number) { return false }
  for knot in @knots {
    if knot.is_at(number) and @hangs_on(knot.ends.0 + knot.ends.1 - number, edit visited) {
      return true
    }
  }

  false
}

// Returns whether anything fell.
fn Model.settle(edit self, culprit: Int) -> Bool {
  var has_fallen = false
  for number, place in copy @places {
    var visited = Set<Int>()
    if place is :worn and not @hangs_on(number, edit visited) {
      @places[number] = :street(culprit)
      @knots.retain(knot => not knot.is_at(number))
      has_fallen = true
    }
  }

  has_fallen
}

// `loose` has the ends of the knots that were loose before the move.
fn Model.play(edit self, seat: Int, move: Move, loose: [(Int, Int)], events: [Event]) {
  var has_fallen = false
  match move {
    :tie(first, none) => @put_on(seat, [first])
    :tie(first, some(second)) => @put_on(seat, [first, second])
    :feel(number) => for edit knot in @knots {
      if knot.is_at(number) { knot.seen_by.add(seat) }
    }
    :retie(number) => {
      @retie_points.get_or_insert(seat, 0) += 5
      for edit knot in @knots {
        if knot.ends.0 == number and loose.has(knot.ends) {
          knot.tied_by = seat
          knot.seen_by.add(seat)
        }
      }
    }
    :pluck(number) => {
      @places[number] = :held(seat)
      @handful.push(number)
      @knots.retain(knot => not knot.is_at(number))
      has_fallen = @settle(seat)
    }
    :stop => @handful = []
  }

  var is_dancing = false
  for event in events {
    if event is :danced(_) { is_dancing = true }
    :snapped(tie) = event else continue
    at = @knots.find_where(knot => knot.ends == (tie.bundle, tie.anchor)) else panic("no such knot")
    knot = @knots.remove(at)
    if is_dancing { _ = @settle(knot.tied_by) } else if @settle(seat) { has_fallen = true }
  }

  if has_fallen {
    for number in replace(edit @handful, []) { @places[number] = :street(seat) }
  }
}

fn Model.score(self, seat: Int) -> Int {
  var total = @retie_points.get(seat) else 0
  for number, place in @places {
    if place == :held(seat) { total += 7 - (number - 1) / (2 * @players) }
    if place == :street(seat) { total -= 1 }
  }

  total
}

// Many of these are refused.
fn random_move(edit rng: random.Rng, bundles: Int) -> Move {
  number = rng.between(0, bundles + 1)
  match rng.below(8) {
    0 => :tie(number, none)
    1 | 2 => :tie(number, rng.between(0, bundles + 1))
    3 => :feel(number)
    4 => :retie(number)
    5 => :stop
    else => :pluck(number)
  }
}

fn loose_knots(real: Game) -> List<(Int, Int)> {
  ties =
    List.filled_by(real.players, seat => real.bear.ties_known_to(seat)).flat_map(known => known)
  ties.filter(tie => tie.is_loose).map(tie => (tie.bundle, tie.anchor))
}

test "a game agrees with the model on places, charges, scores and who knows what" (
  players: PlayerCount,
  seed: u32,
) {
  var real = Game.new(players, seed), model = Model { players }, rng = random.stream(seed, 1)
  for number in 0..2 * players { model.put_on(number / 2, [0]) }
  while real.stage() is not :over {
    seat = real.mover()
    move = random_move(edit rng, model.places.size)
    if real.refusal(seat, move) is not none { continue }

    loose = loose_knots(real)
    before = copy model
    events = real.play(seat, move)
    model.play(seat, move, loose, events)

    expect real.bear.bundles.map(bundle => bundle.place) == model.places.values()
    for viewer in 0..players {
      expect real.score(viewer) == model.score(viewer)
      expect real.bear.ties_known_to(viewer).map(tie => ((tie.bundle, tie.anchor), tie.knotted_by))
        == model.knots
          .filter(knot => knot.seen_by.has(viewer))
          .map(knot => (knot.ends, knot.tied_by))

      // A tie in the news is one that the viewer knew, or has just uncovered by their own move.
      for event in game.news_for(viewer, events) {
        :uncovered(_, tie) | :snapped(tie) = event else continue
        ends = (tie.bundle, tie.anchor)
        is_uncovered_by_move = match move {
          :tie(_, _) => tie.bundle == model.places.size
          :feel(number) => tie.touches(number)
          :retie(number) => tie.bundle == number and loose.has(ends)
          :pluck(_) | :stop => false
        }

        expect before.knots.any(knot => knot.ends == ends and knot.seen_by.has(viewer))
          or (viewer == seat and is_uncovered_by_move)
      }
    }
  }

  expect model.places.size == 8 * players
}
