// Plays random games beside a slow model that's written from the rules. The model takes nothing
// from the game. It has its own generator, which starts from the same seed. It also has its own
// words, which village/games.tests compares with what each player is sent.
import random
import ./bear { Place }
import ./game { Event, Game, Move, PlayerCount, Stage }

data Knot { ends: (Int, Int), tied_by: Int, seen_by: Set<Int>, is_loose: Bool = false }
data Line { text: Text, only_for: Set<Int>? = none }

pub type Model {
  players: Int,
  names: List<Text>,
  rng: random.Rng,
  pub readonly stage: Stage = :dressing,
  pub readonly mover: Int = 0,
  has_felt: Bool = false,
  places: Map<Int, Place> = Map(),
  knots: List<Knot> = [],
  handful: List<Int> = [],
  retie_points: Map<Int, Int> = Map(),
  snapped: List<Knot> = [],            // in the latest move
  falls: List<(List<Int>, Int)> = [],  // in the latest move, each with who pays for it
  news: List<Line> = [],               // of the latest move
  is_new_turn: Bool = true,            // since the latest move
}

// The names are in seat order.
pub fn Model.new(take names: List<Text>, seed: u32) -> Model {
  var model = Model { players: names.size, names, rng: random.new(seed) }
  for number in 0..2 * model.players { model.put_on(number / 2, [0]) }
  model
}

fn Knot.is_at(self, number: Int) -> Bool { @ends.0 == number or @ends.1 == number }

fn Model.worn(self) -> List<Int> {
  @places.keys().filter(number => @places.get(number) == :worn)
}

fn Model.is_loose(self, number: Int) -> Bool {
  @knots.any(knot => knot.ends.0 == number and knot.is_loose)
}

// Lists every move that the player whose turn it is may make.
pub fn Model.moves(self) -> List<Move> {
  var moves = List<Move>()
  worn = @worn()
  for number in worn {
    if @stage is :dressing {
      for second in worn {
        moves.push(:tie(number, if second == number { none } else { second }))
      }
    } else {
      moves.push(:pluck(number))
      if not @has_felt { moves.push(:feel(number)) }
      if @handful.is_empty() and @is_loose(number) { moves.push(:retie(number)) }
    }
  }

  if @stage is :parade(_) { moves.push(:stop) }
  moves
}

fn Model.put_on(edit self, seat: Int, anchors: [Int]) {
  number = @places.size + 1
  @places[number] = :worn
  for anchor in anchors {
    @knots.push(Knot { ends: (number, anchor), tied_by: seat, seen_by: Set.of([seat]) })
  }
}

fn Model.is_held_on(self, number: Int, edit visited: Set<Int>) -> Bool {
  if number == 0 { return true }
  if not visited.add(number) { return false }
  for knot in @knots {
    if knot.is_at(number) and @is_held_on(knot.ends.0 + knot.ends.1 - number, edit visited) {
      return true
    }
  }

  false
}

fn Model.settle(edit self, culprit: Int) {
  var fallen = List<Int>()
  for number in @worn() {
    var visited = Set<Int>()
    if not @is_held_on(number, edit visited) {
      @places[number] = :street(culprit)
      @knots.retain(knot => not knot.is_at(number))
      fallen.push(number)
    }
  }

  if fallen.is_empty() { return }
  @tell_all("The bear sheds {bundles(fallen)}! {@names[culprit]} is charged {fallen.size}.")
  @falls.push((fallen, culprit))
}

// Strains `count` random knots, oldest first. If nobody tugged, whoever tied each pays for it.
fn Model.strain(edit self, count: Size, tugger: Int?) {
  for ends in @rng.sample(@knots.map(knot => knot.ends), count).sorted() {
    at = @knots.find_where(knot => knot.ends == ends) else continue
    if @knots[at].is_loose {
      knot = @knots.remove(at)
      @whisper(knot.seen_by, "The tie from {ends.0} to {knot.anchor("the dancer")} snaps.")
      @settle(tugger else knot.tied_by)
      @snapped.push(knot)
    } else {
      @knots[at].is_loose = true
    }
  }
}

fn Model.end_turn(edit self) {
  @handful = []
  @has_felt = false
  @mover += 1
  if @mover == @players {
    @mover = 0
    if @places.size < 8 * @players { return }
    @stage = match @stage {
      :dressing => :parade(1)
      :parade(3) | :over => :over
      :parade(door) => :parade(door + 1)
    }

    destination = match @stage {
      :parade(1) => "to the baker's, door 1 of 3"
      :parade(2) => "to the forge, door 2 of 3"
      :parade(_) => "to the inn, door 3 of 3"
      :dressing | :over => "home"
    }

    if not @worn().is_empty() { @tell_all("*** The bear dances {destination}.") }
    @strain((@knots.size + 3) / 4, none)
  }

  if @worn().is_empty() { @stage = :over }
}

fn Model.play(edit self, move: Move) {
  seat = @mover
  name = copy @names[seat]
  match move {
    :tie(first, second) => {
      if second is some(other) { @put_on(seat, [first, other]) } else { @put_on(seat, [first]) }
      @tell_all("{name} puts on bundle {@places.size}.")
      @show_knots(@places.size)
      if @places.size % 2 == 0 { @end_turn() }
    }
    :feel(number) => {
      @has_felt = true
      for edit knot in @knots {
        if knot.is_at(number) { knot.seen_by.add(seat) }
      }

      @tell_all("{name} feels bundle {number}.")
      @show_knots(number)
    }
    :retie(number) => {
      @retie_points.get_or_insert(seat, 0) += 5
      for edit knot in @knots {
        if knot.ends.0 == number and knot.is_loose {
          knot.tied_by = seat
          knot.is_loose = false
          knot.seen_by.add(seat)
        }
      }

      @tell_all("{name} reties bundle {number}, for 5 points.")
      @show_knots(number)
      @end_turn()
    }
    :pluck(number) => {
      @tell_all("{name} plucks bundle {number}, worth {@worth(number)}.")
      @places[number] = :held(seat)
      @handful.push(number)
      @knots.retain(knot => not knot.is_at(number))
      @settle(seat)
      if @falls.is_empty() and @handful.size > 1 and not @worn().is_empty() {
        @tell_all("The bear squirms, and one of its knots takes the strain.")
        @strain(1, seat)
      }

      if not @falls.is_empty() {
        @tell_all("{name} spills {bundles(@handful)}, and is charged {@handful.size}.")
        for spilled in @handful { @places[spilled] = :street(seat) }
        @end_turn()
      } else if @worn().is_empty() {
        @play(:stop)
      }
    }
    :stop => {
      @tell_all(
        if @handful.is_empty() {
          "{name} passes."
        } else {
          "{name} keeps {bundles(@handful)}, for {@at_stake()} points."
        }
      )

      @end_turn()
    }
  }
}

fn Model.forfeit(edit self) {
  @tell_all("{@names[@mover]} has run out of time.")
  if @stage is not :dressing { return @play(:stop) }
  seat = @mover
  while @mover == seat {
    @play(:tie(@rng.choice(@worn()) else panic("it's bare"), none))
  }
}

// Makes the move, or forfeits the turn if there's none.
pub fn Model.step(edit self, move: Move?) {
  @snapped = []
  @falls = []
  @news = []
  seat = @mover
  if move is some(made) { @play(made) } else { @forfeit() }
  @is_new_turn = @mover != seat
}

fn Model.worth(self, number: Int) -> Int { 7 - (number - 1) / (2 * @players) }

fn Model.at_stake(self) -> Int { @handful.sum(number => @worth(number)) }

fn Model.score(self, seat: Int) -> Int {
  var total = @retie_points.get(seat) else 0
  for number, place in @places {
    if place == :held(seat) { total += @worth(number) }
    if place == :street(seat) { total -= 1 }
  }

  total
}

fn Model.tell_all(edit self, take text: Text) { @news.push(Line { text }) }

fn Model.whisper(edit self, take seats: Set<Int>, text: Str) {
  @news.push(Line { text: "  (secret) {text}", only_for: seats })
}

// Tells the mover of each knot that they know at this bundle.
fn Model.show_knots(edit self, number: Int) {
  for knot in @knots.filter(knot => knot.is_at(number) and knot.seen_by.has(@mover)) {
    whose = "{@names[knot.tied_by]}'s {if knot.is_loose { "loose" } else { "tight" }} knot"
    @whisper(Set.of([@mover]), "{knot.ends.0} is tied to {knot.anchor("the dancer")}, by {whose}.")
  }
}

// Returns all the lines that this seat is sent after the latest move.
pub fn Model.heard_by(self, seat: Int) -> List<Text> {
  var lines = @news.filter(line => line.only_for?.has(seat) != false).map(line => line.text)
  if @stage is :over { return lines + @ending() }
  if @is_new_turn and seat == @mover { lines.append(@board(seat)) }
  if @is_new_turn or seat == @mover { lines.push(@prompt(seat)) }
  lines
}

// Returns the lines that this seat is sent when it looks.
pub fn Model.seen_by(self, seat: Int) -> List<Text> {
  @board(seat) + List.filled_by(@players, other => @account(other)) + [@prompt(seat)]
}

fn Model.board(self, seat: Int) -> List<Text> {
  var lines: List<Text> = ["  Dressed by   {@names.map(name => name.pad_end(9)).join("")}"]
  for number, place in @places {
    if (number - 1) % (2 * @players) == 0 { lines.push("  worth {@worth(number)}      ") }
    drawn = match place {
      :worn => "{"{number}".pad_start(2)}{if @is_loose(number) { "~" } else { "" }}"
      :held(_) => " ."
      :street(_) => " x"
    }

    lines[lines.size - 1].add(drawn.pad_end(if number % 2 == 1 { 4 } else { 5 }))
  }

  for (label, is_own) in [("Your knots", true), ("Other ties", false)] {
    known = @knots.filter(knot => knot.seen_by.has(seat) and (knot.tied_by == seat) == is_own)
    for at, knot in known {
      if at % 8 == 0 { lines.push("  {label}   ") }
      mark = if knot.is_loose { "~" } else { "-" }
      lines[lines.size - 1].add("{knot.ends.0}{mark}{knot.anchor("dancer")}  ")
    }
  }

  if @stage is :parade(door) {
    scores = List.filled_by(@players, other => "{@names[other]} {@score(other)}").join(", ")
    lines.push("  Door {door} of 3  {scores}   (~ loose, . held, x in the street)")
  }

  lines.map(line => "{line.trim_end()}")
}

fn Model.prompt(self, seat: Int) -> Text {
  if seat != @mover { return "It's {@names[@mover]}'s turn." }
  next = @places.size + 1
  if @stage is :dressing {
    return "> Put on bundle {next}, worth {@worth(next)}: tie A, or tie A B (from 1 to {next - 1})."
  }

  match (@handful.is_empty(), @has_felt) {
    (true, false) => "> Your move: feel N, pluck N, retie N or stop."
    (true, true) => "> Your move: pluck N, retie N or stop."
    (false, false) => "> You have {@at_stake()} points at stake: feel N, pluck N or stop."
    (false, true) => "> You have {@at_stake()} points at stake: pluck N or stop."
  }
}

// The total is the sum of the parts that are listed, and doesn't come from `score`.
fn Model.account(self, seat: Int) -> Text {
  held = @places.keys().filter(number => @places.get(number) == :held(seat))
  lost = @places.keys().filter(number => @places.get(number) == :street(seat))
  retied = @retie_points.get(seat) else 0
  all_parts: List<(Int, Text)> = [
    (held.sum(number => @worth(number)), "holding {bundles(held)}"),
    (retied, if retied == 5 { "1 retie" } else { "{retied / 5} reties" }),
    (-lost.size, "losing {bundles(lost)}"),
  ]
  parts = all_parts.filter(part => part.0 != 0)
  var line = "  {@names[seat]} has {parts.sum(part => part.0)}"
  for at, (points, reason) in parts {
    line.add(
      "{if at == 0 { ":" } else { ";" }} {if points > 0 { "+" } else { "" }}{points} for {reason}"
    )
  }

  line
}

fn Model.ending(self) -> List<Text> {
  bare = if @worn().is_empty() { "bear is bare, and the " } else { "" }
  var lines: List<Text> = ["*** The {bare}parade is over."], winners = List<Text>()
  scores = List.filled_by(@players, seat => @score(seat))
  for score in reverse Set.of(scores).keys().sorted() {
    for seat in 0..@players {
      if scores[seat] != score { continue }
      lines.push(@account(seat))
      if scores.all(other => other <= score) { winners.push(@names[seat]) }
    }
  }

  lines + ["The year's luck goes to {in_a_row(winners)}! Type \"start\" to play again."]
}

fn Knot.anchor(self, dancer: Str) -> Text {
  if @ends.1 == 0 { dancer } else { "{@ends.1}" }
}

fn bundles(numbers: [Int]) -> Text {
  if numbers is [only] { return "bundle {only}" }
  "bundles {in_a_row(numbers.map(number => "{number}"))}"
}

fn in_a_row(items: [Text]) -> Text {
  var text = Text()
  for at, item in items {
    if at > 0 {
      text.add(if at == items.size - 1 { " and " } else { ", " })
    }

    text.add(item)
  }

  text
}

// Tries every kind of move on every number, some of which no bundle has.
fn expect_same_moves(real: Game, model: Model, other: Int) {
  var tried: List<Move> = [:stop]
  for number in -1..=model.places.size + 1 {
    tried.extend([Move.feel(number), :pluck(number), :retie(number)])
    tried.extend([Move.tie(number, none), :tie(number, other), :tie(other, number)])
  }

  allowed = Set.of(model.moves())
  for move in tried {
    expect (real.refusal(model.mover, move) is none) == allowed.has(move)
  }

  for seat in 0..model.players {
    if seat != model.mover { expect real.refusal(seat, :stop) == :not_your_turn }
  }
}

fn expect_same_state(real: Game, model: Model) {
  expect (real.stage(), real.mover(), real.handful) == (model.stage, model.mover, model.handful)
  expect real.bear.bundles.map(bundle => bundle.place) == model.places.values()
  expect model.places.keys().all(number => real.bear.is_loose(number) == model.is_loose(number))
  for viewer in 0..model.players {
    expect real.score(viewer) == model.score(viewer)
    expect real.bear.ties_known_to(viewer)
        .map(tie => ((tie.bundle, tie.anchor), tie.knotted_by, tie.is_loose))
      == model.knots
        .filter(knot => knot.seen_by.has(viewer))
        .map(knot => (knot.ends, knot.tied_by, knot.is_loose))
  }
}

// Everyone hears of every fall, and of each snap of a knot that they knew.
fn expect_same_losses(news: [Event], model: Model, viewer: Int) {
  expect news.filter(event => event is :fell(_, _))
    == model.falls.map(((fallen, culprit)) => Event.fell(fallen, culprit))
  expect news.filter_map(event => if event is :snapped(tie) {
    (tie.bundle, tie.anchor)
  } else {
    none
  }) == model.snapped.filter(knot => knot.seen_by.has(viewer)).map(knot => knot.ends)
}

// A tie in the news is one that the viewer knew, or has just uncovered by their own move.
fn expect_no_secret(news: [Event], before: Model, viewer: Int, move: Move?) {
  for event in news {
    :uncovered(_, tie) | :snapped(tie) = event else continue
    known = before.knots.first_where(knot => knot.ends == (tie.bundle, tie.anchor))
    is_uncovered_by_move = match move {
      none | some(:tie(_, _)) => tie.bundle > before.places.size
      some(:feel(number)) => tie.touches(number)
      some(:retie(number)) => tie.bundle == number and known?.is_loose == true
      some(:pluck(_) | :stop) => false
    }

    expect (known is some(knot) and knot.seen_by.has(viewer))
      or (viewer == before.mover and is_uncovered_by_move)
  }
}

// Timid players leave enough on the bear for several knots to snap in one dance, and greedy ones
// strip it.
pub table Temper | plucks_in_ten: Int {
  timid          | 1
  bold           | 5
  greedy         | 9
}

// Returns none for a forfeit.
pub fn random_move(edit rng: random.Rng, model: Model, temper: Temper) -> Move? {
  if rng.below(20) == 0 { return none }
  moves = model.moves()
  if model.stage is :dressing {
    is_single = rng.below(3) == 0
    return rng.choice(moves.filter(move => (move is :tie(_, none)) == is_single))
  }

  if rng.below(10) < temper.plucks_in_ten {
    // The outermost bundle is the likeliest to come away cleanly.
    return :pluck(
      try if rng.below(4) == 0 { rng.choice(model.worn()) } else { model.worn().last() }
    )
  }

  if rng.below(4) == 0 { return :stop }
  rng.choice(moves.filter(move => move is not :pluck(_)))
}

test "a game agrees with the model on moves, turns, places, charges, scores and who knows what" (
  players: PlayerCount,
  temper: Temper,
  seed: u32,
) {
  var real = Game.new(players, seed)
  var model = Model(List.filled_by(players, seat => "p{seat}"), seed)
  var rng = random.stream(seed, 1)
  while model.stage is not :over {
    expect_same_moves(real, model, rng.between(0, model.places.size + 1))

    before = copy model
    move = random_move(edit rng, model, temper)
    events = if move is some(made) { real.play(model.mover, made) } else { real.forfeit_turn() }
    model.step(move)

    expect_same_state(real, model)
    for viewer in 0..players {
      news = game.news_for(viewer, events)
      expect_same_losses(news, model, viewer)
      expect_no_secret(news, before, viewer, move)
    }
  }

  expect model.places.size == 8 * players
  expect real.refusal(real.mover(), :stop) == :not_your_turn
}
