// Puts a game into words for one player. Each function takes the players' names in seat order.
part story_secrecy

import ./bear { Bundle }
import ./game { Move, Event, Game, Refusal, bundles_per_turn, doors, retie_points, street_charge }
import ./ties { Seat, Tie, dancer }

const column_width = 9
const ties_per_line = 8
const households: [Str; doors] = ["the baker's", "the forge", "the inn"]

// Returns all that a player is told once a game has begun, or a move has been made in it.
pub fn update(play: Game, names: [Text], viewer: Seat, events: [Event], is_new_turn: Bool) -> Text {
  var lines = news(play, names, viewer, events)
  if play.stage() is :over {
    lines.push(ending(play, names))
  } else if is_new_turn or viewer == play.mover() {
    if is_new_turn and viewer == play.mover() { lines.push(board(play, names, viewer)) }
    lines.push(prompt(play, names, viewer))
  }

  lines.join("\n")
}

// Returns all that a player is told when they look.
pub fn overview(play: Game, names: [Text], viewer: Seat) -> Text {
  [board(play, names, viewer), accounts(play, names), prompt(play, names, viewer)].join("\n")
}

// Returns a line for each event that this player may hear of.
fn news(play: Game, names: [Text], viewer: Seat, events: [Event]) -> List<Text> {
  describe(play.bear.bundles, names, game.news_for(viewer, events))
}

fn describe(straw: [Bundle], names: [Text], events: [Event]) -> List<Text> {
  events.map(event => match event {
    :dressed(seat, number) => "{names[seat]} puts on bundle {number}."
    :felt(seat, number) => "{names[seat]} feels bundle {number}."
    :retied(seat, number) => "{names[seat]} reties bundle {number}, for {retie_points} points."
    :plucked(seat, number) =>
      "{names[seat]} plucks bundle {number}, worth {worth(straw, [number])}."
    :tugged => "The bear squirms, and one of its knots takes the strain."
    :stopped(seat, []) => "{names[seat]} passes."
    :stopped(seat, kept) => "{names[seat]} keeps {bundles(kept)}, for {worth(straw, kept)} points."
    :spilled(seat, lost) => "{names[seat]} spills {bundles(lost)}, and is charged {charge(lost)}."
    :danced(some(door)) => "*** The bear dances to {households[door - 1]}, door {door} of {doors}."
    :danced(none) => "*** The bear dances home."
    :fell(lost, seat) => "The bear sheds {bundles(lost)}! {names[seat]} is charged {charge(lost)}."
    :uncovered(_, tie) => "  (secret) {describe_tie(names, tie)}"
    :snapped(tie) => "  (secret) The tie from {tie.bundle} to {anchor_name(tie)} snaps."
  })
}

fn worth(straw: [Bundle], numbers: [Int]) -> Int { numbers.sum(number => straw[number - 1].worth) }

fn charge(numbers: [Int]) -> Int { numbers.size * street_charge }

fn bundles(numbers: [Int]) -> Text {
  "{if numbers.size == 1 { "bundle" } else { "bundles" }} {listed(numbers.map(number => "{number}"))}"
}

// As in "a, b and c".
fn listed(items: [Text]) -> Text {
  if items.size <= 1 { return items.join("") }
  "{items[..items.size - 1].join(", ")} and {items[items.size - 1]}"
}

fn anchor_name(tie: Tie) -> Text {
  if tie.anchor == dancer { "the dancer" } else { "{tie.anchor}" }
}

fn describe_tie(names: [Text], tie: Tie) -> Text {
  grip = if tie.is_loose { "loose" } else { "tight" }
  "{tie.bundle} is tied to {anchor_name(tie)}, by {names[tie.knotted_by]}'s {grip} knot."
}

// Draws the bear with a row for each layer and a column for each dresser, and lists the ties that
// this player knows.
fn board(play: Game, names: [Text], viewer: Seat) -> Text {
  var lines = grid(play.bear.bundles, names, cells(play))
  known = play.bear.ties_known_to(viewer)
  lines.append(tie_rows("Your knots", known.filter(tie => tie.knotted_by == viewer)))
  lines.append(tie_rows("Other ties", known.filter(tie => tie.knotted_by != viewer)))
  if play.stage() is :parade(door) {
    lines.push(row("Door {door} of {doors}", [
      "{scores(play, names).join(", ")}   (~ loose, . held, x in the street)",
    ]))
  }

  lines.join("\n")
}

fn scores(play: Game, names: [Text]) -> List<Text> {
  List.filled_by(names.size, seat => "{names[seat]} {play.score(seat)}")
}

fn grid(straw: [Bundle], names: [Text], drawn: [Text]) -> List<Text> {
  var lines: List<Text> = [row("Dressed by", names.map(name => name.first_bytes(column_width - 1)))]
  per_layer = bundles_per_turn * names.size
  for first in 0..drawn.size by per_layer {
    columns =
      drawn[first..].first_items(per_layer).chunks(bundles_per_turn).map(pair => pair.join(" "))
    lines.push(row("worth {straw[first].worth}", columns))
  }

  lines
}

fn row(label: Str, columns: [Text]) -> Text {
  line = "  {label.pad_end(13)}{columns.map(column => column.pad_end(column_width)).join("")}"
  line.trim_end()
}

fn cells(play: Game) -> List<Text> {
  List.filled_by(play.bear.bundles.size, at => cell(play, at + 1))
}

fn cell(play: Game, number: Int) -> Text {
  match play.bear.bundles[number - 1].place {
    :worn => "{"{number}".pad_start(2)}{if play.bear.is_loose(number) { "~" } else { " " }}"
    :held(_) => " . "
    :street(_) => " x "
  }
}

// A tie is written as 9-4, or as 9~4 if it's loose.
fn tie_rows(label: Str, known: [Tie]) -> List<Text> {
  items = known.map(tie => {
    anchor = if tie.anchor == dancer { "dancer" } else { "{tie.anchor}" }
    "{tie.bundle}{if tie.is_loose { "~" } else { "-" }}{anchor}"
  })

  items.chunks(ties_per_line).map(chunk => row(label, [chunk.join("  ")]))
}

// Says whose turn it is, and tells that player what they can do. The game mustn't be over.
fn prompt(play: Game, names: [Text], viewer: Seat) -> Text {
  if viewer != play.mover() { return "It's {names[play.mover()]}'s turn." }
  if play.stage() is :dressing {
    last = play.bear.bundles.size
    return "> Put on bundle {last + 1}, worth {play.next_worth()}: tie A, or tie A B (from 1 to {last})."
  }

  feel = if play.has_felt { "" } else { "feel N, " }
  if play.handful.is_empty() { return "> Your move: {feel}pluck N, retie N or stop." }
  "> You have {worth(play.bear.bundles, play.handful)} points at stake: {feel}pluck N or stop."
}

fn ending(play: Game, names: [Text]) -> Text {
  var lines: List<Text> = [
    if play.bear.is_bare() {
      "*** The bear is bare, and the parade is over."
    } else {
      "*** The parade is over."
    },
  ]
  seats = List.filled_by(names.size, seat => seat).sorted_by(seat => -play.score(seat))
  for seat in seats { lines.push(account(play, names, seat)) }

  winners = seats.filter(seat => play.score(seat) == play.score(seats[0])).map(seat => names[seat])
  lines.push("The year's luck goes to {listed(winners)}! Type \"start\" to play again.")
  lines.join("\n")
}

// Says who holds each plucked bundle, and who was charged for each one in the street.
fn accounts(play: Game, names: [Text]) -> Text {
  List.filled_by(names.size, seat => account(play, names, seat)).join("\n")
}

// A player's score, and what it's made of.
fn account(play: Game, names: [Text], seat: Seat) -> Text {
  held = play.bear.numbers_at(:held(seat))
  lost = play.bear.numbers_at(:street(seat))
  reties = play.reties_by(seat)
  var parts = List<Text>()
  if not held.is_empty() {
    parts.push("+{worth(play.bear.bundles, held)} for holding {bundles(held)}")
  }

  if reties > 0 {
    parts.push("+{reties * retie_points} for {reties.with_noun("retie", "reties")}")
  }

  if not lost.is_empty() { parts.push("-{charge(lost)} for losing {bundles(lost)}") }

  total = "  {names[seat]} has {play.score(seat)}"
  if parts.is_empty() { total } else { "{total}: {parts.join("; ")}" }
}

pub fn explain(refusal: Refusal) -> Text {
  match refusal {
    :not_your_turn => "It isn't your turn."
    :still_dressing => "The bear is still being dressed."
    :already_dressed => "The bear is already dressed."
    :not_worn(number) => "The bear isn't wearing a bundle {number}."
    :same_anchor => "Choose two different bundles, or just one."
    :already_felt => "You can feel only one bundle in a turn."
    :already_plucked => "You can't retie in a turn when you've plucked."
    :not_loose(number) => "Bundle {number} isn't loose."
  }
}
