// Proves that no text depends on a tie that its reader doesn't know, or on chance that's to come.
// Each function makes a text in two games that differ only in those. Nothing calls this code.
part of story

pub fn overview_keeps_secrets(one: Game, other: Game, names: [Text], viewer: Seat) -> Bool {
  proved require one.looks_like(other, viewer)
  claim result

  first = overview(one, names, viewer)
  second = overview(other, names, viewer)
  proof looks_the_same(one, other, names, viewer)
  first == second
}

// The events may differ too, in those that `news_for` holds back.
pub fn update_keeps_secrets(
  one: Game,
  other: Game,
  names: [Text],
  viewer: Seat,
  events: [Event],
  other_events: [Event],
  is_new_turn: Bool,
) -> Bool {
  proved require one.looks_like(other, viewer)
  proved require identical(game.news_for(viewer, events), game.news_for(viewer, other_events))
  claim result

  first = update(one, names, viewer, events, is_new_turn)
  second = update(other, names, viewer, other_events, is_new_turn)
  proof looks_the_same(one, other, names, viewer)
  first == second
}

pub proof fn refusal_keeps_secrets(one: Game, other: Game, viewer: Seat, move: Move) {
  require one.looks_like(other, viewer)
  claim one.refusal(viewer, move) == other.refusal(viewer, move)
}

proof fn looks_the_same(one: Game, other: Game, names: [Text], viewer: Seat) {
  require one.looks_like(other, viewer)
  claim one.stage() == other.stage()
  claim identical(one.bear.ties_known_to(viewer), other.bear.ties_known_to(viewer))
  claim identical(cells(one), cells(other))
  claim identical(scores(one, names), scores(other, names))
  claim accounts(one, names) == accounts(other, names)
  claim ending(one, names) == ending(other, names)
  claim prompt(one, names, viewer) == prompt(other, names, viewer)

  prove every number in 1..=one.bear.bundles.size { cell(one, number) == cell(other, number) }
}
