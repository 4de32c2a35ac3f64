// Lemmas about moves.
part of game

proof fn tug_is_part_of_pluck(before: Game, plucked: Bear, tugged: Bear, number: Int) {
  spec seat = before.mover()
  spec rest = before.bear.all_ties().filter(tie => not tie.touches(number))

  require before.handful.size > 0 and is_remnant(rest, plucked.all_ties())
  require every tie in plucked.all_ties() { rest.has(tie) }
  require any snaps: List<Snap> { tugged.is_shaken_from(plucked, :tug(seat), snaps) }

  claim before.pluck_leaves(tugged.all_ties(), number)

  prove every snaps: List<Snap> {
    if tugged.is_shaken_from(plucked, :tug(seat), snaps) {
      before.pluck_leaves(tugged.all_ties(), number)
    }
  } by {
    ties.chains_survive(tugged.all_ties(), plucked.all_ties())
    if snaps.first() is some(snap) {
      ties.snap_keeps_remnant(
        rest,
        plucked.all_ties(),
        snap.tie,
        rest.filter(tie => not tie.has_ends_of(snap.tie)),
        tugged.all_ties(),
      )
    } else {
      prove is_remnant(rest, tugged.all_ties())
    }
  }
}

// What may happen to the bear between a move and the next one.
spec fn Game.ends_turn_from(self, moved: Bear, earlier_turn: Int) -> Bool {
  @dances_from(moved, earlier_turn)
    and charges_are_earned(moved, @bear, none)
    and reveals_nothing(moved.all_ties(), @bear.all_ties())
}

// Any news of a tie that has been added is of one on this bear.
spec fn adds_news_of(bear: Bear, before: [Event], after: [Event]) -> Bool {
  every event in after {
    if event is :uncovered(_, tie) | :snapped(tie) { before.has(event) or bear.all_ties().has(tie) }
  }
}

spec fn is_spilled(before: Bear, after: Bear, seat: Seat) -> Bool {
  after.all_ties() == before.all_ties()
    and after.bundles.size == before.bundles.size
    and every at, bundle in before.bundles {
      after.bundles[at] == bundle or after.bundles[at].place == :street(seat)
    }
}

spec fn loosens_nothing(before: Bear, after: Bear) -> Bool {
  every tie in after.all_ties() { not tie.is_loose or before.all_ties().has(tie) }
}

proof fn quiet_change_keeps_knowledge(
  before: Bear,
  moved: Bear,
  after: Bear,
  seat: Seat,
  move: Move,
) {
  require knowledge_follows(before, moved, seat, move)
  require reveals_nothing(moved.all_ties(), after.all_ties())
  claim knowledge_follows(before, after, seat, move)
}

proof fn move_then_dance(before: Game, moved: Bear, after: Game, move: Move) {
  require before.moves_to(moved, before.mover(), move) and loosens_nothing(before.bear, moved)
  require after.ends_turn_from(moved, before.turn)
  claim after.results_from(before, move)

  quiet_change_keeps_knowledge(before.bear, moved, after.bear, before.mover(), move)
}

proof fn spill_is_part_of_pluck(before: Game, plucked: Bear, after: Game, number: Int) {
  require before.moves_to(plucked, before.mover(), :pluck(number))
  require loosens_nothing(before.bear, plucked)
  require any spilled: Bear {
    is_spilled(plucked, spilled, before.mover()) and after.ends_turn_from(spilled, before.turn)
  }

  claim after.results_from(before, :pluck(number))
}
