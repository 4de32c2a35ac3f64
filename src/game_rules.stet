// The rules that the claims in game.stet hold the code to. They're written from the rules that
// players read, and avoid the code's helpers and constants, so that one slip can't change both.
part of game

// There are four rounds of dressing, of which the first is played for you, and then three doors.
pub spec fn Game.allows(self, seat: Seat, move: Move) -> Bool {
  if seat != @turn % @players or @turn >= 7 * @players { return false }
  if @turn < 4 * @players {
    return match move {
      :tie(first, none) => wears(@bear, first)
      :tie(first, some(second)) => wears(@bear, first) and wears(@bear, second) and first != second
      :feel(_) | :pluck(_) | :retie(_) | :stop => false
    }
  }

  match move {
    :tie(_, _) => false
    :feel(number) => wears(@bear, number) and not @has_felt
    :pluck(number) => wears(@bear, number)
    :retie(number) => wears(@bear, number) and sags(@bear, number) and @handful.size == 0
    :stop => any bundle in @bear.bundles { bundle.place is :worn }
  }
}

// The turn has ended, or else it's nearer its end.
pub spec fn Game.is_further_than(self, before: Game) -> Bool {
  @turn > before.turn or @most_moves_left() < before.most_moves_left()
}

// A turn has two ties, or else at most a feel, a pluck of each worn bundle and a stop.
pub spec fn Game.most_moves_left(self) -> Int {
  claim result >= 0

  if @turn < 4 * @players { return 2 - @bear.bundles.size % 2 }
  (if @has_felt { 1 } else { 2 }) + @bear.bundles.count(bundle => bundle.place is :worn)
}

// Some other bundle is worn, but none in the top row. Only that row can be tied to the dancer.
pub spec fn Game.rest_hangs_on(self, number: Int) -> Bool {
  (any other in 1..=@bear.bundles.size { other != number and wears(@bear, other) })
    and every other in 1..=2 * @players { other == number or not wears(@bear, other) }
}

pub spec fn wears(bear: Bear, number: Int) -> Bool {
  1 <= number <= bear.bundles.size and bear.bundles[number - 1].place is :worn
}

pub spec fn sags(bear: Bear, number: Int) -> Bool {
  any tie in bear.all_ties() { tie.bundle == number and tie.is_loose }
}

// No bundle has vanished or been put back on. Those that lay in the street are still there, under
// the same charge, and those that were held are too, unless they were spilled from the handful.
pub spec fn Game.follows(self, before: Game) -> Bool {
  @bear.bundles.size >= before.bear.bundles.size and every at, bundle in before.bear.bundles {
    match bundle.place {
      :worn => true
      :held(seat) => @bear.bundles[at] == bundle
        or (before.handful.has(at + 1) and @bear.bundles[at].place == :street(seat))
      :street(_) => @bear.bundles[at] == bundle
    }
  }
}

// The move, and then the dance if one is due, account for all that has changed on the bear.
pub spec fn Game.results_from(self, before: Game, move: Move) -> Bool {
  seat = before.turn % before.players
  knowledge_follows(before.bear, @bear, seat, move)
    and charges_are_earned(before.bear, @bear, if move is :pluck(_) { seat } else { none })
    and any moved: Bear {
      before.moves_to(moved, seat, move) and @dances_from(moved, before.turn)
    }
}

// A new tie is the mover's, and nobody else knows of it. An older one is known to the same players
// as before, and to the mover too if they've just felt or retied it. Only a retie changes whose it
// is.
pub spec fn knowledge_follows(before: Bear, after: Bear, seat: Seat, move: Move) -> Bool {
  every tie in after.all_ties() { is_rightly_known(tie, before, seat, move) }
}

// The same goes for each tie in the news, which is what `news_for` goes by.
pub spec fn news_follows(before: Bear, events: [Event], seat: Seat, move: Move) -> Bool {
  every event in events {
    if event is :uncovered(_, tie) | :snapped(tie) { is_rightly_known(tie, before, seat, move) }
  }
}

pub spec fn is_rightly_known(tie: Tie, before: Bear, seat: Seat, move: Move) -> Bool {
  if tie.bundle > before.bundles.size {
    tie.knotted_by == seat and tie.known_to == [seat]
  } else {
    any earlier in before.all_ties() { tie_follows(earlier, tie, seat, move) }
  }
}

pub spec fn tie_follows(before: Tie, after: Tie, seat: Seat, move: Move) -> Bool {
  is_retied = move is :retie(number) and before.bundle == number and before.is_loose
  is_felt = move is :feel(number) and (before.bundle == number or before.anchor == number)
  after.has_ends_of(before)
    and after.knotted_by == (if is_retied { seat } else { before.knotted_by })
    and every viewer: Seat {
      after.known_to.has(viewer)
        == (before.known_to.has(viewer) or (viewer == seat and (is_retied or is_felt)))
    }
}

// This move can leave the bear as `after`, before any dance. Only a pluck moves a bundle or undoes
// a tie, and all that it loses is charged to the plucker.
pub spec fn Game.moves_to(self, after: Bear, seat: Seat, move: Move) -> Bool {
  knowledge_follows(@bear, after, seat, move)
    and after.bundles.size >= @bear.bundles.size
    and if move is :pluck(number) {
      @pluck_leaves(after.all_ties(), number) and every at, bundle in @bear.bundles {
        after.bundles[at] == bundle
          or after.bundles[at].place == :street(seat)
          or (at + 1 == number and after.bundles[at].place == :held(seat))
      }
    } else {
      (every at, bundle in @bear.bundles { after.bundles[at] == bundle })
        and every tie in @bear.all_ties() {
          any kept in after.all_ties() { kept.has_ends_of(tie) }
        }
    }
}

// A pluck undoes its bundle's ties, and after a turn's first it may snap one loose knot too. The
// only other ties to go are those of what falls.
pub spec fn Game.pluck_leaves(self, after: [Tie], number: Int) -> Bool {
  rest = @bear.all_ties().filter(tie => not tie.touches(number))
  is_remnant(rest, after)
    or (@handful.size > 0 and any tugged in rest {
      tugged.is_loose and is_remnant(rest.filter(tie => not tie.has_ends_of(tugged)), after)
    })
}

// The bear is `moved`, or else a round has just ended and `moved` has danced.
pub spec fn Game.dances_from(self, moved: Bear, earlier_turn: Int) -> Bool {
  identical(@bear, moved)
    or (@turn > earlier_turn
      and @turn % @players == 0
      and any snaps: List<Snap> { @bear.is_shaken_from(moved, :dance, snaps) })
}

// I'm never charged unless I've just plucked, or a knot of mine that was already loose has gone.
pub spec fn charges_are_earned(before: Bear, after: Bear, plucker: Seat?) -> Bool {
  after.bundles.size >= before.bundles.size and every at, bundle in before.bundles {
    if after.bundles[at].place is :street(culprit) and bundle.place != :street(culprit) {
      plucker == culprit or any tie in before.all_ties() {
        tie.is_loose
          and tie.knotted_by == culprit
          and every kept in after.all_ties() { not kept.has_ends_of(tie) }
      }
    }
  }
}

// The games may differ in their chance, and in any ties that the viewer doesn't know, so long as
// the same bundles sag.
pub spec fn Game.looks_like(self, other: Game, viewer: Seat) -> Bool {
  identical(self, Game { ..other, bear: @bear, rng: @rng })
    and identical(@bear.bundles, other.bear.bundles)
    and identical(
      @bear.all_ties().filter(tie => tie.known_to.has(viewer)),
      other.bear.all_ties().filter(tie => tie.known_to.has(viewer)),
    )
    and every number: Int { sags(@bear, number) == sags(other.bear, number) }
}
