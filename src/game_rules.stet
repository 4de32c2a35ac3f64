// The rules that the claims in game.stet hold the code to. They're written from the rules that
// players read, and avoid the code's helpers and constants, so that one slip can't change both.
part of game

// There are four rounds of dressing, of which the first is played for you, and then three doors.
pub spec fn Game.allows(self, seat: Seat, move: Move) -> Bool {
  if seat != @turn % @players or @turn >= 7 * @players { return false }
  if @turn < 4 * @players {
    return match move {
      :tie(first, none) => wears(@bear, first)
      :tie(first, some(second)) => wears(@bear, first) and wears(@bear, second) and first != second
      :feel(_) | :pluck(_) | :retie(_) | :stop => false
    }
  }

  match move {
    :tie(_, _) => false
    :feel(number) => wears(@bear, number) and not @has_felt
    :pluck(number) => wears(@bear, number)
    :retie(number) => wears(@bear, number)
      and @handful.size == 0
      and any tie in @bear.all_ties() { tie.bundle == number and tie.is_loose }
    :stop => any bundle in @bear.bundles { bundle.place is :worn }
  }
}

pub spec fn wears(bear: Bear, number: Int) -> Bool {
  1 <= number <= bear.bundles.size and bear.bundles[number - 1].place is :worn
}

// No bundle has vanished or been put back on. Those that lay in the street are still there, under
// the same charge, and those that were held are too, unless they were spilled from the handful.
pub spec fn Game.follows(self, before: Game) -> Bool {
  @bear.bundles.size >= before.bear.bundles.size and every at, bundle in before.bear.bundles {
    match bundle.place {
      :worn => true
      :held(seat) => @bear.bundles[at] == bundle
        or (before.handful.has(at + 1) and @bear.bundles[at].place == :street(seat))
      :street(_) => @bear.bundles[at] == bundle
    }
  }
}

// A new tie is the mover's, and nobody else knows of it. An older one is known to the same players
// as before, and to the mover too if they've just felt or retied it. Only a retie changes whose it
// is.
pub spec fn knowledge_follows(before: Bear, after: Bear, seat: Seat, move: Move) -> Bool {
  every tie in after.all_ties() {
    if tie.bundle > before.bundles.size {
      tie.knotted_by == seat and tie.known_to == [seat]
    } else {
      any earlier in before.all_ties() { tie_follows(earlier, tie, seat, move) }
    }
  }
}

pub spec fn tie_follows(before: Tie, after: Tie, seat: Seat, move: Move) -> Bool {
  is_retied = move is :retie(number) and before.bundle == number and before.is_loose
  is_felt = move is :feel(number) and (before.bundle == number or before.anchor == number)
  after.has_ends_of(before)
    and after.knotted_by == (if is_retied { seat } else { before.knotted_by })
    and every viewer: Seat {
      after.known_to.has(viewer)
        == (before.known_to.has(viewer) or (viewer == seat and (is_retied or is_felt)))
    }
}
