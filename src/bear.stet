// The costume: where each bundle is, and the ties between those that are still worn. The ties are
// private to this module, so the rest of the program learns of them only as a player may.
import random
import ./ties { Seat, Tie, connected, dancer, is_connected }

const danced_percent = 25  // the share of the knots that a dance strains

pub type Place = worn | held(Seat) | street(charged_to: Seat)
pub data Bundle { dressed_by: Seat, worth: Int, place: Place = :worn }

// What makes the bear shake. A tug strains just one knot.
pub type Shake = dance | tug(by: Seat)

// A tie that gave way, and the bundles that fell for it, of which there may be none.
pub data Snap { tie: Tie, fallen: List<Int>, culprit: Seat }

// Bundle number n is `bundles[n - 1]`. The ties are in the order that they were made.
pub type Bear { pub readonly bundles: List<Bundle> = [], ties: List<Tie> = [] }
  // A bundle is worn exactly when some chain of ties connects it to the dancer.
  claim every at, bundle in @bundles { (bundle.place is :worn) == is_connected(@ties, at + 1) }
  claim every tie in @ties { dancer <= tie.anchor < tie.bundle <= @bundles.size }
  claim every tie in @ties { is_connected(@ties, tie.bundle) }
  claim every j in 0..@ties.size {
    every i in 0..j { not @ties[i].has_ends_of(@ties[j]) }
  }

pub fn Bear.new() -> Bear { Bear {} }

// Claims in other modules read the ties through this. Code can't call it.
pub spec fn Bear.all_ties(self) -> [Tie] { @ties }

pub fn Bear.is_worn(self, number: Int) -> Bool {
  1 <= number <= @bundles.size and @bundles[number - 1].place is :worn
}

pub fn Bear.is_bare(self) -> Bool { not @bundles.any(bundle => bundle.place is :worn) }

pub fn Bear.numbers_at(self, place: Place) -> List<Int> {
  claim every number in result {
    1 <= number <= @bundles.size and @bundles[number - 1].place == place
  }

  claim every at, bundle in @bundles {
    if bundle.place == place { result.has(at + 1) }
  }

  var numbers = List<Int>()
  for at, bundle in @bundles {
    if bundle.place == place { numbers.push(at + 1) }
  }

  numbers
}

// Everyone can see that a bundle sags, but not where its loose knot leads.
pub fn Bear.is_loose(self, number: Int) -> Bool {
  @ties.any(tie => tie.bundle == number and tie.is_loose)
}

// Returns the ties that this player made or uncovered, and that still hold.
pub fn Bear.ties_known_to(self, seat: Seat) -> List<Tie> {
  claim every tie in result { @ties.has(tie) and tie.known_to.has(seat) }
  claim every tie in @ties {
    if tie.known_to.has(seat) { result.has(tie) }
  }

  @ties.filter(tie => tie.known_to.has(seat))
}

// Puts on a new bundle, tied to each of `anchors`.
pub fn Bear.dress(edit self, seat: Seat, worth: Int, anchors: [Int]) {
  proved require anchors.size > 0
  proved require every anchor in anchors { anchor == dancer or @is_worn(anchor) }
  proved require every j in 0..anchors.size {
    every i in 0..j { anchors[i] != anchors[j] }
  }

  claim @bundles == old @bundles + [Bundle { dressed_by: seat, worth }]

  claim @ties.size == (old @ties).size + anchors.size
  claim every at, tie in old @ties { @ties[at] == tie }
  claim every tie in @ties[(old @ties).size..] { tie.bundle == @bundles.size and not tie.is_loose }

  // Only their maker knows of the new ties.
  claim every tie in @ties {
    (old @ties).has(tie)
      or (tie.bundle == @bundles.size and tie.knotted_by == seat and tie.known_to == [seat])
  }

  spec before = @ties
  number = @bundles.size + 1
  @bundles.push(Bundle { dressed_by: seat, worth })
  @ties.append(anchors.map(anchor => Tie {
    bundle: number,
    anchor,
    knotted_by: seat,
    known_to: [seat],
  }))

  proof ties.new_bundle_changes_no_other(before, @ties, number)
  proof ties.ends_hold_each_other(@ties, @ties[before.size])
}

// Takes a bundle into a player's hand, which undoes its ties. Returns the bundles that fall.
pub fn Bear.pluck(edit self, seat: Seat, number: Int) -> List<Int> {
  require @is_worn(number)
  claim @bundles.size == (old @bundles).size and @bundles[number - 1].place == :held(seat)

  // Any other bundle that moves falls from the bear, and is charged to the plucker.
  claim every at, bundle in old @bundles {
    if at + 1 != number { stays_or_falls(bundle, @bundles[at], seat) }
  }

  // The pluck undoes no tie between bundles that stay on, and reveals none.
  claim every tie in old @ties {
    if @is_worn(tie.bundle) and not tie.touches(number) { @ties.has(tie) }
  }

  // A bundle falls only if every chain that held it ran through the plucked one.
  claim ties.is_remnant((old @ties).filter(tie => not tie.touches(number)), @ties)
  claim every at, bundle in @bundles {
    (bundle.place is :worn)
      == is_connected((old @ties).filter(tie => not tie.touches(number)), at + 1)
  }

  claim every tie in @ties { (old @ties).has(tie) }

  spec before = @ties
  @bundles[number - 1].place = :held(seat)
  @ties.retain(tie => not tie.touches(number))
  proof ties.chains_survive(@ties, before)
  prove every tie in @ties {
    is_connected(@ties, tie.bundle) == is_connected(@ties, tie.anchor)
  } by {
    ties.ends_hold_each_other(@ties, tie)
  }

  shed(edit @bundles, edit @ties, seat)
}

// Drops those of these bundles that the player holds, and charges the player for them.
pub fn Bear.spill(edit self, seat: Seat, numbers: [Int]) {
  claim @ties == old @ties and @bundles.size == (old @bundles).size
  claim every at, bundle in old @bundles {
    if numbers.has(at + 1) and bundle.place == :held(seat) {
      @bundles[at] == Bundle { ..bundle, place: :street(seat) }
    } else {
      @bundles[at] == bundle
    }
  }

  for at in 0..@bundles.size {
    if numbers.has(at + 1) and @bundles[at].place == :held(seat) {
      @bundles[at].place = :street(seat)
    }
  }
}

// Uncovers every tie at this bundle, to this player alone.
pub fn Bear.feel(edit self, seat: Seat, number: Int) {
  claim @bundles == old @bundles and @ties.size == (old @ties).size
  claim every at, tie in old @ties {
    if tie.touches(number) { is_uncovered(tie, @ties[at], seat) } else { @ties[at] == tie }
  }

  spec before = @ties
  @ties = @ties.map(tie => if tie.touches(number) { tie.shown_to(seat) } else { tie })
  proof ties.same_ends_hold_the_same(before, @ties)
}

// Tightens the bundle's own loose knots. The player uncovers those, and answers for them from now
// on.
pub fn Bear.retie(edit self, seat: Seat, number: Int) {
  claim @bundles == old @bundles and @ties.size == (old @ties).size
  claim every at, tie in old @ties {
    if tie.bundle == number and tie.is_loose {
      is_uncovered(Tie { ..tie, knotted_by: seat, is_loose: false }, @ties[at], seat)
    } else {
      @ties[at] == tie
    }
  }

  spec before = @ties
  @ties = @ties.map(tie => if tie.bundle == number and tie.is_loose {
    Tie { ..tie.shown_to(seat), knotted_by: seat, is_loose: false }
  } else {
    tie
  })

  proof ties.same_ends_hold_the_same(before, @ties)
}

// The tie is as it was, except that this player now knows of it.
pub spec fn is_uncovered(before: Tie, after: Tie, seat: Seat) -> Bool {
  after == Tie { ..before, known_to: after.known_to } and every other: Seat {
    after.known_to.has(other) == (other == seat or before.known_to.has(other))
  }
}

// Strains some of the knots, chosen at random, once each and oldest first.
pub fn Bear.shake(edit self, edit rng: random.Rng, cause: Shake) -> List<Snap> {
  claim is_settled_from(old @bundles, @bundles)
  claim reveals_nothing(old @ties, @ties)
  claim @is_shaken_from(old self, cause, result)

  claim if cause is :tug(_) and result.size > 0 {
    every tie in @ties { (old @ties).has(tie) }
  }

  // A dance charges nobody unless a loose knot of theirs has snapped.
  claim if cause is :dance {
    every at, bundle in old @bundles {
      @bundles[at] == bundle
        or any snap in result { @bundles[at].place == :street(snap.tie.knotted_by) }
    }
  }

  // All that falls at a tug is charged to the player who tugged.
  claim if cause is :tug(seat) {
    every at, bundle in old @bundles { stays_or_falls(bundle, @bundles[at], seat) }
  }

  count = match cause {
    :dance => (@ties.size * danced_percent).ceil_div(100)
    :tug(_) => 1
  }

  var snaps = List<Snap>()
  strained = rng.sample(@ties, count).sorted_by(tie => (tie.bundle, tie.anchor))
  proof ties.remnant_holds_the_same(left_after(@ties, snaps), @ties)
  for done, tie in strained {
    // So far, bundles have only fallen, and nobody has learned of a tie.
    invariant is_settled_from(old @bundles, @bundles)
    invariant reveals_nothing(old @ties, @ties)
    invariant snaps.size <= done
    invariant if snaps.size == done {
      every kept in @ties { (old @ties).has(kept) }
    }

    // Only knots that were already loose have snapped.
    invariant every snap in snaps { (old @ties).has(snap.tie) and snap.tie.is_loose }
    invariant every snap in snaps {
      every later in done..strained.size { not is_older(strained[later], snap.tie) }
    }

    // The snaps are in order, and the ties that are left hold just what they should after those.
    invariant is_oldest_first(snaps)
    invariant ties.is_remnant(left_after(old @ties, snaps), @ties)
    invariant every end: Int {
      is_connected(@ties, end) == is_connected(left_after(old @ties, snaps), end)
    }

    // Each bundle is where the snaps so far have left it.
    invariant every at, bundle in old @bundles {
      @bundles[at].place == place_after(bundle.place, at + 1, old @ties, cause, snaps)
    }

    at = @ties.find(tie) else continue  // It has just fallen with its bundles.
    spec before = @ties
    spec left = left_after(old @ties, snaps)
    snap = @strain(at, cause) else continue

    snaps.push(snap)
    proof ties.snap_keeps_remnant(left, before, tie, left_after(old @ties, snaps), @ties)
    proof ties.remnant_holds_the_same(left_after(old @ties, snaps), @ties)
  }

  snaps
}

// These knots, which were loose already, have snapped one by one and oldest first. Each bundle that
// lost its last chain is charged for the snap that took it, and no other bundle has moved.
pub spec fn Bear.is_shaken_from(self, before: Bear, cause: Shake, snaps: [Snap]) -> Bool {
  (cause is :dance or snaps.size <= 1)
    and is_oldest_first(snaps)
    and (every snap in snaps { before.ties.has(snap.tie) and snap.tie.is_loose })
    and (every snap in snaps {
      every tie in @ties { not tie.has_ends_of(snap.tie) }
    })
    and ties.is_remnant(left_after(before.ties, snaps), @ties)
    and @bundles.size == before.bundles.size
    and every at, bundle in before.bundles {
      @bundles[at].place == place_after(bundle.place, at + 1, before.ties, cause, snaps)
    }
}

// Where the bundle that was at `place` is, once these knots have snapped in turn.
pub spec fn place_after(
  place: Place,
  number: Int,
  all: [Tie],
  cause: Shake,
  snaps: [Snap],
) -> Place {
  last = snaps.last() else return place
  earlier = place_after(place, number, all, cause, snaps[..snaps.size - 1])
  if earlier is not :worn or is_connected(left_after(all, snaps), number) { return earlier }
  match cause {
    :dance => :street(last.tie.knotted_by)
    :tug(seat) => :street(seat)
  }
}

pub spec fn left_after(all: [Tie], snaps: [Snap]) -> [Tie] {
  all.filter(tie => not snaps.any(snap => snap.tie.has_ends_of(tie)))
}

pub spec fn is_oldest_first(snaps: [Snap]) -> Bool {
  every j in 0..snaps.size {
    every i in 0..j { not is_older(snaps[j].tie, snaps[i].tie) }
  }
}

// A knot is as old as its bundle. Of a bundle's two, the one to the earlier bundle counts as older.
pub spec fn is_older(tie: Tie, other: Tie) -> Bool {
  tie.bundle < other.bundle or (tie.bundle == other.bundle and tie.anchor < other.anchor)
}

// A tight knot works loose, and a loose one snaps.
fn Bear.strain(edit self, at: Size, cause: Shake) -> Snap? {
  require at < @ties.size
  spec strained = old @ties[at]
  claim (result is not none) == strained.is_loose
  claim if result is none { @bundles == old @bundles }
  claim if result is some(snap) {
    snap.tie == strained and every tie in @ties { not tie.has_ends_of(strained) }
  }

  claim @bundles.size == (old @bundles).size

  // What falls is charged to the player who tugged, or in a dance to the one who tied this knot.
  claim every other, bundle in old @bundles {
    match cause {
      :dance => stays_or_falls(bundle, @bundles[other], strained.knotted_by)
      :tug(seat) => stays_or_falls(bundle, @bundles[other], seat)
    }
  }

  // A bundle falls only if every chain that held it ran through this tie.
  claim if result is not none {
    every other, bundle in @bundles {
      (bundle.place is :worn) == is_connected((old @ties)[..at] + (old @ties)[at + 1..], other + 1)
    }
  }

  claim every tie in @ties {
    (old @ties).has(tie) or (result is none and tie == Tie { ..strained, is_loose: true })
  }

  // No other tie is undone, unless both of its ends have fallen.
  claim every tie in old @ties {
    if (result is none or not tie.has_ends_of(strained))
        and (is_connected(@ties, tie.bundle) or is_connected(@ties, tie.anchor)) {
      any kept in @ties { kept.has_ends_of(tie) }
    }
  }

  spec before = @ties
  if not @ties[at].is_loose {
    @ties[at].is_loose = true
    proof ties.same_ends_hold_the_same(before, @ties)
    return none
  }

  tie = @ties.remove(at)
  proof ties.chains_survive(@ties, before)
  prove every other in @ties {
    is_connected(@ties, other.bundle) == is_connected(@ties, other.anchor)
  } by {
    ties.ends_hold_each_other(@ties, other)
  }

  culprit = match cause {
    :dance => tie.knotted_by
    :tug(seat) => seat
  }

  Snap { tie, fallen: shed(edit @bundles, edit @ties, culprit), culprit }
}

// Each tie was there before, and was known to the same players.
pub spec fn reveals_nothing(before: [Tie], after: [Tie]) -> Bool {
  every tie in after {
    any earlier in before { tie == Tie { ..earlier, is_loose: tie.is_loose } }
  }
}

// Each bundle is where it was, or else it fell from the bear.
pub spec fn is_settled_from(before: [Bundle], after: [Bundle]) -> Bool {
  after.size == before.size and every at, bundle in before {
    after[at] == bundle
      or (after[at].place is :street(culprit) and stays_or_falls(bundle, after[at], culprit))
  }
}

// The bundle is where it was, or else it fell from the bear and was charged to `culprit`.
pub spec fn stays_or_falls(before: Bundle, after: Bundle, culprit: Seat) -> Bool {
  after == before
    or (before.place is :worn and after == Bundle { ..before, place: :street(culprit) })
}

// Drops the worn bundles that nothing holds on, along with their ties, and returns their numbers.
fn shed(edit bundles: List<Bundle>, edit remaining: List<Tie>, culprit: Seat) -> List<Int> {
  claim bundles.size == (old bundles).size
  claim every at, bundle in old bundles {
    if bundle.place is :worn and not is_connected(old remaining, at + 1) {
      bundles[at] == Bundle { ..bundle, place: :street(culprit) } and result.has(at + 1)
    } else {
      bundles[at] == bundle and not result.has(at + 1)
    }
  }

  claim every tie in remaining {
    (old remaining).has(tie) and is_connected(remaining, tie.bundle)
  }

  claim every tie in old remaining {
    if is_connected(remaining, tie.bundle) { remaining.has(tie) }
  }

  claim remaining == (old remaining).filter(tie => is_connected(old remaining, tie.bundle))
  claim every end: Int {
    is_connected(remaining, end) == is_connected(old remaining, end)
  }

  held_on = connected(remaining)
  var fallen = List<Int>()
  for at in 0..bundles.size {
    invariant every number in fallen { number <= at }

    if bundles[at].place is :worn and not held_on.has(at + 1) {
      bundles[at].place = :street(culprit)
      fallen.push(at + 1)
    }
  }

  remaining.retain(tie => held_on.has(tie.bundle))
  proof ties.chains_survive(old remaining, remaining)
  fallen
}
