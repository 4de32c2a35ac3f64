const ann = 0
const bob = 1
const cat = 2

// Ann, Bob and Cat take turns to put on a bundle with each list of anchors.
fn dressed(anchors: [List<Int>]) -> Bear {
  proved require every at, each in anchors {
    each.size > 0
      and every i, anchor in each { dancer <= anchor <= at and not each[..i].has(anchor) }
  }

  var bear = Bear {}
  for at, each in anchors { bear.dress(at % 3, 1, each) }
  bear
}

fn Bear.places(self) -> List<Place> { @bundles.map(bundle => bundle.place) }

fn Bear.ends_known_to(self, seat: Seat) -> List<(Int, Int)> {
  @ties_known_to(seat).map(tie => (tie.bundle, tie.anchor))
}

test "a pluck drops all that hung from the bundle, and charges the plucker" {
  var bear = dressed([[dancer], [1], [2], [3, 2], [1]])
  expect bear.pluck(cat, 2) == [3, 4]
  expect bear.places() == [:worn, :held(cat), :street(cat), :street(cat), :worn]
}

test "a bundle stays on by way of a later one, until that's plucked too" {
  var bear = dressed([[dancer], [dancer], [1], [3, 2]])
  expect bear.pluck(ann, 1) == []
  expect bear.pluck(bob, 4) == [3]
  expect bear.places() == [:held(ann), :worn, :street(bob), :held(bob)]
}

test "players know only the ties that they made, for as long as those hold" {
  var bear = dressed([[dancer], [1], [1, 2]])
  expect bear.ends_known_to(ann) == [(1, dancer)]
  expect bear.ends_known_to(cat) == [(3, 1), (3, 2)]

  _ = bear.pluck(ann, 2)
  expect bear.ends_known_to(bob) == []
  expect bear.ends_known_to(cat) == [(3, 1)]
}

fn Bear.strain_tie(edit self, ends: (Int, Int), cause: Shake) -> Snap? {
  @strain(
    @ties.find_where(tie => (tie.bundle, tie.anchor) == ends) else panic("no such tie"),
    cause,
  )
}

test "a knot works loose before it snaps, and a dance charges whoever tied it" {
  var bear = dressed([[dancer], [1], [2]])
  expect bear.strain_tie((2, 1), :dance) is none
  expect (bear.is_loose(1), bear.is_loose(2), bear.is_loose(3)) == (false, true, false)
  expect bear.strain_tie((2, 1), :dance) is some(Snap { fallen: [2, 3], culprit: 1, .. })
  expect bear.places() == [:worn, :street(bob), :street(bob)]
}

test "a bundle is charged to the knot that held it last" {
  var bear = dressed([[dancer], [1], [1, 2]])
  for _ in 0..2 { _ = bear.strain_tie((2, 1), :dance) }
  expect bear.places() == [:worn, :worn, :worn]
  for _ in 0..2 { _ = bear.strain_tie((3, 2), :dance) }
  expect bear.places() == [:worn, :street(cat), :worn]
}

test "knots snap oldest first, so one that falls with an older one costs nobody" (seed: u32) {
  var bear = dressed([[dancer], [1], [2], [3], [4]]), rng = random.new(seed)
  for number in 1..=5 { _ = bear.strain_tie((number, number - 1), :dance) }

  snaps = bear.shake(edit rng, :dance)  // It strains two of the five.
  expect snaps.size == 1
  oldest = snaps[0].tie.bundle
  expect bear.numbers_at(:street((oldest - 1) % 3)) == List.filled_by(6 - oldest, at => oldest + at)
}

test "a tug strains one knot, and charges the player who tugged" (seed: u32) {
  var bear = dressed([[dancer], [dancer]]), rng = random.new(seed)
  expect bear.shake(edit rng, :tug(cat)) == []
  expect bear.ties.count(tie => tie.is_loose) == 1
  for _ in 0..3 { _ = bear.shake(edit rng, :tug(cat)) }
  expect bear.places() == [:street(cat), :street(cat)]
  expect bear.shake(edit rng, :dance) == []
}

test "a dance strains a quarter of the knots, rounded up, and none twice" (seed: u32) {
  var bear = dressed(List.filled(9, [dancer])), rng = random.new(seed)
  expect bear.shake(edit rng, :dance) == []
  expect bear.ties.count(tie => tie.is_loose) == 3
}

test "feeling a bundle uncovers the ties from it and to it, for one player" {
  var bear = dressed([[dancer], [1], [2], [1]])
  bear.feel(cat, 1)
  expect bear.ends_known_to(cat) == [(1, dancer), (2, 1), (3, 2), (4, 1)]
  expect bear.ends_known_to(bob) == [(2, 1)]
}

test "whoever reties a knot uncovers it, and answers for it" {
  var bear = dressed([[dancer], [1], [1, 2]])
  _ = bear.strain_tie((3, 2), :dance)
  bear.retie(ann, 3)
  expect not bear.is_loose(3)
  expect bear.ends_known_to(ann) == [(1, dancer), (3, 2)]

  for ends in [(3, 1), (3, 1), (3, 2), (3, 2)] { _ = bear.strain_tie(ends, :dance) }
  expect bear.places() == [:worn, :worn, :street(ann)]
}
