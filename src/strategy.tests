import ./ties { dancer }

fn straw(number: Int, worth: Int, is_own: Bool = false) -> Straw {
  Straw { number, worth, is_innermost: worth == 7, is_own, is_loose: false }
}

fn at_door(worn: List<Straw>, knots: List<Knot>) -> View {
  View { is_dressing: false, worn, knots, handful: [], has_felt: true }
}

fn knot(bundle: Int, anchor: Int) -> Knot { Knot { bundle, anchor, is_loose: false } }

test "it plucks the top row's last bundle once nothing else is worn" (luck: u64) {
  expect choose(at_door([straw(1, 7)], []), 1, luck) == :pluck(1)
}

test "it doesn't count on a bundle of its own whose knot to the dancer has snapped" (luck: u64) {
  worn: List<Straw> = [straw(1, 7), straw(3, 7, is_own: true), straw(7, 6), straw(8, 6)]
  knots: List<Knot> = [knot(7, 1), knot(7, 3), knot(8, 3), knot(8, 7)]
  expect choose(at_door(worn, knots + [knot(3, dancer)]), 1, luck) is :pluck(1 | 3)
  expect choose(at_door(worn, knots), 1, luck) == :pluck(3)
}
