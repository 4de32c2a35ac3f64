// Ties, and the chains of them that hold bundles on the dancer.
part proofs/ties

// A player's position in the order of play, from 0.
pub type Seat = Int

// Bundles are numbered from 1 in the order that they're put on, and the dancer comes before them.
pub const dancer = 0

// A tie is made for `bundle` as it's put on, and leads to `anchor`. It holds in both directions.
pub data Tie {
  bundle: Int,
  anchor: Int,
  knotted_by: Seat,  // whoever tied it last
  known_to: List<Seat>,
  is_loose: Bool = false,
}

pub fn Tie.touches(self, end: Int) -> Bool { @bundle == end or @anchor == end }

pub spec fn Tie.has_ends_of(self, other: Tie) -> Bool {
  @bundle == other.bundle and @anchor == other.anchor
}

pub fn Tie.shown_to(self, seat: Seat) -> Tie {
  var shown = copy self
  shown.known_to.push_unique(seat)
  shown
}

// Whether a chain of at most `length` ties leads from `end` to the dancer.
pub spec fn has_chain(ties: [Tie], end: Int, length: Int) -> Bool {
  if end == dancer { return true }
  if length <= 0 { return false }
  any tie in ties {
    (tie.bundle == end and has_chain(ties, tie.anchor, length - 1))
      or (tie.anchor == end and has_chain(ties, tie.bundle, length - 1))
  }
}

pub spec data Chain { length: Int }

// Whether some chain of ties connects `end` to the dancer.
pub spec fn is_connected(ties: [Tie], end: Int) -> Bool {
  any chain: Chain { has_chain(ties, end, chain.length) }
}

// Returns the dancer, and every bundle that the ties hold on.
pub fn connected(ties: [Tie]) -> Set<Int> {
  claim every end: Int { result.has(end) == is_connected(ties, end) }

  var reached = Set<Int>()
  reached.add(dancer)
  while ties.first_where(tie => reached.has(tie.bundle) != reached.has(tie.anchor)) is some(tie) {
    decreases ties.count(each => not (reached.has(each.bundle) and reached.has(each.anchor)))
    invariant every end: Int {
      if reached.has(end) { is_connected(ties, end) }
    }

    proof ends_hold_each_other(ties, tie)
    reached.add(tie.bundle)
    reached.add(tie.anchor)
  }

  prove every end: Int {
    if is_connected(ties, end) { reached.has(end) }
  } by {
    prove every chain: Chain {
      if has_chain(ties, end, chain.length) { reached.has(end) }
    } by {
      chain_stays_within(ties, reached, end, chain.length)
    }
  }

  reached
}
