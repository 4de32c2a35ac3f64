// Lemmas about chains of ties.
part of ties

pub proof fn chain_connects(ties: [Tie], end: Int, length: Int) {
  require has_chain(ties, end, length)
  claim is_connected(ties, end)
}

proof fn chain_grows(ties: [Tie], tie: Tie, length: Int) {
  require ties.has(tie)
  claim if has_chain(ties, tie.anchor, length) { is_connected(ties, tie.bundle) }
  claim if has_chain(ties, tie.bundle, length) { is_connected(ties, tie.anchor) }

  if has_chain(ties, tie.anchor, length) { chain_connects(ties, tie.bundle, max(length, 0) + 1) }
  if has_chain(ties, tie.bundle, length) { chain_connects(ties, tie.anchor, max(length, 0) + 1) }
}

pub proof fn ends_hold_each_other(ties: [Tie], tie: Tie) {
  require ties.has(tie)
  claim is_connected(ties, tie.bundle) == is_connected(ties, tie.anchor)

  prove every chain: Chain {
    (if has_chain(ties, tie.anchor, chain.length) { is_connected(ties, tie.bundle) })
      and (if has_chain(ties, tie.bundle, chain.length) { is_connected(ties, tie.anchor) })
  } by {
    chain_grows(ties, tie, chain.length)
  }
}

// No chain from the dancer leaves a set that no tie leaves.
proof fn chain_stays_within(ties: [Tie], reached: Set<Int>, end: Int, length: Int) {
  require reached.has(dancer)
  require every tie in ties { reached.has(tie.bundle) == reached.has(tie.anchor) }
  claim if has_chain(ties, end, length) { reached.has(end) }

  if length > 0 {
    prove every tie in ties {
      if has_chain(ties, tie.anchor, length - 1) or has_chain(ties, tie.bundle, length - 1) {
        reached.has(tie.bundle)
      }
    } by {
      chain_stays_within(ties, reached, tie.anchor, length - 1)
      chain_stays_within(ties, reached, tie.bundle, length - 1)
    }
  }
}

// Each tie of `before` that's connected to the dancer has one with the same ends in `after`.
pub spec fn keeps_chains(before: [Tie], after: [Tie]) -> Bool {
  every tie in before {
    if is_connected(before, tie.bundle) {
      any other in after { other.bundle == tie.bundle and other.anchor == tie.anchor }
    }
  }
}

proof fn chain_survives(before: [Tie], after: [Tie], end: Int, length: Int) {
  require keeps_chains(before, after)
  claim if has_chain(before, end, length) { has_chain(after, end, length) }

  if length > 0 and has_chain(before, end, length) {
    prove every tie in before {
      if (tie.bundle == end and has_chain(before, tie.anchor, length - 1))
          or (tie.anchor == end and has_chain(before, tie.bundle, length - 1)) {
        has_chain(after, end, length)
      }
    } by {
      chain_survives(before, after, tie.anchor, length - 1)
      chain_survives(before, after, tie.bundle, length - 1)
    }
  }
}

pub proof fn chains_survive(before: [Tie], after: [Tie]) {
  require keeps_chains(before, after)
  claim every end: Int {
    if is_connected(before, end) { is_connected(after, end) }
  }

  prove every end: Int {
    if is_connected(before, end) { is_connected(after, end) }
  } by {
    prove every chain: Chain {
      if has_chain(before, end, chain.length) { is_connected(after, end) }
    } by {
      chain_survives(before, after, end, chain.length)
    }
  }
}

proof fn chain_skips_new_bundle(before: [Tie], after: [Tie], number: Int, end: Int, length: Int) {
  require every tie in after {
    before.has(tie) or (tie.bundle == number and is_connected(before, tie.anchor))
  }

  require every tie in before { tie.bundle != number and tie.anchor != number }
  claim if end != number and has_chain(after, end, length) { is_connected(before, end) }

  if length > 0 and end != number {
    prove every tie in after {
      if (tie.bundle == end and has_chain(after, tie.anchor, length - 1))
          or (tie.anchor == end and has_chain(after, tie.bundle, length - 1)) {
        is_connected(before, end)
      }
    } by {
      if before.has(tie) { ends_hold_each_other(before, tie) }
      chain_skips_new_bundle(before, after, number, tie.anchor, length - 1)
      chain_skips_new_bundle(before, after, number, tie.bundle, length - 1)
    }
  }
}

// Tying a new bundle to things that are held on doesn't change what else is held on.
pub proof fn new_bundle_changes_no_other(before: [Tie], after: [Tie], number: Int) {
  require every tie in after {
    before.has(tie) or (tie.bundle == number and is_connected(before, tie.anchor))
  }

  require every tie in before {
    after.has(tie) and tie.bundle != number and tie.anchor != number
  }

  claim every end: Int {
    if end != number { is_connected(after, end) == is_connected(before, end) }
  }

  chains_survive(before, after)
  prove every end: Int {
    if end != number and is_connected(after, end) { is_connected(before, end) }
  } by {
    prove every chain: Chain {
      if has_chain(after, end, chain.length) { is_connected(before, end) }
    } by {
      chain_skips_new_bundle(before, after, number, end, chain.length)
    }
  }
}

pub proof fn same_ends_hold_the_same(before: [Tie], after: [Tie]) {
  require after.size == before.size
  require every at, tie in before {
    after[at].bundle == tie.bundle and after[at].anchor == tie.anchor
  }

  claim every end: Int { is_connected(after, end) == is_connected(before, end) }
}

// `rest` has only ties of `all`, and lacks none that has an end which `rest` holds on.
pub spec fn is_remnant(all: [Tie], rest: [Tie]) -> Bool {
  (every kept in rest {
    any tie in all { kept.has_ends_of(tie) }
  })
    and every tie in all {
      if is_connected(rest, tie.bundle) or is_connected(rest, tie.anchor) {
        any kept in rest { kept.has_ends_of(tie) }
      }
    }
}

// Dropping the ties of what has fallen doesn't change what's held on.
pub proof fn remnant_holds_the_same(all: [Tie], rest: [Tie]) {
  require is_remnant(all, rest)
  claim every end: Int { is_connected(rest, end) == is_connected(all, end) }

  chains_survive(rest, all)
}

// A remnant that loses a tie, and then what fell for it, is a remnant of the whole without that
// tie.
pub proof fn snap_keeps_remnant(
  all: [Tie],
  rest: [Tie],
  snapped: Tie,
  all_after: [Tie],
  rest_after: [Tie],
) {
  require is_remnant(all, rest)
  require every tie in all_after { all.has(tie) and not tie.has_ends_of(snapped) }
  require every tie in all { tie.has_ends_of(snapped) or all_after.has(tie) }
  require every tie in rest_after {
    not tie.has_ends_of(snapped) and any earlier in rest { earlier.has_ends_of(tie) }
  }

  require every tie in rest {
    if not tie.has_ends_of(snapped)
        and (is_connected(rest_after, tie.bundle) or is_connected(rest_after, tie.anchor)) {
      any kept in rest_after { kept.has_ends_of(tie) }
    }
  }

  claim is_remnant(all_after, rest_after)

  chains_survive(rest_after, rest)
}
