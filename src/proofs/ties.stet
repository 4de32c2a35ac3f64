// Lemmas about chains of ties.
part of ties

pub proof fn chain_connects(ties: [Tie], end: Int, length: Int) {
  require has_chain(ties, end, length)
  claim is_connected(ties, end)

  spec chain = Chain { length }
  prove has_chain(ties, end, chain.length)
}

proof fn chain_grows(ties: [Tie], tie: Tie, length: Int) {
  require ties.has(tie)
  claim if has_chain(ties, tie.anchor, length) { is_connected(ties, tie.bundle) }
  claim if has_chain(ties, tie.bundle, length) { is_connected(ties, tie.anchor) }

  if has_chain(ties, tie.anchor, length) { chain_connects(ties, tie.bundle, max(length, 0) + 1) }
  if has_chain(ties, tie.bundle, length) { chain_connects(ties, tie.anchor, max(length, 0) + 1) }
}

pub proof fn ends_hold_each_other(ties: [Tie], tie: Tie) {
  require ties.has(tie)
  claim is_connected(ties, tie.bundle) == is_connected(ties, tie.anchor)

  prove every chain: Chain {
    (if has_chain(ties, tie.anchor, chain.length) { is_connected(ties, tie.bundle) })
      and (if has_chain(ties, tie.bundle, chain.length) { is_connected(ties, tie.anchor) })
  } by {
    chain_grows(ties, tie, chain.length)
  }
}

// No chain from the dancer leaves a set that no tie leaves.
proof fn chain_stays_within(ties: [Tie], reached: Set<Int>, end: Int, length: Int) {
  require reached.has(dancer)
  require every tie in ties { reached.has(tie.bundle) == reached.has(tie.anchor) }
  claim if has_chain(ties, end, length) { reached.has(end) }

  if length > 0 {
    prove every tie in ties {
      if has_chain(ties, tie.anchor, length - 1) or has_chain(ties, tie.bundle, length - 1) {
        reached.has(tie.bundle)
      }
    } by {
      chain_stays_within(ties, reached, tie.anchor, length - 1)
      chain_stays_within(ties, reached, tie.bundle, length - 1)
    }
  }
}
