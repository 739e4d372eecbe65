// Chains can be turned round and put end to end, so it doesn't matter which seed a group grew from.
part of groups

proof fn chain_joins(chain: Chain, a: Square, b: Square, exits: Exits) {
  require chain.leads(a, b) and follows(chain, exits)
  claim are_joined(a, b, exits)
}

proof fn chain_starts(a: Square, exits: Exits) {
  claim are_joined(a, a, exits)

  chain_joins(Chain { squares: [a] }, a, a, exits)
}

proof fn chain_goes_on(a: Square, b: Square, c: Square, exits: Exits) {
  require are_joined(a, b, exits) and exits[b].has(c)
  claim are_joined(a, c, exits)

  prove every chain: Chain {
    if chain.leads(a, b) and follows(chain, exits) { are_joined(a, c, exits) }
  } by {
    chain_joins(Chain { squares: chain.squares + [c] }, a, c, exits)
  }
}

proof fn no_chain_leaves(group: [Square], seed: Square, exits: Exits) {
  require group.has(seed)
  require every square in group {
    every next in exits[square] { group.has(next) }
  }

  claim every square in 0..square_count {
    if are_joined(seed, square, exits) { group.has(square) }
  }
}

proof fn chains_meet(seed: Square, a: Square, b: Square, exits: Exits) {
  require is_two_way(exits) and are_joined(seed, a, exits)
  claim are_joined(a, b, exits) == are_joined(seed, b, exits)

  chain_turns_round(seed, a, exits)
  if are_joined(a, b, exits) { chains_go_on(seed, a, b, exits) }

  // The other way goes from a back to the seed, and on from there.
  if are_joined(seed, b, exits) { chains_go_on(a, seed, b, exits) }
}

pub proof fn chain_turns_round(a: Square, b: Square, exits: Exits) {
  require is_two_way(exits) and are_joined(a, b, exits)
  claim are_joined(b, a, exits)

  prove every chain: Chain {
    if chain.leads(a, b) and follows(chain, exits) { are_joined(b, a, exits) }
  } by {
    chain_joins(Chain { squares: chain.squares.reversed() }, b, a, exits)
  }
}

proof fn chains_go_on(a: Square, b: Square, c: Square, exits: Exits) {
  require are_joined(a, b, exits) and are_joined(b, c, exits)
  claim are_joined(a, c, exits)

  prove every first: Chain {
    if first.leads(a, b) and follows(first, exits) { are_joined(a, c, exits) }
  } by {
    prove every second: Chain {
      if second.leads(b, c) and follows(second, exits) { are_joined(a, c, exits) }
    } by {
      chain_joins(Chain { squares: first.squares + second.squares[1..] }, a, c, exits)
    }
  }
}

proof fn group_is_whole(group: [Square], seed: Square, exits: Exits) {
  require is_two_way(exits)
  require every square in 0..square_count { group.has(square) == are_joined(seed, square, exits) }
  claim group.has(seed) and is_whole(group, exits)

  chain_starts(seed, exits)
  prove every a in group {
    every b in 0..square_count { group.has(b) == are_joined(a, b, exits) }
  } by {
    chains_meet(seed, a, b, exits)
  }
}
