// Sorts squares into groups that are joined.
import ./grid { Chain, Square, square_count }

part proofs/groups

// For each square, the squares that are a step away.
pub type Exits = List<List<Square>> where it.size == square_count

pub spec fn follows(chain: Chain, exits: Exits) -> Bool {
  every i in 1..chain.squares.size { exits[chain.squares[i - 1]].has(chain.squares[i]) }
}

pub spec fn are_joined(a: Square, b: Square, exits: Exits) -> Bool {
  any chain: Chain { chain.leads(a, b) and follows(chain, exits) }
}

pub spec fn is_two_way(exits: Exits) -> Bool {
  every a in 0..square_count {
    every b in 0..square_count { exits[a].has(b) == exits[b].has(a) }
  }
}

// The squares that are joined to a seed, with the nearest first.
pub fn around(seed: Square, exits: Exits) -> List<Square> {
  claim every square in 0..square_count { result.has(square) == are_joined(seed, square, exits) }

  var found: List<Square> = [seed], seen = Set.of([seed]), at: Size = 0
  proof chain_starts(seed, exits)
  while at < found.size {
    invariant every square in 0..square_count { seen.has(square) == found.has(square) }
    invariant every square in found { are_joined(seed, square, exits) }
    invariant every square in found[..at] {
      every next in exits[square] { found.has(next) }
    }

    from = found[at]
    for next in exits[from] {
      proof chain_goes_on(seed, from, next, exits)
      if seen.add(next) { found.push(next) }
    }

    at += 1
  }

  proof no_chain_leaves(found, seed, exits)
  found
}

// The groups that have these seeds in them, each of them once.
pub fn of(seeds: [Square], exits: Exits) -> List<List<Square>> {
  proved require is_two_way(exits)
  claim every seed in seeds {
    any group in result { group.has(seed) }
  }

  claim every group in result {
    any seed in seeds { group.has(seed) }
  }

  claim every group in result { is_whole(group, exits) }

  var found = List<List<Square>>(), seen = Set<Square>()
  for seed in seeds {
    invariant every square in 0..square_count {
      if seen.has(square) {
        any group in found { group.has(square) }
      }
    }

    if seen.has(seed) { continue }
    group = around(seed, exits)
    proof group_is_whole(group, seed, exits)
    seen.extend(group)
    found.push(group)
  }

  found
}

// Each of the group's squares is joined to all the others, and to nothing else.
pub spec fn is_whole(group: [Square], exits: Exits) -> Bool {
  every a in group {
    every b in 0..square_count { group.has(b) == are_joined(a, b, exits) }
  }
}
