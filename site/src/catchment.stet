// Where water could come from, if it were there. This file takes no notice of the sea.
import ./flood { Terrain, run_both_ways }
import ./grid { Chain, Square, square_count }
import ./groups { Exits }

part proofs/catchment

// Water keeps to squares that have the same number here, and stays off those that have none.
pub type Zones = List<Int?> where it.size == square_count

pub spec fn keeps_to_a_zone(terrain: Terrain, zones: Zones, chain: Chain) -> Bool {
  (every square in chain.squares {
    zones[square] is not none and zones[square] == zones[chain.squares[0]]
  }) and every i in 1..chain.squares.size { terrain.links(chain.squares[i - 1], chain.squares[i]) }
}

pub spec fn runs_to(terrain: Terrain, zones: Zones, from: Square, to: Square) -> Bool {
  any chain: Chain {
    chain.leads(from, to) and keeps_to_a_zone(terrain, zones, chain)
  }
}

pub spec fn is_catchment(
  squares: [Square],
  terrain: Terrain,
  zones: Zones,
  target: [Square],
) -> Bool {
  every from in 0..square_count {
    squares.has(from) == any to in target { runs_to(terrain, zones, from, to) }
  }
}

// For each target, the squares from which water would run to some square of it. Targets that are
// joined get those squares in the same order, which starts at the first target and works outward.
pub fn catchments(terrain: Terrain, zones: Zones, targets: [List<Square>]) -> List<List<Square>> {
  proved require run_both_ways(terrain.networks)
  claim result.size == targets.size
  claim every i, target in targets { is_catchment(result[i], terrain, zones, target) }

  exits = exits_within(terrain, zones)
  seeds = targets.flat_map(target => target).filter(square => zones[square] is not none)
  regions = groups.of(seeds, exits)
  var found = List<List<Square>>()
  for target in targets {
    joined = all_that_meet(regions, target)
    prove every square in target { zones[square] is none or seeds.has(square) }
    proof regions_make_a_catchment(terrain, zones, exits, seeds, regions, target, joined)
    found.push(joined)
  }

  found
}

fn exits_within(terrain: Terrain, zones: Zones) -> Exits {
  claim are_exits_within(result, terrain, zones)

  var exits = List<List<Square>>()
  for square in 0..square_count {
    zone = zones[square]
    exits.push(
      if zone is none { [] } else { terrain.exits(square).filter(it => zones[it] == zone) }
    )
  }

  exits
}

spec fn are_exits_within(exits: Exits, terrain: Terrain, zones: Zones) -> Bool {
  every a in 0..square_count {
    every b in 0..square_count {
      exits[a].has(b) == (zones[a] is not none and zones[b] == zones[a] and terrain.links(a, b))
    }
  }
}

fn all_that_meet(regions: [List<Square>], target: [Square]) -> List<Square> {
  claim every square in 0..square_count {
    result.has(square) == any region in regions {
      region.has(square) and any other in target { region.has(other) }
    }
  }

  wanted = Set.of(target)
  var found = List<Square>()
  for region in regions {
    if region.any(square => wanted.has(square)) { found.extend(region) }
  }

  found
}
