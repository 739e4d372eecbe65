// Water runs between two squares of a zone just when they're in one group.
part of catchment

proof fn runs_are_joins(terrain: Terrain, zones: Zones, exits: Exits) {
  require are_exits_within(exits, terrain, zones)
  claim every a in 0..square_count {
    every b in 0..square_count {
      runs_to(terrain, zones, a, b) == (zones[b] is not none and groups.are_joined(a, b, exits))
        and if groups.are_joined(a, b, exits) { zones[a] == zones[b] }
    }
  }

  prove every chain: Chain {
    if groups.follows(chain, exits) {
      every i in 0..chain.squares.size { zones[chain.squares[i]] == zones[chain.squares[0]] }
    }
  }
}

proof fn regions_make_a_catchment(
  terrain: Terrain,
  zones: Zones,
  exits: Exits,
  seeds: [Square],
  regions: [List<Square>],
  target: [Square],
  joined: [Square],
) {
  require are_exits_within(exits, terrain, zones) and groups.is_two_way(exits)
  require every seed in seeds {
    zones[seed] is not none and any region in regions { region.has(seed) }
  }

  require every region in regions {
    groups.is_whole(region, exits) and any seed in seeds { region.has(seed) }
  }

  require every square in target { zones[square] is none or seeds.has(square) }
  require every square in 0..square_count {
    joined.has(square) == any region in regions {
      region.has(square) and any other in target { region.has(other) }
    }
  }

  claim is_catchment(joined, terrain, zones, target)

  runs_are_joins(terrain, zones, exits)
  prove every region in regions {
    every square in region { zones[square] is not none }
  }

  prove every from in 0..square_count {
    every to in target {
      if runs_to(terrain, zones, from, to) { joined.has(from) }
    }
  } by {
    groups.chain_turns_round(from, to, exits)
  }
}
