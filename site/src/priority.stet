// The order of the key buildings. It's kept as ranks, so that the plan's own list, which says
// what's drawn over what and is how a building is referred to, never has to be shuffled.
import ./plan { Building }

// The positions of the key buildings, most important first. In a plan from before there were ranks
// they're all 0, which leaves the buildings as they're listed.
pub fn order(buildings: [Building]) -> List<Size> {
  claim every index in result { index < buildings.size and buildings[index].matters }
  claim every index, building in buildings { result.has(index) == building.matters }
  claim every i in 1..result.size { buildings[result[i - 1]].rank <= buildings[result[i]].rank }

  List<Size>
    .filled_by(buildings.size, index => index)
    .filter(index => buildings[index].matters)
    .sorted_by(index => buildings[index].rank)
}

// Moves a key building to this place in the order, and leaves the others in theirs.
pub fn move(edit buildings: List<Building>, index: Size, place: Size) {
  claim buildings.size == (old buildings).size
  claim every i, it in old buildings { buildings[i] == Building { ..it, rank: buildings[i].rank } }

  var moved = order(buildings).filter(other => other != index)
  moved.insert(place, index)
  for rank, other in moved { buildings[other].rank = rank }
}

pub fn put_last(edit buildings: List<Building>, index: Size) {
  move(edit buildings, index, order(buildings).size - 1)
}

pub fn mark(edit buildings: List<Building>, index: Size, matters: Bool) {
  buildings[index].matters = matters
  if matters { put_last(edit buildings, index) }
}
