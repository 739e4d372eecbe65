// A slow, plain model of the water in a town. It follows README.md. All that it takes from the code
// is the height of each square with its walls and bags.
import ../defenses
import ../grid { Area, Heights, Square, columns, rows, square_count }
import ../plan { Drain, Plan }

// Water is either on a square, or inside one of the plan's drains.
pub type Place = on(Square) | inside(Size)
pub data Model { heights: Heights, drains: List<Drain>, sea: List<Place> }

pub fn Model.new(plan: Plan) -> Model {
  sea = outermost().filter(square => plan.ground[square] <= 0).map(square => Place.on(square))
  Model { heights: defenses.terrain(plan).heights, drains: plan.drains, sea }
}

pub fn outermost() -> List<Square> {
  List<Square>
    .filled_by(square_count, square => square)
    .filter(square => square % columns is (0 | 71) or square / columns is (0 | 47))
}

// Everywhere that water at this level gets to, from these places.
pub fn Model.reached(self, level: Int, sources: [Place]) -> Set<Place> {
  var found = Set<Place>(), waiting = sources.list()
  while waiting.pop() is some(place) {
    is_open = match place {
      :on(square) => @heights[square] < level
      :inside(drain) => not @drains[drain].is_plugged
    }

    if is_open and found.add(place) { waiting.append(@next_to(place)) }
  }

  found
}

pub fn Model.next_to(self, place: Place) -> List<Place> {
  match place {
    :on(square) => {
      var found = @drains_at(square)
      for y in max(square / columns - 1, 0)..min(square / columns + 2, rows) {
        for x in max(square % columns - 1, 0)..min(square % columns + 2, columns) {
          found.push(:on(y * columns + x))
        }
      }

      found
    }
    :inside(drain) => [@drains[drain].grate.square(), @drains[drain].outfall.square()].flat_map(
      end => @drains_at(end) + [Place.on(end)]
    )
  }
}

fn Model.drains_at(self, square: Square) -> List<Place> {
  var found = List<Place>()
  for index, drain in @drains {
    if square == drain.grate.square() or square == drain.outfall.square() {
      found.push(:inside(index))
    }
  }

  found
}

pub fn is_wet(area: Area, reached: Set<Place>) -> Bool {
  area.squares().any(square => reached.has(:on(square)))
}
