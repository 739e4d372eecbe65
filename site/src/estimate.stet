// Adds up the bags and the work for a plan.
import ./defenses
import ./grid { Height, Heights, Span }
import ./plan { Line, Plan, Supplies, WaterLevel, line_letter }
import ./sandbags { Courses, Length, SquareWidth }

// A drain is stopped with a plug, which takes time but no bags.
pub const hours_to_plug = 2

// Where a stretch is: which line it belongs to, and how far along that line it comes.
pub data Place { line: Size, position: Size, span: Span }

pub fn Place.name(self) -> Text { "{line_letter(@line)}{@position + 1}" }

pub data Stretch { place: Place, length: Length, tallest: Courses, bags: Int }

pub fn Stretch.height(self) -> Int { @tallest * sandbags.course_height }
pub fn Stretch.is_too_tall(self) -> Bool { @tallest > sandbags.trusted_courses }

pub type Estimate { pub readonly stretches: List<Stretch>, pub readonly bags: Int }
  claim @bags == @stretches.sum(stretch => stretch.bags)

// Every stretch of every line, once each.
fn places(lines: [Line]) -> List<Place> {
  claim result.size == lines.sum(line => line.corners.size - 1)
  claim every index, line in lines {
    every position in 0..line.corners.size - 1 {
      result.has(Place { line: index, position, span: line.span(position) })
    }
  }

  var found = List<Place>()
  for index, line in lines {
    for position, span in line.spans() { found.push(Place { line: index, position, span }) }
  }

  found
}

fn bags_for(span: Span, square_width: SquareWidth, footing: Heights, crest: Height) -> Int {
  sandbags.bags(span.squares(), sandbags.length(span, square_width), footing, crest)
}

fn size_stretch(plan: Plan, footing: Heights, place: Place) -> Stretch {
  claim result.place == place
  claim result.bags == bags_for(place.span, plan.square_width, footing, plan.crest())

  lowest =
    place.span.squares().map(square => footing[square]).min() else panic("a span has squares")
  Stretch {
    place,
    length: sandbags.length(place.span, plan.square_width),
    tallest: sandbags.courses(lowest, plan.crest()),
    bags: bags_for(place.span, plan.square_width, footing, plan.crest()),
  }
}

pub fn Estimate.new(plan: Plan) -> Estimate {
  spec base = defenses.footing(plan.ground, plan.walls, plan.buildings)
  claim result.stretches.size == places(plan.lines).size
  claim every i, stretch in result.stretches {
    stretch.place == places(plan.lines)[i]
      and stretch.bags == bags_for(stretch.place.span, plan.square_width, base, plan.crest())
  }

  footing = defenses.footing(plan.ground, plan.walls, plan.buildings)
  stretches = places(plan.lines).map(place => size_stretch(plan, footing, place))
  Estimate { stretches, bags: stretches.sum(stretch => stretch.bags) }
}

pub fn Estimate.stretch(self, line: Size, position: Size) -> Stretch? {
  @stretches.first_where(it => it.place.line == line and it.place.position == position)
}

pub proof fn raising_the_forecast_never_saves_bags(plan: Plan, higher: WaterLevel) {
  require plan.forecast <= higher

  spec now = Estimate(plan)
  spec then = Estimate(Plan { ..plan, forecast: higher })
  claim now.stretches.size == then.stretches.size
  claim every i, stretch in now.stretches { stretch.bags <= then.stretches[i].bags }
  claim now.bags <= then.bags

  spec footing = defenses.footing(plan.ground, plan.walls, plan.buildings)
  prove every i, stretch in now.stretches { stretch.bags <= then.stretches[i].bags } by {
    spec span = stretch.place.span
    sandbags.higher_crest_takes_no_fewer_bags(
      span.squares(),
      sandbags.length(span, plan.square_width),
      footing,
      plan.crest(),
      higher + plan.freeboard,
    )
  }
}

// Times are in tenths of an hour, rounded up. A crew hour is an hour of one person's work.
pub data Effort { crew_tenths: Int, elapsed_tenths: Int, is_in_time: Bool }

pub fn effort(bags: Int, plugs: Size, supplies: Supplies) -> Effort {
  // All of the work, counted in the bags that could be laid in that time.
  spec work = bags + plugs * hours_to_plug * supplies.bags_per_hour
  claim 0 <= result.crew_tenths * supplies.bags_per_hour - work * 10 < supplies.bags_per_hour
  claim result.is_in_time == (work <= supplies.crew * supplies.hours_left * supplies.bags_per_hour)

  crew_tenths = (bags * 10).ceil_div(supplies.bags_per_hour) + plugs * hours_to_plug * 10
  elapsed_tenths = crew_tenths.ceil_div(supplies.crew)
  spec available = supplies.crew * supplies.hours_left
  prove (elapsed_tenths <= supplies.hours_left * 10) == (crew_tenths <= available * 10)
  Effort { crew_tenths, elapsed_tenths, is_in_time: elapsed_tenths <= supplies.hours_left * 10 }
}
