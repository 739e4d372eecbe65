// Adds up the bags and the work for a plan.
import ./defenses { is_indoors, is_open_mouth, stops_water }
import ./grid { Heights, Span, Square }
import ./plan { Line, Plan, SparePercent, Supplies, WaterLevel, line_letter, lowest_forecast }
import ./sandbags { Courses, Length, courses_needed, is_bag_count, is_length_of }

// A drain is stopped with a plug, which takes time but no bags.
pub const hours_to_plug = 2

// Where a stretch is: which line it belongs to, and how far along that line it comes.
pub data Place { line: Size, position: Size, span: Span }

pub fn Place.name(self) -> Text { "{line_letter(@line)}{@position + 1}" }

// `bags` includes the stretch's spares.
pub data Stretch { place: Place, length: Length, tallest: Courses, bags: Int }

pub fn Stretch.height(self) -> Int {
  claim result == @tallest * 10

  @tallest * sandbags.course_height
}

pub fn Stretch.is_too_tall(self) -> Bool {
  claim result == (@height() > 150)

  @tallest > sandbags.trusted_courses
}

// The bags that go into a span's stack, on this footing.
spec fn stacked(span: Span, plan: Plan, footing: Heights) -> Int {
  sandbags.bags(sandbags.pieces(span, plan.square_width, footing), footing, plan.crest())
}

// The fewest whole bags that have this share on top of those in the stack.
spec fn has_its_spares(bags: Int, in_stack: Int, percent: Int) -> Bool {
  spares = bags - in_stack
  (spares - 1) * 100 < in_stack * percent <= spares * 100
}

// Each of a stretch's figures is the right one for its span, on this footing.
spec fn is_sized(stretch: Stretch, plan: Plan, footing: Heights) -> Bool {
  (span, crest) = (stretch.place.span, plan.forecast + plan.freeboard)
  squares = span.squares()
  is_length_of(stretch.length, span, plan.square_width)
    and is_bag_count(
      stacked(span, plan, footing),
      sandbags.pieces(span, plan.square_width, footing),
      footing,
      crest,
    )
    and has_its_spares(stretch.bags, stacked(span, plan, footing), plan.supplies.spare_percent)
    and (every square in squares { courses_needed(footing[square], crest) <= stretch.tallest })
    and (any square in squares { courses_needed(footing[square], crest) == stretch.tallest })
}

pub type Estimate { pub readonly stretches: List<Stretch>, pub readonly bags: Int }
  claim @bags == @stretches.sum(stretch => stretch.bags)

spec fn is_place_in(lines: [Line], place: Place) -> Bool {
  line = lines.get(place.line) else return false
  place.position < line.corners.size - 1 and place.span == line.span(place.position)
}

// Every stretch of every line, once each.
fn places(lines: [Line]) -> List<Place> {
  claim result.size == lines.sum(line => line.corners.size - 1)
  claim every index, line in lines {
    every position in 0..line.corners.size - 1 {
      result.has(Place { line: index, position, span: line.span(position) })
    }
  }

  claim every place in result { is_place_in(lines, place) }

  var found = List<Place>()
  for index, line in lines {
    for position, span in line.spans() { found.push(Place { line: index, position, span }) }
  }

  found
}

fn with_spares(bags: Int, percent: SparePercent) -> Int {
  claim has_its_spares(result, bags, percent)

  bags + (bags * percent).ceil_div(100)
}

// Spares are rounded up for each stretch, so that the total is still the sum of the stretches.
pub fn bags_for(span: Span, plan: Plan, footing: Heights) -> Int {
  pieces = sandbags.pieces(span, plan.square_width, footing)
  with_spares(sandbags.bags(pieces, footing, plan.crest()), plan.supplies.spare_percent)
}

fn size_stretch(plan: Plan, footing: Heights, place: Place) -> Stretch {
  claim result.place == place and is_sized(result, plan, footing)
  claim result.bags == bags_for(place.span, plan, footing)

  lowest =
    place.span.squares().map(square => footing[square]).min() else panic("a span has squares")
  Stretch {
    place,
    length: sandbags.length(place.span, plan.square_width),
    tallest: sandbags.courses(lowest, plan.crest()),
    bags: bags_for(place.span, plan, footing),
  }
}

pub fn Estimate.new(plan: Plan) -> Estimate {
  spec base = defenses.footing(plan.ground, plan.walls, plan.buildings)
  claim result.stretches.size == places(plan.lines).size
  claim every i, stretch in result.stretches {
    stretch.place == places(plan.lines)[i]
      and stretch.bags == bags_for(stretch.place.span, plan, base)
  }

  claim every stretch in result.stretches { is_sized(stretch, plan, base) }

  footing = defenses.footing(plan.ground, plan.walls, plan.buildings)
  stretches = places(plan.lines).map(place => size_stretch(plan, footing, place))
  Estimate { stretches, bags: stretches.sum(stretch => stretch.bags) }
}

pub fn Estimate.stretch(self, line: Size, position: Size) -> Stretch? {
  claim match result {
    some(found) =>
      @stretches.has(found) and (found.place.line, found.place.position) == (line, position)
    none => every it in @stretches { (it.place.line, it.place.position) != (line, position) }
  }

  @stretches.first_where(it => it.place.line == line and it.place.position == position)
}

pub proof fn raising_the_forecast_never_saves_bags(plan: Plan, higher: WaterLevel) {
  require plan.forecast <= higher

  spec now = Estimate(plan)
  spec then = Estimate(Plan { ..plan, forecast: higher })
  claim now.stretches.size == then.stretches.size
  claim every i, stretch in now.stretches { stretch.bags <= then.stretches[i].bags }
  claim now.bags <= then.bags

  spec footing = defenses.footing(plan.ground, plan.walls, plan.buildings)
  prove every i, stretch in now.stretches { stretch.bags <= then.stretches[i].bags } by {
    sandbags.higher_crest_takes_no_fewer_bags(
      sandbags.pieces(stretch.place.span, plan.square_width, footing),
      footing,
      plan.crest(),
      higher + plan.freeboard,
    )
  }
}

// Against the same plan with no share, each stretch has the same stack, and neither it nor the
// whole plan has fewer spares than were asked for.
pub proof fn no_plan_is_short_of_spares(plan: Plan) {
  spec percent = plan.supplies.spare_percent
  spec bare = Estimate(Plan { ..plan, supplies: Supplies { ..plan.supplies, spare_percent: 0 } })
  spec whole = Estimate(plan)
  claim whole.stretches.size == bare.stretches.size
  claim every i, stretch in whole.stretches {
    stretch == Stretch { ..bare.stretches[i], bags: stretch.bags }
      and has_its_spares(stretch.bags, bare.stretches[i].bags, percent)
  }

  claim (whole.bags - bare.bags) * 100 >= bare.bags * percent

  shares_add_up(whole.stretches, bare.stretches, percent)
}

proof fn shares_add_up(whole: [Stretch], bare: [Stretch], percent: SparePercent) {
  require whole.size == bare.size
  require every i, stretch in whole { has_its_spares(stretch.bags, bare[i].bags, percent) }
  claim whole.sum(it => it.bags) * 100 >= bare.sum(it => it.bags) * (100 + percent)

  if whole.size > 0 { shares_add_up(whole[1..], bare[1..], percent) }
}

pub fn bags_at(plan: Plan, forecast: WaterLevel) -> Int { Estimate(Plan { ..plan, forecast }).bags }

spec fn is_covered(plan: Plan, forecast: WaterLevel) -> Bool {
  Estimate(Plan { ..plan, forecast }).bags <= plan.supplies.bags
}

// The highest forecast, up to `limit`, for which the pile builds the plan's lines. Since a higher
// forecast never takes fewer bags, it's enough that the pile covers this one and not the next.
pub fn reach_of_pile(plan: Plan, limit: WaterLevel) -> WaterLevel? {
  claim match result {
    none => not is_covered(plan, 10)
    some(reach) => reach <= limit
      and is_covered(plan, reach)
      and (reach == limit or not is_covered(plan, reach + 1))
  }

  covered = (limit - lowest_forecast + 1).partition_point(
    i => bags_at(plan, lowest_forecast + i) <= plan.supplies.bags
  )
  if covered == 0 { none } else { lowest_forecast + covered - 1 }
}

// Unless it's marked as too tall, a stretch holds back the forecast all along it, except where it
// runs through a building or over an open drain.
pub proof fn no_stretch_is_overtopped_unmarked(plan: Plan, stretch: Stretch, square: Square) {
  require Estimate(plan).stretches.has(stretch) and stretch.place.span.covers(square)
  require not is_indoors(plan.buildings, square) and not is_open_mouth(plan.drains, square)
  claim stretch.is_too_tall() or stops_water(plan, plan.forecast, square)

  spec footing = defenses.footing(plan.ground, plan.walls, plan.buildings)
  prove is_place_in(plan.lines, stretch.place)
  prove stretch.place.span.squares().has(square)
  prove courses_needed(footing[square], plan.crest()) <= stretch.tallest
}

// However a stretch slants, it has the bags to close the whole width of any square that it's on,
// without touching its spares.
pub proof fn no_gap_is_short_of_bags(plan: Plan, stretch: Stretch, square: Square) {
  require Estimate(plan).stretches.has(stretch) and stretch.place.span.covers(square)

  spec footing = defenses.footing(plan.ground, plan.walls, plan.buildings)
  spec across = sandbags.pyramid(courses_needed(footing[square], plan.forecast + plan.freeboard))
  spec in_stack = stacked(stretch.place.span, plan, footing)
  claim stretch.bags >= in_stack and in_stack * 30 >= across * plan.square_width

  spec span = stretch.place.span
  spec pieces = sandbags.pieces(span, plan.square_width, footing)
  prove span.squares().has(square)
  sandbags.each_piece_has_its_bags(
    pieces,
    pieces[span.slice_of(square)],
    footing,
    plan.crest(),
    square,
    plan.square_width,
  )

  // Spares only add to the stack. These two steps save the prover a long search for that.
  prove in_stack >= 0
  prove has_its_spares(stretch.bags, in_stack, plan.supplies.spare_percent)
}

// Times are in tenths of an hour, rounded up. A crew hour is an hour of one person's work.
pub data Effort { crew_tenths: Int, elapsed_tenths: Int, is_in_time: Bool }

pub fn effort(bags: Int, plugs: Size, supplies: Supplies) -> Effort {
  // All of the work, counted in the bags that could be laid in that time.
  spec work = bags + plugs * 2 * supplies.bags_per_hour
  claim 0 <= result.crew_tenths * supplies.bags_per_hour - work * 10 < supplies.bags_per_hour
  claim result.is_in_time == (work <= supplies.crew * supplies.hours_left * supplies.bags_per_hour)

  // The time that's shown is the first tenth of an hour by which the whole crew would be done.
  spec crew_rate = supplies.crew * supplies.bags_per_hour
  claim (result.elapsed_tenths - 1) * crew_rate < work * 10 <= result.elapsed_tenths * crew_rate
  claim result.is_in_time == (result.elapsed_tenths <= supplies.hours_left * 10)

  crew_tenths = (bags * 10).ceil_div(supplies.bags_per_hour) + plugs * hours_to_plug * 10
  elapsed_tenths = crew_tenths.ceil_div(supplies.crew)
  spec available = supplies.crew * supplies.hours_left
  prove (elapsed_tenths <= supplies.hours_left * 10) == (crew_tenths <= available * 10)
  Effort { crew_tenths, elapsed_tenths, is_in_time: elapsed_tenths <= supplies.hours_left * 10 }
}
