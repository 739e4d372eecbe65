import ./additions { Additions }
import ./testing/drawn_towns { drawn_town }
import ./testing/model { Model }

test "a trial leaks just when the model's water gets in" (
  seed: u32,
  spans: List<Span>,
  lifted: Span,
) {
  plan = drawn_town(seed)
  town = Model(Additions { spans }.added_to(plan))
  for level in [plan.forecast, plan.crest()] {
    reached = town.reached(level, town.sea)
    area = plan.buildings[0].area
    var trial = Trial(plan, [Need { level, squares: area.squares() }])
    trial.lay(spans + [lifted])
    trial.lift([lifted])
    expect (trial.leak() is not none) == model.is_wet(area, reached)
  }
}
