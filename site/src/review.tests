import ./plan { SparePercent }
import ./testing/drawn_towns { threatened_town }
import ./testing/fixtures { drains_through, point, valley_town_with_lines, with_spare }

test "spares take the crew as long as any other bag, and a plug takes no longer" {
  drains = drains_through([point(25, 20), point(25, 43)])
  (percent, tenths) = each((0, 2200), (7, 2355), (50, 3300))
  var plan = with_spare(Plan { ..valley_town_with_lines(1), drains }, percent)
  expect review(plan).effort.crew_tenths == tenths
  plan.drains[0].is_plugged = true
  expect review(plan).effort.crew_tenths == tenths + 20
}

// The three lines take 9,680 bags with their spares, which 11 people lay in 80 hours at 11 an hour.
test "a plan only holds if the pile and the time cover its last spare" {
  (bags, hours_left, verdict) = each(
    (9680, 80, Verdict.holds),
    (9679, 80, Verdict.short_of_bags),
    (9680, 79, Verdict.short_of_time),
  )
  supplies = Supplies { bags, crew: 11, bags_per_hour: 11, hours_left, spare_percent: 10 }
  expect review(Plan { ..valley_town_with_lines(3), supplies }).verdict == verdict
}

test "in a drawn town, the share changes no status, exposure or caution" (
  seed: u32,
  percent: SparePercent,
) {
  set_time_limit(2m)

  plan = threatened_town(seed)
  (bare, whole) = (review(with_spare(plan, 0)), review(with_spare(plan, percent)))
  expect whole.outcome == bare.outcome and whole.exposures == bare.exposures
  expect whole.cautions == bare.cautions
}
