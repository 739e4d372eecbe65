import ./plan { Plan }
import ./protection
import ./testing/fixtures { across, point, valley }

test "the water is drawn up to a line, and the ground behind it as kept dry" {
  plan = Plan { ..valley(), lines: [across(9, 21, 30)] }
  flood = protection.assess(plan).flood
  squares = [point(15, 31), point(15, 30), point(15, 29), point(5, 29)].map(it => it.square())
  expect squares.map(it => flood_depth(flood, plan.ground, it)) == [50, 0, -50, -250]
  expect squares.map(it => kept_dry_depth(flood, plan.ground, it)) == [-50, 0, 50, -250]
}
