import ./testing/fixtures { valley }

test "the last ten different plans are kept, with the latest first" {
  var shelf = Shelf {}
  for number in [1, 2, 3, 4, 5, 6, 7, 8, 9, 10, 5, 5, 11] {
    shelf.put(Plan { ..valley(), name: "{number}" })
  }

  expect shelf.plans.map(plan => plan.name).join(" ") == "11 5 10 9 8 7 6 4 3 2"
}
