import ./testing/fixtures { valley_town }

type Few = Int where 0 <= it < 3
type Step = toggle(Few) | shift(Few, Few)

test "the order follows a plain list, whatever the ranks were" (steps: List<Step>, rank: Int) {
  var buildings = valley_town().buildings.map(it => Building { ..it, rank })
  var listed: List<Size> = [0, 1, 2]
  for step in steps {
    match step {
      :toggle(index) => {
        mark(edit buildings, index, not listed.has(index))
        if listed.find(index) is some(at) { _ = listed.remove(at) } else { listed.push(index) }
      }
      :shift(from, to) => if max(from, to) < listed.size {
        index = listed.remove(from)
        listed.insert(to, index)
        move(edit buildings, index, to)
      }
    }

    expect order(buildings) == listed
  }
}
