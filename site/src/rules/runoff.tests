import ./blocks { add, set_roof, terrace }

// Three roofs that step down to a street on their east.
fn cascade() -> Survey {
  var block = terrace(3)
  _ = add(edit block, :street, 12, 0)
  set_roof(edit block, 1, :east, height: 5.0)
  set_roof(edit block, 2, :east, height: 4.0)
  set_roof(edit block, 3, :east)
  block
}

fn trapped(block: Survey) -> List<PlotId> {
  water = Runoff(block)
  block.houses().map(plot => plot.id).filter(id => water.is_trapped(id))
}

test "water steps from roof to roof down to the street" {
  expect trapped(cascade()) == []
  expect Runoff(cascade()).downstream(1) == [1, 2, 3]
}

test "a blocked spout traps its roof and those above it, and a broken one doesn't" {
  var block = cascade()
  set_roof(edit block, 2, :east, spouts: [(:east, 2, :blocked)])
  expect trapped(block) == [1, 2]
  set_roof(edit block, 2, :east, spouts: [(:east, 2, :broken)])
  expect trapped(block) == []
}

test "water crosses to a level roof, but not to a higher one" {
  var block = cascade()
  set_roof(edit block, 2, :east, height: 5.0)
  expect trapped(block) == []
  set_roof(edit block, 2, :east, height: 5.1)
  expect trapped(block) == [1]
}

test "a spout is no use unless the roof slopes toward it" {
  var block = cascade()
  slope = each(house.Slope.west, :north, :hollow, :unrecorded)
  block.change_house(3, built => built.slope = slope)
  expect trapped(block) == [1, 2, 3]
}

test "ground that isn't drawn is no outlet, and nor is a courtyard until it has a drain" {
  var block = cascade()
  block.remove(4)
  expect trapped(block) == [1, 2, 3]
  yard = add(edit block, :courtyard(false), 12, 0)
  expect trapped(block) == [1, 2, 3]
  block.set_drain(yard, true)
  expect trapped(block) == []
}

test "where water divides, its route follows the part that's trapped" {
  var block = terrace(1)
  _ = add(edit block, :street, 4, 0, depth: 2)
  yard = add(edit block, :courtyard(false), 4, 2, depth: 2)
  set_roof(edit block, 1, :east)
  block.change_house(1, built => built.spouts[Spot { side: :east, meter: 2 }] = :clear)
  expect trapped(block) == [1] and Runoff(block).route(block, 1) == [1, yard]
}
