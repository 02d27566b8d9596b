import ./blocks { graded }
import ./face { Crack }

fn east(from: Int, to: Int) -> Span { Span { side: :east, from, to } }

fn cracked_house() -> House {
  var house = House(), described = graded(:worn)
  described.set_crack(Crack { meter: 4 })
  house.describe(east(0, 6), described)
  house
}

test "when a wall is cut in two, both parts keep its grade and one keeps its crack" {
  house = cracked_house()
  expect house.face(east(0, 4)) == graded(:worn)
  expect house.face(east(4, 6)).cracks() == [Crack { meter: 4 }]
  expect house.face(east(0, 6)).cracks() == [Crack { meter: 4 }]
}

test "a sound wall that grows by a meter is no longer known to be sound" {
  var house = House()
  house.describe(east(0, 6), graded(:sound))
  expect house.face(east(0, 6)).condition() == :sound
  expect house.face(east(0, 7)) == :unvisited
}

test "a house doesn't fit an outline that would cut off a crack or a spout" {
  var house = cracked_house()
  house.spouts[Spot { side: :north, meter: 2 }] = :clear
  was = Outline { x: 0, y: 0, width: 6, depth: 6 }
  expect house.fits(was, Outline { x: 0, y: 0, width: 3, depth: 5 })
  expect not house.fits(was, Outline { x: 0, y: 0, width: 3, depth: 4 })
  expect not house.fits(was, Outline { x: 0, y: 0, width: 2, depth: 5 })
  expect house.fits(was, Outline { x: 2, y: 4, width: 4, depth: 2 })
  expect not house.fits(was, Outline { x: 2, y: 5, width: 4, depth: 9 })
  expect not house.fits(was, Outline { x: 3, y: 4, width: 9, depth: 2 })
}
