test "a house doesn't fit an outline that would cut off a crack or a spout" {
  var house = cracked_house()
  house.spouts[Spot { side: :north, meter: 2 }] = :clear
  was = Outline { x: 0, y: 0, width: 6, depth: 6 }
  expect house.fits(was, Outline { x: 0, y: 0, width: 3, depth: 5 })
  expect not house.fits(was, Outline { x: 0, y: 0, width: 3, depth: 4 })
  expect not house.fits(was, Outline { x: 0, y: 0, width: 2, depth: 5 })
  expect house.fits(was, Outline { x: 2, y: 4, width: 4, depth: 2 })
  expect not house.fits(was, Outline { x: 2, y: 5, width: 4, depth: 9 })
  expect not house.fits(was, Outline { x: 3, y: 4, width: 9, depth: 2 })
}
