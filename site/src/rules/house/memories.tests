test "each meter of a face that's as it was gets its own findings back, unless one has been seen" {
  var house = two_walls_as_one()
  house.close_year(2026)
  house.enter(east(6, 7), :not_seen(:covered))
  house.see_as_it_was(east(0, 7))
  for meter in 0..6 {
    expect house.face(east(meter, meter + 1)) == two_walls_as_one().face(east(meter, meter + 1))
  }

  expect house.face(east(6, 7)) == :not_seen(:covered)

  house.close_year(2027)
  house.enter(east(5, 6), :grade(:sound))
  before = copy house
  house.see_as_it_was(east(0, 7))
  expect house == before
}
