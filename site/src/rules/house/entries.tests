import ../blocks { graded }
import ../condition { Grade }
import ../face { Crack, Findings }

test "a detail doesn't spread one wall's grade or material to another that has joined it" {
  var house = two_walls_as_one()
  entry: Entry = each(
    :thickness(45),
    :crack(Crack { meter: 1, width: :gaping }),
    :crack(Crack { meter: 5 }),
    :no_crack(2),
  )
  house.enter(east(0, 6), entry)
  expect house.face(east(4, 6))
    is :seen(Findings { grade: :worn, material: some(:cement_block), .. })
}

test "a crack that lowers its face's grade lowers all of it" {
  var house = cracked_house()
  house.enter(east(0, 6), :crack(Crack { meter: 4, width: :open }))
  expect house.face(east(0, 4)) == graded(:damaged)
}

test "a meter that's seen for the first time takes its face's details" {
  var house = House()
  house.enter(east(0, 6), :grade(:sound))
  house.enter(east(0, 6), :thickness(45))
  house.enter(east(0, 7), :grade(:sound))
  expect house.face(east(6, 7)) is :seen(Findings { thickness: some(45), .. })
}

test "a grade that the cracks rule out makes no meter seen" {
  var house = cracked_house()
  house.enter(east(0, 8), :grade(:sound))
  expect house == cracked_house()
}

test "a grade spares just the not-seen meters of a half-seen face, each with its own obstacle" (
  drawn: List<Obstacle??>,
  grade: Grade,
) {
  meters = drawn[..min(drawn.size, 20)]
  var house = house_with(meters)
  span = east(0, meters.size + 1)
  is_any_seen = meters.any(visit => visit is some(none))
  house.enter(span, :grade(grade))
  for meter, visit in meters {
    expect house.face(east(meter, meter + 1))
      == if is_any_seen and visit is some(some(why)) { Face.not_seen(why) } else { graded(grade) }
  }

  expect house.shown_face(span) == graded(grade)
  house.enter(span, :same_all_along)
  expect house.face(span) == graded(grade) and house.unseen_meters(span) == 0
}
