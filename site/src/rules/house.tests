import ./blocks { describe, graded }
import ./condition { Grade }
import ./face { Crack, Findings }

fn east(from: Int, to: Int) -> Span { Span { side: :east, from, to } }

fn cracked_house() -> House {
  var house = House(), described = graded(:worn)
  described.set_crack(Crack { meter: 4 })
  describe(edit house, east(0, 6), described)
  house
}

test "when a wall is cut in two, both parts keep its grade and one keeps its crack" {
  house = cracked_house()
  expect house.face(east(0, 4)) == graded(:worn)
  expect house.face(east(4, 6)).cracks() == [Crack { meter: 4 }]
  expect house.face(east(0, 6)).cracks() == [Crack { meter: 4 }]
}

test "a sound wall that grows by a meter is no longer known to be sound" {
  var house = House()
  describe(edit house, east(0, 6), graded(:sound))
  expect house.face(east(0, 6)).condition() == :sound
  expect house.face(east(0, 7)) == :unvisited
}

test "a house doesn't fit an outline that would cut off a crack or a spout" {
  var house = cracked_house()
  house.spouts[Spot { side: :north, meter: 2 }] = :clear
  was = Outline { x: 0, y: 0, width: 6, depth: 6 }
  expect house.fits(was, Outline { x: 0, y: 0, width: 3, depth: 5 })
  expect not house.fits(was, Outline { x: 0, y: 0, width: 3, depth: 4 })
  expect not house.fits(was, Outline { x: 0, y: 0, width: 2, depth: 5 })
  expect house.fits(was, Outline { x: 2, y: 4, width: 4, depth: 2 })
  expect not house.fits(was, Outline { x: 2, y: 5, width: 4, depth: 9 })
  expect not house.fits(was, Outline { x: 3, y: 4, width: 9, depth: 2 })
}

// A failing wall of 4 m and a worn one of 2 m, which have become one face.
fn two_walls_as_one() -> House {
  var house = House()
  house.enter(east(0, 4), :grade(:failing))
  house.enter(east(0, 4), :material(:round_brick))
  house.enter(east(4, 6), :grade(:worn))
  house.enter(east(4, 6), :material(:cement_block))
  house
}

test "a detail doesn't spread one wall's grade or material to another that has joined it" {
  var house = two_walls_as_one()
  entry: Entry = each(
    :thickness(45),
    :crack(Crack { meter: 1, width: :gaping }),
    :crack(Crack { meter: 5 }),
    :no_crack(2),
  )
  house.enter(east(0, 6), entry)
  expect house.face(east(4, 6))
    is :seen(Findings { grade: :worn, material: some(:cement_block), .. })
}

test "a crack that lowers its face's grade lowers all of it" {
  var house = cracked_house()
  house.enter(east(0, 6), :crack(Crack { meter: 4, width: :open }))
  expect house.face(east(0, 4)) == graded(:damaged)
}

test "a meter that's seen for the first time takes its face's details" {
  var house = House()
  house.enter(east(0, 6), :grade(:sound))
  house.enter(east(0, 6), :thickness(45))
  house.enter(east(0, 7), :grade(:sound))
  expect house.face(east(6, 7)) is :seen(Findings { thickness: some(45), .. })
}

test "an unseen meter doesn't hide the details of a sound length before it" {
  var house = House()
  house.enter(east(0, 2), :grade(:sound))
  house.enter(east(0, 2), :thickness(45))
  house.enter(east(3, 5), :grade(:worn))
  expect house.face(east(0, 5)) is :seen(Findings { grade: :worn, thickness: some(45), .. })
}

test "a grade that the cracks rule out makes no meter seen" {
  var house = cracked_house()
  house.enter(east(0, 8), :grade(:sound))
  expect house == cracked_house()
}

// Each meter of its east side is unvisited, seen, or hidden by an obstacle.
fn house_with(meters: [Obstacle??]) -> House {
  var house = House()
  for meter, visit in meters {
    obstacle = visit else continue
    house.enter(
      east(meter, meter + 1),
      if obstacle is some(why) { :not_seen(why) } else { :grade(:worn) },
    )
  }

  house
}

test "a face counts its unseen and unvisited meters, and gives the first reason" (
  drawn: List<Obstacle??>,
) {
  meters = drawn[..min(drawn.size, 20)]
  house = house_with(meters)
  span = east(0, meters.size + 1)
  reasons = meters.filter_map(visit => try visit)
  expect house.unvisited_meters(span) == meters.count(visit => visit is none) + 1
  expect house.unseen_meters(span) - house.unvisited_meters(span) == reasons.size
  expect house.first_obstacle(span) == reasons.first()
}

test "a grade spares just the not-seen meters of a half-seen face, each with its own reason" (
  drawn: List<Obstacle??>,
  grade: Grade,
) {
  meters = drawn[..min(drawn.size, 20)]
  var house = house_with(meters)
  span = east(0, meters.size + 1)
  is_any_seen = meters.any(visit => visit is some(none))
  house.enter(span, :grade(grade))
  for meter, visit in meters {
    expect house.face(east(meter, meter + 1))
      == if is_any_seen and visit is some(some(why)) { Face.unseen(why) } else { graded(grade) }
  }

  expect house.shown_face(span) == graded(grade)
  house.enter(span, :same_all_along)
  expect house.face(span) == graded(grade) and house.unseen_meters(span) == 0
}

test "each height is read with a point or a comma, and no other number is" {
  for tenths in 0..200 {
    for mark in [".", ","] {
      expect read_height("{tenths / 10}{mark}{tenths % 10}")?.units
        == if 15 <= tenths <= 150 { tenths } else { none }
      expect read_height("{tenths / 10}{mark}{tenths % 10}5") is none
    }
  }
}

expect read_height(each(" 2,5 ", "2,50", "٢٫٥", "２.５")) == 2.5
expect read_height(each("", "tall", "2,5,0", "2 5", "-2,5", "1,500.0")) is none

test "each meter of a face that's as it was gets its own findings back, unless one has been seen" {
  var house = two_walls_as_one()
  house.close_year(2026)
  house.enter(east(6, 7), :not_seen(:covered))
  house.see_as_it_was(east(0, 7))
  for meter in 0..6 {
    expect house.face(east(meter, meter + 1)) == two_walls_as_one().face(east(meter, meter + 1))
  }

  expect house.face(east(6, 7)) == :unseen(:covered)

  house.close_year(2027)
  house.enter(east(5, 6), :grade(:sound))
  before = copy house
  house.see_as_it_was(east(0, 7))
  expect house == before
}
