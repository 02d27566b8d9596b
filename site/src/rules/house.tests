// Houses that the tests in house/ share.
import ./blocks { describe, graded }
import ./face { Crack }

fn east(from: Int, to: Int) -> Span { Span { side: :east, from, to } }

fn cracked_house() -> House {
  var house = House(), described = graded(:worn)
  described.set_crack(Crack { meter: 4 })
  describe(edit house, east(0, 6), described)
  house
}

// A failing wall of 4 m and a worn one of 2 m, which have become one face.
fn two_walls_as_one() -> House {
  var house = House()
  house.enter(east(0, 4), :grade(:failing))
  house.enter(east(0, 4), :material(:round_brick))
  house.enter(east(4, 6), :grade(:worn))
  house.enter(east(4, 6), :material(:cement_block))
  house
}

// Each meter of its east side is unvisited, seen, or not seen because of an obstacle.
fn house_with(meters: [Obstacle??]) -> House {
  var house = House()
  for meter, visit in meters {
    obstacle = visit else continue
    house.enter(
      east(meter, meter + 1),
      if obstacle is some(why) { :not_seen(why) } else { :grade(:worn) },
    )
  }

  house
}
