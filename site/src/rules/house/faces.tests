import ../blocks { describe, graded }
import ../face { Crack, Findings }

test "when a wall is cut in two, both parts keep its grade and one keeps its crack" {
  house = cracked_house()
  expect house.face(east(0, 4)) == graded(:worn)
  expect house.face(east(4, 6)).cracks() == [Crack { meter: 4 }]
  expect house.face(east(0, 6)).cracks() == [Crack { meter: 4 }]
}

test "a sound wall that grows by a meter is no longer known to be sound" {
  var house = House()
  describe(edit house, east(0, 6), graded(:sound))
  expect house.face(east(0, 6)).condition() == :sound
  expect house.face(east(0, 7)) == :unvisited
}

test "an unseen meter doesn't hide the details of a sound length before it" {
  var house = House()
  house.enter(east(0, 2), :grade(:sound))
  house.enter(east(0, 2), :thickness(45))
  house.enter(east(3, 5), :grade(:worn))
  expect house.face(east(0, 5)) is :seen(Findings { grade: :worn, thickness: some(45), .. })
}

test "a face counts its not-seen and unvisited meters, and gives the first obstacle" (
  drawn: List<Obstacle??>,
) {
  meters = drawn[..min(drawn.size, 20)]
  house = house_with(meters)
  span = east(0, meters.size + 1)
  obstacles = meters.filter_map(visit => try visit)
  expect house.unvisited_meters(span) == meters.count(visit => visit is none) + 1
  expect house.unseen_meters(span) - house.unvisited_meters(span) == obstacles.size
  expect house.first_obstacle(span) == obstacles.first()
}
