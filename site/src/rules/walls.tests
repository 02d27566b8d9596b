import ./blocks { add, describe_side, graded, plot_outside, terrace }

const between = WallId.shared(Pair(1, 2))

test "two houses that touch have seven walls, or eight if they stand back to back" {
  var block = terrace(2)
  expect find_walls(block).size == 7
  block.set_shared(Pair(2, 1), false)
  expect find_walls(block).size == 8 and not find_walls(block).has(between)
}

test "a shared wall takes the worse face and the taller house" {
  var block = terrace(2)
  block.change_house(2, built => built.set_height(5.5))
  describe_side(edit block, 1, :east, graded(:sound))
  expect find_walls(block)[between].condition() == :unknown
  describe_side(edit block, 2, :west, graded(:damaged))
  expect find_walls(block)[between].condition() == :damaged
  expect find_walls(block)[between].area() == 22.0
}

test "cracks on the two faces are matched by their place on the wall, and not on each house" {
  var block = Survey("Test")
  _ = add(edit block, :house(House()), 0, 0, depth: 10)
  _ = add(edit block, :house(House()), 4, 6)
  describe_side(edit block, 2, :west, graded(:worn, cracks: [Crack { meter: 1 }]))
  for (meter, is_through) in [(1, false), (6, true), (7, true), (8, true), (9, false)] {
    describe_side(edit block, 1, :east, graded(:worn, cracks: [Crack { meter }]))
    expect find_walls(block)[between].is_cracked_through() == is_through
  }
}

type Near = Int where 0 <= it <= 6
type Short = Int where 1 <= it <= 4

test "every meter round a house is in just one wall, which knows what's beyond it" (
  drawn: List<(Near, Near, Short, Short, Bool)>,
) {
  var block = Survey("Test")
  for (x, y, width, depth, is_street) in drawn {
    use: survey.Use = if is_street { :street } else { :house(House()) }
    _ = add(edit block, use, x, y, width: width, depth: depth) catch _ { continue }
  }

  found = find_walls(block).values()
  for plot in block.houses() {
    for side in Side.all {
      for meter in 0..plot.outline.length(side) {
        spot = Spot { side, meter }
        there = found.filter(wall => wall.stretch_of(plot.id)?.span.has(spot) else false)
        neighbor = plot_outside(block, plot, spot)
        expect there.size == 1
        expect there[0].stretch_of(plot.id) is some(stretch) and stretch.beyond == neighbor?.id
        expect there[0].is_shared() == (neighbor?.is_house() else false)
      }
    }
  }
}
