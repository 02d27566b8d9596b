import ./blocks { describe_side, graded, lone_house, terrace }
import ./geometry { Span }
import ./survey { Pair }

fn south(from: Int, to: Int) -> Span { Span { side: :south, from, to } }

fn south_face(block: Survey) -> Earlier {
  of_face(block, walls.find_walls(block)[:own(1, south(0, block.plots[1].outline.width))].front)
}

test "a face's earlier year is that of its worst meters, and the latest of those" {
  var block = lone_house(graded(:damaged))
  block.start_year(2026, 2027)
  block.enter(1, south(2, 3), :grade(:damaged))
  block.start_year(2027, 2028)
  block.enter(1, south(3, 6), :grade(:worn))
  block.start_year(2028, 2029)
  expect south_face(block) == Earlier { condition: :damaged, year: 2027 }
}

test "a meter that remembers nothing makes a sound face unknown, but hides no wear" {
  for (grade, expected) in [
    (Condition.sound, Earlier { condition: :unknown, year: none }),
    (Condition.worn, Earlier { condition: :worn, year: 2026 }),
  ] {
    var block = lone_house(graded(grade))
    block.start_year(2026, 2027)
    block.place(1, geometry.Outline { x: 0, y: 0, width: 7, depth: 6 })
    expect south_face(block) == expected
  }
}

test "a shared wall's earlier condition is that of its worse face, however old" {
  var block = terrace(2)
  describe_side(edit block, 2, :west, graded(:failing))
  block.start_year(2026, 2027)
  describe_side(edit block, 1, :east, graded(:sound))
  block.start_year(2027, 2028)
  expect of_wall(block, walls.find_walls(block)[:shared(Pair(1, 2))])
    == Earlier { condition: :failing, year: 2026 }
}

test "a face's earlier material and thickness are each the first that's remembered, however old" {
  var block = lone_house(graded(:worn))
  block.enter(1, south(1, 2), :material(:cement_block))
  block.enter(1, south(3, 4), :thickness(60))
  block.start_year(2026, 2027)
  for entry in [face.Entry.grade(:failing), :material(:round_brick), :thickness(30)] {
    block.enter(1, south(4, 6), entry)
  }

  block.start_year(2027, 2028)
  block.place(1, geometry.Outline { x: -2, y: 0, width: 8, depth: 6 })
  stretch = walls.find_walls(block)[:own(1, south(0, 8))].front
  expect material(block, stretch) == :cement_block and thickness(block, stretch) == 60
}
