// Helpers that build small blocks for the tests of the rules.
import ./condition { Grade }
import ./face { Crack, Face }
import ./geometry { Outline, Side, Span, Spot }
import ./house { Height, House, Slope, Spout }
import ./survey { PlotId, Survey, Use }

pub fn add(edit block: Survey, use: Use, x: Int, y: Int, width: Int = 4, depth: Int = 4) -> PlotId {
  block.add("Plot {block.plots.size + 1}", Outline { x, y, width, depth }, use)
}

// Houses of 4 by 4 meters, from west to east, whose ids count from 1.
pub fn terrace(count: Int) -> Survey {
  var block = Survey("Test")
  for index in 0..count { _ = add(edit block, :house(House()), index * 4, 0) }
  block
}

pub fn graded(grade: Grade, cracks: [Crack] = []) -> Face {
  var described = Face.unvisited
  described.set_grade(grade)
  for crack in cracks { described.set_crack(crack) }
  described
}

pub fn describe_side(edit block: Survey, id: PlotId, side: Side, described: Face) {
  block.describe(id, Span { side, from: 0, to: block.plots[id].outline.length(side) }, described)
}

// Gives the roof a spout in the second meter of its low edge.
pub fn set_roof(
  edit block: Survey,
  id: PlotId,
  slope: Slope,
  height: Height = 3.0,
  spout: Spout = :clear,
) {
  block.change_house(id, built => {
    (built.slope, built.height) = (slope, height)
    if slope.low_side is some(side) { built.spouts[Spot { side, meter: 1 }] = spout }
  })
}
