// What a drag across the plan means.
import ../rules/geometry { Coordinate, Length, Outline }
import ../rules/house { House }
import ../rules/survey { Plot, PlotId, Survey, Use }
import ./shapes

pub table Tool | label: Str  | hint: Str {
  inspect      | "Inspect"   | "Press a house, a wall or a courtyard to open it."
  arrange      | "Move"      | "Drag a plot to move it, or its dot to resize it."
  house        | "House"     | "Drag over empty ground to draw a house."
  courtyard    | "Courtyard" | "Drag over empty ground to draw a courtyard."
  street       | "Street"    | "Drag over empty ground to draw a street."
}

pub fn Tool.draws(self) -> Use? {
  match self {
    :inspect | :arrange => none
    :house => Use.house(House())
    :courtyard => Use.courtyard(false)
    :street => Use.street
  }
}

// A square meter of ground, by its north-west corner.
pub data Square { x: Int, y: Int }

pub type Intent = draw | move(PlotId, Outline) | resize(PlotId, Outline)

pub data Gesture { intent: Intent, from: Square, to: Square }

pub fn plot_at(block: Survey, at: Square) -> Plot? {
  block.plots.values().first_where(plot => plot.outline.covers(at.x, at.y))
}

pub fn begin(block: Survey, tool: Tool, at: Square) -> Gesture? {
  if tool == :inspect { return none }
  if tool != :arrange { return Gesture { intent: :draw, from: at, to: at } }
  held = try plot_at(block, at)
  is_corner = at == Square { x: held.outline.right() - 1, y: held.outline.bottom() - 1 }
  intent = if is_corner {
    Intent.resize(held.id, held.outline)
  } else {
    :move(held.id, held.outline)
  }

  Gesture { intent, from: at, to: at }
}

pub fn Gesture.held(self) -> PlotId? {
  if @intent is :move(id, _) | :resize(id, _) { id } else { none }
}

// Where the plot would be if the drag ended now. It's none if that's off the edge of the grid.
pub fn Gesture.outline(self) -> Outline? {
  (east, south) = (@to.x - @from.x, @to.y - @from.y)
  match @intent {
    :draw => outline_at(min(@from.x, @to.x), min(@from.y, @to.y), east.abs() + 1, south.abs() + 1)
    :move(_, was) => outline_at(was.x + east, was.y + south, was.width, was.depth)
    :resize(_, was) => outline_at(was.x, was.y, max(was.width + east, 1), max(was.depth + south, 1))
  }
}

fn outline_at(x: Int, y: Int, width: Int, depth: Int) -> Outline? {
  Outline {
    x: try Coordinate.of(x),
    y: try Coordinate.of(y),
    width: try Length.of(width),
    depth: try Length.of(depth),
  }
}

// The first free ground for a plot, for someone who would rather type its place than drag it.
pub fn free_ground(block: Survey) -> Outline? {
  size = 6
  frame = shapes.frame_of(block)
  for y in 0..=frame.y + frame.depth {
    for x in 0..frame.x + frame.width - size {
      wanted = outline_at(x, y, size, size) else continue
      if block.plot_in_the_way(wanted) is none { return wanted }
    }
  }

  none
}

pub fn unused_name(block: Survey, tool: Tool) -> Text {
  var number = 1
  while block.plots.any((_, plot) => plot.name == "{tool.label} {number}") { number += 1 }
  "{tool.label} {number}"
}
