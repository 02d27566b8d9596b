// Where things go on the plan, whose unit is a meter.
import ../rules/geometry { Outline, Side, Span, Spot }
import ../rules/runoff { Runoff }
import ../rules/survey { Plot, Survey }

pub data Point { x: F64, y: F64 }

pub fn Point.text(self) -> Text { "{@x.to_fixed(2)} {@y.to_fixed(2)}" }

pub fn Point.toward(self, side: Side, distance: F64) -> Point {
  match side {
    :north => Point { x: @x, y: @y - distance }
    :east => Point { x: @x + distance, y: @y }
    :south => Point { x: @x, y: @y + distance }
    :west => Point { x: @x - distance, y: @y }
  }
}

pub fn center(outline: Outline) -> Point {
  Point { x: F64(outline.x + outline.right()) / 2.0, y: F64(outline.y + outline.bottom()) / 2.0 }
}

pub fn on_side(outline: Outline, side: Side, along: F64) -> Point {
  x = F64(if side == :east { outline.right() } else { outline.x })
  y = F64(if side == :south { outline.bottom() } else { outline.y })
  if side.runs_east() { Point { x: x + along, y } } else { Point { x, y: y + along } }
}

pub fn at_spot(outline: Outline, spot: Spot) -> Point {
  on_side(outline, spot.side, F64(spot.meter) + 0.5)
}

pub fn midpoint(outline: Outline, span: Span) -> Point {
  on_side(outline, span.side, F64(span.from + span.to) / 2.0)
}

pub fn line(from: Point, to: Point) -> Text { "M{from.text()} L{to.text()}" }

// A line along a span, set in from the edge by `inset`.
pub fn along(outline: Outline, span: Span, inset: F64) -> Text {
  line(
    on_side(outline, span.side, F64(span.from)).toward(span.side, -inset),
    on_side(outline, span.side, F64(span.to)).toward(span.side, -inset),
  )
}

// The ground that the plan shows.
pub data Frame { x: Int, y: Int, width: Int, depth: Int }

const least_frame = Frame { x: -4, y: -5, width: 40, depth: 32 }

// The frame grows to keep a meter clear round every plot.
pub fn frame_of(block: Survey) -> Frame {
  var west = least_frame.x, north = least_frame.y
  var east = west + least_frame.width, south = north + least_frame.depth
  for _, plot in block.plots {
    (west, east) = (min(west, plot.outline.x - 1), max(east, plot.outline.right() + 1))
    (north, south) = (min(north, plot.outline.y - 1), max(south, plot.outline.bottom() + 1))
  }

  Frame { x: west, y: north, width: east - west, depth: south - north }
}

// How far from the wall a spout throws its water.
pub const throw = 1.2

// The curves that water takes to a roof's spouts from where it lands off other roofs.
pub fn streams(block: Survey, water: Runoff, plot: Plot) -> List<Text> {
  var paths = List<Text>()
  for exit in water.outfalls[plot.id] {
    (spout, low) = (at_spot(plot.outline, exit.spot), exit.spot.side)
    paths.push(line(spout.toward(low, -0.6), spout.toward(low, throw)))
    for roof, falls in water.outfalls {
      for fall in falls {
        if fall.onto != :plot(plot.id) { continue }
        landing = at_spot(block.plots[roof].outline, fall.spot).toward(fall.spot.side, throw)
        paths.push(curve(landing, fall.spot.side, spout.toward(low, -0.6), low))
      }
    }
  }

  paths
}

// A fan of small curves, for the roof's own rain as it gathers at a spout.
pub fn rivulets(outline: Outline, spot: Spot) -> Text {
  low = spot.side
  run = F64(if low.runs_east() { outline.depth } else { outline.width })
  mouth = at_spot(outline, spot).toward(low, -0.5)
  var path = ""
  for spread in [-2.4, -1.2, 0.0, 1.2, 2.4] {
    across = F64(spot.meter) + 0.5 + spread
    if across < 0.5 or across > F64(outline.length(low)) - 0.5 { continue }
    reach = min(run * 0.4, 3.2) * (1.0 - spread.abs() / 10.0)
    path.add(curve(on_side(outline, low, across).toward(low, -reach), low, mouth, low))
  }

  path
}

// The palm beams that stand out from a house's street walls, which the plasterers climb on.
pub fn torons(outline: Outline, span: Span) -> Text {
  var path = ""
  for meter in span.from + 1..span.to {
    root = on_side(outline, span.side, F64(meter))
    path.add(line(root, root.toward(span.side, 0.35)))
  }

  path
}

fn curve(start: Point, heading: Side, spout: Point, leaving: Side) -> Text {
  bend = min(((spout.x - start.x).abs() + (spout.y - start.y).abs()) / 4.0, 3.0)
  (first, second) = (start.toward(heading, bend), spout.toward(leaving, -bend))
  "M{start.text()} C{first.text()} {second.text()} {spout.text()}"
}

// Lines across the frame, both ways, at every multiple of `step` meters.
pub fn grid(frame: Frame, step: Int) -> Text {
  var path = ""
  for x in frame.x..frame.x + frame.width {
    if x % step == 0 { path.add("M{x} {frame.y} v{frame.depth}") }
  }

  for y in frame.y..frame.y + frame.depth {
    if y % step == 0 { path.add("M{frame.x} {y} h{frame.width}") }
  }

  path
}
