// Where things go on the plan, whose unit is a meter.
import ../rules/geometry { Outline, Side, Span, Spot }
import ../rules/runoff { Runoff }
import ../rules/survey { Plot, Survey }

pub data Point { x: F64, y: F64 }

pub fn Point.text(self) -> Text { "{@x.to_fixed(2)} {@y.to_fixed(2)}" }

pub fn Point.toward(self, side: Side, distance: F64) -> Point {
  match side {
    :north => Point { x: @x, y: @y - distance }
    :east => Point { x: @x + distance, y: @y }
    :south => Point { x: @x, y: @y + distance }
    :west => Point { x: @x - distance, y: @y }
  }
}

pub fn center(outline: Outline) -> Point {
  Point { x: F64(outline.x + outline.right()) / 2.0, y: F64(outline.y + outline.bottom()) / 2.0 }
}

pub fn on_side(outline: Outline, side: Side, along: F64) -> Point {
  x = F64(if side == :east { outline.right() } else { outline.x })
  y = F64(if side == :south { outline.bottom() } else { outline.y })
  if side.runs_east() { Point { x: x + along, y } } else { Point { x, y: y + along } }
}

pub fn at_spot(outline: Outline, spot: Spot) -> Point {
  on_side(outline, spot.side, F64(spot.meter) + 0.5)
}

pub fn midpoint(outline: Outline, span: Span) -> Point {
  on_side(outline, span.side, F64(span.from + span.to) / 2.0)
}

pub fn line(from: Point, to: Point) -> Text { "M{from.text()} L{to.text()}" }

// A line along a span, set in from the edge by `inset`.
pub fn along(outline: Outline, span: Span, inset: F64) -> Text {
  line(
    on_side(outline, span.side, F64(span.from)).toward(span.side, -inset),
    on_side(outline, span.side, F64(span.to)).toward(span.side, -inset),
  )
}

// The ground that the plan shows.
pub data Frame { x: Int, y: Int, width: Int, depth: Int }

const least_frame = Frame { x: -4, y: -5, width: 40, depth: 32 }

// The frame grows to keep a meter clear round every plot.
pub fn frame_of(block: Survey) -> Frame {
  var west = least_frame.x, north = least_frame.y
  var east = west + least_frame.width, south = north + least_frame.depth
  for _, plot in block.plots {
    (west, east) = (min(west, plot.outline.x - 1), max(east, plot.outline.right() + 1))
    (north, south) = (min(north, plot.outline.y - 1), max(south, plot.outline.bottom() + 1))
  }

  Frame { x: west, y: north, width: east - west, depth: south - north }
}

// How far from the wall a spout throws its water.
pub const throw = 1.2

// The curves that water takes to a roof's spouts, both its own rain and what lands on it.
pub fn streams(block: Survey, water: Runoff, plot: Plot) -> List<Text> {
  low = plot.house()?.slope.low_side else return []
  run = F64(if low.runs_east() { plot.outline.depth } else { plot.outline.width })
  var starts: List<(Point, Side)> = [(center(plot.outline).toward(low, run / 5.0), low)]
  for roof, falls in water.outfalls {
    for fall in falls {
      if fall.onto != plot.id { continue }
      side = fall.spot.side
      starts.push((at_spot(block.plots[roof].outline, fall.spot).toward(side, throw), side))
    }
  }

  water.outfalls[plot.id].flat_map(fall => {
    starts.map(((start, heading)) => curve(start, heading, at_spot(plot.outline, fall.spot), low))
  })
}

fn curve(start: Point, heading: Side, spout: Point, leaving: Side) -> Text {
  bend = min(((spout.x - start.x).abs() + (spout.y - start.y).abs()) / 4.0, 3.0)
  (first, second) = (start.toward(heading, bend), spout.toward(leaving, -bend))
  "M{start.text()} C{first.text()} {second.text()} {spout.text()} L{spout.toward(leaving, throw).text()}"
}

// Lines across the frame, both ways, at every multiple of `step` meters.
pub fn grid(frame: Frame, step: Int) -> Text {
  var path = ""
  for x in frame.x..frame.x + frame.width {
    if x % step == 0 { path.add("M{x} {frame.y} v{frame.depth}") }
  }

  for y in frame.y..frame.y + frame.depth {
    if y % step == 0 { path.add("M{frame.x} {y} h{frame.width}") }
  }

  path
}
