// Helpers that build small blocks for the tests of the rules.
import json
import ./condition { Grade }
import ./face { Crack, Face, Material, Thickness }
import ./geometry { Outline, Side, Span, Spot }
import ./height { Height }
import ./house { House, Slope, Spout }
import ./survey { Pair, Plot, PlotId, Survey, Use }
import ./walls { Wall }

pub fn add(edit block: Survey, use: Use, x: Int, y: Int, width: Int = 4, depth: Int = 4) -> PlotId {
  block.add("Plot {block.plots.size + 1}", Outline { x, y, width, depth }, use)
}

// A house whose height was entered as 3 m.
pub fn measured() -> House {
  var built = House()
  built.set_height(3.0)
  built
}

// Houses of 4 by 4 meters, from west to east, whose ids count from 1.
pub fn terrace(count: Int) -> Survey {
  var block = Survey("Test")
  for index in 0..count { _ = add(edit block, :house(measured()), index * 4, 0) }
  block
}

pub fn graded(grade: Grade, cracks: [Crack] = []) -> Face {
  var described = Face.unvisited
  described.set_grade(grade)
  for crack in cracks { described.set_crack(crack) }
  described
}

pub fn built_of(material: Material?, thickness: Thickness?) -> Face {
  var described = graded(:sound)
  if edit described is :seen(found) { (found.material, found.thickness) = (material, thickness) }
  described
}

// Makes the entries that leave a face as it's described here, whatever it was before.
pub fn describe(edit built: House, span: Span, described: Face) {
  // Only a face that's all seen can be taken back, and any face allows this grade.
  built.enter(span, :grade(:failing))
  built.enter(span, :same_all_along)
  built.enter(span, :not_seen(if described is :not_seen(obstacle) { obstacle } else { :no_entry }))
  if described is :seen(found) {
    built.enter(span, :grade(found.grade))
    built.enter(span, :material(found.material))
    built.enter(span, :thickness(found.thickness))
    for crack in found.cracks { built.enter(span, :crack(crack)) }
  }
}

pub fn describe_side(edit block: Survey, id: PlotId, side: Side, described: Face) {
  span = Span { side, from: 0, to: block.plots[id].outline.length(side) }
  block.change_house(id, built => describe(edit built, span, described))
}

pub fn add_sound_house(edit block: Survey, name: Str, outline: Outline) {
  id = block.add(name, outline, :house(measured()))
  for side in Side.all { describe_side(edit block, id, side, graded(:sound)) }
}

// Two houses whose shared wall has these faces, on the first's east side and the second's west.
pub fn block_with(front: Face, back: Face) -> Survey {
  var block = terrace(2)
  describe_side(edit block, 1, :east, front)
  describe_side(edit block, 2, :west, back)
  block
}

pub fn shared_wall(block: Survey) -> Wall { walls.find_walls(block)[:shared(Pair(1, 2))] }

// One meter of that wall, on this house's side.
pub fn meter_of(house: PlotId, meter: Int) -> Span {
  Span { side: if house == 1 { :east } else { :west }, from: meter, to: meter + 1 }
}

// One house of 6 by 6 meters, named Sow, whose other three walls are sound.
pub fn lone_house(south: Face) -> Survey {
  var block = Survey("Test")
  add_sound_house(edit block, "Sow", Outline { x: 0, y: 0, width: 6, depth: 6 })
  describe_side(edit block, 1, :south, south)
  block
}

// A's north side runs for 6 m along B, and then for 2 m along C.
pub fn beside_two_houses(toward_b: Face, toward_c: Face) -> Survey {
  var block = Survey("Test")
  add_sound_house(edit block, "A", Outline { x: 0, y: 0, width: 8, depth: 6 })
  add_sound_house(edit block, "B", Outline { x: 0, y: -4, width: 6, depth: 4 })
  add_sound_house(edit block, "C", Outline { x: 6, y: -4, width: 6, depth: 4 })
  block.change_house(1, built => {
    describe(edit built, Span { side: :north, from: 0, to: 6 }, toward_b)
    describe(edit built, Span { side: :north, from: 6, to: 8 }, toward_c)
  })

  block
}

// A stands north of B, and each drains to a street. Of B's north face, meters 1 to 4 have this
// grade, and nobody was let in to see 5 to 8. Every other face is sound.
pub fn half_seen_block(grade: Grade = :damaged) -> Survey {
  var block = Survey("Test")
  add_sound_house(edit block, "A", Outline { x: 0, y: 0, width: 8, depth: 6 })
  add_sound_house(edit block, "B", Outline { x: 0, y: 6, width: 8, depth: 6 })
  for y in [-4, 12] { _ = add(edit block, :street, 0, y, width: 8) }
  set_roof(edit block, 1, :north)
  set_roof(edit block, 2, :south)
  block.enter(2, Span { side: :north, from: 0, to: 4 }, :grade(grade))
  block.enter(2, Span { side: :north, from: 4, to: 8 }, :not_seen(:no_entry))
  block
}

// Gives the roof this slope, this height and just these spouts, whose meters count from 1 as the
// form's do. If they're left out, it has a clear one in the second meter of its low edge.
pub fn set_roof(
  edit block: Survey,
  id: PlotId,
  slope: Slope,
  height: Height = 3.0,
  spouts: List<(Side, Int, Spout)>? = none,
) {
  listed = spouts else [(slope.low_side else panic("this roof has no low edge"), 2, Spout.clear)]
  block.change_house(id, built => {
    built.slope = slope
    built.set_height(height)
    built.spouts =
      Map.of(listed, ((side, meter, spout)) => (Spot { side, meter: meter - 1 }, spout))
  })
}

// The block as it was saved before a confirmation listed the cracks that it covers.
pub fn as_older_save(block: Survey) -> Text {
  saved = json.encode(block)
  (before, some(lists)) = saved.cut_text(`"confirmed_cracks":`) else panic("it has no such field")
  (_, some(after)) = lists.cut_text(`"next_id":`) else panic("that field should be the next")
  before + `"next_id":` + after
}

// One cell of a generated block. Most are houses that share a height, so that water travels far.
pub data Cell { kind: Choice, side: Side, is_tall: Bool, spouts: (Spout, Spout?), grade: Grade }
pub type Choice = Int where 0 <= it <= 12

// Lays the cells out three to a row, staggered like bricks, so that an edge may face two plots.
pub fn generated(cells: [Cell]) -> Survey {
  var block = Survey("Test")
  for index, cell in cells[..min(cells.size, 12)] {
    use: Use = match cell.kind {
      5 => continue
      6 | 7 => :street
      8 | 9 => :courtyard(cell.is_tall)
      else => :house(house_in(cell))
    }

    _ = add(edit block, use, index % 3 * 4 + index / 3 % 2 * 2, index / 3 * 4)
  }

  block
}

// The same block a year later, with all its plots checked but these.
pub fn with_unchecked(take block: Survey, ids: [Choice]) -> Survey {
  block.start_year(2026, 2027)
  for id in block.plots.keys() {
    if not ids.has(id) { block.check(id) }
  }

  block
}

fn house_in(cell: Cell) -> House {
  var built = House()
  side = cell.side
  built.set_height(if cell.kind == 12 { none } else if cell.is_tall { 4.0 } else { 3.0 })
  built.slope = if cell.kind == 10 {
    :hollow
  } else {
    Slope.from_name(side.name) else panic("no such slope")
  }

  built.spouts[Spot { side, meter: 0 }] = cell.spouts.0
  if cell.spouts.1 is some(spout) { built.spouts[Spot { side, meter: 3 }] = spout }
  describe(edit built, Span { side, from: 0, to: 4 }, graded(cell.grade))
  built
}

// The plot that covers the square of ground just outside this spot.
pub fn plot_outside(block: Survey, plot: Plot, spot: Spot) -> Plot? {
  at = plot.outline
  (x, y) = match spot.side {
    :north => (at.x + spot.meter, at.y - 1)
    :south => (at.x + spot.meter, at.y + at.depth)
    :west => (at.x - 1, at.y + spot.meter)
    :east => (at.x + at.width, at.y + spot.meter)
  }

  block.plots.values().first_where(other => other.outline.covers(x, y))
}
