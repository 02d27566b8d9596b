// Questions for the surveyor, when the two faces of a shared wall don't sound like the same wall.
import ./condition { Grade, grades }
import ./face { Material, Thickness }
import ./survey { Pair, PlotId, Survey }
import ./walls { Stretch, Wall }

// Plaster alone can account for this many centimeters.
const thickness_tolerance = 10

// Where a case has two values, the first is from the wall's front.
pub type Query =
  | grades_differ(Grade, Grade)
  | materials_differ(Material, Material)
  | thicknesses_differ(Thickness, Thickness)
  | one_sided_crack(seen_by: PlotId, offset: Int)

// Whether the wall's faces give cause for this query. The limits are written out again here, so
// that a slip in the code's own is caught.
pub spec fn calls_for(wall: Wall, query: Query) -> Bool {
  back = wall.back else return false
  :seen(ours) = wall.front.face else return false
  :seen(theirs) = back.face else return false
  match query {
    :grades_differ(a, b) =>
      (a, b) == (ours.grade, theirs.grade) and (is_far_better(a, b) or is_far_better(b, a))
    :materials_differ(a, b) => ours.material == a and theirs.material == b and a != b
    :thicknesses_differ(a, b) =>
      ours.thickness == a and theirs.thickness == b and (a > b + 10 or b > a + 10)
    :one_sided_crack(_, _) =>
      gapes_on_one_side(wall.front, back, query) or gapes_on_one_side(back, wall.front, query)
  }
}

spec fn is_far_better(a: Grade, b: Grade) -> Bool {
  (a, b) is (:sound, :damaged) | (:sound, :failing) | (:worn, :failing)
}

spec fn gapes_on_one_side(near: Stretch, far: Stretch, query: Query) -> Bool {
  query is :one_sided_crack(seen_by, offset)
    and seen_by == near.owner
    and (any crack in near.face.cracks() {
      crack.width == :gaping and crack.meter - near.span.from == offset
    })
    and every other in far.face.cracks() { (other.meter - far.span.from - offset).abs() > 1 }
}

pub fn conflicts(wall: Wall) -> List<Query> {
  claim every query: Query { result.has(query) == calls_for(wall, query) }

  back = wall.back else return []
  :seen(ours) = wall.front.face else return []
  :seen(theirs) = back.face else return []
  var found = List<Query>()
  if (rank(ours.grade) - rank(theirs.grade)).abs() > 1 {
    found.push(:grades_differ(ours.grade, theirs.grade))
  }

  if ours.material is some(a) and theirs.material is some(b) and a != b {
    found.push(:materials_differ(a, b))
  }

  if ours.thickness is some(a)
      and theirs.thickness is some(b)
      and (a - b).abs() > thickness_tolerance {
    found.push(:thicknesses_differ(a, b))
  }

  found + one_sided_cracks(wall.front, back) + one_sided_cracks(back, wall.front)
}

fn rank(grade: Grade) -> Int { grades.find(grade) else panic("every grade is listed") }

// A crack that gapes should show on the other side too.
fn one_sided_cracks(near: Stretch, far: Stretch) -> List<Query> {
  claim every query: Query { result.has(query) == gapes_on_one_side(near, far, query) }

  near.face.cracks()
    .filter(crack => crack.width == :gaping and not far.has_crack_near(near.offset_of(crack)))
    .map(crack => Query.one_sided_crack(near.owner, near.offset_of(crack)))
}

// Records that someone looked again and stands by both faces. It lapses if either one changes.
pub fn confirm(edit block: Survey, wall: Wall) {
  claim is_confirmed(block, wall) == wall.is_shared()
  claim every pair: Pair {
    wall.id() == :shared(pair) or block.confirmed.get(pair) == (old block).confirmed.get(pair)
  }

  claim identical(block.plots, old block.plots)

  back = wall.back else return
  block.confirmed[Pair(wall.front.owner, back.owner)] = (wall.front.face, back.face)
}

pub fn is_confirmed(block: Survey, wall: Wall) -> Bool {
  back = wall.back else return false
  block.confirmed.get(Pair(wall.front.owner, back.owner)) == (wall.front.face, back.face)
}

// Whether the wall calls for a query, and nobody has confirmed the very faces that it has now.
pub spec fn is_in_doubt(block: Survey, wall: Wall) -> Bool {
  wall.back is some(back)
    and block.confirmed.get(Pair(wall.front.owner, back.owner)) != (wall.front.face, back.face)
    and any query: Query { calls_for(wall, query) }
}

pub fn open_queries(block: Survey, wall: Wall) -> List<Query> {
  claim result.is_empty() != is_in_doubt(block, wall)

  if is_confirmed(block, wall) { [] } else { conflicts(wall) }
}
