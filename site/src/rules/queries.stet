// Questions for the surveyor, when the two faces of a shared wall don't sound like the same wall.
import ./condition { Grade, grades }
import ./face { Material, Thickness }
import ./survey { Pair, PlotId, Survey }
import ./walls { Stretch, Wall }

// Plaster alone can account for this many centimeters.
const thickness_tolerance = 10

// Where a case has two values, the first is from the wall's front.
pub type Query =
  | grades_differ(Grade, Grade)
  | materials_differ(Material, Material)
  | thicknesses_differ(Thickness, Thickness)
  | one_sided_crack(seen_by: PlotId, offset: Int)

pub fn conflicts(wall: Wall) -> List<Query> {
  back = wall.back else return []
  :seen(ours) = wall.front.face else return []
  :seen(theirs) = back.face else return []
  var found = List<Query>()
  if (rank(ours.grade) - rank(theirs.grade)).abs() > 1 {
    found.push(:grades_differ(ours.grade, theirs.grade))
  }

  if ours.material is some(a) and theirs.material is some(b) and a != b {
    found.push(:materials_differ(a, b))
  }

  if ours.thickness is some(a)
      and theirs.thickness is some(b)
      and (a - b).abs() > thickness_tolerance {
    found.push(:thicknesses_differ(a, b))
  }

  found + one_sided_cracks(wall.front, back) + one_sided_cracks(back, wall.front)
}

fn rank(grade: Grade) -> Int { grades.find(grade) else panic("every grade is listed") }

// A crack that gapes should show on the other side too.
fn one_sided_cracks(near: Stretch, far: Stretch) -> List<Query> {
  near.face.cracks()
    .filter(crack => crack.width == :gaping and not far.has_crack_near(near.offset_of(crack)))
    .map(crack => Query.one_sided_crack(near.owner, near.offset_of(crack)))
}

// Records that someone looked again and stands by both faces. It lapses if either one changes.
pub fn confirm(edit block: Survey, wall: Wall) {
  back = wall.back else return
  block.confirmed[Pair(wall.front.owner, back.owner)] = (wall.front.face, back.face)
}

pub fn is_confirmed(block: Survey, wall: Wall) -> Bool {
  back = wall.back else return false
  block.confirmed.get(Pair(wall.front.owner, back.owner)) == (wall.front.face, back.face)
}

pub fn open_queries(block: Survey, wall: Wall) -> List<Query> {
  if is_confirmed(block, wall) { [] } else { conflicts(wall) }
}
