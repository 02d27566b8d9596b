// Questions for the surveyor, when the two faces of a shared wall don't sound like the same wall.
import ./condition { Grade, grades }
import ./face { Crack, Face, Mismatch }
import ./geometry { Spot }
import ./survey { PlotId, Survey }
import ./walls { Stretch, Wall }

// Plaster alone can account for this many centimeters.
const thickness_tolerance = 10

// Where a case has two values, the first is from the wall's front.
pub type Query =
  | grades_differ(Grade, Grade)
  | details_differ(Mismatch)
  | details_differ_in_part(Mismatch)
  | one_sided_crack(seen_by: PlotId, offset: Int)

// Whether the wall's faces give cause for this query. The limits are written out again here, so
// that a slip in the code's own is caught.
pub spec fn calls_for(block: Survey, wall: Wall, query: Query) -> Bool {
  back = wall.back else return false
  :seen(ours) = wall.front.face else return false
  :seen(theirs) = back.face else return false
  match query {
    :grades_differ(a, b) =>
      (a, b) == (ours.grade, theirs.grade) and (is_far_better(a, b) or is_far_better(b, a))
    :details_differ(mismatch) => differ_by(wall.front.face, back.face, mismatch)
    :details_differ_in_part(mismatch) => differ_in_part_by(block, wall.front, back, mismatch)
    :one_sided_crack(_, _) => gapes_on_one_side(block, wall.front, back, query)
      or gapes_on_one_side(block, back, wall.front, query)
  }
}

pub spec fn differ_by(first: Face, second: Face, mismatch: Mismatch) -> Bool {
  :seen(ours) = first else return false
  :seen(theirs) = second else return false
  match mismatch {
    :materials(a, b) => ours.material == a and theirs.material == b and a != b
    :thicknesses(a, b) =>
      ours.thickness == a and theirs.thickness == b and (a > b + 10 or b > a + 10)
  }
}

// Two meters that are opposite each other differ in a way that the faces as a whole don't show.
pub spec fn differ_in_part_by(
  block: Survey,
  front: Stretch,
  back: Stretch,
  mismatch: Mismatch,
) -> Bool {
  not differ_by(front.face, back.face, mismatch) and any offset in 0..front.span.length() {
    differ_by(record_at(block, front, offset), record_at(block, back, offset), mismatch)
  }
}

spec fn is_far_better(a: Grade, b: Grade) -> Bool {
  (a, b) is (:sound, :damaged) | (:sound, :failing) | (:worn, :failing)
}

spec fn gapes_on_one_side(block: Survey, near: Stretch, far: Stretch, query: Query) -> Bool {
  query is :one_sided_crack(seen_by, offset)
    and seen_by == near.owner
    and any crack in near.face.cracks() {
      crack.meter - near.span.from == offset and gapes_alone(block, near, far, crack)
    }
}

// The crack gapes, the meter directly opposite was seen, and no crack is within a meter of that.
pub spec fn gapes_alone(block: Survey, near: Stretch, far: Stretch, crack: Crack) -> Bool {
  offset = crack.meter - near.span.from
  crack.width == :gaping
    and is_seen_at(block, far, offset)
    and every other in far.face.cracks() { (other.meter - far.span.from - offset).abs() > 1 }
}

// Whether somebody has seen the meter that's this far along the stretch, this year.
spec fn is_seen_at(block: Survey, stretch: Stretch, offset: Int) -> Bool {
  any spot: Spot {
    spot.side == stretch.span.side
      and spot.meter == stretch.span.from + offset
      and block.face_at(stretch.owner, spot) is :seen(_)
  }
}

pub fn conflicts(block: Survey, wall: Wall) -> List<Query> {
  claim every query: Query { result.has(query) == calls_for(block, wall, query) }

  // No query says what does or doesn't show in a meter that nobody saw.
  claim every query in result {
    every stretch in wall.stretches() {
      if query is :one_sided_crack(seen_by, offset) and stretch.owner != seen_by {
        is_seen_at(block, stretch, offset)
      }
    }
  }

  back = wall.back else return []
  :seen(ours) = wall.front.face else return []
  :seen(theirs) = back.face else return []
  var found = List<Query>()
  if (rank(ours.grade) - rank(theirs.grade)).abs() > 1 {
    found.push(:grades_differ(ours.grade, theirs.grade))
  }

  found
    + mismatches(wall.front.face, back.face).map(it => Query.details_differ(it))
    + mismatches_in_part(block, wall.front, back).map(it => Query.details_differ_in_part(it))
    + one_sided_cracks(block, wall.front, back)
    + one_sided_cracks(block, back, wall.front)
}

fn mismatches(first: Face, second: Face) -> List<Mismatch> {
  claim every mismatch: Mismatch { result.has(mismatch) == differ_by(first, second, mismatch) }

  :seen(ours) = first else return []
  :seen(theirs) = second else return []
  var found = List<Mismatch>()
  if ours.material is some(a) and theirs.material is some(b) and a != b {
    found.push(:materials(a, b))
  }

  if ours.thickness is some(a)
      and theirs.thickness is some(b)
      and (a - b).abs() > thickness_tolerance {
    found.push(:thicknesses(a, b))
  }

  found
}

// A face that was once two walls shows one material and one thickness, but each meter has its own.
pub fn mismatches_in_part(block: Survey, front: Stretch, back: Stretch) -> List<Mismatch> {
  claim every mismatch: Mismatch {
    result.has(mismatch) == differ_in_part_by(block, front, back, mismatch)
  }

  var found = List<Mismatch>()
  for offset in 0..front.span.length() {
    invariant every mismatch: Mismatch {
      found.has(mismatch) == any done in 0..offset {
        differ_by(record_at(block, front, done), record_at(block, back, done), mismatch)
      }
    }

    found.append(mismatches(record_at(block, front, offset), record_at(block, back, offset)))
  }

  shown = mismatches(front.face, back.face)
  Set.of(found).keys().filter(mismatch => not shown.has(mismatch))
}

fn record_at(block: Survey, stretch: Stretch, offset: Int) -> Face {
  block.face_at(stretch.owner, stretch.spot_at(offset))
}

fn rank(grade: Grade) -> Int { grades.find(grade) else panic("every grade is listed") }

// A crack that gapes should show on the other side too, if somebody could look there.
pub fn is_one_sided(block: Survey, near: Stretch, far: Stretch, crack: Crack) -> Bool {
  claim result == gapes_alone(block, near, far, crack)

  offset = near.offset_of(crack)
  crack.width == :gaping
    and record_at(block, far, offset) is :seen(_)
    and not far.has_crack_near(offset)
}

fn one_sided_cracks(block: Survey, near: Stretch, far: Stretch) -> List<Query> {
  claim every query: Query {
    result.has(query) == gapes_on_one_side(block, near, far, query)
  }

  near.face.cracks()
    .filter(crack => is_one_sided(block, near, far, crack))
    .map(crack => Query.one_sided_crack(near.owner, near.offset_of(crack)))
}

// A mismatch between two opposite meters raises one kind of query or the other.
pub proof fn mismatch_is_queried(
  block: Survey,
  wall: Wall,
  back: Stretch,
  offset: Int,
  mismatch: Mismatch,
) {
  require identical(wall.back, some(back)), wall.front.face is :seen(_), back.face is :seen(_)
  require 0 <= offset < wall.front.span.length()
  claim if differ_by(
    record_at(block, wall.front, offset),
    record_at(block, back, offset),
    mismatch,
  ) {
    calls_for(block, wall, :details_differ(mismatch))
      or calls_for(block, wall, :details_differ_in_part(mismatch))
  }
}
