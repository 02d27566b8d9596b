// What a surveyor records about one face of a wall.
import json { Json }
import ./condition { Condition, Grade, worse }

pub table Material | label: Str {
  round_brick      | "Round mud brick"
  molded_brick     | "Molded mud brick"
  cement_block     | "Cement block"
}

// `least` is the best grade that a face with such a crack can have.
pub table Width | label: Str | least: Grade {
  hairline      | "Hairline" | :worn
  open          | "Open"     | :damaged
  gaping        | "Gaping"   | :failing
}

pub table Course | label: Str {
  vertical       | "Vertical"
  diagonal       | "Diagonal"
  horizontal     | "Horizontal"
}

pub table Obstacle | label: Str {
  no_entry         | "Nobody let us in"
  covered          | "It's covered up"
  out_of_reach     | "There's no way to reach it"
}

pub type Thickness = Int where 10 <= it <= 200, "Give a thickness from 10 to 200 cm."

// `meter` counts along the house's side, from 0 at its north or west end.
pub data Crack { key meter: Int, width: Width = :hairline, course: Course = :vertical }

pub type Findings {
  pub readonly grade: Grade,
  pub readonly cracks: List<Crack> = [],
  pub material: Material? = none,
  pub thickness: Thickness? = none,
}
  claim every crack in @cracks { @grade.is_at_least(crack.width.least) }

pub Findings is Json

// Only a face that was seen has anywhere to keep a grade.
pub type Face = unvisited | unseen(Obstacle) | seen(Findings)

pub fn Face.condition(self) -> Condition {
  claim (result == :unknown) == (self is not :seen(_))
  claim if result == :sound { self is :seen(found) and found.cracks.is_empty() }

  if self is :seen(found) { found.grade } else { :unknown }
}

pub fn Face.cracks(self) -> List<Crack> {
  if self is :seen(found) { found.cracks } else { [] }
}

// A face can't be graded better than its cracks show it to be.
pub fn Face.allows(self, grade: Grade) -> Bool {
  @cracks().all(crack => grade.is_at_least(crack.width.least))
}

pub fn Face.set_grade(edit self, grade: Grade) {
  claim if old @allows(grade) { @condition() == grade } else { self == old self }
  claim @cracks() == old @cracks()

  if not @allows(grade) { return }
  self = :seen(if self is :seen(found) { Findings { ..found, grade } } else { Findings { grade } })
}

// The crack replaces any that's in the same meter, and the grade falls to match it if need be.
pub fn Face.set_crack(edit self, crack: Crack) {
  :seen(found) = self else return
  cracks = found.cracks.filter(other => other.meter != crack.meter) + [crack]
  self = :seen(Findings { ..found, cracks, grade: worse(found.grade, crack.width.least) })
}

pub fn Face.remove_crack(edit self, meter: Int) {
  if edit self is :seen(found) { found.cracks.retain(crack => crack.meter != meter) }
}

pub fn Face.set_material(edit self, material: Material?) {
  if edit self is :seen(found) { found.material = material }
}

pub fn Face.set_thickness(edit self, thickness: Thickness?) {
  if edit self is :seen(found) { found.thickness = thickness }
}

// One thing that a surveyor enters about a face.
pub type Entry =
  | grade(Grade)
  | not_seen(Obstacle)
  | same_all_along
  | material(Material?)
  | thickness(Thickness?)
  | crack(Crack)
  | no_crack(meter: Int)

// Whether the entry speaks for this meter of its face even if nobody had seen it before.
pub fn Entry.covers(self, meter: Int) -> Bool {
  match self {
    :grade(_) | :not_seen(_) | :same_all_along => true
    :crack(crack) => crack.meter == meter
    :material(_) | :thickness(_) | :no_crack(_) => false
  }
}

pub fn Face.enter(edit self, entry: Entry) {
  match entry {
    :grade(grade) => @set_grade(grade)
    :not_seen(obstacle) => self = :unseen(obstacle)
    :same_all_along => {}
    :material(material) => @set_material(material)
    :thickness(thickness) => @set_thickness(thickness)
    :crack(crack) => @set_crack(crack)
    :no_crack(meter) => @remove_crack(meter)
  }
}

// What this face says about one meter of its length.
pub fn Face.slice(self, meter: Int) -> Face {
  claim result.condition() == @condition()

  :seen(found) = self else return self
  :seen(Findings { ..found, cracks: found.cracks.filter(crack => crack.meter == meter) })
}

pub fn Face.renumbered(self, shift: Int) -> Face {
  claim says_the_same(self, result, shift)

  :seen(found) = self else return self
  cracks = found.cracks.map(crack => Crack { ..crack, meter: crack.meter + shift })
  :seen(Findings { ..found, cracks })
}

// Whether two faces differ only in that the meter of each crack is `shift` higher in the second.
pub spec fn says_the_same(first: Face, second: Face, shift: Int) -> Bool {
  :seen(a) = first else return first == second
  second is :seen(b)
    and (a.grade, a.material, a.thickness) == (b.grade, b.material, b.thickness)
    and a.cracks.size == b.cracks.size
    and every i in 0..a.cracks.size {
      b.cracks[i].meter == a.cracks[i].meter + shift
        and b.cracks[i].width == a.cracks[i].width
        and b.cracks[i].course == a.cracks[i].course
    }
}

// Describes two lengths of wall, end to end, as one.
pub fn Face.joined(take self, next: Face) -> Face {
  claim result.condition() == worse(old @condition(), next.condition())
  claim result.cracks() == old @cracks() + next.cracks()

  if self is :seen(first) and next is :seen(second) {
    return :seen(Findings {
      grade: worse(first.grade, second.grade),
      cracks: first.cracks + second.cracks,
      material: if first.material is none { second.material } else { first.material },
      thickness: if first.thickness is none { second.thickness } else { first.thickness },
    })
  }

  if @condition().is_at_least(next.condition()) { self } else { next }
}
