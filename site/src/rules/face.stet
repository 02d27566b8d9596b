// What a surveyor records about one face of a wall.
import json { Json }
import ./condition { Condition, Grade, worse }
import ./years { Year }

pub table Material | label: Str {
  round_brick      | "Round mud brick"
  molded_brick     | "Molded mud brick"
  cement_block     | "Cement block"
}

// `least` is the best grade that a face with such a crack can have.
pub table Width | label: Str | least: Grade {
  hairline      | "Hairline" | :worn
  open          | "Open"     | :damaged
  gaping        | "Gaping"   | :failing
}

pub table Course | label: Str {
  vertical       | "Vertical"
  diagonal       | "Diagonal"
  horizontal     | "Horizontal"
}

// Why a face was not seen.
pub table Obstacle | label: Str {
  no_entry         | "Nobody let us in"
  covered          | "It's covered up"
  out_of_reach     | "There's no way to reach it"
}

pub type Thickness = Int where 10 <= it <= 200, "Give a thickness from 10 to 200 cm."

// How two descriptions of one wall disagree about the way that it's built.
pub type Mismatch = materials(Material, Material) | thicknesses(Thickness, Thickness)

// `meter` counts along the house's side, from 0 at its north or west end.
pub data Crack { key meter: Int, width: Width = :hairline, course: Course = :vertical }

pub type Findings {
  pub readonly grade: Grade,
  pub readonly cracks: List<Crack> = [],
  pub material: Material? = none,
  pub thickness: Thickness? = none,
}
  claim every crack in @cracks { @grade.is_at_least(crack.width.least) }

pub Findings is Json

// A face is `unvisited` until somebody tries to look at it, and `not_seen` if they couldn't. Either
// way it's called unseen. Only a face that was seen has anywhere to keep a grade.
pub type Face = unvisited | not_seen(Obstacle) | seen(Findings)

pub Face is Json { not_seen as "unseen" }

// What was found in one meter, in the latest closed year in which it was seen.
pub data Memory { year: Year, findings: Findings }

pub fn Face.condition(self) -> Condition {
  claim (result == :unknown) == (self is not :seen(_))
  claim if result == :sound { self is :seen(found) and found.cracks.is_empty() }

  if self is :seen(found) { found.grade } else { :unknown }
}

pub fn Face.cracks(self) -> List<Crack> {
  if self is :seen(found) { found.cracks } else { [] }
}

pub fn Face.gapes(self) -> Bool { @cracks().any(crack => crack.width == :gaping) }

// A face can't be graded better than its cracks show it to be.
pub fn Face.allows(self, grade: Grade) -> Bool {
  // This doesn't rely on the table of widths, so it would catch a mistake there.
  claim result == every crack in @cracks() {
    (crack.width, grade) is (:hairline, :worn | :damaged | :failing)
      | (:open, :damaged | :failing)
      | (:gaping, :failing)
  }

  @cracks().all(crack => grade.is_at_least(crack.width.least))
}

pub fn Face.set_grade(edit self, grade: Grade) {
  claim if old @allows(grade) { @condition() == grade } else { self == old self }
  claim @cracks() == old @cracks()

  if not @allows(grade) { return }
  self = :seen(if self is :seen(found) { Findings { ..found, grade } } else { Findings { grade } })
}

// The crack replaces any that's in the same meter, and the grade falls to match it if need be.
pub fn Face.set_crack(edit self, crack: Crack) {
  :seen(found) = self else return
  cracks = found.cracks.filter(other => other.meter != crack.meter) + [crack]
  self = :seen(Findings { ..found, cracks, grade: worse(found.grade, crack.width.least) })
}

pub fn Face.remove_crack(edit self, meter: Int) {
  if edit self is :seen(found) { found.cracks.retain(crack => crack.meter != meter) }
}

pub fn Face.set_material(edit self, material: Material?) {
  if edit self is :seen(found) { found.material = material }
}

pub fn Face.set_thickness(edit self, thickness: Thickness?) {
  if edit self is :seen(found) { found.thickness = thickness }
}

// One meter's record once the mason has mended its wall. Mending isn't seeing, so a meter that
// nobody saw stays as it was.
pub fn Face.mended(self) -> Face {
  claim is_mended(self, result)

  if self is :seen(found) { :seen(Findings { ..found, grade: :sound, cracks: [] }) } else { self }
}

pub spec fn is_mended(before: Face, after: Face) -> Bool {
  :seen(was) = before else return after == before
  after is :seen(now)
    and now.grade == :sound
    and now.cracks.is_empty()
    and (now.material, now.thickness) == (was.material, was.thickness)
}

// One thing that a surveyor enters about a face.
pub type Entry =
  | grade(Grade)
  | not_seen(Obstacle)
  | obstacle(Obstacle)
  | same_all_along
  | material(Material?)
  | thickness(Thickness?)
  | crack(Crack)
  | no_crack(meter: Int)

// A grade has to fit the face's cracks, and a face has to have a grade before it has any detail.
pub fn Face.accepts(self, entry: Entry) -> Bool {
  match entry {
    :grade(grade) => @allows(grade)
    :not_seen(_) | :obstacle(_) => true
    :same_all_along | :material(_) | :thickness(_) | :crack(_) | :no_crack(_) => self is :seen(_)
  }
}

// One meter's record after an entry that speaks for it, which house/entries.stet decides. `known`
// describes all the seen meters of its face, and a meter that's seen for the first time starts with
// that grade, material and thickness.
pub fn Face.entered(self, entry: Entry, meter: Int, known: Face) -> Face {
  claim keeps_the_rest(self, result, entry, known.condition())
  claim if result is :seen(found) { found.has_entry(entry, meter) }
  claim if result == :unvisited { self == :unvisited }
  claim every crack in result.cracks() { crack.meter == meter or @cracks().has(crack) }
  claim if entry is :grade(grade) and @allows(grade) { result.condition() == grade }
  claim if entry == :same_all_along and known is :seen(_) {
    result.condition()
      == worse((if self is :seen(_) { self } else { known }).condition(), known.condition())
  }

  claim if entry is :crack(crack) and crack.meter == meter and known is :seen(_) {
    result.condition()
      == worse((if self is :seen(_) { self } else { known }).condition(), crack.width.least)
  }

  var record = copy self
  if self is not :seen(_) and known is :seen(found) {
    record = :seen(Findings { ..found, cracks: [] })
  }

  match entry {
    :grade(grade) => record.set_grade(grade)
    :not_seen(obstacle) => record = :not_seen(obstacle)
    :obstacle(obstacle) => if self is :not_seen(_) { record = :not_seen(obstacle) }
    :same_all_along => if known is :seen(found) { record.lower_to(found.grade) }
    :material(material) => record.set_material(material)
    :thickness(thickness) => record.set_thickness(thickness)
    :crack(crack) => {
      if crack.meter == meter { record.set_crack(crack) } else { record.remove_crack(crack.meter) }
      if not known.condition().is_at_least(crack.width.least) { record.lower_to(crack.width.least) }
    }
    :no_crack(at) => record.remove_crack(at)
  }

  record
}

fn Face.lower_to(edit self, grade: Grade) {
  if edit self is :seen(found) { found.grade = worse(found.grade, grade) }
}

// A seen meter keeps each finding that the entry doesn't speak of. `shown` is the condition of its
// whole face. Only saying that the face wasn't seen after all takes its findings back.
pub spec fn keeps_the_rest(before: Face, after: Face, entry: Entry, shown: Condition) -> Bool {
  :seen(was) = before else return true
  :seen(now) = after else return entry is :not_seen(_)
  may_regrade = match entry {
    :grade(_) | :same_all_along => true
    :crack(crack) => now.grade == worse(was.grade, crack.width.least)
      and (now.cracks.has(crack) or not shown.is_at_least(crack.width.least))
    else => false
  }

  (now.grade == was.grade or may_regrade)
    and (now.material == was.material or entry is :material(_))
    and (now.thickness == was.thickness or entry is :thickness(_))
    and every crack in now.cracks { was.cracks.has(crack) or entry == :crack(crack) }
    and every crack in was.cracks {
      now.cracks.has(crack)
        or entry == :no_crack(crack.meter)
        or (entry is :crack(marked) and marked.meter == crack.meter)
    }
}

// A seen meter has the detail that was entered.
pub spec fn Findings.has_entry(self, entry: Entry, meter: Int) -> Bool {
  match entry {
    :material(material) => @material == material
    :thickness(thickness) => @thickness == thickness
    :crack(crack) => @cracks.has(crack) == (crack.meter == meter)
    :no_crack(at) => every crack in @cracks { crack.meter != at }
    else => true
  }
}

pub fn Face.renumbered(self, shift: Int) -> Face {
  claim says_the_same(self, result, shift)

  if self is :seen(found) { :seen(found.renumbered(shift)) } else { self }
}

pub fn Findings.renumbered(self, shift: Int) -> Findings {
  claim says_the_same(:seen(self), :seen(result), shift)

  Findings { ..self, cracks: @cracks.map(crack => Crack { ..crack, meter: crack.meter + shift }) }
}

pub spec fn remembers_the_same(first: Memory?, second: Memory?, shift: Int) -> Bool {
  a = first else return second is none
  second is some(b)
    and a.year == b.year
    and says_the_same(:seen(a.findings), :seen(b.findings), shift)
}

// Whether two faces differ only in that the meter of each crack is `shift` higher in the second.
pub spec fn says_the_same(first: Face, second: Face, shift: Int) -> Bool {
  :seen(a) = first else return first == second
  second is :seen(b)
    and (a.grade, a.material, a.thickness) == (b.grade, b.material, b.thickness)
    and a.cracks.size == b.cracks.size
    and every i in 0..a.cracks.size {
      b.cracks[i].meter == a.cracks[i].meter + shift
        and b.cracks[i].width == a.cracks[i].width
        and b.cracks[i].course == a.cracks[i].course
    }
}

// Describes two lengths of wall, end to end, as one.
pub fn Face.joined(take self, next: Face) -> Face {
  claim result.condition() == worse(old @condition(), next.condition())
  claim result.cracks() == old @cracks() + next.cracks()

  if self is :seen(first) and next is :seen(second) {
    return :seen(Findings {
      grade: worse(first.grade, second.grade),
      cracks: first.cracks + second.cracks,
      material: if first.material is none { second.material } else { first.material },
      thickness: if first.thickness is none { second.thickness } else { first.thickness },
    })
  }

  if @condition().is_at_least(next.condition()) { self } else { next }
}
