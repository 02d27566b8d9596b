// What's recorded about one house. Its walls are kept a meter at a time, so the record still holds
// when a neighbor is drawn later and cuts one wall into two, or is removed and leaves two as one.
import json { Json }
import unicode
import ./condition { worse }
import ./face { Entry, Face, Memory, Obstacle, keeps_the_rest, remembers_the_same, says_the_same }
import ./geometry { Outline, Side, Span, Spot, is_same_meter }
import ./years { Year }

pub type Tenths = Decimal(1)
pub type Height = Tenths where 1.5 <= it <= 15, "Give a height from 1.5 to 15 meters."

pub const assumed_height: Height = 3.0

// Reads a height in the digits and the decimal mark of any keyboard. It's never rounded.
pub fn read_height(typed: Str) -> Height? {
  var plain = ""
  for char in unicode.trim(typed).chars {
    if unicode.digit_value(char) is some(digit) {
      plain.add("{digit}")
    } else {
      plain.push_char(if char is ',' | '٫' { '.' } else { char })
    }
  }

  Height.of(try Tenths.read(plain))
}

pub table Slope | label: Str | low_side: Side? {
  north         | "North"    | :north
  east          | "East"     | :east
  south         | "South"    | :south
  west          | "West"     | :west
  hollow        | "Hollow"   | none
  unrecorded    | "Not seen" | none
}

// A broken spout still lets water out, but down the wall and not clear of it.
pub table Spout | label: Str {
  clear         | "Clear"
  broken        | "Broken"
  blocked       | "Blocked"
}

pub type House {
  // These two are read by `height`. Earlier versions saved just the first, which counts as entered.
  last_height: Height = 3.0,
  has_height: Bool = true,

  pub slope: Slope = :unrecorded,
  pub spouts: Map<Spot, Spout> = Map(),
  meters: Map<Spot, Face> = Map(),
  memories: Map<Spot, Memory> = Map(),
}
  claim every spot, record in @meters {
    if record is :seen(found) {
      every crack in found.cracks { crack.meter == spot.meter }
    }
  }
  claim every spot, memory in @memories {
    every crack in memory.findings.cracks { crack.meter == spot.meter }
  }

pub House is Json { last_height as "height" }

pub fn House.new() -> House {
  claim every spot: Spot {
    result.face_at(spot) == :unvisited and result.memory_at(spot) is none
  }

  claim result.height() is none

  House { has_height: false }
}

// It's none unless somebody has entered it.
pub fn House.height(self) -> Height? {
  if @has_height { @last_height } else { none }
}

pub fn House.set_height(edit self, height: Height?) {
  claim @height() == height

  @has_height = height is not none
  if height is some(entered) { @last_height = entered }
}

// This is only for drawings. It mustn't decide where water goes.
pub fn House.drawn_height(self) -> Height { @height() else assumed_height }

pub fn House.face_at(self, spot: Spot) -> Face { @meters.get(spot) else :unvisited }

pub fn House.memory_at(self, spot: Spot) -> Memory? { @memories.get(spot) }

// Whether this meter is remembered as damaged or failing, and is unseen this year.
pub fn House.is_not_seen_again(self, spot: Spot) -> Bool {
  @face_at(spot) is not :seen(_)
    and @memory_at(spot) is some(memory)
    and memory.findings.grade.is_at_least(:damaged)
}

// Whether each memory is from a year that's been closed, and has no crack that's off the house.
pub fn House.could_remember(self, outline: Outline, closed: Year?) -> Bool {
  @memories.all(
    (spot, memory) => closed is some(latest)
      and memory.year <= latest
      and (outline.has(spot) or memory.findings.cracks.is_empty())
  )
}

// Turns this year's findings into memories, and leaves every meter unvisited.
pub fn House.close_year(edit self, year: Year) {
  claim is_closed(old self, year, self)

  for spot, record in @meters {
    invariant every at: Spot {
      if @face_at(at) is :seen(findings) and not _rest.has(at) {
        identical(@memory_at(at), some(Memory { year, findings }))
      } else {
        identical(@memory_at(at), (old self).memory_at(at))
      }
    }

    if record is :seen(findings) { @memories[spot] = Memory { year, findings } }
  }

  @meters = Map()
}

// A meter that wasn't seen in the year keeps the memory that it had.
pub spec fn is_closed(was: House, year: Year, now: House) -> Bool {
  identical(now, House { ..was, meters: now.meters, memories: now.memories }) and every spot: Spot {
    now.face_at(spot) == :unvisited
      and if was.face_at(spot) is :seen(findings) {
        identical(now.memory_at(spot), some(Memory { year, findings }))
      } else {
        identical(now.memory_at(spot), was.memory_at(spot))
      }
  }
}

// A length of wall is as bad as its worst meter.
pub fn House.face(self, span: Span) -> Face {
  claim every meter in span.from..span.to {
    result.condition().is_at_least(@face_at(Spot { side: span.side, meter }).condition())
  }

  claim any meter in span.from..span.to {
    result.condition() == @face_at(Spot { side: span.side, meter }).condition()
  }

  // It's never sound unless somebody saw all of it.
  claim if result.condition() == :sound {
    every meter in span.from..span.to { @face_at(Spot { side: span.side, meter }) is :seen(_) }
  }

  claim result is not :seen(_) or identical(result, @seen_part(span))

  // A face without a grade is left to visit just if one of its meters is.
  claim result is :seen(_)
    or (result == :unvisited)
      == any meter in span.from..span.to { @face_at(Spot { side: span.side, meter }) == :unvisited }

  // It hides no crack, and if it has a grade then it hides no material or thickness.
  claim @has_cracks(span.side, span.from, span.to, result)
  claim if result is :seen(_) { @has_details(span.side, span.from, span.to, result) }

  whole = @seen_part(span)
  rest = @unseen_part(span) else return whole
  if whole is :seen(_) { whole.joined(rest) } else { rest }
}

// Describes the meters that nobody saw, if there are any. One that's unvisited speaks for them all.
fn House.unseen_part(self, span: Span) -> Face? {
  claim (result is none)
    == every meter in span.from..span.to { @face_at(Spot { side: span.side, meter }) is :seen(_) }

  var first: Face? = none
  for meter in span.from..span.to {
    invariant first is none | some(:unseen(_))

    record = @face_at(Spot { side: span.side, meter })
    if record == :unvisited { return record }
    if first is none and record is :unseen(_) { first = record }
  }

  first
}

// Describes just the meters that somebody saw, as one.
fn House.seen_part(self, span: Span) -> Face {
  claim @is_worst_seen(span.side, span.from, span.to, result)
  claim @has_cracks(span.side, span.from, span.to, result)
  claim @has_details(span.side, span.from, span.to, result)

  var whole = Face.unvisited
  for meter in span.from..span.to {
    invariant @is_worst_seen(span.side, span.from, meter, whole)
    invariant @has_details(span.side, span.from, meter, whole)

    record = @face_at(Spot { side: span.side, meter })
    if record is not :seen(_) { continue }
    whole = if whole is :seen(_) { whole.joined(record) } else { record }
  }

  whole
}

spec fn House.is_worst_seen(self, side: Side, from: Int, to: Int, whole: Face) -> Bool {
  (whole is not :seen(_) or any meter in from..to {
    @face_at(Spot { side, meter }).condition() == whole.condition()
  })
    and every meter in from..to {
      if @face_at(Spot { side, meter }) is :seen(found) {
        whole is :seen(_) and whole.condition().is_at_least(found.grade)
      }
    }
}

// The face has the cracks of these meters, and no others.
spec fn House.has_cracks(self, side: Side, from: Int, to: Int, whole: Face) -> Bool {
  (every meter in from..to {
    every crack in @face_at(Spot { side, meter }).cracks() { whole.cracks().has(crack) }
  })
    and every crack in whole.cracks() {
      any meter in from..to { @face_at(Spot { side, meter }).cracks().has(crack) }
    }
}

// The face has a material or a thickness if any of these meters has, and it's one of theirs.
spec fn House.has_details(self, side: Side, from: Int, to: Int, whole: Face) -> Bool {
  :seen(all) = whole else return true
  (every meter in from..to {
    if @face_at(Spot { side, meter }) is :seen(found) {
      (found.material is none or all.material is not none)
        and (found.thickness is none or all.thickness is not none)
    }
  })
    and (any meter in from..to {
      @face_at(Spot { side, meter }) is :seen(found) and found.material == all.material
    })
    and any meter in from..to {
      @face_at(Spot { side, meter }) is :seen(found) and found.thickness == all.thickness
    }
}

pub fn House.unseen_meters(self, span: Span) -> Int {
  claim (result == 0)
    == every meter in span.from..span.to { @face_at(Spot { side: span.side, meter }) is :seen(_) }

  var count = 0
  for meter in span.from..span.to {
    if @face_at(Spot { side: span.side, meter }) is not :seen(_) { count += 1 }
  }

  count
}

// Those of the unseen meters that nobody has tried to see.
pub fn House.unvisited_meters(self, span: Span) -> Int {
  var count = 0
  for meter in span.from..span.to {
    if @face_at(Spot { side: span.side, meter }) == :unvisited { count += 1 }
  }

  count
}

// The first reason, from the north or west end, why a meter couldn't be seen.
pub fn House.first_obstacle(self, span: Span) -> Obstacle? {
  for meter in span.from..span.to {
    if @face_at(Spot { side: span.side, meter }) is :unseen(obstacle) { return obstacle }
  }

  none
}

// Whether the face has both meters that were seen and meters that are recorded as not seen.
pub fn House.is_half_seen(self, span: Span) -> Bool {
  claim result
    == ((any meter in span.from..span.to { @face_at(Spot { side: span.side, meter }) is :seen(_) })
      and any meter in span.from..span.to {
        @face_at(Spot { side: span.side, meter }) is :unseen(_)
      })

  @seen_part(span) is :seen(_) and @first_obstacle(span) is not none
}

// The face as its form shows it. A half-seen one shows its seen meters, even if they're sound and
// the face as a whole is therefore unknown.
pub fn House.shown_face(self, span: Span) -> Face {
  claim if @is_half_seen(span) { result is :seen(_) } else { identical(result, @face(span)) }
  claim result is not :seen(_) or identical(result, @seen_part(span))
  claim @has_cracks(span.side, span.from, span.to, result)

  if @is_half_seen(span) { @seen_part(span) } else { @face(span) }
}

pub fn House.enter(edit self, span: Span, entry: Entry) {
  spec shown = old @shown_face(span)
  spec is_all_seen = every meter in span.from..span.to {
    (old self).face_at(Spot { side: span.side, meter }) is :seen(_)
  }

  spec is_any_seen = any meter in span.from..span.to {
    (old self).face_at(Spot { side: span.side, meter }) is :seen(_)
  }

  // Saying that the rest of a face couldn't be seen never changes what was seen.
  claim every spot: Spot {
    if entry is :not_seen(_) | :obstacle(_)
        and not is_all_seen
        and (old self).face_at(spot) is :seen(_) {
      identical(@face_at(spot), (old self).face_at(spot))
    }
  }

  // Where part of a face was seen, a meter that couldn't be seen only comes to count as seen if the
  // surveyor says that they looked, or marks a crack in it.
  claim every spot: Spot {
    if is_any_seen and (old self).face_at(spot) is :unseen(_) and @face_at(spot) is :seen(_) {
      entry == :same_all_along or (entry is :crack(crack) and crack.meter == spot.meter)
    }
  }

  // A meter that nobody saw stays as it was, unless the entry speaks of its whole face, marks a
  // crack in it, or gives another reason why it wasn't seen.
  claim every spot: Spot {
    if (old self).face_at(spot) is not :seen(_) and @face_at(spot) != (old self).face_at(spot) {
      entry is :grade(_) | :not_seen(_) | :same_all_along
        or (entry is :crack(crack) and crack.meter == spot.meter)
        or (entry is :obstacle(obstacle) and @face_at(spot) == :unseen(obstacle))
    }
  }

  claim every spot: Spot { span.has(spot) or @face_at(spot) == (old self).face_at(spot) }
  claim shown.accepts(entry) or identical(self, old self)
  claim identical(self, House { ..old self, meters: @meters })

  claim every spot: Spot {
    if span.has(spot) {
      (was, state) = ((old self).face_at(spot), @face_at(spot).condition())
      match entry {
        :grade(_) if is_any_seen and was is :unseen(_) => @face_at(spot) == was
        :grade(grade) if shown.allows(grade) => state == grade
        :not_seen(obstacle) if is_all_seen or was is not :seen(_) =>
          @face_at(spot) == :unseen(obstacle)
        :same_all_along if shown is :seen(_) => state == shown.condition()
        :crack(crack) if crack.meter == spot.meter and shown is :seen(_) =>
          state == worse((if was is :seen(_) { was } else { shown }).condition(), crack.width.least)
        else => true
      }
    }
  }

  // The entry is recorded, and all else that was recorded is kept.
  claim every spot: Spot {
    if span.has(spot) and shown is :seen(_) and @face_at(spot) is :seen(found) {
      found.has_entry(entry, spot.meter)
    }
  }

  claim every spot: Spot {
    keeps_the_rest((old self).face_at(spot), @face_at(spot), entry, shown.condition())
  }

  if not @shown_face(span).accepts(entry) { return }
  known = @seen_part(span)
  is_any_unseen = @unseen_meters(span) > 0

  // What's known of the face as a whole holds of each of its meters.
  prove is_any_unseen != is_all_seen
  prove is_any_seen == (known is :seen(_))
  prove every spot: Spot {
    if span.has(spot) and @face_at(spot) is :seen(found) {
      known is :seen(_) and known.condition().is_at_least(found.grade)
    }
  }

  prove every spot: Spot {
    if span.has(spot) and entry is :grade(grade) { @face_at(spot).allows(grade) }
  }

  for meter in span.from..span.to {
    invariant every spot: Spot {
      was = (old self).face_at(spot)
      is_done =
        span.has(spot) and spot.meter < meter and not spares(entry, was, known, is_any_unseen)
      identical(@face_at(spot), if is_done { was.entered(entry, spot.meter, known) } else { was })
    }

    spot = Spot { side: span.side, meter }
    if spares(entry, @face_at(spot), known, is_any_unseen) { continue }
    record = @face_at(spot).entered(entry, meter, known)
    if record != :unvisited { @meters[spot] = record }
  }
}

// On a partly seen face, "Not seen" leaves what was seen, and a grade leaves what couldn't be.
fn spares(entry: Entry, record: Face, known: Face, is_any_unseen: Bool) -> Bool {
  match (entry, record) {
    (:not_seen(_), :seen(_)) => is_any_unseen
    (:grade(_), :unseen(_)) => known is :seen(_)
    else => false
  }
}

// Whether the face has any memory, and no meter that's been seen this year.
pub fn House.may_be_as_it_was(self, span: Span) -> Bool {
  claim result
    == ((any spot: Spot { span.has(spot) and @memory_at(spot) is not none })
      and every spot: Spot { not span.has(spot) or @face_at(spot) is not :seen(_) })

  @memories.any((spot, _) => span.has(spot))
    and not @meters.any((spot, record) => span.has(spot) and record is :seen(_))
}

// Records that somebody looked, and found what each meter remembers.
pub fn House.see_as_it_was(edit self, span: Span) {
  claim is_seen_as_it_was(old self, span, self)

  if not @may_be_as_it_was(span) { return }
  for spot, memory in @memories {
    invariant every at: Spot {
      if span.has(at) and @memory_at(at) is some(copied) and not _rest.has(at) {
        identical(@face_at(at), :seen(copied.findings))
      } else {
        identical(@face_at(at), (old self).face_at(at))
      }
    }

    if span.has(spot) { @meters[spot] = :seen(memory.findings) }
  }
}

// A meter that remembers nothing stays as it was, and so does all else.
pub spec fn is_seen_as_it_was(was: House, span: Span, now: House) -> Bool {
  identical(now, House { ..was, meters: now.meters }) and every spot: Spot {
    if was.may_be_as_it_was(span) and span.has(spot) and was.memory_at(spot) is some(memory) {
      identical(now.face_at(spot), :seen(memory.findings))
    } else {
      identical(now.face_at(spot), was.face_at(spot))
    }
  }
}

// Clears the damage that was seen along one face.
pub fn House.mend(edit self, span: Span) {
  claim identical(self, House { ..old self, meters: @meters })
  claim every spot: Spot {
    was = (old self).face_at(spot)
    identical(@face_at(spot), if span.has(spot) { was.mended() } else { was })
  }

  for spot, edit record in @meters {
    if span.has(spot) { record = record.mended() }
  }
}

// Whether the two differ in nothing but this year's findings about their walls.
pub spec fn differ_only_in_faces(was: House, now: House) -> Bool {
  identical(now, House { ..was, meters: now.meters })
}

// Whether every spout and crack would still be on the house if its outline changed.
pub fn House.fits(self, was: Outline, now: Outline) -> Bool {
  claim result == not @would_lose_a_crack_or_spout(was, now)

  @spouts.all((spot, _) => was.carry(spot, now) is not none)
    and @meters.all(
      (spot, recorded) => was.carry(spot, now) is not none or recorded.cracks().is_empty()
    )
}

// The meters that were damaged or failing when last seen.
pub fn House.damaged_meters(self, outline: Outline) -> List<Spot> {
  claim every spot: Spot {
    result.has(spot) == (outline.has(spot) and @was_last_seen_damaged(spot))
  }

  Set.of(@meters.keys() + @memories.keys())
    .keys()
    .filter(
      spot => outline.has(spot)
        and (@face_at(spot).condition().is_at_least(:damaged) or @is_not_seen_again(spot))
    )
}

// Those of them that would be cut off if its outline changed.
pub fn House.damage_cut_off(self, was: Outline, now: Outline) -> List<Spot> {
  claim every spot: Spot { result.has(spot) == @would_lose_damage_at(spot, was, now) }

  @damaged_meters(was).filter(spot => was.carry(spot, now) is none)
}

// Keeps the records of the meters that are on both outlines. A survey that was saved by an earlier
// version may have records beyond the end of a wall, and those are dropped too.
pub fn House.remeasured(self, was: Outline, now: Outline) -> House {
  claim keeps_records(self, was, result, now)
  claim result.is_blank_where_added(was, now)

  var spouts = Map<Spot, Spout>(), meters = Map<Spot, Face>()
  for spot, spout in @spouts {
    invariant every after: Spot {
      spouts.get(after)
        == if now.carry(after, was) is some(before) and not _rest.has(before) {
          @spouts.get(before)
        } else {
          none
        }
    }

    carried = was.carry(spot, now) else continue
    spouts[carried] = spout
  }

  for spot, recorded in @meters {
    invariant every after: Spot {
      if now.carry(after, was) is some(before) and @meters.has(before) and not _rest.has(before) {
        meters.has(after)
          and says_the_same(@meters[before], meters[after], after.meter - before.meter)
      } else {
        not meters.has(after)
      }
    }

    carried = was.carry(spot, now) else continue
    meters[carried] = recorded.renumbered(carried.meter - spot.meter)
  }

  House { ..self, spouts, meters, memories: @carried_memories(was, now) }
}

fn House.carried_memories(self, was: Outline, now: Outline) -> Map<Spot, Memory> {
  claim every after: Spot {
    if now.carry(after, was) is some(before) {
      remembers_the_same(@memory_at(before), result.get(after), after.meter - before.meter)
    } else {
      not result.has(after)
    }
  }

  var kept = Map<Spot, Memory>()
  for spot, memory in @memories {
    invariant every after: Spot {
      if now.carry(after, was) is some(before) and not _rest.has(before) {
        remembers_the_same(@memory_at(before), kept.get(after), after.meter - before.meter)
      } else {
        not kept.has(after)
      }
    }

    carried = was.carry(spot, now) else continue
    kept[carried] = Memory {
      ..memory,
      findings: memory.findings.renumbered(carried.meter - spot.meter),
    }
  }

  kept
}

// Each meter that's still there has the findings, the memory and the spout that it had.
pub spec fn keeps_records(built: House, was: Outline, changed: House, now: Outline) -> Bool {
  every before: Spot {
    every after: Spot {
      if is_same_meter(was, before, now, after) {
        says_the_same(built.face_at(before), changed.face_at(after), after.meter - before.meter)
          and remembers_the_same(
            built.memory_at(before),
            changed.memory_at(after),
            after.meter - before.meter,
          )
          and changed.spouts.get(after) == built.spouts.get(before)
      }
    }
  }
}

pub spec fn House.is_blank_where_added(self, was: Outline, now: Outline) -> Bool {
  every after: Spot {
    if every before: Spot { not is_same_meter(was, before, now, after) } {
      @face_at(after) == :unvisited and @memory_at(after) is none and not @spouts.has(after)
    }
  }
}

pub spec fn House.would_lose_a_crack_or_spout(self, was: Outline, now: Outline) -> Bool {
  any before: Spot {
    (@spouts.has(before) or not @face_at(before).cracks().is_empty())
      and every after: Spot { not is_same_meter(was, before, now, after) }
  }
}

pub spec fn House.would_lose_damage_at(self, before: Spot, was: Outline, now: Outline) -> Bool {
  was.has(before)
    and @was_last_seen_damaged(before)
    and every after: Spot { not is_same_meter(was, before, now, after) }
}

// This meter was damaged or failing when it was last seen, in this year or any other.
pub spec fn House.was_last_seen_damaged(self, spot: Spot) -> Bool {
  if @face_at(spot) is :seen(found) { return found.grade is :damaged | :failing }
  @memory_at(spot) is some(memory) and memory.findings.grade is :damaged | :failing
}
