// What a house's meters remember from the years that have been closed.
part of house

// Whether each memory is from a year that's been closed, and has no crack that's off the house.
pub fn House.could_remember(self, outline: Outline, closed: Year?) -> Bool {
  @memories.all(
    (spot, memory) => closed is some(latest)
      and memory.year <= latest
      and (outline.has(spot) or memory.findings.cracks.is_empty())
  )
}

// Turns this year's findings into memories, and leaves every meter unvisited.
pub fn House.close_year(edit self, year: Year) {
  claim is_closed(old self, year, self)

  for spot, record in @meters {
    invariant every at: Spot {
      if @face_at(at) is :seen(findings) and not _rest.has(at) {
        identical(@memory_at(at), some(Memory { year, findings }))
      } else {
        identical(@memory_at(at), (old self).memory_at(at))
      }
    }

    if record is :seen(findings) { @memories[spot] = Memory { year, findings } }
  }

  @meters = Map()
}

// A meter that wasn't seen in the year keeps the memory that it had.
pub spec fn is_closed(was: House, year: Year, now: House) -> Bool {
  identical(now, House { ..was, meters: now.meters, memories: now.memories }) and every spot: Spot {
    now.face_at(spot) == :unvisited
      and if was.face_at(spot) is :seen(findings) {
        identical(now.memory_at(spot), some(Memory { year, findings }))
      } else {
        identical(now.memory_at(spot), was.memory_at(spot))
      }
  }
}

// Whether the face has any memory, and no meter that's been seen this year.
pub fn House.may_be_as_it_was(self, span: Span) -> Bool {
  claim result
    == ((any spot: Spot { span.has(spot) and @memory_at(spot) is not none })
      and every spot: Spot { not span.has(spot) or @face_at(spot) is not :seen(_) })

  @memories.any((spot, _) => span.has(spot))
    and not @meters.any((spot, record) => span.has(spot) and record is :seen(_))
}

// Records that somebody looked, and found what each meter remembers.
pub fn House.see_as_it_was(edit self, span: Span) {
  claim is_seen_as_it_was(old self, span, self)

  if not @may_be_as_it_was(span) { return }
  for spot, memory in @memories {
    invariant every at: Spot {
      if span.has(at) and @memory_at(at) is some(copied) and not _rest.has(at) {
        identical(@face_at(at), :seen(copied.findings))
      } else {
        identical(@face_at(at), (old self).face_at(at))
      }
    }

    if span.has(spot) { @meters[spot] = :seen(memory.findings) }
  }
}

// A meter that remembers nothing stays as it was, and so does all else.
pub spec fn is_seen_as_it_was(was: House, span: Span, now: House) -> Bool {
  identical(now, House { ..was, meters: now.meters }) and every spot: Spot {
    if was.may_be_as_it_was(span) and span.has(spot) and was.memory_at(spot) is some(memory) {
      identical(now.face_at(spot), :seen(memory.findings))
    } else {
      identical(now.face_at(spot), was.face_at(spot))
    }
  }
}

// Whether this meter is remembered as damaged or failing, and is unseen this year.
pub fn House.has_unseen_damage(self, spot: Spot) -> Bool {
  @face_at(spot) is not :seen(_)
    and @memory_at(spot) is some(memory)
    and memory.findings.grade.is_at_least(:damaged)
}

// The meters that were damaged or failing when last seen.
pub fn House.damaged_meters(self, outline: Outline) -> List<Spot> {
  claim every spot: Spot {
    result.has(spot) == (outline.has(spot) and @was_last_seen_damaged(spot))
  }

  Set.of(@meters.keys() + @memories.keys())
    .keys()
    .filter(
      spot => outline.has(spot)
        and (@face_at(spot).condition().is_at_least(:damaged) or @has_unseen_damage(spot))
    )
}

// This meter was damaged or failing when it was last seen, in this year or any other.
pub spec fn House.was_last_seen_damaged(self, spot: Spot) -> Bool {
  if @face_at(spot) is :seen(found) { return found.grade is :damaged | :failing }
  @memory_at(spot) is some(memory) and memory.findings.grade is :damaged | :failing
}
