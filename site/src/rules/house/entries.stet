// Which meters of its face an entry speaks for, and what the form shows and offers for it.
//
// A face is half seen if it has both seen meters and meters that are recorded as not seen. A grade
// then leaves the not-seen ones alone (`speaks_for`). So its form shows the others (`shown_face`),
// and can give their grade again to any that are unvisited (`may_repeat_grade`).
part of house

// An entry leaves a meter as it is unless it speaks for it.
fn speaks_for(
  entry: Entry,
  meter: Int,
  record: Face,
  is_any_seen: Bool,
  is_all_seen: Bool,
) -> Bool {
  match entry {
    :grade(_) => record is not :not_seen(_) or not is_any_seen
    :same_all_along => true
    :not_seen(_) => record is not :seen(_) or is_all_seen
    :obstacle(_) => record is :not_seen(_)
    :crack(crack) => record is :seen(_) or crack.meter == meter
    :material(_) | :thickness(_) | :no_crack(_) => record is :seen(_)
  }
}

fn House.is_half_seen(self, span: Span) -> Bool {
  claim result
    == (@is_any_seen(span)
      and any meter in span.from..span.to { @face_at(span.spot(meter)) is :not_seen(_) })

  @seen_part(span) is :seen(_) and @first_obstacle(span) is not none
}

// The face as its form shows it. A half-seen one shows its seen meters, even if they're sound and
// the face as a whole is therefore unknown.
pub fn House.shown_face(self, span: Span) -> Face {
  claim if @is_half_seen(span) { result is :seen(_) } else { identical(result, @face(span)) }
  claim result is not :seen(_) or identical(result, @seen_part(span))
  claim @has_cracks(span.side, span.from, span.to, result)

  if @is_half_seen(span) { @seen_part(span) } else { @face(span) }
}

// Whether the grade that's already chosen can be pressed again. On a half-seen face, nothing else
// would give it to just the unvisited meters.
pub fn House.may_repeat_grade(self, span: Span) -> Bool {
  @unvisited_meters(span) > 0 and @is_half_seen(span)
}

pub fn House.enter(edit self, span: Span, entry: Entry) {
  claim (old @shown_face(span)).accepts(entry) or identical(self, old self)
  claim changes_only_its_face(old self, span, self)
  claim records_the_entry(old self, span, entry, self)
  claim keeps_what_was_seen(old self, span, entry, self)
  claim leaves_unseen_meters(old self, entry, self)
  claim leaves_the_not_seen_half(old self, span, entry, self)

  if not @shown_face(span).accepts(entry) { return }
  known = @seen_part(span)
  (is_any_seen, is_all_seen) = (known is :seen(_), @unseen_meters(span) == 0)

  // What's known of the face as a whole holds of each of its meters.
  prove is_all_seen == @is_all_seen(span)
  prove is_any_seen == @is_any_seen(span)
  prove every spot: Spot {
    if span.has(spot) and @face_at(spot) is :seen(found) {
      known is :seen(_) and known.condition().is_at_least(found.grade)
    }
  }

  prove every spot: Spot {
    if span.has(spot) and entry is :grade(grade) { @face_at(spot).allows(grade) }
  }

  for meter in span.from..span.to {
    invariant every spot: Spot {
      was = (old self).face_at(spot)
      is_done = span.has(spot)
        and spot.meter < meter
        and speaks_for(entry, spot.meter, was, is_any_seen, is_all_seen)
      identical(@face_at(spot), if is_done { was.entered(entry, spot.meter, known) } else { was })
    }

    spot = span.spot(meter)
    if not speaks_for(entry, meter, @face_at(spot), is_any_seen, is_all_seen) { continue }
    record = @face_at(spot).entered(entry, meter, known)
    if record != :unvisited { @meters[spot] = record }
  }
}

// No other meter's findings change, and nor does anything else about the house.
spec fn changes_only_its_face(was: House, span: Span, now: House) -> Bool {
  differ_only_in_faces(was, now)
    and every spot: Spot { span.has(spot) or now.face_at(spot) == was.face_at(spot) }
}

// Each meter that the entry is about has the grade, the obstacle or the detail that it gives.
spec fn records_the_entry(was: House, span: Span, entry: Entry, now: House) -> Bool {
  shown = was.shown_face(span)
  every spot: Spot {
    (before, after) = (was.face_at(spot), now.face_at(spot))
    is_in_the_not_seen_half = was.is_any_seen(span) and before is :not_seen(_)
    has_its_condition = match entry {
      :grade(grade) if shown.allows(grade) and not is_in_the_not_seen_half =>
        after.condition() == grade
      :not_seen(obstacle) if was.is_all_seen(span) or before is not :seen(_) =>
        after == :not_seen(obstacle)
      :same_all_along if shown is :seen(_) => after.condition() == shown.condition()
      :crack(crack) if crack.meter == spot.meter and shown is :seen(_) => after.condition()
        == worse((if before is :seen(_) { before } else { shown }).condition(), crack.width.least)
      else => true
    }

    if span.has(spot) {
      has_its_condition
        and if shown is :seen(_) and after is :seen(found) { found.has_entry(entry, spot.meter) }
    }
  }
}

// A seen meter keeps each finding that the entry isn't about. Saying that the rest of its face
// couldn't be seen doesn't change it at all.
spec fn keeps_what_was_seen(was: House, span: Span, entry: Entry, now: House) -> Bool {
  is_about_the_rest = entry is :not_seen(_) | :obstacle(_) and not was.is_all_seen(span)
  every spot: Spot {
    (before, after) = (was.face_at(spot), now.face_at(spot))
    keeps_the_rest(before, after, entry, was.shown_face(span).condition())
      and if is_about_the_rest and before is :seen(_) { identical(after, before) }
  }
}

// An unseen meter stays as it was, unless the entry is about its whole face, marks a crack in it,
// or gives another obstacle.
spec fn leaves_unseen_meters(was: House, entry: Entry, now: House) -> Bool {
  every spot: Spot {
    (before, after) = (was.face_at(spot), now.face_at(spot))
    if before is not :seen(_) and after != before {
      entry is :grade(_) | :not_seen(_) | :same_all_along
        or (entry is :crack(crack) and crack.meter == spot.meter)
        or (entry is :obstacle(obstacle) and after == :not_seen(obstacle))
    }
  }
}

// On a half-seen face, a grade leaves a not-seen meter just as it was. That only comes to count as
// seen if the surveyor says that they looked, or marks a crack in it.
spec fn leaves_the_not_seen_half(was: House, span: Span, entry: Entry, now: House) -> Bool {
  every spot: Spot {
    (before, after) = (was.face_at(spot), now.face_at(spot))
    if was.is_any_seen(span) and before is :not_seen(_) {
      (if entry is :grade(_) { after == before })
        and if after is :seen(_) {
          entry == :same_all_along or (entry is :crack(crack) and crack.meter == spot.meter)
        }
    }
  }
}
