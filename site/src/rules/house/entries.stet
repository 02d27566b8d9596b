// Which meters of its face an entry speaks for, and what the form shows and offers for it.
//
// A face is half seen if it has both seen meters and meters that are recorded as not seen. A grade
// then leaves the not-seen ones alone (`speaks_for`). So its form shows the others (`shown_face`),
// and can give their grade again to any that are unvisited (`may_repeat_grade`).
part of house

// An entry leaves a meter as it is unless it speaks for it.
fn speaks_for(
  entry: Entry,
  meter: Int,
  record: Face,
  is_any_seen: Bool,
  is_all_seen: Bool,
) -> Bool {
  match entry {
    :grade(_) => record is not :unseen(_) or not is_any_seen
    :same_all_along => true
    :not_seen(_) => record is not :seen(_) or is_all_seen
    :obstacle(_) => record is :unseen(_)
    :crack(crack) => record is :seen(_) or crack.meter == meter
    :material(_) | :thickness(_) | :no_crack(_) => record is :seen(_)
  }
}

fn House.is_half_seen(self, span: Span) -> Bool {
  claim result
    == (@is_any_seen(span)
      and any meter in span.from..span.to { @face_at(span.spot(meter)) is :unseen(_) })

  @seen_part(span) is :seen(_) and @first_obstacle(span) is not none
}

// The face as its form shows it. A half-seen one shows its seen meters, even if they're sound and
// the face as a whole is therefore unknown.
pub fn House.shown_face(self, span: Span) -> Face {
  claim if @is_half_seen(span) { result is :seen(_) } else { identical(result, @face(span)) }
  claim result is not :seen(_) or identical(result, @seen_part(span))
  claim @has_cracks(span.side, span.from, span.to, result)

  if @is_half_seen(span) { @seen_part(span) } else { @face(span) }
}

// Whether the grade that's already chosen can be pressed again. On a half-seen face, nothing else
// would give it to just the unvisited meters.
pub fn House.may_repeat_grade(self, span: Span) -> Bool {
  @unvisited_meters(span) > 0 and @is_half_seen(span)
}

pub fn House.enter(edit self, span: Span, entry: Entry) {
  spec shown = old @shown_face(span)
  spec is_all_seen = old @is_all_seen(span)
  spec is_any_seen = old @is_any_seen(span)

  // Saying that the rest of a face couldn't be seen never changes what was seen.
  claim every spot: Spot {
    if entry is :not_seen(_) | :obstacle(_)
        and not is_all_seen
        and (old self).face_at(spot) is :seen(_) {
      identical(@face_at(spot), (old self).face_at(spot))
    }
  }

  // Where part of a face was seen, a meter that couldn't be seen only comes to count as seen if the
  // surveyor says that they looked, or marks a crack in it.
  claim every spot: Spot {
    if is_any_seen and (old self).face_at(spot) is :unseen(_) and @face_at(spot) is :seen(_) {
      entry == :same_all_along or (entry is :crack(crack) and crack.meter == spot.meter)
    }
  }

  // A meter that nobody saw stays as it was, unless the entry speaks of its whole face, marks a
  // crack in it, or gives another reason why it wasn't seen.
  claim every spot: Spot {
    if (old self).face_at(spot) is not :seen(_) and @face_at(spot) != (old self).face_at(spot) {
      entry is :grade(_) | :not_seen(_) | :same_all_along
        or (entry is :crack(crack) and crack.meter == spot.meter)
        or (entry is :obstacle(obstacle) and @face_at(spot) == :unseen(obstacle))
    }
  }

  claim every spot: Spot { span.has(spot) or @face_at(spot) == (old self).face_at(spot) }
  claim shown.accepts(entry) or identical(self, old self)
  claim identical(self, House { ..old self, meters: @meters })

  claim every spot: Spot {
    if span.has(spot) {
      (was, state) = ((old self).face_at(spot), @face_at(spot).condition())
      match entry {
        :grade(_) if is_any_seen and was is :unseen(_) => @face_at(spot) == was
        :grade(grade) if shown.allows(grade) => state == grade
        :not_seen(obstacle) if is_all_seen or was is not :seen(_) =>
          @face_at(spot) == :unseen(obstacle)
        :same_all_along if shown is :seen(_) => state == shown.condition()
        :crack(crack) if crack.meter == spot.meter and shown is :seen(_) =>
          state == worse((if was is :seen(_) { was } else { shown }).condition(), crack.width.least)
        else => true
      }
    }
  }

  // The entry is recorded, and all else that was recorded is kept.
  claim every spot: Spot {
    if span.has(spot) and shown is :seen(_) and @face_at(spot) is :seen(found) {
      found.has_entry(entry, spot.meter)
    }
  }

  claim every spot: Spot {
    keeps_the_rest((old self).face_at(spot), @face_at(spot), entry, shown.condition())
  }

  if not @shown_face(span).accepts(entry) { return }
  known = @seen_part(span)
  (has_seen, has_only_seen) = (known is :seen(_), @unseen_meters(span) == 0)

  // What's known of the face as a whole holds of each of its meters.
  prove has_only_seen == is_all_seen
  prove has_seen == is_any_seen
  prove every spot: Spot {
    if span.has(spot) and @face_at(spot) is :seen(found) {
      known is :seen(_) and known.condition().is_at_least(found.grade)
    }
  }

  prove every spot: Spot {
    if span.has(spot) and entry is :grade(grade) { @face_at(spot).allows(grade) }
  }

  for meter in span.from..span.to {
    invariant every spot: Spot {
      was = (old self).face_at(spot)
      is_done = span.has(spot)
        and spot.meter < meter
        and speaks_for(entry, spot.meter, was, has_seen, has_only_seen)
      identical(@face_at(spot), if is_done { was.entered(entry, spot.meter, known) } else { was })
    }

    spot = span.spot(meter)
    if not speaks_for(entry, meter, @face_at(spot), has_seen, has_only_seen) { continue }
    record = @face_at(spot).entered(entry, meter, known)
    if record != :unvisited { @meters[spot] = record }
  }
}
