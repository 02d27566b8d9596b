// Sums up the meters along one face of a house.
part of house

// A length of wall is as bad as its worst meter.
pub fn House.face(self, span: Span) -> Face {
  claim every meter in span.from..span.to {
    result.condition().is_at_least(@face_at(span.spot(meter)).condition())
  }

  claim any meter in span.from..span.to {
    result.condition() == @face_at(span.spot(meter)).condition()
  }

  // It's never sound unless somebody saw all of it.
  claim if result.condition() == :sound { @is_all_seen(span) }

  claim result is not :seen(_) or identical(result, @seen_part(span))

  // A face without a grade is left to visit just if one of its meters is.
  claim result is :seen(_)
    or (result == :unvisited)
      == any meter in span.from..span.to { @face_at(span.spot(meter)) == :unvisited }

  // It hides no crack, and if it has a grade then it hides no material or thickness.
  claim @has_cracks(span.side, span.from, span.to, result)
  claim if result is :seen(_) { @has_details(span.side, span.from, span.to, result) }

  whole = @seen_part(span)
  rest = @unseen_part(span) else return whole
  if whole is :seen(_) { whole.joined(rest) } else { rest }
}

spec fn House.is_all_seen(self, span: Span) -> Bool {
  every spot: Spot { not span.has(spot) or @face_at(spot) is :seen(_) }
}

spec fn House.is_any_seen(self, span: Span) -> Bool {
  any spot: Spot { span.has(spot) and @face_at(spot) is :seen(_) }
}

// Describes the meters that nobody saw, if there are any. One that's unvisited speaks for them all.
fn House.unseen_part(self, span: Span) -> Face? {
  claim (result is none) == @is_all_seen(span)

  var first: Face? = none
  for meter in span.from..span.to {
    invariant first is none | some(:not_seen(_))

    record = @face_at(span.spot(meter))
    if record == :unvisited { return record }
    if first is none and record is :not_seen(_) { first = record }
  }

  first
}

// Describes just the meters that somebody saw, as one.
fn House.seen_part(self, span: Span) -> Face {
  claim @is_worst_seen(span.side, span.from, span.to, result)
  claim @has_cracks(span.side, span.from, span.to, result)
  claim @has_details(span.side, span.from, span.to, result)

  var whole = Face.unvisited
  for meter in span.from..span.to {
    invariant @is_worst_seen(span.side, span.from, meter, whole)
    invariant @has_details(span.side, span.from, meter, whole)

    record = @face_at(span.spot(meter))
    if record is not :seen(_) { continue }
    whole = if whole is :seen(_) { whole.joined(record) } else { record }
  }

  whole
}

spec fn House.is_worst_seen(self, side: Side, from: Int, to: Int, whole: Face) -> Bool {
  (whole is not :seen(_) or any meter in from..to {
    @face_at(Spot { side, meter }).condition() == whole.condition()
  })
    and every meter in from..to {
      if @face_at(Spot { side, meter }) is :seen(found) {
        whole is :seen(_) and whole.condition().is_at_least(found.grade)
      }
    }
}

// The face has the cracks of these meters, and no others.
spec fn House.has_cracks(self, side: Side, from: Int, to: Int, whole: Face) -> Bool {
  (every meter in from..to {
    every crack in @face_at(Spot { side, meter }).cracks() { whole.cracks().has(crack) }
  })
    and every crack in whole.cracks() {
      any meter in from..to { @face_at(Spot { side, meter }).cracks().has(crack) }
    }
}

// The face has a material or a thickness if any of these meters has, and it's one of theirs.
spec fn House.has_details(self, side: Side, from: Int, to: Int, whole: Face) -> Bool {
  :seen(all) = whole else return true
  (every meter in from..to {
    if @face_at(Spot { side, meter }) is :seen(found) {
      (found.material is none or all.material is not none)
        and (found.thickness is none or all.thickness is not none)
    }
  })
    and (any meter in from..to {
      @face_at(Spot { side, meter }) is :seen(found) and found.material == all.material
    })
    and any meter in from..to {
      @face_at(Spot { side, meter }) is :seen(found) and found.thickness == all.thickness
    }
}

pub fn House.unseen_meters(self, span: Span) -> Int {
  claim (result == 0) == @is_all_seen(span)

  var count = 0
  for meter in span.from..span.to {
    if @face_at(span.spot(meter)) is not :seen(_) { count += 1 }
  }

  count
}

// Those of the unseen meters that nobody has tried to see.
pub fn House.unvisited_meters(self, span: Span) -> Int {
  var count = 0
  for meter in span.from..span.to {
    if @face_at(span.spot(meter)) == :unvisited { count += 1 }
  }

  count
}

// That of the first meter that's not seen, from the north or west end.
pub fn House.first_obstacle(self, span: Span) -> Obstacle? {
  for meter in span.from..span.to {
    if @face_at(span.spot(meter)) is :not_seen(obstacle) { return obstacle }
  }

  none
}
