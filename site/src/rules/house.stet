// What's recorded about one house. Its walls are kept a meter at a time, so the record still holds
// when a neighbor is drawn later and cuts one wall into two, or is removed and leaves two as one.
import json { Json }
import ./condition { worse }
import ./face { Entry, Face, says_the_same }
import ./geometry { Outline, Side, Span, Spot, is_same_meter }

pub type Tenths = Decimal(1)
pub type Height = Tenths where 1.5 <= it <= 15, "Give a height from 1.5 to 15 meters."

pub table Slope | label: Str | low_side: Side? {
  north         | "North"    | :north
  east          | "East"     | :east
  south         | "South"    | :south
  west          | "West"     | :west
  hollow        | "Hollow"   | none
  unrecorded    | "Not seen" | none
}

// A broken spout still lets water out, but down the wall and not clear of it.
pub table Spout | label: Str {
  clear         | "Clear"
  broken        | "Broken"
  blocked       | "Blocked"
}

pub type House {
  pub height: Height = 3.0,
  pub slope: Slope = :unrecorded,
  pub spouts: Map<Spot, Spout> = Map(),
  meters: Map<Spot, Face> = Map(),
}

pub House is Json

pub fn House.new() -> House {
  claim every spot: Spot { result.face_at(spot) == :unvisited }

  House {}
}

pub fn House.face_at(self, spot: Spot) -> Face { @meters.get(spot) else :unvisited }

// A length of wall is as bad as its worst meter.
pub fn House.face(self, span: Span) -> Face {
  claim every meter in span.from..span.to {
    result.condition().is_at_least(@face_at(Spot { side: span.side, meter }).condition())
  }

  claim any meter in span.from..span.to {
    result.condition() == @face_at(Spot { side: span.side, meter }).condition()
  }

  // It's never sound unless somebody saw all of it.
  claim if result.condition() == :sound {
    every meter in span.from..span.to { @face_at(Spot { side: span.side, meter }) is :seen(_) }
  }

  var whole = @face_at(Spot { side: span.side, meter: span.from })
  for meter in span.from + 1..span.to {
    whole = whole.joined(@face_at(Spot { side: span.side, meter }))
  }

  whole
}

pub fn House.unseen_meters(self, span: Span) -> Int {
  var count = 0
  for meter in span.from..span.to {
    if @face_at(Spot { side: span.side, meter }) is not :seen(_) { count += 1 }
  }

  count
}

// Overwrites every meter, seen or not. What a surveyor does in the form goes through `enter`.
pub fn House.describe(edit self, span: Span, described: Face) {
  claim every spot: Spot {
    @face_at(spot)
      == if span.has(spot) { described.slice(spot.meter) } else { (old self).face_at(spot) }
  }

  for meter in span.from..span.to {
    @meters[Spot { side: span.side, meter }] = described.slice(meter)
  }
}

pub fn House.enter(edit self, span: Span, entry: Entry) {
  spec shown = old @face(span)

  // A meter that nobody saw stays as it was, unless the entry speaks of its whole face or marks a
  // crack in it.
  claim every spot: Spot {
    if (old self).face_at(spot) is not :seen(_) and @face_at(spot) != (old self).face_at(spot) {
      entry is :grade(_) | :not_seen(_) | :same_all_along
        or (entry is :crack(crack) and crack.meter == spot.meter)
    }
  }

  claim every spot: Spot { span.has(spot) or @face_at(spot) == (old self).face_at(spot) }

  claim every spot: Spot {
    if span.has(spot) {
      state = @face_at(spot).condition()
      match entry {
        :grade(grade) if shown.allows(grade) => state == grade
        :not_seen(_) => state == :unknown
        :same_all_along => state == shown.condition()
        :crack(crack) if crack.meter == spot.meter and shown is :seen(_) =>
          state == worse(shown.condition(), crack.width.least)
        else => true
      }
    }
  }

  var described = @face(span)
  described.enter(entry)
  for meter in span.from..span.to {
    invariant every done in span.from..meter {
      if entry.covers(done) {
        @face_at(Spot { side: span.side, meter: done }).condition() == described.condition()
      }
    }

    spot = Spot { side: span.side, meter }
    if @face_at(spot) is :seen(_) or entry.covers(meter) { @meters[spot] = described.slice(meter) }
  }
}

// Whether every spout and crack would still be on the house if its outline changed.
pub fn House.fits(self, was: Outline, now: Outline) -> Bool {
  claim result == not @would_lose_a_crack_or_spout(was, now)

  @spouts.all((spot, _) => was.carry(spot, now) is not none)
    and @meters.all(
      (spot, recorded) => was.carry(spot, now) is not none or recorded.cracks().is_empty()
    )
}

// Keeps the records of the meters that are on both outlines. A survey that was saved by an earlier
// version may have records beyond the end of a wall, and those are dropped too.
pub fn House.remeasured(self, was: Outline, now: Outline) -> House {
  claim keeps_records(self, was, result, now)
  claim result.is_blank_where_added(was, now)

  var spouts = Map<Spot, Spout>(), meters = Map<Spot, Face>()
  for spot, spout in @spouts {
    invariant every after: Spot {
      spouts.get(after)
        == if now.carry(after, was) is some(before) and not _rest.has(before) {
          @spouts.get(before)
        } else {
          none
        }
    }

    carried = was.carry(spot, now) else continue
    spouts[carried] = spout
  }

  for spot, recorded in @meters {
    invariant every after: Spot {
      if now.carry(after, was) is some(before) and @meters.has(before) and not _rest.has(before) {
        meters.has(after)
          and says_the_same(@meters[before], meters[after], after.meter - before.meter)
      } else {
        not meters.has(after)
      }
    }

    carried = was.carry(spot, now) else continue
    meters[carried] = recorded.renumbered(carried.meter - spot.meter)
  }

  House { ..self, spouts, meters }
}

// Each meter that's still there has the findings and the spout that it had.
pub spec fn keeps_records(built: House, was: Outline, changed: House, now: Outline) -> Bool {
  every before: Spot {
    every after: Spot {
      if is_same_meter(was, before, now, after) {
        says_the_same(built.face_at(before), changed.face_at(after), after.meter - before.meter)
          and changed.spouts.get(after) == built.spouts.get(before)
      }
    }
  }
}

pub spec fn House.is_blank_where_added(self, was: Outline, now: Outline) -> Bool {
  every after: Spot {
    if every before: Spot { not is_same_meter(was, before, now, after) } {
      @face_at(after) == :unvisited and not @spouts.has(after)
    }
  }
}

pub spec fn House.would_lose_a_crack_or_spout(self, was: Outline, now: Outline) -> Bool {
  any before: Spot {
    (@spouts.has(before) or not @face_at(before).cracks().is_empty())
      and every after: Spot { not is_same_meter(was, before, now, after) }
  }
}
