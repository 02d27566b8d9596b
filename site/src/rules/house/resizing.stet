// What becomes of a house's records when it's moved, or its size is corrected.
part of house

// Whether every spout and crack would still be on the house if its outline changed.
pub fn House.fits(self, was: Outline, now: Outline) -> Bool {
  claim result == not @would_lose_a_crack_or_spout(was, now)

  @spouts.all((spot, _) => was.carry(spot, now) is not none)
    and @meters.all(
      (spot, recorded) => was.carry(spot, now) is not none or recorded.cracks().is_empty()
    )
}

// The meters that were damaged or failing when last seen, and would be cut off by this change.
pub fn House.damage_cut_off(self, was: Outline, now: Outline) -> List<Spot> {
  claim every spot: Spot { result.has(spot) == @would_lose_damage_at(spot, was, now) }

  @damaged_meters(was).filter(spot => was.carry(spot, now) is none)
}

// Keeps the records of the meters that are on both outlines. An older save may have records beyond
// the end of a wall, and those are dropped too.
pub fn House.remeasured(self, was: Outline, now: Outline) -> House {
  claim keeps_records(self, was, result, now)
  claim result.is_blank_where_added(was, now)

  var spouts = Map<Spot, Spout>(), meters = Map<Spot, Face>()
  for spot, spout in @spouts {
    invariant every after: Spot {
      spouts.get(after)
        == if now.carry(after, was) is some(before) and not _rest.has(before) {
          @spouts.get(before)
        } else {
          none
        }
    }

    carried = was.carry(spot, now) else continue
    spouts[carried] = spout
  }

  for spot, recorded in @meters {
    invariant every after: Spot {
      if now.carry(after, was) is some(before) and @meters.has(before) and not _rest.has(before) {
        meters.has(after)
          and says_the_same(@meters[before], meters[after], after.meter - before.meter)
      } else {
        not meters.has(after)
      }
    }

    carried = was.carry(spot, now) else continue
    meters[carried] = recorded.renumbered(carried.meter - spot.meter)
  }

  House { ..self, spouts, meters, memories: @carried_memories(was, now) }
}

fn House.carried_memories(self, was: Outline, now: Outline) -> Map<Spot, Memory> {
  claim every after: Spot {
    if now.carry(after, was) is some(before) {
      remembers_the_same(@memory_at(before), result.get(after), after.meter - before.meter)
    } else {
      not result.has(after)
    }
  }

  var kept = Map<Spot, Memory>()
  for spot, memory in @memories {
    invariant every after: Spot {
      if now.carry(after, was) is some(before) and not _rest.has(before) {
        remembers_the_same(@memory_at(before), kept.get(after), after.meter - before.meter)
      } else {
        not kept.has(after)
      }
    }

    carried = was.carry(spot, now) else continue
    kept[carried] = Memory {
      ..memory,
      findings: memory.findings.renumbered(carried.meter - spot.meter),
    }
  }

  kept
}

// Each meter that's still there has the findings, the memory and the spout that it had.
pub spec fn keeps_records(built: House, was: Outline, changed: House, now: Outline) -> Bool {
  every before: Spot {
    every after: Spot {
      if is_same_meter(was, before, now, after) {
        says_the_same(built.face_at(before), changed.face_at(after), after.meter - before.meter)
          and remembers_the_same(
            built.memory_at(before),
            changed.memory_at(after),
            after.meter - before.meter,
          )
          and changed.spouts.get(after) == built.spouts.get(before)
      }
    }
  }
}

pub spec fn House.is_blank_where_added(self, was: Outline, now: Outline) -> Bool {
  every after: Spot {
    if every before: Spot { not is_same_meter(was, before, now, after) } {
      @face_at(after) == :unvisited and @memory_at(after) is none and not @spouts.has(after)
    }
  }
}

pub spec fn House.would_lose_a_crack_or_spout(self, was: Outline, now: Outline) -> Bool {
  any before: Spot {
    (@spouts.has(before) or not @face_at(before).cracks().is_empty())
      and every after: Spot { not is_same_meter(was, before, now, after) }
  }
}

pub spec fn House.would_lose_damage_at(self, before: Spot, was: Outline, now: Outline) -> Bool {
  was.has(before)
    and @was_last_seen_damaged(before)
    and every after: Spot { not is_same_meter(was, before, now, after) }
}
