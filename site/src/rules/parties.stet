// Groups the households that have to arrange their urgent repairs together. If one repair ties A
// to B and another ties B to C, all three are one party.
import ./repairs { Repair }
import ./survey { PlotId }

pub data Party { households: Set<PlotId>, repairs: List<Repair> }

pub fn Party.cost(self) -> Int { @repairs.sum(repair => repair.cost) }

spec fn Party.has_everyone(self) -> Bool {
  every repair in @repairs {
    every household in repair.households { @households.has(household) }
  }
}

spec fn are_apart(a: Party, b: Party) -> Bool {
  every household in a.households { not b.households.has(household) }
}

// Nobody with a part in a repair is left out of its party, and nobody is in two parties.
pub spec fn are_well_formed(formed: [Party]) -> Bool {
  every i in 0..formed.size {
    formed[i].has_everyone() and every j in 0..i { are_apart(formed[i], formed[j]) }
  }
}

spec fn divides(group: Set<PlotId>, households: Set<PlotId>) -> Bool {
  (any id in households { group.has(id) }) and any id in households { not group.has(id) }
}

// Nobody is in the party needlessly. However it's divided, some repair needs both parts.
pub spec fn Party.is_linked(self) -> Bool {
  every group: Set<PlotId> {
    if divides(group, @households) {
      any repair in @repairs { divides(group, repair.households) }
    }
  }
}

spec fn times_in(listed: [Repair], repair: Repair) -> Int {
  listed.count(other => identical(other, repair))
}

spec fn times_arranged(formed: [Party], repair: Repair) -> Int {
  formed.sum(party => times_in(party.repairs, repair))
}

// The parties have each urgent repair just as often as it's listed, and have no other.
pub spec fn arrange_the_urgent(formed: [Party], listed: [Repair]) -> Bool {
  every repair: Repair {
    times_arranged(formed, repair) == if repair.is_urgent { times_in(listed, repair) } else { 0 }
  }
}

pub fn form_parties(listed: [Repair]) -> List<Party> {
  claim are_well_formed(result)
  claim arrange_the_urgent(result, listed)
  claim every party in result { party.is_linked() }

  var formed = List<Party>()
  for repair in listed {
    if repair.is_urgent { formed = with_repair(formed, repair) }
  }

  formed
}

// Merges every party that has a part in this repair.
fn with_repair(formed: [Party], repair: Repair) -> List<Party> {
  proved require are_well_formed(formed) and every party in formed { party.is_linked() }
  claim are_well_formed(result)
  claim every other: Repair {
    times_arranged(result, other) == times_arranged(formed, other) + times_in([repair], other)
  }

  claim every party in result { party.is_linked() }

  var others = List<Party>(), merged = Party { households: repair.households, repairs: [repair] }
  for at, party in formed {
    invariant are_well_formed(others) and merged.has_everyone()
    invariant every other in others { are_apart(merged, other) }
    invariant every other in others {
      every later in at..formed.size { are_apart(formed[later], other) }
    }

    invariant every later in at..formed.size {
      every id in formed[later].households {
        merged.households.has(id) == repair.households.has(id)
      }
    }

    invariant merged.is_linked() and every other in others { other.is_linked() }
    invariant every other: Repair {
      times_arranged(others, other) + times_in(merged.repairs, other)
        == times_arranged(formed[..at], other) + times_in([repair], other)
    }

    if party.households.any(household => repair.households.has(household)) {
      merged.absorb(party)
    } else {
      others.push(party)
    }
  }

  others + [merged]
}

fn Party.absorb(edit self, other: Party) {
  claim every id: PlotId {
    @households.has(id) == (old @households.has(id) or other.households.has(id))
  }

  claim @repairs == other.repairs + old @repairs
  claim if (old self).is_linked() and other.is_linked() and not are_apart(other, old self) {
    @is_linked()
  }

  for household in other.households { @households.add(household) }
  @repairs = other.repairs + @repairs
}

pub proof fn urgent_repair_has_a_party(formed: [Party], listed: [Repair], repair: Repair) {
  require are_well_formed(formed), arrange_the_urgent(formed, listed)
  require repair.is_urgent, any other in listed { identical(other, repair) }
  claim any party in formed {
    (any other in party.repairs { identical(other, repair) })
      and every id in repair.households { party.households.has(id) }
  }
}
