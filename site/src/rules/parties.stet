// Groups the households that have to arrange their urgent repairs together. If one repair ties A
// to B and another ties B to C, all three are one party.
import ./repairs { Repair }
import ./survey { PlotId }

pub data Party { households: Set<PlotId>, repairs: List<Repair> }

pub fn Party.cost(self) -> Int { @repairs.sum(repair => repair.cost) }

spec fn Party.has_everyone(self) -> Bool {
  every repair in @repairs {
    every household in repair.households { @households.has(household) }
  }
}

spec fn are_apart(a: Party, b: Party) -> Bool {
  every household in a.households { not b.households.has(household) }
}

// Nobody with a part in a repair is left out of its party, and nobody is in two parties.
spec fn are_well_formed(formed: [Party]) -> Bool {
  every i in 0..formed.size {
    formed[i].has_everyone() and every j in 0..i { are_apart(formed[i], formed[j]) }
  }
}

pub fn form_parties(listed: [Repair]) -> List<Party> {
  claim are_well_formed(result)

  var formed = List<Party>()
  for repair in listed {
    if repair.is_urgent { formed = with_repair(formed, repair) }
  }

  formed
}

// Merges every party that has a part in this repair.
fn with_repair(formed: [Party], repair: Repair) -> List<Party> {
  proved require are_well_formed(formed)
  claim are_well_formed(result)

  var others = List<Party>(), merged = Party { households: repair.households, repairs: [repair] }
  for at, party in formed {
    invariant are_well_formed(others) and merged.has_everyone()
    invariant every other in others { are_apart(merged, other) }
    invariant every other in others {
      every later in at..formed.size { are_apart(formed[later], other) }
    }

    invariant every later in at..formed.size {
      every id in formed[later].households {
        merged.households.has(id) == repair.households.has(id)
      }
    }

    if party.households.any(household => repair.households.has(household)) {
      merged.absorb(party)
    } else {
      others.push(party)
    }
  }

  others + [merged]
}

fn Party.absorb(edit self, other: Party) {
  claim every id: PlotId {
    @households.has(id) == (old @households.has(id) or other.households.has(id))
  }

  claim @repairs == other.repairs + old @repairs

  for household in other.households { @households.add(household) }
  @repairs = other.repairs + @repairs
}
