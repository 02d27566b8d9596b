// Turns walls and faults into jobs, and says who has a part in each.
import ./faults { Cause, Fault }
import ./rates { Rates, Work }
import ./survey { PlotId }
import ./walls { Stretch, Wall, WallId }

pub type Job = wall(WallId) | drainage(place: PlotId, cause: Cause)

// `payers` share the cost, and `sources` are the roofs whose water does the harm. `households` has
// all of those, and anyone else whose wall that water soaks.
pub data Repair {
  key job: Job,
  work: Work,
  is_urgent: Bool,
  cost: Int,
  payers: List<PlotId>,
  sources: List<PlotId> = [],
  households: Set<PlotId>,
}

pub fn Repair.share_of(self, household: PlotId) -> Int {
  position = @payers.find(household) else return 0
  rates.split(@cost, @payers.size)[position]
}

pub fn soaking(found: [Fault], id: WallId) -> List<Fault> {
  found.filter(fault => fault.soaks.has(id))
}

spec fn is_soaked_by(found: [Fault], id: WallId, roof: PlotId) -> Bool {
  any fault in found { fault.soaks.has(id) and fault.sources.has(roof) }
}

fn roofs_that_soak(found: [Fault], id: WallId) -> List<PlotId> {
  claim every roof: PlotId { result.has(roof) == is_soaked_by(found, id, roof) }

  Set.of(soaking(found, id).flat_map(fault => fault.sources)).keys()
}

spec fn price_of(prices: Rates, work: Work) -> Int { prices.chosen.get(work) else work.usual }

spec fn decimeters_of(stretch: Stretch) -> Int { stretch.height?.units else 30 }

// A wall costs its length times its taller house's height times the price, rounded up to a franc.
spec fn is_cost_of(wall: Wall, price: Int, cost: Int) -> Bool {
  decimeters =
    max(decimeters_of(wall.front), if wall.back is some(back) { decimeters_of(back) } else { 0 })
  tenths_of_francs = (wall.front.span.to - wall.front.span.from) * decimeters * price
  (cost - 1) * 10 < tenths_of_francs <= cost * 10
}

// This is the repair that the wall calls for, with its work, cost, urgency and households.
pub spec fn Repair.mends(self, wall: Wall, found: [Fault], prices: Rates) -> Bool {
  (id, state) = (wall.id(), wall.condition())
  is_soaked = any roof: PlotId { is_soaked_by(found, id, roof) }
  @job == :wall(id)
    and (state, @work) is (:worn, :replaster) | (:damaged, :patch) | (:failing, :rebuild)
    and is_cost_of(wall, price_of(prices, @work), @cost)
    and @is_urgent
      == (state == :failing or (state == :damaged and (is_soaked or wall.is_cracked_through())))
    and every household: PlotId {
      is_owner = wall.front.owner == household or wall.back?.owner == household
      @payers.has(household) == is_owner
        and @households.has(household) == (is_owner or is_soaked_by(found, id, household))
    }
}

// This is the repair that the fault calls for, with its cost, urgency and households.
pub spec fn Repair.remedies(
  self,
  fault: Fault,
  all_walls: Map<WallId, Wall>,
  prices: Rates,
) -> Bool {
  @job == :drainage(fault.place, fault.cause)
    and fault.cause.remedy is not none
    and @cost == price_of(prices, @work)
    and @is_urgent == (fault.cause.traps or fault.cause is :broken_spout | :spout_at_a_wall)
    and every household: PlotId {
      @households.has(household)
        == (fault.sources.has(household) or owns_one_of(all_walls, fault.soaks, household))
    }
}

spec fn owns_one_of(all_walls: Map<WallId, Wall>, ids: [WallId], household: PlotId) -> Bool {
  any id in ids {
    all_walls.get(id) is some(wall) and wall.owners().has(household)
  }
}

fn wall_repair(wall: Wall, found: [Fault], prices: Rates) -> Repair? {
  claim if result is some(repair) { repair.mends(wall, found, prices) }
  claim (result is none) == not wall.condition().needs_repair()
  claim if result is some(repair) {
    repair.job == :wall(wall.id())
      and repair.payers == wall.owners()
      and every owner in wall.owners() { repair.households.has(owner) }
  }

  // A good report from one side never holds back a wall that's failing on the other.
  claim every stretch in wall.stretches() {
    if stretch.face.condition() == :failing {
      result is some(repair) and repair.is_urgent and repair.work == :rebuild
    }
  }

  state = wall.condition()
  work = try rates.work_for(state)
  sources = roofs_that_soak(found, wall.id())
  is_getting_worse = not sources.is_empty() or wall.is_cracked_through()
  Repair {
    job: :wall(wall.id()),
    work,
    is_urgent: state == :failing or (state == :damaged and is_getting_worse),
    cost: (wall.area().units * prices.price(work)).ceil_div(10),
    payers: wall.owners(),
    households: Set.of(wall.owners() + sources),
    sources,
  }
}

table work_on(cause: Cause) -> Work? {
  :unchecked_roof or :unchecked_yard   => none
  :slope_unrecorded or :height_unrecorded or :unmapped_ground or :unmeasured_drop => none
  :hollow or :higher_roof or :circling => :slope
  :no_spout or :blocked_spout or :broken_spout or :spout_at_a_wall or :spare_spout => :spout
  :closed_courtyard                    => :drain
}

fn drainage_repair(fault: Fault, all_walls: Map<WallId, Wall>, prices: Rates) -> Repair? {
  claim (result is none) == (fault.cause.remedy is none)
  claim if result is some(repair) { repair.remedies(fault, all_walls, prices) }

  work = try work_on(fault.cause)

  // A courtyard or a loop is no one roof's fault, so it falls to all whose water is there.
  is_common = fault.cause is :closed_courtyard | :circling
  Repair {
    job: :drainage(fault.place, fault.cause),
    work,
    is_urgent: fault.cause != :spare_spout,
    cost: prices.price(work),
    payers: if is_common { fault.sources } else { [fault.place] },
    sources: fault.sources,
    households: Set.of(fault.sources + fault.soaks.flat_map(id => all_walls[id].owners())),
  }
}

// Drainage comes first, since new plaster won't last on a wall that's still being soaked.
pub fn list_repairs(all_walls: Map<WallId, Wall>, found: [Fault], prices: Rates) -> List<Repair> {
  proved require every id, wall in all_walls { wall.id() == id }

  // A wall that needs work is listed once, whether it's shared or not, and no other is listed.
  claim every id: WallId {
    times_listed(result, id) == if needs_repair(all_walls, id) { 1 } else { 0 }
  }

  claim every repair in result { repair.is_called_for(all_walls, found, prices) }
  claim every fault in found {
    fault.cause.remedy is none or has_remedy(result, fault, all_walls, prices)
  }

  var listed = List<Repair>()
  for at, fault in found {
    invariant every done in found[..at] {
      done.cause.remedy is none or has_remedy(listed, done, all_walls, prices)
    }

    listed.push(drainage_repair(fault, all_walls, prices) else continue)
  }

  for _, wall in all_walls {
    invariant every id: WallId {
      times_listed(listed, id)
        == if needs_repair(all_walls, id) and not _rest.has(id) { 1 } else { 0 }
    }

    listed.push(wall_repair(wall, found, prices) else continue)
  }

  listed
}

pub spec fn times_listed(listed: [Repair], id: WallId) -> Int {
  listed.count(repair => repair.job == :wall(id))
}

pub spec fn needs_repair(all_walls: Map<WallId, Wall>, id: WallId) -> Bool {
  all_walls.get(id) is some(wall) and wall.condition().needs_repair()
}

pub spec fn Repair.is_called_for(
  self,
  all_walls: Map<WallId, Wall>,
  found: [Fault],
  prices: Rates,
) -> Bool {
  match @job {
    :wall(id) => all_walls.get(id) is some(wall) and @mends(wall, found, prices)
    :drainage(_, _) => any fault in found { @remedies(fault, all_walls, prices) }
  }
}

pub spec fn has_remedy(
  listed: [Repair],
  fault: Fault,
  all_walls: Map<WallId, Wall>,
  prices: Rates,
) -> Bool {
  any repair in listed { repair.remedies(fault, all_walls, prices) }
}
