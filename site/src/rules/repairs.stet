// Turns walls and faults into jobs, and says who has a part in each.
import ./faults { Cause, Fault }
import ./rates { Rates, Work }
import ./survey { PlotId }
import ./walls { Wall, WallId }

pub type Job = wall(WallId) | drainage(place: PlotId, cause: Cause)

// `payers` share the cost, and `sources` are the roofs whose water does the harm. `households` has
// all of those, and anyone else whose wall that water soaks.
pub data Repair {
  key job: Job,
  work: Work,
  is_urgent: Bool,
  cost: Int,
  payers: List<PlotId>,
  sources: List<PlotId> = [],
  households: Set<PlotId>,
}

pub fn Repair.share_of(self, household: PlotId) -> Int {
  position = @payers.find(household) else return 0
  rates.split(@cost, @payers.size)[position]
}

pub fn soaking(found: [Fault], id: WallId) -> List<Fault> {
  found.filter(fault => fault.soaks.has(id))
}

fn wall_repair(wall: Wall, found: [Fault], prices: Rates) -> Repair? {
  claim (result is none) == not wall.condition().needs_repair()
  claim if result is some(repair) {
    repair.job == :wall(wall.id())
      and repair.payers == wall.owners()
      and every owner in wall.owners() { repair.households.has(owner) }
  }

  // A good report from one side never holds back a wall that's failing on the other.
  claim every stretch in wall.stretches() {
    if stretch.face.condition() == :failing {
      result is some(repair) and repair.is_urgent and repair.work == :rebuild
    }
  }

  state = wall.condition()
  work = try rates.work_for(state)
  sources = Set.of(soaking(found, wall.id()).flat_map(fault => fault.sources)).keys()
  is_getting_worse = not sources.is_empty() or wall.is_cracked_through()
  Repair {
    job: :wall(wall.id()),
    work,
    is_urgent: state == :failing or (state == :damaged and is_getting_worse),
    cost: (wall.area().units * prices.price(work)).ceil_div(10),
    payers: wall.owners(),
    households: Set.of(wall.owners() + sources),
    sources,
  }
}

table work_on(cause: Cause) -> Work? {
  :slope_unrecorded or :unmapped_ground => none
  :hollow or :higher_roof or :circling  => :slope
  :no_spout or :blocked_spout or :broken_spout or :spare_spout => :spout
  :closed_courtyard                     => :drain
}

fn drainage_repair(fault: Fault, all_walls: Map<WallId, Wall>, prices: Rates) -> Repair? {
  claim if result is some(repair) { repair.job is :drainage(_, _) }

  work = try work_on(fault.cause)

  // A courtyard or a loop is no one roof's fault, so it falls to all whose water is there.
  is_common = fault.cause is :closed_courtyard | :circling
  Repair {
    job: :drainage(fault.place, fault.cause),
    work,
    is_urgent: fault.cause != :spare_spout,
    cost: prices.price(work),
    payers: if is_common { fault.sources } else { [fault.place] },
    sources: fault.sources,
    households: Set.of(fault.sources + fault.soaks.flat_map(id => all_walls[id].owners())),
  }
}

// Drainage comes first, since new plaster won't last on a wall that's still being soaked.
pub fn list_repairs(all_walls: Map<WallId, Wall>, found: [Fault], prices: Rates) -> List<Repair> {
  proved require every id, wall in all_walls { wall.id() == id }

  // A wall that needs work is listed once, whether it's shared or not, and no other is listed.
  claim every id: WallId {
    times_listed(result, id) == if needs_repair(all_walls, id) { 1 } else { 0 }
  }

  var listed = List<Repair>()
  for fault in found {
    listed.push(drainage_repair(fault, all_walls, prices) else continue)
  }

  for _, wall in all_walls {
    invariant every id: WallId {
      times_listed(listed, id)
        == if needs_repair(all_walls, id) and not _rest.has(id) { 1 } else { 0 }
    }

    listed.push(wall_repair(wall, found, prices) else continue)
  }

  listed
}

pub spec fn times_listed(listed: [Repair], id: WallId) -> Int {
  listed.count(repair => repair.job == :wall(id))
}

pub spec fn needs_repair(all_walls: Map<WallId, Wall>, id: WallId) -> Bool {
  all_walls.get(id) is some(wall) and wall.condition().needs_repair()
}
