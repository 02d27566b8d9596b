// Everything that follows from a survey, worked out in one place so that the plan, the form and
// the report can't disagree.
import ./faults { Fault }
import ./parties { Party }
import ./queries
import ./repairs { Repair }
import ./runoff { Runoff }
import ./survey { Pair, PlotId, Survey }
import ./walls { Stretch, Wall, WallId }

pub data Assessment {
  walls: Map<WallId, Wall>,
  water: Runoff,
  faults: List<Fault>,
  repairs: List<Repair>,
  parties: List<Party>,
  queried: List<WallId>,
}

pub fn assess(block: Survey) -> Assessment {
  // A shared wall that needs work is in the list of repairs exactly once.
  claim every _, a in block.plots {
    every _, b in block.plots {
      if block.share_a_wall(a, b) { result.counts_once(:shared(Pair(a.id, b.id))) }
    }
  }

  all_walls = walls.find_walls(block)
  water = Runoff(block)
  found = faults.find_faults(block, all_walls.values(), water)
  listed = repairs.list_repairs(all_walls, found, block.prices)
  Assessment {
    queried: all_walls.keys()
      .filter(id => not queries.open_queries(block, all_walls[id]).is_empty()),
    parties: parties.form_parties(listed).sorted_by(party => -party.cost()),
    walls: all_walls,
    water,
    faults: found,
    repairs: listed,
  }
}

spec fn Assessment.counts_once(self, id: WallId) -> Bool {
  @walls.get(id) is some(wall)
    and repairs.times_listed(@repairs, id) == if wall.condition().needs_repair() { 1 } else { 0 }
}

pub fn Assessment.total_cost(self) -> Int { @repairs.sum(repair => repair.cost) }

pub fn Assessment.urgent(self) -> List<Repair> { @repairs.filter(repair => repair.is_urgent) }

pub fn Assessment.stretches(self) -> List<Stretch> {
  @walls.values().flat_map(wall => wall.stretches())
}

pub fn Assessment.trapped_roofs(self) -> List<PlotId> {
  @water.outfalls.keys().filter(roof => @water.is_trapped(roof))
}

pub fn Assessment.is_soaked(self, id: WallId) -> Bool { @faults.any(fault => fault.soaks.has(id)) }

// A house's side of each of its walls, from the north side round to the west.
pub fn Assessment.faces_of(self, house: PlotId) -> List<(WallId, Stretch)> {
  @walls.values()
    .filter_map(wall => (wall.id(), copy (try wall.stretch_of(house))))
    .sorted_by(((_, stretch)) => (Int(stretch.span.side), stretch.span.from))
}

// The faults that call for another visit, and not for a mason.
pub fn Assessment.survey_gaps(self) -> List<Fault> {
  @faults.filter(fault => fault.cause.remedy is none)
}

pub fn Assessment.is_complete(self) -> Bool {
  @queried.is_empty()
    and @survey_gaps().is_empty()
    and @stretches().all(stretch => stretch.unseen_meters == 0)
}
