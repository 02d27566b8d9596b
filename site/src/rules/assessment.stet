// Everything that follows from a survey, worked out in one place so that the plan, the form and
// the report can't disagree.
import ./condition { worse }
import ./face { Crack, Face, Mismatch }
import ./faults { Fault }
import ./geometry { Spot }
import ./parties { Party }
import ./queries
import ./repairs { Repair }
import ./runoff { Runoff }
import ./survey { Pair, Plot, PlotId, Survey }
import ./trends { Comparison, Trend }
import ./walls { Stretch, Wall, WallId, face_toward }

part proofs/assessment

pub data Assessment {
  walls: Map<WallId, Wall>,
  water: Runoff,
  faults: List<Fault>,
  repairs: List<Repair>,
  parties: List<Party>,
  queried: List<WallId>,
  compared: Map<WallId, Comparison>,
}

pub fn assess(block: Survey) -> Assessment {
  // A shared wall takes the worse condition of its two faces, and if it needs work then it's in the
  // list of repairs exactly once.
  claim every _, a in block.plots {
    every _, b in block.plots {
      if block.share_a_wall(a, b) { result.counts_once(:shared(Pair(a.id, b.id))) }
    }
  }

  claim takes_the_worse_face(block, result.walls)

  // Every roof's water reaches a recorded outlet, or the roof is flagged as trapped.
  claim result.water.is_true_to(block) and result.water.flags_trapped_roofs(block)

  // Each part is worked out from this survey, and from the other parts as they're returned.
  claim result.has_the_walls_of(block)
  claim result.has_the_faults_of(block)
  claim result.has_the_repairs_of(block)
  claim are_the_parties(result.parties, result.repairs)
  claim are_the_queried(block, result.walls, result.queried)
  claim trends.are_the_comparisons(block, result.walls, result.compared)

  // These are the harms that the rules are there to prevent.
  claim result.calls_nothing_unseen_sound(block)
  claim result.leaves_no_failing_meter(block)
  claim result.leaves_no_trapped_roof(block)
  claim result.leaves_no_spare_spout(block)
  claim result.calls_no_wet_wall_dry(block)
  claim result.trusts_no_missing_height(block)
  claim result.trusts_nothing_unchecked(block)
  claim result.loses_no_damaged_meter(block)
  claim result.calls_nothing_unseen_better(block)
  claim if result.is_complete() { is_all_measured(block) and is_all_checked(block) }
  claim if result.is_complete() { is_all_seen(block) and has_no_unasked_crack(block) }
  claim if result.is_complete() { has_no_unasked_mismatch(block) }

  all_walls = walls.find_walls(block)
  proof shared_walls_take_the_worse_face(block, all_walls)
  water = Runoff(block)
  found = faults.find_faults(block, all_walls.values(), water)
  listed = repairs.list_repairs(all_walls, found, block.prices)
  assessed = Assessment {
    queried: queried_walls(block, all_walls),
    compared: trends.compare_walls(block, all_walls),
    parties: dearest_first(listed),
    walls: all_walls,
    water,
    faults: found,
    repairs: listed,
  }

  proof {
    failing_meters_are_arranged(block, assessed)
    trapped_roofs_are_reported(block, assessed)
    spare_spouts_are_mended(block, assessed)
    wet_walls_are_soaked(block, assessed)
    free_water_is_measured(block, assessed)
    unchecked_plots_are_gaps(block, assessed)
    damaged_meters_are_reported(block, assessed)
    complete_means_measured(block, assessed)
    complete_means_seen(block, assessed)
    complete_means_asked(block, assessed)
    complete_means_alike(block, assessed)
  }

  assessed
}

fn queried_walls(block: Survey, all_walls: Map<WallId, Wall>) -> List<WallId> {
  claim are_the_queried(block, all_walls, result)

  all_walls.keys().filter(id => not block.open_queries(all_walls[id]).is_empty())
}

fn dearest_first(listed: [Repair]) -> List<Party> {
  claim are_the_parties(result, listed)

  parties.form_parties(listed).sorted_by(party => -party.cost())
}

spec fn Assessment.counts_once(self, id: WallId) -> Bool {
  @walls.get(id) is some(wall)
    and repairs.times_listed(@repairs, id) == if wall.condition().needs_repair() { 1 } else { 0 }
}

spec fn takes_the_worse_face(block: Survey, all_walls: Map<WallId, Wall>) -> Bool {
  every _, a in block.plots {
    every _, b in block.plots {
      if block.share_a_wall(a, b) {
        all_walls.get(:shared(Pair(a.id, b.id))) is some(wall)
          and wall.condition()
            == worse(face_toward(a, b).condition(), face_toward(b, a).condition())
      }
    }
  }
}

spec fn Assessment.has_the_walls_of(self, block: Survey) -> Bool {
  walls.cover_once(block, @walls)
    and every id, wall in @walls { wall.id() == id and walls.is_true_to(block, wall) }
}

spec fn Assessment.has_the_faults_of(self, block: Survey) -> Bool {
  (every fault in @faults { fault.is_true_to(block, @walls.values(), @water) })
    and (every _, plot in block.plots { faults.has_each_fault_of(@faults, block, @water, plot) })
    and every roof, _ in @water.outfalls {
      if @water.is_trapped(roof) { faults.explains(@faults, roof) }
    }
}

spec fn Assessment.has_the_repairs_of(self, block: Survey) -> Bool {
  (every id, _ in @walls { @counts_once(id) })
    and (every repair in @repairs { repair.is_called_for(@walls, @faults, block.prices) })
    and every fault in @faults {
      fault.cause.remedy is none or repairs.has_remedy(@repairs, fault, @walls, block.prices)
    }
}

spec fn are_the_parties(formed: [Party], listed: [Repair]) -> Bool {
  parties.are_well_formed(formed)
    and parties.arrange_the_urgent(formed, listed)
    and every party in formed { party.is_linked() }
}

spec fn are_the_queried(block: Survey, all_walls: Map<WallId, Wall>, queried: [WallId]) -> Bool {
  every id: WallId {
    queried.has(id) == (all_walls.get(id) is some(wall) and block.is_in_doubt(wall))
  }
}

spec fn Assessment.calls_nothing_unseen_sound(self, block: Survey) -> Bool {
  every _, wall in @walls {
    every owner: PlotId {
      every spot: Spot {
        if wall.has(owner, spot) and wall.condition() == :sound {
          block.face_at(owner, spot) is :seen(_)
        }
      }
    }
  }
}

spec fn Assessment.leaves_no_failing_meter(self, block: Survey) -> Bool {
  every owner, plot in block.plots {
    every spot: Spot {
      if plot.outline.has(spot) and block.face_at(owner, spot).condition() == :failing {
        @rebuilds(owner, spot)
      }
    }
  }
}

// Whether the owner's work party is to rebuild the wall that has this meter.
spec fn Assessment.rebuilds(self, owner: PlotId, spot: Spot) -> Bool {
  any party in @parties {
    party.households.has(owner) and any repair in party.repairs {
      repair.work == :rebuild
        and repair.job is :wall(id)
        and @walls.get(id) is some(wall)
        and wall.has(owner, spot)
    }
  }
}

spec fn Assessment.leaves_no_trapped_roof(self, block: Survey) -> Bool {
  every roof, plot in block.plots {
    if plot.is_house() and @water.is_trapped(roof) {
      @frees(roof) or any gap in @survey_gaps() { gap.sources.has(roof) }
    }
  }
}

// Whether the household's work party is to mend something that traps this roof's water.
spec fn Assessment.frees(self, roof: PlotId) -> Bool {
  any fault in @faults {
    fault.cause.traps and fault.sources.has(roof) and any party in @parties {
      party.households.has(roof)
        and any repair in party.repairs { repair.job == :drainage(fault.place, fault.cause) }
    }
  }
}

// A blocked or broken spout off the low edge has its job, whatever else is wrong with the roof,
// once that's been checked.
spec fn Assessment.leaves_no_spare_spout(self, block: Survey) -> Bool {
  every roof, plot in block.plots {
    if plot.use is :house(built) and not plot.is_unchecked {
      every spot, spout in built.spouts {
        if spout is :blocked | :broken and not runoff.slopes_toward(built, spot.side) {
          any repair in @repairs { repair.job == :drainage(roof, :spare_spout) }
        }
      }
    }
  }
}

// An open spout that points water at a taller house soaks the wall there, whatever the others do.
spec fn Assessment.calls_no_wet_wall_dry(self, block: Survey) -> Bool {
  every roof, plot in block.plots {
    every spot: Spot {
      if runoff.pours_against_a_wall(block, plot, spot) {
        every id, wall in @walls {
          if wall.has(roof, spot) { @is_soaked(id) }
        }
      }
    }
  }
}

// A roof's water is only said to get away if both heights were entered, wherever an open spout
// points it at another house.
spec fn Assessment.trusts_no_missing_height(self, block: Survey) -> Bool {
  every roof, plot in block.plots {
    if plot.use is :house(built) and not @water.is_trapped(roof) {
      every spot, spout in built.spouts {
        every _, other in block.plots {
          if spout != :blocked
              and runoff.slopes_toward(built, spot.side)
              and plot.outline.looks_onto(spot, other.outline)
              and other.use is :house(next) {
            built.height() is not none and next.height() is not none
          }
        }
      }
    }
  }
}

// An unchecked roof or courtyard is a gap in the survey, has no drainage repair and soaks no wall.
// Water that comes to it is trapped, and goes no further.
spec fn Assessment.trusts_nothing_unchecked(self, block: Survey) -> Bool {
  every id, plot in block.plots {
    if plot.is_unchecked and plot.use is not :street {
      (any gap in @survey_gaps() { gap.place == id })
        and (every repair in @repairs { not (repair.job is :drainage(place, _) and place == id) })
        and (every fault in @faults { fault.place != id or fault.soaks.is_empty() })
        and @water.stops_at(plot)
    }
  }
}

// Each meter that was last seen damaged or failing has its wall among the repairs, or among those
// that weren't seen again.
spec fn Assessment.loses_no_damaged_meter(self, block: Survey) -> Bool {
  every owner, plot in block.plots {
    every spot: Spot {
      if plot.use is :house(built)
          and plot.outline.has(spot)
          and built.was_last_seen_damaged(spot) {
        any id, wall in @walls { wall.has(owner, spot) and @reports(id) }
      }
    }
  }
}

spec fn Assessment.reports(self, id: WallId) -> Bool {
  @compared.get(id)?.trend == :not_seen_again or any repair in @repairs { repair.job == :wall(id) }
}

spec fn Assessment.calls_nothing_unseen_better(self, block: Survey) -> Bool {
  every id, said in @compared {
    if said.trend == :better {
      @walls.get(id) is some(wall) and trends.is_all_seen(block, wall)
    }
  }
}

spec fn is_all_checked(block: Survey) -> Bool {
  every _, plot in block.plots { not plot.is_unchecked or plot.use is :street }
}

spec fn is_all_measured(block: Survey) -> Bool {
  every _, plot in block.plots {
    if plot.use is :house(built) { built.height() is not none }
  }
}

spec fn is_all_seen(block: Survey) -> Bool {
  every owner, plot in block.plots {
    every spot: Spot {
      if plot.is_house() and plot.outline.has(spot) { block.face_at(owner, spot) is :seen(_) }
    }
  }
}

// No crack gapes on just one side of a shared wall, unless somebody has confirmed that wall.
spec fn has_no_unasked_crack(block: Survey) -> Bool {
  every _, a in block.plots {
    every _, b in block.plots {
      if block.share_a_wall(a, b) and not block.has_confirmation(Pair(a.id, b.id)) {
        cracks_go_through(a, b)
      }
    }
  }
}

// Each crack that gapes on the near side has one within a meter of it on the plan, on the far side.
spec fn cracks_go_through(near: Plot, far: Plot) -> Bool {
  span = near.outline.contact(far.outline) else return true
  shift = near.outline.start(span.side) - far.outline.start(span.side)
  every ours in face_toward(near, far).cracks() {
    if ours.width == :gaping {
      any theirs in face_toward(far, near).cracks() {
        (ours.meter + shift - theirs.meter).abs() <= 1
      }
    }
  }
}

// No shared wall is built one way on one side and another on the other, in any meter, unless
// somebody has confirmed that wall.
spec fn has_no_unasked_mismatch(block: Survey) -> Bool {
  every _, a in block.plots {
    every _, b in block.plots {
      if block.share_a_wall(a, b) and not block.has_confirmation(Pair(a.id, b.id)) {
        are_built_alike(block, a, b)
      }
    }
  }
}

spec fn are_built_alike(block: Survey, near: Plot, far: Plot) -> Bool {
  span = near.outline.contact(far.outline) else return true
  every ours: Spot {
    every theirs: Spot {
      is_opposite = theirs.side == span.side.opposite()
        and near.outline.start(span.side) + ours.meter
          == far.outline.start(span.side) + theirs.meter
      if span.has(ours) and is_opposite {
        agree(block.face_at(near.id, ours), block.face_at(far.id, theirs))
      }
    }
  }
}

spec fn agree(ours: Face, theirs: Face) -> Bool {
  :seen(a) = ours else return true
  :seen(b) = theirs else return true
  (a.material is none or b.material is none or a.material == b.material)
    and if a.thickness is some(first) and b.thickness is some(second) {
      (first - second).abs() <= 10
    }
}

pub fn Assessment.total_cost(self) -> Int { @repairs.sum(repair => repair.cost) }

pub fn Assessment.urgent(self) -> List<Repair> { @repairs.filter(repair => repair.is_urgent) }

pub fn Assessment.stretches(self) -> List<Stretch> {
  @walls.values().flat_map(wall => wall.stretches())
}

pub fn Assessment.trapped_roofs(self) -> List<PlotId> {
  claim every roof: PlotId {
    result.has(roof) == (@water.outfalls.has(roof) and @water.is_trapped(roof))
  }

  @water.outfalls.keys().filter(roof => @water.is_trapped(roof))
}

pub fn Assessment.walls_under(self, trend: Trend) -> List<WallId> {
  claim every id: WallId { result.has(id) == (@compared.get(id)?.trend == trend) }

  @compared.keys().filter(id => @compared[id].trend == trend)
}

pub fn Assessment.is_soaked(self, id: WallId) -> Bool { @faults.any(fault => fault.soaks.has(id)) }

// A house's side of each of its walls, from the north side round to the west.
pub fn Assessment.faces_of(self, house: PlotId) -> List<(WallId, Stretch)> {
  @walls.values()
    .filter_map(wall => (wall.id(), copy (try wall.stretch_of(house))))
    .sorted_by(((_, stretch)) => (Int(stretch.span.side), stretch.span.from))
}

// The faults that call for another visit, and not for a mason.
pub fn Assessment.survey_gaps(self) -> List<Fault> {
  @faults.filter(fault => fault.cause.remedy is none)
}

pub fn Assessment.is_complete(self) -> Bool {
  claim result
    == (@queried.is_empty()
      and (every fault in @faults {
        fault.cause is not :slope_unrecorded | :height_unrecorded | :unmapped_ground
          | :unmeasured_drop | :unchecked_roof | :unchecked_yard
      })
      and every stretch in @stretches() { stretch.unseen_meters == 0 })

  @queried.is_empty()
    and @survey_gaps().is_empty()
    and @stretches().all(stretch => stretch.unseen_meters == 0)
}
