// Shows that the claims about an assessment's parts rule out each harm.
part of assessment

proof fn shared_walls_take_the_worse_face(block: Survey, all_walls: Map<WallId, Wall>) {
  require every id, wall in all_walls { wall.id() == id and walls.is_true_to(block, wall) }
  require every _, a in block.plots {
    every _, b in block.plots {
      if block.share_a_wall(a, b) { all_walls.has(:shared(Pair(a.id, b.id))) }
    }
  }

  claim takes_the_worse_face(block, all_walls)
}

proof fn failing_wall_is_arranged(
  block: Survey,
  found: Assessment,
  id: WallId,
  owner: PlotId,
  spot: Spot,
) {
  require found.has_the_repairs_of(block), are_the_parties(found.parties, found.repairs)
  require found.walls.get(id) is some(wall)
    and wall.has(owner, spot)
    and wall.condition() == :failing
  claim found.rebuilds(owner, spot)

  prove every repair in found.repairs {
    if repair.job == :wall(id) { found.rebuilds(owner, spot) }
  } by {
    prove repair.is_urgent and repair.work == :rebuild and repair.households.has(owner)
    parties.urgent_repair_has_a_party(found.parties, found.repairs, repair)
  }
}

proof fn failing_meters_are_arranged(block: Survey, found: Assessment) {
  require found.has_the_walls_of(block),
    found.has_the_repairs_of(block),
    are_the_parties(found.parties, found.repairs)
  claim found.leaves_no_failing_meter(block)

  prove every id, wall in found.walls {
    every owner: PlotId {
      every spot: Spot {
        if wall.has(owner, spot) and block.face_at(owner, spot).condition() == :failing {
          found.rebuilds(owner, spot)
        }
      }
    }
  } by {
    failing_wall_is_arranged(block, found, id, owner, spot)
  }
}

proof fn trap_is_arranged(block: Survey, found: Assessment, at: Int, roof: PlotId) {
  require found.has_the_repairs_of(block), are_the_parties(found.parties, found.repairs)
  require found.faults.get(at) is some(fault)
    and fault.cause.traps
    and fault.cause.remedy is not none
    and fault.sources.has(roof)
  claim found.frees(roof)

  prove every repair in found.repairs {
    if repair.remedies(found.faults[at], found.walls, block.prices) { found.frees(roof) }
  } by {
    parties.urgent_repair_has_a_party(found.parties, found.repairs, repair)
  }
}

proof fn trapped_roofs_are_reported(block: Survey, found: Assessment) {
  require found.water.is_true_to(block), found.has_the_faults_of(block)
  require found.has_the_repairs_of(block), are_the_parties(found.parties, found.repairs)
  claim found.leaves_no_trapped_roof(block)

  prove every at, fault in found.faults {
    every roof in fault.sources {
      if fault.cause.traps and fault.cause.remedy is not none { found.frees(roof) }
    }
  } by {
    trap_is_arranged(block, found, at, roof)
  }
}

proof fn spare_spouts_are_mended(block: Survey, found: Assessment) {
  require found.water.is_true_to(block), found.has_the_faults_of(block)
  require found.has_the_repairs_of(block)
  claim found.leaves_no_spare_spout(block)

  // Each such spout is a fault of its roof, and each such fault has its repair.
  prove every _, plot in block.plots {
    if plot.use is :house(built) and not plot.is_unchecked {
      every spot, spout in built.spouts {
        if spout != :clear and not runoff.slopes_toward(built, spot.side) {
          faults.suffers(block, found.water, plot, :spare_spout)
        }
      }
    }
  }

  prove every fault in found.faults {
    if fault.cause == :spare_spout {
      any repair in found.repairs { repair.job == :drainage(fault.place, :spare_spout) }
    }
  }
}

proof fn wet_wall_is_soaked(block: Survey, found: Assessment, plot: Plot, spot: Spot, id: WallId) {
  require found.water.is_true_to(block), found.has_the_faults_of(block), block.has(plot)
  require runoff.pours_against_a_wall(block, plot, spot)
  require found.walls.get(id) is some(wall)
    and wall.id() == id
    and walls.is_true_to(block, wall)
    and wall.has(plot.id, spot)
  claim found.is_soaked(id)

  spec wall = found.walls[id]
  faults.spout_soaks_its_wall(
    block,
    found.walls.values(),
    found.water,
    found.faults,
    plot,
    spot,
    wall,
  )
}

proof fn wet_walls_are_soaked(block: Survey, found: Assessment) {
  require found.water.is_true_to(block), found.has_the_faults_of(block)
  require found.has_the_walls_of(block)
  claim found.calls_no_wet_wall_dry(block)

  prove every roof, plot in block.plots {
    every spot: Spot {
      every id, wall in found.walls {
        if runoff.pours_against_a_wall(block, plot, spot) and wall.has(roof, spot) {
          found.is_soaked(id)
        }
      }
    }
  } by {
    wet_wall_is_soaked(block, found, plot, spot, id)
  }
}

proof fn free_water_is_measured(block: Survey, found: Assessment) {
  require found.water.is_true_to(block), found.water.flags_trapped_roofs(block)
  claim found.trusts_no_missing_height(block)

  prove every roof, plot in block.plots {
    every spot: Spot {
      every _, other in block.plots {
        if runoff.spouts_onto_a_guess(block, plot, spot, other) { found.water.is_trapped(roof) }
      }
    }
  } by {
    runoff.missing_height_traps(block, found.water, plot, spot, other)
  }
}

proof fn unchecked_plots_are_gaps(block: Survey, found: Assessment) {
  require found.water.is_true_to(block), found.water.flags_trapped_roofs(block)
  require found.has_the_faults_of(block), found.has_the_repairs_of(block)
  claim found.trusts_nothing_unchecked(block)
  claim if found.is_complete() { is_all_checked(block) }

  prove every fault in found.faults {
    if block.plots[fault.place].is_unchecked {
      fault.cause.remedy is none and fault.soaks.is_empty()
    }
  } by {
    faults.unchecked_plot_soaks_nothing(block, found.walls.values(), found.water, fault)
  }

  prove every _, plot in block.plots {
    if plot.is_unchecked and plot.use is not :street { found.water.stops_at(plot) }
  } by {
    runoff.water_stops_where_unchecked(block, found.water, plot)
  }
}

proof fn damaged_meter_is_reported(
  block: Survey,
  found: Assessment,
  id: WallId,
  plot: Plot,
  spot: Spot,
) {
  require found.counts_once(id), block.has(plot)
  require found.walls.get(id) is some(wall)
    and walls.is_true_to(block, wall)
    and wall.has(plot.id, spot)
    and trends.is_said_of(block, wall, found.compared.get(id))
  require plot.use is :house(built) and built.was_last_seen_damaged(spot)
  claim found.reports(id)

  if block.face_at(plot.id, spot) is :seen(_) { prove found.walls[id].condition().needs_repair() }
}

proof fn damaged_meters_are_reported(block: Survey, found: Assessment) {
  require found.has_the_walls_of(block), found.has_the_repairs_of(block)
  require trends.are_the_comparisons(block, found.walls, found.compared)
  claim found.loses_no_damaged_meter(block)

  prove every id, wall in found.walls {
    every owner, plot in block.plots {
      every spot: Spot {
        if wall.has(owner, spot)
            and plot.use is :house(built)
            and built.was_last_seen_damaged(spot) {
          found.reports(id)
        }
      }
    }
  } by {
    damaged_meter_is_reported(block, found, id, plot, spot)
  }
}

proof fn complete_means_measured(block: Survey, found: Assessment) {
  require found.water.is_true_to(block), found.has_the_faults_of(block)
  claim if found.is_complete() { is_all_measured(block) }
}

proof fn complete_means_seen(block: Survey, found: Assessment) {
  require found.has_the_walls_of(block)
  claim if found.is_complete() { is_all_seen(block) }
}

proof fn seen_stretch_has_a_grade(block: Survey, stretch: Stretch) {
  require stretch.is_true_to(block), is_all_seen(block)
  claim stretch.face is :seen(_)
}

spec fn is_near(far: Stretch, offset: Int) -> Bool {
  any crack in far.face.cracks() { (crack.meter - far.span.from - offset).abs() <= 1 }
}

proof fn crack_is_matched(block: Survey, wall: Wall, near: Stretch, far: Stretch, crack: Crack) {
  require identical(wall, Wall { front: near, back: far })
    or identical(wall, Wall { front: far, back: near })
  require not block.has_confirmation(Pair(near.owner, far.owner)), not block.is_in_doubt(wall)
  require far.face is :seen(_),
    near.face.cracks().has(crack),
    crack.width == :gaping,
    near.span.from <= crack.meter < near.span.to
  require is_all_seen(block), far.is_true_to(block), near.span.length() == far.span.length()
  claim is_near(far, crack.meter - near.span.from)

  prove block.face_at(far.owner, far.spot_at(crack.meter - near.span.from)) is :seen(_)
  prove not queries.calls_for(
    block,
    wall,
    :one_sided_crack(near.owner, crack.meter - near.span.from),
  )
}

proof fn unqueried_cracks_go_through(block: Survey, wall: Wall, a: Plot, b: Plot) {
  require block.has(a),
    block.has(b),
    walls.is_true_to(block, wall),
    wall.id() == :shared(Pair(a.id, b.id))
  require is_all_seen(block),
    not block.has_confirmation(Pair(a.id, b.id)),
    not block.is_in_doubt(wall)
  claim cracks_go_through(a, b)

  geometry.contact_is_mutual(a.outline, b.outline)
  if wall.stretch_of(a.id) is some(near) and wall.stretch_of(b.id) is some(far) {
    prove identical(near.face, face_toward(a, b)) and identical(far.face, face_toward(b, a))

    // Each crack is within the wall, so the meter opposite is one of those that were seen.
    prove near.span.length() == far.span.length()
    prove every crack in near.face.cracks() { near.span.from <= crack.meter < near.span.to }
    prove a.outline.contact(b.outline) == near.span and b.outline.contact(a.outline) == far.span
    seen_stretch_has_a_grade(block, near)
    seen_stretch_has_a_grade(block, far)
    prove every crack in near.face.cracks() {
      if crack.width == :gaping and near.span.from <= crack.meter < near.span.to {
        is_near(far, crack.meter - near.span.from)
      }
    } by {
      crack_is_matched(block, wall, near, far, crack)
    }
  }
}

proof fn complete_means_asked(block: Survey, found: Assessment) {
  require found.has_the_walls_of(block),
    takes_the_worse_face(block, found.walls),
    are_the_queried(block, found.walls, found.queried)
  claim if found.queried.is_empty() and is_all_seen(block) { has_no_unasked_crack(block) }

  prove every _, a in block.plots {
    every _, b in block.plots {
      if found.queried.is_empty()
          and is_all_seen(block)
          and block.share_a_wall(a, b)
          and not block.has_confirmation(Pair(a.id, b.id)) {
        cracks_go_through(a, b)
      }
    }
  } by {
    unqueried_cracks_go_through(block, found.walls[:shared(Pair(a.id, b.id))], a, b)
  }
}

proof fn unqueried_meters_agree(
  block: Survey,
  wall: Wall,
  back: Stretch,
  offset: Int,
  ours: Face,
  theirs: Face,
) {
  require identical(wall.back, some(back)), wall.front.face is :seen(_), back.face is :seen(_)
  require not block.has_confirmation(Pair(wall.front.owner, back.owner)),
    not block.is_in_doubt(wall)
  require 0 <= offset < wall.front.span.length()
  require identical(ours, block.face_at(wall.front.owner, wall.front.spot_at(offset)))
  require identical(theirs, block.face_at(back.owner, back.spot_at(offset)))
  claim agree(ours, theirs) and agree(theirs, ours)

  prove every mismatch: Mismatch { not queries.differ_by(ours, theirs, mismatch) } by {
    queries.mismatch_is_queried(block, wall, back, offset, mismatch)
  }

  if ours is :seen(a) and theirs is :seen(b) {
    if a.material is some(first) and b.material is some(second) {
      prove not queries.differ_by(ours, theirs, :materials(first, second))
    }

    if a.thickness is some(first) and b.thickness is some(second) {
      prove not queries.differ_by(ours, theirs, :thicknesses(first, second))
    }
  }
}

proof fn unqueried_wall_is_alike(block: Survey, wall: Wall, a: Plot, b: Plot) {
  require block.has(a),
    block.has(b),
    walls.is_true_to(block, wall),
    wall.id() == :shared(Pair(a.id, b.id))
  require is_all_seen(block),
    not block.has_confirmation(Pair(a.id, b.id)),
    not block.is_in_doubt(wall)
  claim are_built_alike(block, a, b)

  // Meters that are as far along the two faces are opposite each other on the plan.
  geometry.contact_is_mutual(a.outline, b.outline)
  if wall.back is some(back)
      and wall.stretch_of(a.id) is some(near)
      and wall.stretch_of(b.id) is some(far) {
    seen_stretch_has_a_grade(block, wall.front)
    seen_stretch_has_a_grade(block, back)
    prove every ours: Spot {
      every theirs: Spot {
        if near.span.has(ours)
            and far.span.has(theirs)
            and ours.meter - near.span.from == theirs.meter - far.span.from {
          agree(block.face_at(a.id, ours), block.face_at(b.id, theirs))
        }
      }
    } by {
      offset = ours.meter - near.span.from
      unqueried_meters_agree(
        block,
        wall,
        back,
        offset,
        block.face_at(wall.front.owner, wall.front.spot_at(offset)),
        block.face_at(back.owner, back.spot_at(offset)),
      )
    }
  }
}

proof fn complete_means_alike(block: Survey, found: Assessment) {
  require found.has_the_walls_of(block),
    takes_the_worse_face(block, found.walls),
    are_the_queried(block, found.walls, found.queried)
  claim if found.queried.is_empty() and is_all_seen(block) { has_no_unasked_mismatch(block) }

  prove every _, a in block.plots {
    every _, b in block.plots {
      if found.queried.is_empty()
          and is_all_seen(block)
          and block.share_a_wall(a, b)
          and not block.has_confirmation(Pair(a.id, b.id)) {
        are_built_alike(block, a, b)
      }
    }
  } by {
    unqueried_wall_is_alike(block, found.walls[:shared(Pair(a.id, b.id))], a, b)
  }
}
