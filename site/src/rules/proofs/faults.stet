// Shows that wherever trapped water ends, there's a fault that names its roof, and that a spout
// against a taller house soaks its wall.
part of faults

spec fn are_the_faults(block: Survey, all_walls: [Wall], water: Runoff, found: [Fault]) -> Bool {
  water.is_true_to(block)
    and (every fault in found { fault.is_true_to(block, all_walls, water) })
    and every _, plot in block.plots { has_each_fault_of(found, block, water, plot) }
}

proof fn fault_is_reported(
  block: Survey,
  all_walls: [Wall],
  water: Runoff,
  found: [Fault],
  roof: PlotId,
  plot: Plot,
  cause: Cause,
) {
  require are_the_faults(block, all_walls, water, found), block.has(plot)
  require comes_to(water, roof, plot), suffers(block, water, plot, cause), cause.traps
  claim explains(found, roof)
}

// Goes round the loop to the roof that was drawn first, which is among the `candidates`.
proof fn loop_is_reported(
  block: Survey,
  all_walls: [Wall],
  water: Runoff,
  found: [Fault],
  roof: PlotId,
  end: PlotId,
  candidates: [PlotId],
) {
  require are_the_faults(block, all_walls, water, found)
  require water.outfalls.has(roof), water.reaches(roof, end), water.is_in_a_loop(end)
  require every other, _ in water.outfalls {
    if other <= end { candidates.has(other) }
  }

  decreases candidates.size
  claim explains(found, roof)

  if is_first_in_its_loop(water, end) {
    fault_is_reported(block, all_walls, water, found, roof, block.plots[end], :circling)
  }

  prove every other: PlotId {
    if water.reaches(end, other) and water.reaches(other, end) and other < end {
      explains(found, roof)
    }
  } by {
    // The water goes on round the loop, to a roof that was drawn earlier.
    runoff.reaches_onward(water, roof, end, other)
    runoff.shares_the_loop(block, water, end, other)
    loop_is_reported(
      block,
      all_walls,
      water,
      found,
      roof,
      other,
      candidates.filter(id => id != end),
    )
  }
}

proof fn dead_end_is_reported(
  block: Survey,
  all_walls: [Wall],
  water: Runoff,
  found: [Fault],
  roof: PlotId,
  end: PlotId,
) {
  require are_the_faults(block, all_walls, water, found)
  require water.outfalls.has(roof), water.reaches(roof, end), water.is_dead_end(block, end)
  claim explains(found, roof)

  spec plot = block.plots[end]
  if water.is_in_a_loop(end) {
    loop_is_reported(block, all_walls, water, found, roof, end, water.outfalls.keys())
  } else if water.outfalls[end].first_where(fall => runoff.step_of(block, fall) == :stuck)
      is some(stuck) {
    match stuck.onto {
      :plot(yard) => fault_is_reported(
        block,
        all_walls,
        water,
        found,
        roof,
        block.plots[yard],
        if block.plots[yard].is_unchecked { :unchecked_yard } else { :closed_courtyard },
      )
      :unmeasured(_) =>
        fault_is_reported(block, all_walls, water, found, roof, plot, :unmeasured_drop)
      :undrawn => fault_is_reported(block, all_walls, water, found, roof, plot, :unmapped_ground)
    }
  } else {
    // No spout runs, and each reason for that is a fault.
    prove suffers(block, water, plot, :unchecked_roof)
      or suffers(block, water, plot, :slope_unrecorded)
      or suffers(block, water, plot, :hollow)
      or suffers(block, water, plot, :higher_roof)
      or suffers(block, water, plot, :no_spout)
      or suffers(block, water, plot, :blocked_spout)
  }
}

// If no other spout runs, the fault is one of those that wet the whole low edge.
pub proof fn spout_soaks_its_wall(
  block: Survey,
  all_walls: [Wall],
  water: Runoff,
  found: [Fault],
  plot: Plot,
  spot: Spot,
  wall: Wall,
) {
  require are_the_faults(block, all_walls, water, found), block.has(plot)
  require pours_against_a_wall(block, plot, spot)
  require any listed in all_walls { identical(listed, wall) }
  require wall.stretch_of(plot.id) is some(ours) and ours.span.has(spot)
  claim any fault in found { fault.soaks.has(wall.id()) }

  cause = if not water.outfalls[plot.id].is_empty() {
    Cause.spout_at_a_wall
  } else if suffers(block, water, plot, :blocked_spout) {
    :blocked_spout
  } else if suffers(block, water, plot, :no_spout) {
    :no_spout
  } else {
    :higher_roof
  }

  prove wets(block, water, plot, cause, spot)
  prove soaks(block, water, plot, cause, wall)
}

pub proof fn unchecked_plot_soaks_nothing(
  block: Survey,
  all_walls: [Wall],
  water: Runoff,
  fault: Fault,
) {
  require fault.is_true_to(block, all_walls, water), block.plots[fault.place].is_unchecked
  claim fault.cause.remedy is none and fault.soaks.is_empty()
}
