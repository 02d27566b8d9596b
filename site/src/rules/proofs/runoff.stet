// Carries what's proved of the network over to the spouts that it was made from.
part of runoff

proof fn ranks_give_the_flags(block: Survey, water: Runoff) {
  require is_network_of(block, water.outfalls, water.network)
  require flow.leads_out(water.network, water.ranks),
    flow.has_no_false_alarm(water.network, water.ranks)
  claim water.flags_trapped_roofs(block)
}

proof fn trapped_roofs_have_dead_ends(block: Survey, water: Runoff) {
  spec network = water.network

  require water.is_true_to(block), is_network_of(block, water.outfalls, network)
  require flow.has_no_false_alarm(network, water.ranks)

  claim water.traps_at_dead_ends(block)

  prove every end: PlotId {
    if flow.is_dead_end(network, end) { water.is_dead_end(block, end) }
  }

  prove every roof, _ in water.outfalls {
    if water.is_trapped(roof) {
      any end: PlotId {
        flow.reaches(network, roof, end) and flow.is_dead_end(network, end)
      }
    }
  } by {
    flow.trapped_water_ends(network, water.ranks, roof, network.keys())
  }
}

pub proof fn reaches_itself(water: Runoff, roof: PlotId) {
  claim water.reaches(roof, roof)

  flow.reaches_itself(water.network, roof)
}

pub proof fn reaches_onward(water: Runoff, a: PlotId, b: PlotId, c: PlotId) {
  require water.reaches(a, b), water.reaches(b, c)
  claim water.reaches(a, c)

  flow.reaches_onward(water.network, a, b, c)
}

pub proof fn shares_the_loop(block: Survey, water: Runoff, roof: PlotId, other: PlotId) {
  require water.is_true_to(block),
    water.is_in_a_loop(roof),
    water.reaches(roof, other),
    water.reaches(other, roof)
  claim water.is_in_a_loop(other)

  flow.shares_the_loop(water.network, roof, other)
}

// An open spout on the low edge points at another house, and one of the two has no height.
pub spec fn spouts_onto_a_guess(block: Survey, plot: Plot, spot: Spot, other: Plot) -> Bool {
  plot.use is :house(built)
    and built.spouts.get(spot) is some(:clear | :broken)
    and slopes_toward(built, spot.side)
    and plot.outline.looks_onto(spot, other.outline)
    and lacks_a_height(block, built, other.id)
}

pub proof fn missing_height_traps(
  block: Survey,
  water: Runoff,
  plot: Plot,
  spot: Spot,
  other: Plot,
) {
  require water.is_true_to(block), water.flags_trapped_roofs(block)
  require block.has(plot), block.has(other), spouts_onto_a_guess(block, plot, spot, other)
  claim water.is_trapped(plot.id)

  if plot.use is :house(built) and not plot.is_unchecked {
    fall = Outfall { spot, spout: built.spouts[spot], onto: :unmeasured(other.id) }
    prove block.is_beyond(plot.outline, spot, other.id)
    prove water.outfalls[plot.id].has(fall)
  }
}

pub proof fn water_stops_where_unchecked(block: Survey, water: Runoff, plot: Plot) {
  require water.is_true_to(block), water.flags_trapped_roofs(block)
  require block.has(plot), plot.is_unchecked, plot.use is not :street
  claim water.stops_at(plot)

  if water.outfalls.get(plot.id) is some(falls) and falls.first() is some(fall) {
    prove not falls.has(fall)
  }
}
