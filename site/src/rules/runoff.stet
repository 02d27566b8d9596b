// Traces each roof's water. It runs to the roof's low edge, leaves by every spout there that works,
// and lands on whatever is beyond that spout.
import ./flow { Network, Step }
import ./geometry { Side, Spot }
import ./house { House, Spout }
import ./survey { Plot, PlotId, Survey }

part proofs/runoff

// What's beneath a spout. A house is `unmeasured` if it or the spout's own has no height, and water
// is followed no further there than it is on ground that's undrawn.
pub type Landing = plot(PlotId) | unmeasured(house: PlotId) | undrawn

// A spout that water leaves by.
pub data Outfall { spot: Spot, spout: Spout, onto: Landing }

fn Outfall.followed_to(self) -> PlotId? {
  if @onto is :plot(id) { id } else { none }
}

pub fn plot_beyond(block: Survey, plot: Plot, spot: Spot) -> PlotId? {
  claim if block.has(plot) { block.is_beyond(plot.outline, spot, result) }

  for id, other in block.plots {
    if plot.outline.contact(other.outline) is some(span) and span.has(spot) { return id }
  }

  none
}

pub fn is_higher(block: Survey, id: PlotId?, than: House) -> Bool {
  other = block.plots.get(id else return false) else return false
  other.use is :house(built)
    and built.height() is some(theirs)
    and than.height() is some(ours)
    and theirs > ours
}

pub spec fn faces_a_taller_house(block: Survey, plot: Plot, built: House, spot: Spot) -> Bool {
  any _, other in block.plots {
    plot.outline.looks_onto(spot, other.outline)
      and other.use is :house(next)
      and next.height() is some(theirs)
      and built.height() is some(ours)
      and theirs > ours
  }
}

pub spec fn slopes_toward(built: House, side: Side) -> Bool {
  (built.slope, side) is (:north, :north) | (:east, :east) | (:south, :south) | (:west, :west)
}

// A checked roof's spout runs if it's on the low edge, isn't blocked, and doesn't face a taller
// house. Its water lands on the square of ground that's just outside it.
pub spec fn runs(block: Survey, plot: Plot, fall: Outfall) -> Bool {
  plot.use is :house(built)
    and not plot.is_unchecked
    and built.spouts.get(fall.spot) == fall.spout
    and fall.spout is :clear | :broken
    and slopes_toward(built, fall.spot.side)
    and not faces_a_taller_house(block, plot, built, fall.spot)
    and match fall.onto {
      :plot(id) | :unmeasured(id) => block.is_beyond(plot.outline, fall.spot, id)
        and (fall.onto is :unmeasured(_)) == lacks_a_height(block, built, id)
      :undrawn => block.is_beyond(plot.outline, fall.spot, none)
    }
}

spec fn lacks_a_height(block: Survey, built: House, below: PlotId) -> Bool {
  block.plots.get(below) is some(other)
    and other.use is :house(next)
    and (built.height() is none or next.height() is none)
}

pub spec fn pours_against_a_wall(block: Survey, plot: Plot, spot: Spot) -> Bool {
  plot.use is :house(built)
    and not plot.is_unchecked
    and built.spouts.get(spot) is some(:clear | :broken)
    and slopes_toward(built, spot.side)
    and faces_a_taller_house(block, plot, built, spot)
}

fn outfalls_of(block: Survey, plot: Plot, built: House) -> List<Outfall> {
  proved require block.has(plot) and identical(plot.use, :house(built))
  claim every fall: Outfall { result.has(fall) == runs(block, plot, fall) }

  if plot.is_unchecked { return [] }
  var found = List<Outfall>()
  for spot, spout in built.spouts {
    invariant every fall: Outfall {
      found.has(fall) == (runs(block, plot, fall) and not _rest.has(fall.spot))
    }

    if spout == :blocked or built.slope.low_side != spot.side { continue }
    beyond = plot_beyond(block, plot, spot)
    if is_higher(block, beyond, built) { continue }
    found.push(Outfall { spot, spout, onto: landing_on(block, beyond, built) })
  }

  found
}

fn landing_on(block: Survey, beyond: PlotId?, from: House) -> Landing {
  id = beyond else return :undrawn
  :house(next) = block.plots[id].use else return :plot(id)
  if from.height() is none or next.height() is none { :unmeasured(id) } else { :plot(id) }
}

// Every house is here with all of its running spouts, and nothing else is.
spec fn are_the_outfalls(block: Survey, outfalls: Map<PlotId, List<Outfall>>) -> Bool {
  (every id, plot in block.plots { outfalls.has(id) == plot.is_house() })
    and every roof, falls in outfalls {
      block.plots.get(roof) is some(plot)
        and every fall: Outfall { falls.has(fall) == runs(block, plot, fall) }
    }
}

fn all_outfalls(block: Survey) -> Map<PlotId, List<Outfall>> {
  claim are_the_outfalls(block, result)

  var found = Map<PlotId, List<Outfall>>()
  for id, plot in block.plots {
    invariant every roof, falls in found {
      block.plots.get(roof) is some(done)
        and done.is_house()
        and every fall: Outfall { falls.has(fall) == runs(block, done, fall) }
    }

    if plot.use is :house(built) { found[id] = outfalls_of(block, plot, built) }
  }

  found
}

pub fn step_of(block: Survey, outfall: Outfall) -> Step {
  :plot(id) = outfall.onto else return :stuck
  plot = block.plots.get(id) else return :stuck
  if plot.is_house() { :onto(id) } else if plot.is_outlet() { :outlet } else { :stuck }
}

spec fn is_network_of(
  block: Survey,
  outfalls: Map<PlotId, List<Outfall>>,
  network: Network,
) -> Bool {
  (every roof, _ in outfalls { network.has(roof) }) and every roof, steps in network {
    outfalls.get(roof) is some(falls) and steps == falls.map(outfall => step_of(block, outfall))
  }
}

fn network_of(block: Survey, outfalls: Map<PlotId, List<Outfall>>) -> Network {
  claim is_network_of(block, outfalls, result)

  var network = Network()
  for roof, falls in outfalls {
    network[roof] = falls.map(outfall => step_of(block, outfall))
  }

  network
}

pub type Runoff {
  pub readonly outfalls: Map<PlotId, List<Outfall>>,
  network: Network,
  ranks: Map<PlotId, Size>,
}

pub fn Runoff.is_trapped(self, roof: PlotId) -> Bool { not @ranks.has(roof) }

// The water lands in a street, in a checked courtyard that has a drain, or on a roof that isn't
// trapped and is nearer to an outlet than the one that it left.
spec fn Runoff.gets_nearer(self, block: Survey, roof: PlotId, outfall: Outfall) -> Bool {
  outfall.onto is :plot(next) and block.plots.get(next) is some(below) and match below.use {
    :street => true
    :courtyard(has_drain) => has_drain and not below.is_unchecked
    :house(_) => @ranks.get(next) is some(lower) and @ranks.get(roof) is some(rank) and lower < rank
  }
}

// The same, for any roof that isn't trapped, however far it is from an outlet.
spec fn Runoff.is_safe(self, block: Survey, outfall: Outfall) -> Bool {
  outfall.onto is :plot(next) and block.plots.get(next) is some(below) and match below.use {
    :street => true
    :courtyard(has_drain) => has_drain and not below.is_unchecked
    :house(_) => not @is_trapped(next)
  }
}

// Every roof's water reaches a recorded outlet, or the roof is flagged as trapped. A roof is only
// flagged if it has no running spout, or if one lands on a flagged roof or where there's no outlet.
pub spec fn Runoff.flags_trapped_roofs(self, block: Survey) -> Bool {
  every roof, falls in @outfalls {
    if @is_trapped(roof) {
      falls.is_empty() or any outfall in falls { not @is_safe(block, outfall) }
    } else {
      not falls.is_empty() and every outfall in falls { @gets_nearer(block, roof, outfall) }
    }
  }
}

pub spec fn Runoff.pours_onto(self, roof: PlotId, place: PlotId) -> Bool {
  @outfalls.get(roof) is some(falls) and any fall in falls { fall.onto == :plot(place) }
}

// No water goes on from this plot, and each roof whose water falls or pours on it is trapped.
pub spec fn Runoff.stops_at(self, plot: Plot) -> Bool {
  (not plot.is_house() or @is_trapped(plot.id)) and every other: PlotId {
    not @pours_onto(plot.id, other) and (not @pours_onto(other, plot.id) or @is_trapped(other))
  }
}

// Whether some of one roof's water crosses another. Every roof reaches itself.
pub spec fn Runoff.reaches(self, roof: PlotId, other: PlotId) -> Bool {
  flow.reaches(@network, roof, other)
}

// The spouts are the survey's, and water goes from roof to roof by them alone.
pub spec fn Runoff.is_true_to(self, block: Survey) -> Bool {
  are_the_outfalls(block, @outfalls) and every roof: PlotId {
    every next: PlotId {
      flow.pours_onto(@network, roof, next) == (@pours_onto(roof, next) and @outfalls.has(next))
    }
  }
}

// Whether this spout's water comes back to its roof.
pub spec fn Runoff.comes_back(self, roof: PlotId, fall: Outfall) -> Bool {
  fall.onto is :plot(next) and @outfalls.has(next) and @reaches(next, roof)
}

pub spec fn Runoff.is_in_a_loop(self, roof: PlotId) -> Bool {
  @outfalls.get(roof) is some(falls) and any fall in falls { @comes_back(roof, fall) }
}

// The roof has no running spout, or has one whose water lands where there's no outlet or comes
// back.
pub spec fn Runoff.is_dead_end(self, block: Survey, roof: PlotId) -> Bool {
  @outfalls.get(roof) is some(falls)
    and (falls.is_empty()
      or any fall in falls { step_of(block, fall) == :stuck or @comes_back(roof, fall) })
}

pub spec fn Runoff.traps_at_dead_ends(self, block: Survey) -> Bool {
  every roof, _ in @outfalls {
    if @is_trapped(roof) {
      any end: PlotId { @reaches(roof, end) and @is_dead_end(block, end) }
    }
  }
}

pub fn Runoff.new(block: Survey) -> Runoff {
  claim result.is_true_to(block)
  claim result.flags_trapped_roofs(block)
  claim result.traps_at_dead_ends(block)

  outfalls = all_outfalls(block)
  network = network_of(block, outfalls)
  water = Runoff { outfalls, ranks: flow.draining_roofs(network), network }
  proof {
    ranks_give_the_flags(block, water)
    trapped_roofs_have_dead_ends(block, water)
  }

  water
}

// The roofs that this one's water crosses, beginning with itself.
pub fn Runoff.downstream(self, roof: PlotId) -> List<PlotId> {
  claim every other: PlotId { result.has(other) == @reaches(roof, other) }

  flow.downstream(@network, roof)
}

// Every plot that these roofs pour onto, once each.
pub fn Runoff.landings(self, roofs: [PlotId]) -> Set<PlotId> {
  claim every place: PlotId {
    result.has(place) == any roof in roofs { @pours_onto(roof, place) }
  }

  Set.of(roofs.flat_map(roof => @outfalls[roof].filter_map(outfall => outfall.followed_to())))
}

// The houses whose heights are needed before this roof's water can be followed any further.
pub fn Runoff.heights_needed(self, block: Survey, roof: PlotId) -> List<PlotId> {
  var houses = Set<PlotId>()
  for fall in @outfalls[roof] {
    :unmeasured(next) = fall.onto else continue
    houses.add(roof)
    houses.add(next)
  }

  houses.keys().filter(id => block.plots[id].house()?.height() is none)
}

// One way that a roof's water goes, as the plots that it's on in turn. Where the water divides,
// this follows a part that's trapped if there is one.
pub fn Runoff.route(self, block: Survey, roof: PlotId) -> List<PlotId> {
  var plots: List<PlotId> = [roof]
  loop {
    falls = @outfalls.get(plots[plots.size - 1]) else return plots
    worst = falls.min_by(fall => @gets_away(block, fall)) else return plots
    next = worst.followed_to() else return plots
    if plots.has(next) { return plots }
    plots.push(next)
  }
}

fn Runoff.gets_away(self, block: Survey, outfall: Outfall) -> Bool {
  match step_of(block, outfall) {
    :onto(next) => not @is_trapped(next)
    :outlet => true
    :stuck => false
  }
}
