// Traces each roof's water. It runs to the roof's low edge, leaves by every spout there that works,
// and lands on whatever is beyond that spout.
import ./flow { Network, Step }
import ./geometry { Spot }
import ./house { House, Spout }
import ./survey { Plot, PlotId, Survey }

// A spout that water leaves by. `onto` is none if nothing has been drawn beneath it.
pub data Outfall { spot: Spot, spout: Spout, onto: PlotId? }

pub fn plot_beyond(block: Survey, plot: Plot, spot: Spot) -> PlotId? {
  claim if block.has(plot) { block.is_beyond(plot.outline, spot, result) }

  for id, other in block.plots {
    if plot.outline.contact(other.outline) is some(span) and span.has(spot) { return id }
  }

  none
}

pub fn is_higher(block: Survey, id: PlotId?, than: House) -> Bool {
  other = block.plots.get(id else return false) else return false
  other.use is :house(built) and built.height > than.height
}

fn outfalls_of(block: Survey, plot: Plot, built: House) -> List<Outfall> {
  var found = List<Outfall>()
  for spot, spout in built.spouts {
    if spout == :blocked or built.slope.low_side != spot.side { continue }
    onto = plot_beyond(block, plot, spot)
    if not is_higher(block, onto, built) { found.push(Outfall { spot, spout, onto }) }
  }

  found
}

fn all_outfalls(block: Survey) -> Map<PlotId, List<Outfall>> {
  claim every id, plot in block.plots {
    if plot.is_house() { result.has(id) }
  }

  var found = Map<PlotId, List<Outfall>>()
  for id, plot in block.plots {
    if plot.use is :house(built) { found[id] = outfalls_of(block, plot, built) }
  }

  found
}

pub fn step_of(block: Survey, outfall: Outfall) -> Step {
  id = outfall.onto else return :stuck
  plot = block.plots.get(id) else return :stuck
  if plot.is_house() { :onto(id) } else if plot.is_outlet() { :outlet } else { :stuck }
}

fn network_of(block: Survey, outfalls: Map<PlotId, List<Outfall>>) -> Network {
  claim every roof, steps in result {
    outfalls.get(roof) is some(falls) and steps == falls.map(outfall => step_of(block, outfall))
  }

  var network = Network()
  for roof, falls in outfalls {
    network[roof] = falls.map(outfall => step_of(block, outfall))
  }

  network
}

pub type Runoff {
  pub readonly outfalls: Map<PlotId, List<Outfall>>,
  network: Network,
  ranks: Map<PlotId, Size>,
}

pub fn Runoff.is_trapped(self, roof: PlotId) -> Bool { not @ranks.has(roof) }

// The water lands in a street, in a courtyard that has a drain, or on a roof that isn't trapped and
// is nearer to an outlet than the one that it left.
spec fn Runoff.gets_nearer(self, block: Survey, roof: PlotId, outfall: Outfall) -> Bool {
  outfall.onto is some(next) and block.plots.get(next) is some(below) and match below.use {
    :street => true
    :courtyard(has_drain) => has_drain
    :house(_) => @ranks.get(next) is some(lower) and @ranks.get(roof) is some(rank) and lower < rank
  }
}

pub fn Runoff.new(block: Survey) -> Runoff {
  claim every id, plot in block.plots {
    if plot.is_house() { result.outfalls.has(id) }
  }

  // Every roof's water reaches a recorded outlet, or the roof is flagged as trapped.
  claim every roof, falls in result.outfalls {
    result.is_trapped(roof)
      or (not falls.is_empty()
        and every outfall in falls { result.gets_nearer(block, roof, outfall) })
  }

  outfalls = all_outfalls(block)
  network = network_of(block, outfalls)
  Runoff { outfalls, ranks: flow.draining_roofs(network), network }
}

// The roofs that this one's water crosses, beginning with itself.
pub fn Runoff.downstream(self, roof: PlotId) -> List<PlotId> { flow.downstream(@network, roof) }

// Every plot that these roofs pour onto, once each.
pub fn Runoff.landings(self, roofs: [PlotId]) -> Set<PlotId> {
  Set.of(roofs.flat_map(roof => @outfalls[roof].filter_map(outfall => outfall.onto)))
}

// One way that a roof's water goes, as the plots that it's on in turn. Where the water divides,
// this follows a part that's trapped if there is one.
pub fn Runoff.route(self, block: Survey, roof: PlotId) -> List<PlotId> {
  var plots: List<PlotId> = [roof]
  loop {
    falls = @outfalls.get(plots[plots.size - 1]) else return plots
    worst = falls.min_by(fall => @gets_away(block, fall)) else return plots
    next = worst.onto else return plots
    if plots.has(next) { return plots }
    plots.push(next)
  }
}

fn Runoff.gets_away(self, block: Survey, outfall: Outfall) -> Bool {
  match step_of(block, outfall) {
    :onto(next) => not @is_trapped(next)
    :outlet => true
    :stuck => false
  }
}
