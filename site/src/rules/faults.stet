// Says where roof water goes wrong, whose water that is, and which walls it soaks.
import ./geometry { Spot }
import ./house { House }
import ./runoff { Outfall, Runoff, faces_a_taller_house, pours_against_a_wall, slopes_toward }
import ./survey { Plot, PlotId, Survey }
import ./walls { Wall, WallId }

part proofs/faults

// A cause that has no remedy is a gap in the survey, and not a job for a mason.
pub table Cause     | traps: Bool | label: Str                                       | remedy: Str? {
  unchecked_roof    | true        | "The roof hasn't been checked this year"         | none
  unchecked_yard    | true        | "The courtyard hasn't been checked this year"    | none
  slope_unrecorded  | true        | "The roof's slope isn't recorded"                | none
  unmapped_ground   | true        | "A spout pours onto ground that isn't drawn"     | none
  unmeasured_drop   | true        | "A spout pours toward a roof that may be higher" | none
  height_unrecorded | false       | "The roof's height isn't recorded"               | none
  hollow            | true        | "Water stands in a hollow of the roof"           | "Lay the roof to a new slope"
  no_spout          | true        | "The low edge has no spout that can run"         | "Fit a spout"
  blocked_spout     | true        | "A spout on the low edge is blocked"             | "Clear the spout"
  higher_roof       | true        | "The roof slopes into a taller house"            | "Lay the roof to a new slope"
  circling          | true        | "Level roofs drain into each other"              | "Slope one roof toward an outlet"
  closed_courtyard  | true        | "The courtyard has no working drain"             | "Open a drain to the street"
  broken_spout      | false       | "A broken spout pours down the wall"             | "Replace the spout"
  spout_at_a_wall   | false       | "A spout pours against a taller house"           | "Move the spout"
  spare_spout       | false       | "A spare spout is blocked or broken"             | "Mend the spare spout"
}

// `sources` are the roofs whose water comes to this place.
pub data Fault { place: PlotId, cause: Cause, sources: List<PlotId>, soaks: List<WallId> }

// Whether this is wrong with a plot.
pub spec fn suffers(block: Survey, water: Runoff, plot: Plot, cause: Cause) -> Bool {
  if plot.is_unchecked { return is_gap_in_unchecked(plot, cause) }
  :house(built) = plot.use
    else return cause == :closed_courtyard
      and plot.use is :courtyard(false)
      and any roof: PlotId { water.pours_onto(roof, plot.id) }

  falls = water.outfalls.get(plot.id) else return false
  has_exit = any spot: Spot { is_exit(block, plot, built, spot) }
  has_spout = any spot: Spot { is_exit(block, plot, built, spot) and built.spouts.has(spot) }
  match cause {
    :slope_unrecorded => built.slope == :unrecorded
    :hollow => built.slope == :hollow
    :higher_roof => falls.is_empty() and built.slope is not :unrecorded | :hollow and not has_exit
    :no_spout => falls.is_empty() and has_exit and not has_spout
    :blocked_spout => falls.is_empty() and has_spout
    :unmapped_ground => any fall in falls { fall.onto == :undrawn }
    :unmeasured_drop => any fall in falls { fall.onto is :unmeasured(_) }
    :height_unrecorded => built.height() is none
    :broken_spout => any fall in falls { fall.spout == :broken }
    :spout_at_a_wall => any spot: Spot { wets(block, water, plot, cause, spot) }
    :circling => is_first_in_its_loop(water, plot.id)
      and any fall in falls { water.comes_back(plot.id, fall) }
    :spare_spout => any spot, spout in built.spouts {
      spout != :clear
        and not wets(block, water, plot, :broken_spout, spot)
        and not wets(block, water, plot, :spout_at_a_wall, spot)
        and not (falls.is_empty() and has_spout and slopes_toward(built, spot.side))
    }
    :closed_courtyard | :unchecked_roof | :unchecked_yard => false
  }
}

// Nothing is said of an unchecked plot's drainage, but a height that's missing is still asked for.
spec fn is_gap_in_unchecked(plot: Plot, cause: Cause) -> Bool {
  match plot.use {
    :house(built) =>
      cause == :unchecked_roof or (cause == :height_unrecorded and built.height() is none)
    :courtyard(_) => cause == :unchecked_yard
    :street => false
  }
}

// A meter of the low edge where water could leave.
spec fn is_exit(block: Survey, plot: Plot, built: House, spot: Spot) -> Bool {
  plot.outline.has(spot)
    and slopes_toward(built, spot.side)
    and not faces_a_taller_house(block, plot, built, spot)
}

spec fn feed_each_other(water: Runoff, a: PlotId, b: PlotId) -> Bool {
  water.reaches(a, b) and water.reaches(b, a)
}

spec fn is_first_in_its_loop(water: Runoff, roof: PlotId) -> Bool {
  every other: PlotId {
    if feed_each_other(water, roof, other) { roof <= other }
  }
}

// Whether such a fault lets water get at this meter of its house's walls.
spec fn wets(block: Survey, water: Runoff, plot: Plot, cause: Cause, spot: Spot) -> Bool {
  falls = water.outfalls.get(plot.id) else return false
  match cause {
    :higher_roof | :no_spout | :blocked_spout =>
      plot.outline.has(spot) and plot.use is :house(built) and slopes_toward(built, spot.side)
    :broken_spout => any fall in falls { fall.spot == spot and fall.spout == :broken }
    :spout_at_a_wall => not falls.is_empty() and pours_against_a_wall(block, plot, spot)
    :circling => any fall in falls { fall.spot == spot and water.comes_back(plot.id, fall) }
    :slope_unrecorded | :height_unrecorded | :unmapped_ground | :unmeasured_drop => false
    :hollow | :closed_courtyard | :spare_spout | :unchecked_roof | :unchecked_yard => false
  }
}

// Whether the wall is under this spot, or stands back to back with the one that is.
spec fn is_at(block: Survey, wall: Wall, plot: Plot, spot: Spot) -> Bool {
  if wall.stretch_of(plot.id) is some(ours) { return ours.span.has(spot) }
  wall.front.beyond == plot.id and block.is_beyond(plot.outline, spot, wall.front.owner)
}

spec fn soaks(block: Survey, water: Runoff, plot: Plot, cause: Cause, wall: Wall) -> Bool {
  if cause == :closed_courtyard { return wall.front.beyond == plot.id }
  if cause != :circling { return is_under_water(block, water, plot, cause, wall) }
  any id, other in block.plots {
    feed_each_other(water, plot.id, id) and is_under_water(block, water, other, cause, wall)
  }
}

spec fn is_under_water(block: Survey, water: Runoff, plot: Plot, cause: Cause, wall: Wall) -> Bool {
  any spot: Spot {
    wets(block, water, plot, cause, spot) and is_at(block, wall, plot, spot)
  }
}

// Whether some of a roof's water comes to this plot.
spec fn comes_to(water: Runoff, roof: PlotId, plot: Plot) -> Bool {
  if not water.outfalls.has(roof) { return false }
  if plot.is_house() { return water.reaches(roof, plot.id) }
  any last: PlotId {
    water.reaches(roof, last) and water.pours_onto(last, plot.id)
  }
}

// The fault is real, and names just the roofs whose water comes to it and the walls that it soaks.
pub spec fn Fault.is_true_to(self, block: Survey, all_walls: [Wall], water: Runoff) -> Bool {
  block.plots.get(@place) is some(plot)
    and suffers(block, water, plot, @cause)
    and (not @sources.is_empty() or @cause == :unchecked_yard)
    and (every roof: PlotId { @sources.has(roof) == comes_to(water, roof, plot) })
    and every id: WallId {
      @soaks.has(id)
        == any wall in all_walls { wall.id() == id and soaks(block, water, plot, @cause, wall) }
    }
}

pub spec fn has_each_fault_of(found: [Fault], block: Survey, water: Runoff, plot: Plot) -> Bool {
  every cause: Cause {
    if suffers(block, water, plot, cause) {
      any fault in found { fault.place == plot.id and fault.cause == cause }
    }
  }
}

// Whether one of these faults says why this roof's water is trapped.
pub spec fn explains(found: [Fault], roof: PlotId) -> Bool {
  any fault in found { fault.cause.traps and fault.sources.has(roof) }
}

pub fn find_faults(block: Survey, all_walls: [Wall], water: Runoff) -> List<Fault> {
  proved require water.is_true_to(block) and water.traps_at_dead_ends(block)
  claim every fault in result { fault.is_true_to(block, all_walls, water) }
  claim every _, plot in block.plots { has_each_fault_of(result, block, water, plot) }
  claim every roof, _ in water.outfalls {
    if water.is_trapped(roof) { explains(result, roof) }
  }

  routes = all_routes(water)
  var found = List<Fault>()
  for _, plot in block.plots {
    invariant every id, done in block.plots {
      _rest.has(id) or has_each_fault_of(found, block, water, done)
    }

    found.append(faults_at(block, all_walls, water, routes, plot))
  }

  prove every roof, _ in water.outfalls {
    every end: PlotId {
      if water.reaches(roof, end) and water.is_dead_end(block, end) { explains(found, roof) }
    }
  } by {
    dead_end_is_reported(block, all_walls, water, found, roof, end)
  }

  found
}

// The roofs that each roof's water crosses.
type Routes = Map<PlotId, List<PlotId>>

spec fn are_the_routes(water: Runoff, routes: Routes) -> Bool {
  (every roof: PlotId { routes.has(roof) == water.outfalls.has(roof) })
    and every roof, route in routes {
      every other: PlotId { route.has(other) == water.reaches(roof, other) }
    }
}

fn all_routes(water: Runoff) -> Routes {
  claim are_the_routes(water, result)

  var routes = Routes()
  for roof, _ in water.outfalls { routes[roof] = water.downstream(roof) }
  routes
}

fn sources_of(water: Runoff, routes: Routes, plot: Plot) -> List<PlotId> {
  proved require are_the_routes(water, routes)
  claim every roof: PlotId { result.has(roof) == comes_to(water, roof, plot) }

  var sources = List<PlotId>()
  for roof, route in routes {
    invariant every id: PlotId {
      sources.has(id) == (comes_to(water, id, plot) and not _rest.has(id))
    }

    is_source = if plot.is_house() {
      route.has(plot.id)
    } else {
      water.landings(route).has(plot.id)
    }

    if is_source { sources.push(roof) }
  }

  sources
}

fn faults_at(
  block: Survey,
  all_walls: [Wall],
  water: Runoff,
  routes: Routes,
  plot: Plot,
) -> List<Fault> {
  proved require block.has(plot) and water.is_true_to(block) and are_the_routes(water, routes)
  claim every fault in result { fault.is_true_to(block, all_walls, water) }
  claim has_each_fault_of(result, block, water, plot)

  prove every roof: PlotId { water.reaches(roof, roof) } by { runoff.reaches_itself(water, roof) }
  place = plot.id
  var found = List<Fault>()
  match plot.use {
    :house(built) => {
      wrong = roof_faults(block, water, plot, built)
      for at, (cause, spots) in wrong {
        invariant found.size == at
          and every i in 0..at { found[i].place == place and found[i].cause == wrong[i].0 }
        invariant every fault in found { fault.is_true_to(block, all_walls, water) }

        sources = sources_of(water, routes, plot)
        prove sources.has(place)
        soaked = if cause == :circling {
          walls_in_loop(block, all_walls, water, plot)
        } else {
          walls_at(block, all_walls, plot, spots)
        }

        found.push(Fault { place, cause, sources, soaks: soaked })
      }
    }
    :courtyard(_) if plot.is_unchecked => found.push(Fault {
      place,
      cause: :unchecked_yard,
      sources: sources_of(water, routes, plot),
      soaks: [],
    })
    :courtyard(false) => {
      sources = sources_of(water, routes, plot)
      prove every roof: PlotId {
        if water.pours_onto(roof, place) { sources.has(roof) }
      }

      if not sources.is_empty() {
        found.push(Fault {
          place,
          cause: :closed_courtyard,
          sources,
          soaks: walls_round(all_walls, place),
        })
      }
    }
    :courtyard(true) | :street => {}
  }

  found
}

spec fn are_wet(block: Survey, water: Runoff, plot: Plot, cause: Cause, spots: [Spot]) -> Bool {
  every spot: Spot { spots.has(spot) == wets(block, water, plot, cause, spot) }
}

// What's wrong on one roof, each with the meters of its edge where water gets at the wall.
fn roof_faults(
  block: Survey,
  water: Runoff,
  plot: Plot,
  built: House,
) -> List<(Cause, List<Spot>)> {
  proved require block.has(plot) and identical(plot.use, :house(built)) and water.is_true_to(block)
  claim every (cause, spots) in result { are_wet(block, water, plot, cause, spots) }
  claim every cause: Cause {
    is_listed(result, cause) == suffers(block, water, plot, cause)
  }

  var found = List<(Cause, List<Spot>)>()
  if plot.is_unchecked {
    found.push((:unchecked_roof, []))
    if built.height() is none { found.push((:height_unrecorded, [])) }
    return found
  }

  falls = water.outfalls[plot.id]
  if falls.is_empty() { found.push(why_water_stays(block, plot, built)) }
  prove falls.is_empty() or slopes_toward(built, falls[0].spot.side)
  prove every cause: Cause {
    is_listed(found, cause)
      == (cause is :slope_unrecorded | :hollow | :higher_roof | :no_spout | :blocked_spout
        and suffers(block, water, plot, cause))
  }

  if falls.any(fall => fall.onto == :undrawn) { found.push((:unmapped_ground, [])) }
  if falls.any(fall => fall.onto is :unmeasured(_)) { found.push((:unmeasured_drop, [])) }
  if built.height() is none { found.push((:height_unrecorded, [])) }

  circling = circling_spots(block, water, plot)
  if not circling.is_empty() { found.push((:circling, circling)) }

  broken = broken_spots(falls)
  prove are_wet(block, water, plot, :broken_spout, broken)
    and broken.is_empty() != suffers(block, water, plot, :broken_spout)
  if not broken.is_empty() { found.push((:broken_spout, broken)) }

  at_walls = spouts_at_walls(block, water, plot, built)
  if not at_walls.is_empty() { found.push((:spout_at_a_wall, at_walls)) }
  prove every cause: Cause {
    is_listed(found, cause) == (cause != :spare_spout and suffers(block, water, plot, cause))
  }

  // Clearing a blocked edge is one job, which covers all the spouts on it.
  blocked_edge = if is_listed(found, :blocked_spout) { built.slope.low_side } else { none }
  has_spares = built.spouts.any(
    (spot, spout) => spout != :clear
      and not broken.has(spot)
      and not at_walls.has(spot)
      and blocked_edge != spot.side
  )

  if has_spares { found.push((:spare_spout, [])) }
  found
}

fn is_listed(found: [(Cause, List<Spot>)], cause: Cause) -> Bool {
  found.any(wrong => wrong.0 == cause)
}

fn broken_spots(falls: [Outfall]) -> List<Spot> {
  claim every spot: Spot {
    result.has(spot) == any fall in falls { fall.spot == spot and fall.spout == :broken }
  }

  falls.filter(fall => fall.spout == :broken).map(fall => fall.spot)
}

// The spouts that pour against a taller house. If none of the roof's others runs, then all of its
// low edge is at fault instead.
pub fn spouts_at_walls(block: Survey, water: Runoff, plot: Plot, built: House) -> List<Spot> {
  claim if block.has(plot) and identical(plot.use, :house(built)) {
    are_wet(block, water, plot, :spout_at_a_wall, result)
  }

  if plot.is_unchecked or water.outfalls[plot.id].is_empty() { return [] }
  built.spouts.keys().filter(
    spot => built.spouts[spot] != :blocked
      and built.slope.low_side == spot.side
      and runoff.is_higher(block, runoff.plot_beyond(block, plot, spot), built)
  )
}

// Water that can't leave a sloping roof lies along the whole of its low edge.
fn why_water_stays(block: Survey, plot: Plot, built: House) -> (Cause, List<Spot>) {
  proved require block.has(plot)
  claim every spot: Spot {
    result.1.has(spot) == (plot.outline.has(spot) and slopes_toward(built, spot.side))
  }

  claim result.0
    == if built.slope == :hollow {
      Cause.hollow
    } else if built.slope == :unrecorded {
      :slope_unrecorded
    } else if any spot: Spot { is_exit(block, plot, built, spot) and built.spouts.has(spot) } {
      :blocked_spout
    } else if any spot: Spot { is_exit(block, plot, built, spot) } {
      :no_spout
    } else {
      :higher_roof
    }

  if built.slope == :hollow { return (:hollow, []) }
  side = built.slope.low_side else return (:slope_unrecorded, [])
  edge = List.filled_by(plot.outline.length(side), meter => Spot { side, meter })
  prove every spot: Spot {
    if plot.outline.has(spot) and spot.side == side { edge[spot.meter] == spot }
  }

  exits =
    edge.filter(spot => not runoff.is_higher(block, runoff.plot_beyond(block, plot, spot), built))
  prove every spot: Spot { exits.has(spot) == is_exit(block, plot, built, spot) }
  if exits.is_empty() { return (:higher_roof, edge) }
  if exits.any(spot => built.spouts.has(spot)) { (:blocked_spout, edge) } else { (:no_spout, edge) }
}

// The spouts whose water comes back to this roof. A loop is one fault, so only the roof in it that
// was drawn first reports it.
fn circling_spots(block: Survey, water: Runoff, plot: Plot) -> List<Spot> {
  proved require block.has(plot) and plot.is_house() and water.is_true_to(block)
  claim result.is_empty() != suffers(block, water, plot, :circling)
  claim result.is_empty() or are_wet(block, water, plot, :circling, result)

  proof runoff.reaches_itself(water, plot.id)
  ring = ring_of(water, plot.id)
  if ring.min() == plot.id { returning_spots(block, water, plot) } else { [] }
}

fn ring_of(water: Runoff, roof: PlotId) -> List<PlotId> {
  claim every other: PlotId { result.has(other) == feed_each_other(water, roof, other) }

  water.downstream(roof).filter(other => water.downstream(other).has(roof))
}

fn returning_spots(block: Survey, water: Runoff, plot: Plot) -> List<Spot> {
  claim are_wet(block, water, plot, :circling, result)
  claim result.is_empty() != water.is_in_a_loop(plot.id)

  water.outfalls[plot.id]
    .filter(
      fall => fall.onto is :plot(next)
        and water.outfalls.has(next)
        and water.downstream(next).has(plot.id)
    )
    .map(fall => fall.spot)
}

// A loop's water stands on every wall that it crosses, and not only at the roof that reports it.
fn walls_in_loop(block: Survey, all_walls: [Wall], water: Runoff, plot: Plot) -> List<WallId> {
  claim every id: WallId {
    result.has(id) == any wall in all_walls {
      wall.id() == id and soaks(block, water, plot, :circling, wall)
    }
  }

  ring = ring_of(water, plot.id)
  var soaked = List<WallId>()
  for roof, member in block.plots {
    invariant every id: WallId {
      soaked.has(id) == any key, other in block.plots {
        not _rest.has(key) and ring.has(key) and any wall in all_walls {
          wall.id() == id and is_under_water(block, water, other, :circling, wall)
        }
      }
    }

    if ring.has(roof) {
      soaked.append(walls_at(block, all_walls, member, returning_spots(block, water, member)))
    }
  }

  Set.of(soaked).keys()
}

// The walls under these spots. Where two stand back to back, the water gets at both.
fn walls_at(block: Survey, all_walls: [Wall], plot: Plot, spots: [Spot]) -> List<WallId> {
  proved require block.has(plot)
  claim every id: WallId {
    result.has(id) == any wall in all_walls {
      wall.id() == id and any spot in spots { is_at(block, wall, plot, spot) }
    }
  }

  neighbors = spots.filter_map(spot => runoff.plot_beyond(block, plot, spot))
  all_walls
    .filter(wall => {
      if wall.stretch_of(plot.id) is some(ours) { return spots.any(spot => ours.span.has(spot)) }
      wall.front.beyond == plot.id and neighbors.has(wall.front.owner)
    })
    .map(wall => wall.id())
}

fn walls_round(all_walls: [Wall], place: PlotId) -> List<WallId> {
  claim every id: WallId {
    result.has(id) == any wall in all_walls { wall.id() == id and wall.front.beyond == place }
  }

  all_walls.filter(wall => wall.front.beyond == place).map(wall => wall.id())
}
