// Says where roof water goes wrong, whose water that is, and which walls it soaks.
import ./geometry { Spot }
import ./house { House }
import ./runoff { Runoff }
import ./survey { Plot, PlotId, Survey }
import ./walls { Wall, WallId }

// A cause that has no remedy is a gap in the survey, and not a job for a mason.
pub table Cause    | traps: Bool | label: Str                                   | remedy: Str? {
  slope_unrecorded | true        | "The roof's slope isn't recorded"            | none
  unmapped_ground  | true        | "A spout pours onto ground that isn't drawn" | none
  hollow           | true        | "Water stands in a hollow of the roof"       | "Lay the roof to a new slope"
  no_spout         | true        | "The low edge has no spout that can run"     | "Fit a spout"
  blocked_spout    | true        | "A spout on the low edge is blocked"         | "Clear the spout"
  higher_roof      | true        | "The roof slopes into a taller house"        | "Lay the roof to a new slope"
  circling         | true        | "Level roofs drain into each other"          | "Slope one roof toward an outlet"
  closed_courtyard | true        | "The courtyard has no working drain"         | "Open a drain to the street"
  broken_spout     | false       | "A broken spout pours down the wall"         | "Replace the spout"
  spare_spout      | false       | "A spare spout is blocked or broken"         | "Mend the spare spout"
}

// `sources` are the roofs whose water comes to this place.
pub data Fault { place: PlotId, cause: Cause, sources: List<PlotId>, soaks: List<WallId> }

pub fn find_faults(block: Survey, all_walls: [Wall], water: Runoff) -> List<Fault> {
  routes = Map.of(block.houses(), plot => (plot.id, water.downstream(plot.id)))
  var found = List<Fault>()
  for place, plot in block.plots {
    match plot.use {
      :house(built) => for (cause, spots) in roof_faults(block, water, plot, built) {
        sources = routes.keys().filter(roof => routes[roof].has(place))
        found.push(Fault { place, cause, sources, soaks: walls_at(block, all_walls, plot, spots) })
      }
      :courtyard(false) => {
        sources = routes.keys().filter(roof => water.landings(routes[roof]).has(place))
        if sources.is_empty() { continue }
        soaks = all_walls.filter(wall => wall.front.beyond == place).map(wall => wall.id())
        found.push(Fault { place, cause: :closed_courtyard, sources, soaks })
      }
      :courtyard(true) | :street => {}
    }
  }

  found
}

// What's wrong on one roof, each with the meters of its edge where water gets at the wall.
fn roof_faults(
  block: Survey,
  water: Runoff,
  plot: Plot,
  built: House,
) -> List<(Cause, List<Spot>)> {
  falls = water.outfalls[plot.id]
  var found = List<(Cause, List<Spot>)>()
  if falls.is_empty() { found.push(why_water_stays(block, plot, built)) }
  if falls.any(fall => fall.onto is none) { found.push((:unmapped_ground, [])) }

  circling = circling_spots(water, plot.id)
  if not circling.is_empty() { found.push((:circling, circling)) }

  broken = falls.filter(fall => fall.spout == :broken).map(fall => fall.spot)
  if not broken.is_empty() { found.push((:broken_spout, broken)) }

  has_others = built.spouts.count((_, spout) => spout != :clear) > broken.size
  if has_others and not found.any(((cause, _)) => cause == :blocked_spout) {
    found.push((:spare_spout, []))
  }

  found
}

// Water that can't leave a sloping roof lies along the whole of its low edge.
fn why_water_stays(block: Survey, plot: Plot, built: House) -> (Cause, List<Spot>) {
  if built.slope == :hollow { return (:hollow, []) }
  side = built.slope.low_side else return (:slope_unrecorded, [])
  edge = List.filled_by(plot.outline.length(side), meter => Spot { side, meter })
  exits =
    edge.filter(spot => not runoff.is_higher(block, runoff.plot_beyond(block, plot, spot), built))
  if exits.is_empty() { return (:higher_roof, edge) }
  if exits.any(spot => built.spouts.has(spot)) { (:blocked_spout, edge) } else { (:no_spout, edge) }
}

// The spouts whose water comes back to this roof. A loop is one fault, so only the roof in it that
// was drawn first reports it.
fn circling_spots(water: Runoff, roof: PlotId) -> List<Spot> {
  ring = water.downstream(roof).filter(other => water.downstream(other).has(roof))
  if ring.min() != roof { return [] }
  water.outfalls[roof]
    .filter(fall => fall.onto is some(next) and ring.has(next))
    .map(fall => fall.spot)
}

// The walls under these spots. Where two stand back to back, the water gets at both.
fn walls_at(block: Survey, all_walls: [Wall], plot: Plot, spots: [Spot]) -> List<WallId> {
  neighbors = spots.filter_map(spot => runoff.plot_beyond(block, plot, spot))
  all_walls
    .filter(wall => {
      if wall.stretch_of(plot.id) is some(ours) { return spots.any(spot => ours.span.has(spot)) }
      wall.front.beyond == plot.id and neighbors.has(wall.front.owner)
    })
    .map(wall => wall.id())
}
