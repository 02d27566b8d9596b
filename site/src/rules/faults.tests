import ./blocks { Cell, Choice, add, generated, measured, set_roof, terrace, with_unchecked }
import ./geometry { Side, Span }
import ./survey { Pair }

fn faults_in(block: Survey) -> List<Fault> {
  find_faults(block, walls.find_walls(block).values(), Runoff(block))
}

fn own(id: PlotId, side: Side) -> WallId { :own(id, Span { side, from: 0, to: 4 }) }

fn two_roofs_to_a_street() -> Survey {
  var block = terrace(2)
  _ = add(edit block, :street, 8, 0)
  set_roof(edit block, 1, :east)
  set_roof(edit block, 2, :east)
  block
}

test "a broken spout soaks the wall under it, with the water of every roof above" {
  var block = two_roofs_to_a_street()
  expect faults_in(block) == []
  set_roof(edit block, 2, :east, spouts: [(:east, 2, :broken)])
  expect faults_in(block)
    == [Fault { place: 2, cause: :broken_spout, sources: [1, 2], soaks: [own(2, :east)] }]
}

test "water against a taller house soaks the shared wall, or both that stand back to back" {
  var block = two_roofs_to_a_street()
  set_roof(edit block, 2, :east, height: 6.0)
  fault = Fault { place: 1, cause: :higher_roof, sources: [1], soaks: [:shared(Pair(1, 2))] }
  expect faults_in(block) == [fault]
  block.set_shared(Pair(1, 2), false)
  expect faults_in(block) == [Fault { ..fault, soaks: [own(1, :east), own(2, :west)] }]
}

test "spouts that pour against a taller house are one fault, with the water of the roofs above" {
  var block = terrace(2)
  tall = add(edit block, :house(House()), 8, 0, depth: 2)
  _ = add(edit block, :street, 8, 2, width: 8, depth: 2)
  set_roof(edit block, 1, :east)
  set_roof(edit block, 2, :east, spouts: [
    (:east, 1, :clear), (:east, 2, :broken), (:east, 4, :clear),
  ])
  set_roof(edit block, tall, :south, height: 6.0)
  fault = Fault { place: 2, cause: :spout_at_a_wall, sources: [1, 2], soaks: [:shared(Pair(2, 3))] }
  expect faults_in(block) == [fault]
  block.set_shared(Pair(2, 3), false)
  both = [2, 3].map(id => WallId.own(id, Span {
    side: if id == 2 { :east } else { :west },
    from: 0,
    to: 2,
  }))

  expect faults_in(block) == [Fault { ..fault, soaks: both }]
}

test "water is followed no further than a missing height, but its broken spout is still a fault" {
  var block = two_roofs_to_a_street()
  set_roof(edit block, 1, :east, spouts: [(:east, 2, :broken)])
  set_roof(edit block, 2, :east, height: 2.0, spouts: [(:east, 2, :broken)])
  block.change_house(2, built => built.set_height(none))
  expect faults_in(block) == [
    Fault { place: 1, cause: :unmeasured_drop, sources: [1], soaks: [] },
    Fault { place: 1, cause: :broken_spout, sources: [1], soaks: [:shared(Pair(1, 2))] },
    Fault { place: 2, cause: :height_unrecorded, sources: [2], soaks: [] },
    Fault { place: 2, cause: :broken_spout, sources: [2], soaks: [own(2, :east)] },
  ]
}

test "an unchecked roof has no fault but its gaps, and the water that comes to it stops there" {
  var block = two_roofs_to_a_street()
  set_roof(edit block, 2, :east, spouts: [(:east, 1, :broken), (:north, 1, :blocked)])
  block = with_unchecked(block, [2])
  expect faults_in(block)
    == [Fault { place: 2, cause: :unchecked_roof, sources: [1, 2], soaks: [] }]
  block.change_house(2, built => built.set_height(none))
  expect faults_in(block).map(fault => fault.cause)
    == [:unmeasured_drop, :unchecked_roof, :height_unrecorded]
}

test "a closed courtyard soaks every wall round it, even of a house that sends it no water" {
  var block = terrace(1)
  yard = add(edit block, :courtyard(false), 4, 0)
  across = add(edit block, :house(measured()), 8, 0)
  expect faults_in(block).all(fault => fault.cause == :slope_unrecorded)
  set_roof(edit block, 1, :east)
  expect faults_in(block)[0] == Fault {
    place: yard,
    cause: :closed_courtyard,
    sources: [1],
    soaks: [own(1, :east), own(across, :west)],
  }
}

test "two roofs that drain into each other are one fault" {
  var block = two_roofs_to_a_street()
  set_roof(edit block, 2, :west, spouts: [(:east, 2, :clear), (:west, 2, :clear)])
  expect faults_in(block)
    == [Fault { place: 1, cause: :circling, sources: [1, 2], soaks: [:shared(Pair(1, 2))] }]
}

test "a loop of three roofs soaks each wall that it crosses, whichever was drawn first" {
  roofs: List<(Int, Int, house.Slope)> = [(0, 0, :south), (4, 0, :south), (2, 4, :north)]
  first = each(0..3)
  var block = Survey("Test")
  for index in 0..3 {
    (x, y, slope) = roofs[(first + index) % 3]
    side = slope.low_side else panic("these roofs all slope")
    var built = measured()
    built.slope = slope
    for meter in [0, 3] { built.spouts[Spot { side, meter }] = :clear }
    _ = add(edit block, :house(built), x, y)
  }

  loops = faults_in(block).filter(fault => fault.cause == :circling)
  south = 3 - first
  crossed = [1, 2, 3].filter(id => id != south).map(id => WallId.shared(Pair(id, south)))
  expect loops.map(fault => Set.of(fault.soaks)) == [Set.of(crossed)] and loops[0].soaks.size == 2
}

test "a blocked spout traps water only if no other runs" {
  var block = two_roofs_to_a_street()
  set_roof(edit block, 2, :east, spouts: [(:east, 2, :blocked)])
  expect faults_in(block).map(fault => fault.cause) == [:blocked_spout]
  block.change_house(2, built => built.spouts[Spot { side: :east, meter: 3 }] = :clear)
  expect faults_in(block).map(fault => fault.cause) == [:spare_spout]
  block.change_house(2, built => built.spouts.clear())
  expect faults_in(block).map(fault => fault.cause) == [:no_spout]
}

test "a roof is trapped just when a plain model says so, and then a fault says why" (
  cells: List<Cell>,
  unchecked: List<Choice>,
) {
  block = with_unchecked(generated(cells), unchecked[..min(unchecked.size, each(0, 3))])
  (water, found) = (Runoff(block), faults_in(block))
  for plot in block.houses() {
    expect water.is_trapped(plot.id) == not gets_away(block, plot, [])
    expect water.is_trapped(plot.id)
      == found.any(fault => fault.cause.traps and fault.sources.has(plot.id))
  }
}

// Follows every drop across the ground's squares, with none of the code that it checks.
fn gets_away(block: Survey, plot: Plot, crossed: List<PlotId>) -> Bool {
  if plot.is_unchecked { return false }
  :house(built) = plot.use else return plot.use != :courtyard(false)
  if crossed.has(plot.id) { return false }
  var has_left = false
  for spot, spout in built.spouts {
    if spout == :blocked or spot.side.name != built.slope.name { continue }
    below = blocks.plot_outside(block, plot, spot) else return false
    if below.use is :house(next) {
      (ours, theirs) = (built.height() else return false, next.height() else return false)
      if theirs > ours { continue }
    }

    if not gets_away(block, below, crossed + [plot.id]) { return false }
    has_left = true
  }

  has_left
}

test "the walls that are soaked are those that a plain model wets" (
  cells: List<Cell>,
  are_shared: Bool,
  unchecked: List<Choice>,
) {
  var block = with_unchecked(generated(cells), unchecked[..min(unchecked.size, each(0, 3))])
  for a in 1..=12 {
    for b in 1..a { block.set_shared(Pair(a, b), are_shared) }
  }

  (found, wet) = (faults_in(block), wet_edges(block))
  for id, wall in walls.find_walls(block) {
    (plot, span) = (block.plots[wall.front.owner], wall.front.span)
    var is_wet = false
    for meter in span.from..span.to {
      if wet.has(edge_at(plot, Spot { side: span.side, meter })) { is_wet = true }
    }

    expect found.any(fault => fault.soaks.has(id)) == is_wet
  }
}

// The middle of a meter of wall on the plan, in half meters, which is the same from both sides.
fn edge_at(plot: Plot, spot: Spot) -> (Int, Int) {
  (at, along) = (plot.outline, spot.meter * 2 + 1)
  match spot.side {
    :north => (at.x * 2 + along, at.y * 2)
    :south => (at.x * 2 + along, (at.y + at.depth) * 2)
    :west => (at.x * 2, at.y * 2 + along)
    :east => ((at.x + at.width) * 2, at.y * 2 + along)
  }
}

fn wet_edges(block: Survey) -> Set<(Int, Int)> {
  var wet = Set<(Int, Int)>()
  for plot in block.houses() { rain_on(block, plot, [], edit wet) }
  wet
}

// `left_by` has each roof that this water has crossed, and the spout that it left by.
fn rain_on(block: Survey, plot: Plot, left_by: List<(PlotId, Spot)>, edit wet: Set<(Int, Int)>) {
  if plot.is_unchecked { return }
  if plot.use == :courtyard(false) {
    for side in Side.all { wet_side(plot, side, edit wet) }
  }

  :house(built) = plot.use else return
  if left_by.find_where(((roof, _)) => roof == plot.id) is some(start) {
    for (roof, spot) in left_by[start..] { wet.add(edge_at(block.plots[roof], spot)) }
    return
  }

  low_side = Side.from_name(built.slope.name) else return
  var has_left = false
  for spot, spout in built.spouts {
    if spout == :blocked or spot.side != low_side { continue }
    below = blocks.plot_outside(block, plot, spot)
    var is_followed = true
    if below?.use is some(:house(next)) {
      is_followed = built.height() is not none and next.height() is not none
      if built.height() is some(ours) and next.height() is some(theirs) and theirs > ours {
        wet.add(edge_at(plot, spot))
        continue
      }
    }

    has_left = true
    if spout == :broken { wet.add(edge_at(plot, spot)) }
    if is_followed and below is some(next) {
      rain_on(block, next, left_by + [(plot.id, spot)], edit wet)
    }
  }

  if not has_left { wet_side(plot, low_side, edit wet) }
}

fn wet_side(plot: Plot, side: Side, edit wet: Set<(Int, Int)>) {
  for meter in 0..plot.outline.length(side) { wet.add(edge_at(plot, Spot { side, meter })) }
}
