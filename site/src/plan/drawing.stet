// The block as it's seen from above, drawn in layers from the ground up.
import ../notebook
import ../rules/geometry { Outline, Span }
import ../rules/survey { Plot }
import ../rules/walls { Wall }
import ./shapes { Point }

// `children` are drawn over the roofs, and under the walls and the water.
pub view Drawing(children: view()) {
  // The lowest roofs come first, so that taller houses cast their shadows on them.
  live houses = notebook.block.houses().sorted_by(plot => plot.house()?.drawn_height().units else 0)

  <g class="drawing">
    for _, plot in notebook.block.plots if not plot.is_house() { <Ground plot={plot}/> }
    for plot in @houses { <Roof plot={plot}/> }
    children()
    for id, wall in notebook.found.walls key id { <WallLine wall={wall}/> }
    <g class="overlay">
      for fault in notebook.found.faults key (fault.place, fault.cause) {
        if fault.cause.traps and fault.cause.remedy is not none {
          <Pond plot={notebook.block.plots[fault.place]}/>
        }
      }
      for plot in @houses { <Water plot={plot}/> }
      for id, plot in notebook.block.plots key id { <Name plot={plot}/> }
      for repair in notebook.found.urgent() {
        if repair.job is :wall(id) { <UrgentMark wall={notebook.found.walls[id]}/> }
      }
    </g>
  </g>
}

pub view Patch(outline: Outline, ...rect) {
  <rect
    role="presentation"
    x={outline.x}
    y={outline.y}
    width={outline.width}
    height={outline.depth}
    ...
  />
}

view Ground(plot: Plot) {
  <Patch outline={plot.outline} class={if plot.use is :street { "street" } else { "courtyard" }}/>
}

view Roof(plot: Plot) {
  built = plot.house() else return
  at = plot.outline
  cast = F64(built.drawn_height().units) / 60.0

  <path
    class="shadow"
    d="M{at.right()} {at.y} l{cast} {cast} v{at.depth} h{-at.width} l{-cast} {-cast} Z"
  />
  <Patch outline={at} class="roof"/>
}

view WallLine(wall: Wall) {
  plot = notebook.block.plots.get(wall.front.owner) else return
  path = shapes.along(plot.outline, wall.front.span, if wall.is_shared() { 0.0 } else { 0.2 })

  <g class="wall" class.shared={wall.is_shared()} data-condition={wall.condition()}>
    if notebook.found.is_soaked(wall.id()) { <path class="soaked" d={path}/> }
    if wall.front.beyond is some(id) and notebook.block.plots.get(id)?.use == :street {
      <path class="torons" d={shapes.torons(plot.outline, wall.front.span)}/>
    }
    <path class="masonry" d={path}/>
    if wall.is_shared() { <path class="seam" d={path}/> }
  </g>
}

view UrgentMark(wall: Wall) {
  plot = notebook.block.plots.get(wall.front.owner) else return
  at = shapes.midpoint(plot.outline, wall.front.span)

  <g class="urgent-mark" transform="translate({at.x} {at.y})">
    <circle r="0.62"/>
    <path d="M0 -0.3 V0.05 M0 0.3 V0.31"/>
  </g>
}

view Pond(plot: Plot) {
  at = plot.outline

  if plot.house()?.slope.low_side is some(side) {
    <path class="pond edge" d={shapes.along(at, Span { side, from: 0, to: at.length(side) }, 0.8)}/>
  } else {
    middle = shapes.center(at)
    <ellipse
      class="pond"
      cx={middle.x}
      cy={middle.y}
      rx={F64(at.width) * 0.42}
      ry={F64(at.depth) * 0.42}
    />
  }
}

view Water(plot: Plot) {
  built = plot.house() else return
  water = notebook.found.water
  falls = water.outfalls.get(plot.id) else return

  <g class="water">
    for spot, spout in built.spouts key spot {
      at = shapes.at_spot(plot.outline, spot)
      reach = if spout == :broken { 0.25 } else { 0.9 }
      <path
        class="spout"
        data-state={spout}
        d={shapes.line(at.toward(spot.side, -0.5), at.toward(spot.side, reach))}
      />
    }
    for index, path in shapes.streams(notebook.block, water, plot) key index {
      <path class="stream-bed" d={path}/>
      <path class="stream" d={path}/>
    }
    for fall in falls key fall.spot {
      at = shapes.at_spot(plot.outline, fall.spot).toward(fall.spot.side, shapes.throw)
      <path class="rivulets" d={shapes.rivulets(plot.outline, fall.spot)}/>
      <circle class="splash" cx={at.x} cy={at.y} r="0.22"/>
    }
  </g>
}

view Name(plot: Plot) {
  at = shapes.center(plot.outline)
  is_upright = plot.outline.depth > plot.outline.width * 2
  room = F64(if is_upright { plot.outline.depth } else { plot.outline.width })
  scale = min(1.0, room * 1.4 / F64(plot.name.char_count() + 1))

  <g
    class="name"
    class.of-house={plot.is_house()}
    transform="translate({at.x} {at.y}) rotate({if is_upright { -90 } else { 0 }}) scale({scale})"
  >
    <text>{plot.name}</text>
    if plot.is_house() and notebook.found.water.is_trapped(plot.id) {
      <text class="flag" y="-1.2">"water trapped"</text>
    } else if plot.use is :courtyard(has_drain) {
      <text class="note" y="1">
        if plot.is_unchecked { "unchecked" } else if has_drain { "has a drain" } else { "no drain" }
      </text>
    }
  </g>
}
