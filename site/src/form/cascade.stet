// A roof's water seen from the side, as it steps down from house to house.
import ../notebook
import ../rules/survey { Plot, PlotId }

const width = 400
const ground = 104
const headroom = 24

// One plot along the route, in the drawing's units.
data Tread { key id: PlotId, name: Text, is_house: Bool, left: Int, right: Int, top: Int }

fn Tread.middle(self) -> Int { (@left + @right) / 2 }

fn treads_of(route: [Plot]) -> List<Tread> {
  heights = route.map(plot => plot.house()?.drawn_height().units else 0)

  // The scale leaves room for at least five meters, so that a low house looks low.
  tallest = max(heights.max() else 0, 50)
  run = min(width / route.size, 160)
  margin = (width - run * route.size) / 2
  List.filled_by(route.size, index => Tread {
    id: route[index].id,
    name: route[index].name,
    is_house: route[index].is_house(),
    left: margin + index * run,
    right: margin + (index + 1) * run,
    top: ground - heights[index] * (ground - headroom) / tallest,
  })
}

fn course_over(treads: [Tread]) -> Text {
  var path = "M{treads[0].left + 8} {treads[0].top - 2}"
  for index in 1..treads.size {
    (above, below) = (treads[index - 1], treads[index])
    path.add(" H{above.right + 8} q16 0 18 {below.top - above.top}")
  }

  path + " H{treads[treads.size - 1].right - 12}"
}

pub view Cascade(roof: PlotId) {
  water = notebook.found.water
  treads = treads_of(water.route(notebook.block, roof).map(id => notebook.block.plots[id]))
  (first, last) = (treads[0], treads[treads.size - 1])

  <svg class="cascade" viewBox="0 0 {width} 126" aria-hidden="true">
    <path
      class="rain"
      d="M{first.left + 24} {first.top - 20} l-3 9m19 -6l-3 9m19 -13l-3 9m19 -6l-3 9"
    />
    for tread in treads {
      if tread.is_house { <Front tread={tread}/> }
      <text x={tread.middle()} y={ground + 17} font-size={min(12, 70 / treads.size)}>
        {tread.name}
      </text>
    }
    <path class="ground" d="M0 {ground + 1} H{width}"/>
    <path class="course" d={course_over(treads)}/>
    if water.is_trapped(roof) {
      <path class="pool" d="M{last.left + 4} {last.top} q20 -11 40 -11 H{last.right - 4} v11 Z"/>
      <path class="dam" d="M{last.right - 3} {last.top} v-17"/>
    } else {
      <path class="course" d="M{last.right - 19} {last.top - 8} l7 6 -7 6"/>
    }
  </svg>
}

view Front(tread: Tread) {
  <rect
    class="house"
    x={tread.left}
    y={tread.top}
    width={tread.right - tread.left}
    height={ground - tread.top}
  />
  <path class="beams" d="M{tread.left + 12} {tread.top + 10} H{tread.right - 6}"/>
  <path class="door" d="M{tread.middle() - 6} {ground} v-14 q6 -8 12 0 v14 Z"/>
}
