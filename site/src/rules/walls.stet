// Finds the block's walls, and links the two faces of each one that's shared.
import ./condition { Condition, worse }
import ./face { Crack, Face }
import ./geometry { Side, Span, Spot }
import ./house { Height, House, Tenths }
import ./survey { Pair, Plot, PlotId, Survey }

// One house's side of a wall. `beyond` is the plot that it faces, if that's been drawn. A face that
// has damage may still have `unseen_meters`, if the wall has grown since it was described.
pub data Stretch {
  owner: PlotId,
  span: Span,
  beyond: PlotId?,
  height: Height,
  face: Face,
  unseen_meters: Int,
}

fn Stretch.new(owner: PlotId, built: House, span: Span, beyond: PlotId?) -> Stretch {
  Stretch {
    owner,
    span,
    beyond,
    height: built.height,
    face: built.face(span),
    unseen_meters: built.unseen_meters(span),
  }
}

// How far a crack is from the wall's north or west end, which is the same from both sides.
pub fn Stretch.offset_of(self, crack: Crack) -> Int { crack.meter - @span.from }

// Two people who pace out the same crack may differ by a meter.
pub fn Stretch.has_crack_near(self, offset: Int) -> Bool {
  @face.cracks().any(crack => (@offset_of(crack) - offset).abs() <= 1)
}

// Two rectangles touch in one place at most, so a pair of houses is enough to name their wall.
pub type WallId = shared(Pair) | own(PlotId, Span)

// A shared wall has a `back`, which belongs to the house that was drawn later.
pub data Wall { front: Stretch, back: Stretch? = none }

pub fn Wall.id(self) -> WallId {
  if @back is some(back) { return :shared(Pair(@front.owner, back.owner)) }
  :own(@front.owner, @front.span)
}

pub fn Wall.is_shared(self) -> Bool { @back is not none }

pub fn Wall.stretches(self) -> List<Stretch> {
  if @back is some(back) { [@front, back] } else { [@front] }
}

pub fn Wall.owners(self) -> List<PlotId> {
  if @back is some(back) { [@front.owner, back.owner] } else { [@front.owner] }
}

pub fn Wall.stretch_of(self, owner: PlotId) -> read Stretch? {
  if @front.owner == owner { return @front }
  if @back is some(back) and back.owner == owner { back } else { none }
}

pub fn Wall.condition(self) -> Condition {
  claim every stretch in @stretches() { result.is_at_least(stretch.face.condition()) }
  claim any stretch in @stretches() { result == stretch.face.condition() }
  claim if result == :sound {
    every stretch in @stretches() { stretch.face is :seen(_) }
  }

  back = @back else return @front.face.condition()
  worse(@front.face.condition(), back.face.condition())
}

// A shared wall is as high as the taller of its houses.
pub fn Wall.height(self) -> Height {
  if @back is some(back) and back.height > @front.height { back.height } else { @front.height }
}

pub fn Wall.area(self) -> Tenths { @height() * @front.span.length() }

pub fn Wall.is_cracked_through(self) -> Bool {
  back = @back else return false
  @front.face.cracks().any(crack => back.has_crack_near(@front.offset_of(crack)))
}

// The side that a house turns to another plot, if they touch.
fn stretch_toward(plot: Plot, other: Plot) -> Stretch? {
  claim if result is some(found) { found.face.condition() == condition_toward(plot, other) }

  Stretch(plot.id, try plot.house(), try plot.outline.contact(other.outline), other.id)
}

fn wall_toward(block: Survey, plot: Plot, other: Plot) -> Wall? {
  proved require is_in(block, plot) and is_in(block, other)
  claim if result is some(wall) { is_true_to(block, wall) }
  claim if block.share_a_wall(plot, other) {
    result is some(wall) and wall.id() == :shared(Pair(plot.id, other.id))
  }

  ours = try stretch_toward(plot, other)
  if not block.share_a_wall(plot, other) { return Wall { front: ours } }
  theirs = try stretch_toward(other, plot)
  if plot.id < other.id {
    Wall { front: ours, back: theirs }
  } else {
    Wall { front: theirs, back: ours }
  }
}

// The parts of a plot's outline that have nothing drawn beyond them.
fn open_spans(block: Survey, plot: Plot) -> List<Span> {
  var contacts = List<Span>(), spans = List<Span>()
  for _, other in block.plots {
    contacts.push(plot.outline.contact(other.outline) else continue)
  }

  contacts.sort_by(contact => contact.from)
  for side in Side.all {
    var from = 0
    for contact in contacts {
      if contact.side != side { continue }
      if from < contact.from { spans.push(Span { side, from, to: contact.from }) }
      from = contact.to
    }

    to = plot.outline.length(side)
    if from < to { spans.push(Span { side, from, to }) }
  }

  spans
}

spec fn is_in(block: Survey, plot: Plot) -> Bool {
  block.plots.get(plot.id) is some(kept) and identical(kept, plot)
}

spec fn condition_toward(plot: Plot, other: Plot) -> Condition {
  if plot.use is :house(built) and plot.outline.contact(other.outline) is some(span) {
    built.face(span).condition()
  } else {
    :unknown
  }
}

// A wall that's shown as shared really is, and its faces are those that its two houses recorded.
spec fn is_true_to(block: Survey, wall: Wall) -> Bool {
  back = wall.back else return true
  block.plots.get(wall.front.owner) is some(a)
    and block.plots.get(back.owner) is some(b)
    and block.share_a_wall(a, b)
    and wall.front.face.condition() == condition_toward(a, b)
    and back.face.condition() == condition_toward(b, a)
}

// Adds one house's walls. One that it shares takes the place of its neighbor's copy.
fn add_walls(edit found: Map<WallId, Wall>, block: Survey, plot: Plot) {
  proved require is_in(block, plot)
  proved require every id, wall in found { wall.id() == id and is_true_to(block, wall) }
  claim every id, wall in found { wall.id() == id and is_true_to(block, wall) }
  claim every id, _ in old found { found.has(id) }
  claim every _, other in block.plots {
    if block.share_a_wall(plot, other) { found.has(:shared(Pair(plot.id, other.id))) }
  }

  built = plot.house() else return
  for span in open_spans(block, plot) {
    found[:own(plot.id, span)] = Wall { front: Stretch(plot.id, built, span, none) }
  }

  for _, other in block.plots {
    wall = wall_toward(block, plot, other) else continue
    found[wall.id()] = wall
  }
}

pub fn find_walls(block: Survey) -> Map<WallId, Wall> {
  // Each wall is kept under its own id, so no shared wall is there twice, and none is left out.
  claim every id, wall in result { wall.id() == id and is_true_to(block, wall) }
  claim every _, a in block.plots {
    every _, b in block.plots {
      if block.share_a_wall(a, b) { result.has(:shared(Pair(a.id, b.id))) }
    }
  }

  var found = Map<WallId, Wall>()
  for _, plot in block.plots { add_walls(edit found, block, plot) }
  found
}
