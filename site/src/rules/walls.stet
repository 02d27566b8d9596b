// Finds the block's walls, and links the two faces of each one that's shared.
import ./condition { Condition, worse }
import ./face { Crack, Face, Obstacle }
import ./geometry { Length, Outline, Side, Span, Spot }
import ./height { Height, Tenths, assumed_height }
import ./house { House }
import ./survey { Pair, Plot, PlotId, Survey }

// One house's side of a wall. `beyond` is the plot that it faces, if that's been drawn.
pub data Stretch {
  owner: PlotId,
  span: Span,
  beyond: PlotId?,
  height: Height?,
  face: Face,

  // A face may have these even if it has a grade, which is then that of its other meters.
  unseen_meters: Int,

  // Some of those may be unvisited. The others are not seen, and this is the first one's obstacle.
  unvisited_meters: Int,
  obstacle: Obstacle?,
}

fn Stretch.new(owner: PlotId, built: House, span: Span, beyond: PlotId?) -> Stretch {
  Stretch {
    owner,
    span,
    beyond,
    height: built.height(),
    face: built.face(span),
    unseen_meters: built.unseen_meters(span),
    unvisited_meters: built.unvisited_meters(span),
    obstacle: built.first_obstacle(span),
  }
}

pub fn Stretch.not_seen_meters(self) -> Int { @unseen_meters - @unvisited_meters }

// Whether its meters aren't all seen, all not seen or all unvisited.
pub fn Stretch.is_mixed(self) -> Bool {
  @unseen_meters > 0 and max(@not_seen_meters(), @unvisited_meters) < @span.length()
}

// How far a crack is from the wall's north or west end, which is the same from both sides.
pub fn Stretch.offset_of(self, crack: Crack) -> Int { crack.meter - @span.from }

pub fn Stretch.spot_at(self, offset: Int) -> Spot { @span.spot(@span.from + offset) }

pub fn Stretch.spots(self) -> List<Spot> {
  claim every spot: Spot { result.has(spot) == @span.has(spot) }

  List.filled_by(@span.length(), offset => @spot_at(offset))
}

// Two people who pace out the same crack may differ by a meter.
pub fn Stretch.has_crack_near(self, offset: Int) -> Bool {
  @face.cracks().any(crack => (@offset_of(crack) - offset).abs() <= 1)
}

// Two rectangles touch in one place at most, so a pair of houses is enough to name their wall.
pub type WallId = shared(Pair) | own(PlotId, Span)

// A shared wall has a `back`, which belongs to the house that was drawn later.
pub data Wall { front: Stretch, back: Stretch? = none }

pub fn Wall.id(self) -> WallId {
  if @back is some(back) { return :shared(Pair(@front.owner, back.owner)) }
  :own(@front.owner, @front.span)
}

pub fn Wall.is_shared(self) -> Bool { @back is not none }

pub fn Wall.stretches(self) -> List<Stretch> {
  if @back is some(back) { [@front, back] } else { [@front] }
}

pub fn Wall.owners(self) -> List<PlotId> {
  if @back is some(back) { [@front.owner, back.owner] } else { [@front.owner] }
}

pub fn Wall.stretch_of(self, owner: PlotId) -> read Stretch? {
  if @front.owner == owner { return @front }
  if @back is some(back) and back.owner == owner { back } else { none }
}

// Whether this meter of a house's outline is part of the wall.
pub spec fn Wall.has(self, owner: PlotId, spot: Spot) -> Bool {
  (@front.owner == owner and @front.span.has(spot))
    or (@back is some(back) and back.owner == owner and back.span.has(spot))
}

pub fn Wall.condition(self) -> Condition {
  claim every stretch in @stretches() { result.is_at_least(stretch.face.condition()) }
  claim any stretch in @stretches() { result == stretch.face.condition() }
  claim if result == :sound {
    every stretch in @stretches() { stretch.face is :seen(_) }
  }

  back = @back else return @front.face.condition()
  worse(@front.face.condition(), back.face.condition())
}

// A shared wall is as high as the taller of its houses. A missing height is assumed.
pub fn Wall.height(self) -> Height {
  ours = @front.height else assumed_height
  theirs = (@back else return ours).height else assumed_height
  if theirs > ours { theirs } else { ours }
}

// A house that has no height might be the taller, however tall its neighbor is.
pub fn Wall.is_height_assumed(self) -> Bool { @stretches().any(stretch => stretch.height is none) }

pub fn Wall.area(self) -> Tenths { @height() * @front.span.length() }

pub fn Wall.is_cracked_through(self) -> Bool {
  claim result
    == (@back is some(far) and any ours in @front.face.cracks() {
      any theirs in far.face.cracks() {
        -1 <= (ours.meter - @front.span.from) - (theirs.meter - far.span.from) <= 1
      }
    })

  back = @back else return false
  @front.face.cracks().any(crack => back.has_crack_near(@front.offset_of(crack)))
}

// The side that a house turns to another plot, if they touch.
pub fn stretch_toward(plot: Plot, other: Plot) -> Stretch? {
  claim if result is some(found) { identical(found.face, face_toward(plot, other)) }

  Stretch(plot.id, try plot.house(), try plot.outline.contact(other.outline), other.id)
}

fn wall_toward(block: Survey, plot: Plot, other: Plot) -> Wall? {
  proved require block.has(plot) and block.has(other)
  claim if result is some(wall) { is_true_to(block, wall) }
  claim if block.share_a_wall(plot, other) {
    result is some(wall) and wall.id() == :shared(Pair(plot.id, other.id))
  } else if plot.is_house() and plot.outline.contact(other.outline) is some(span) {
    result is some(wall) and wall.id() == :own(plot.id, span)
  }

  ours = try stretch_toward(plot, other)
  if not block.share_a_wall(plot, other) { return Wall { front: ours } }
  theirs = try stretch_toward(other, plot)
  if plot.id < other.id {
    Wall { front: ours, back: theirs }
  } else {
    Wall { front: theirs, back: ours }
  }
}

// The parts of a plot's outline that have nothing drawn beyond them.
fn open_spans(block: Survey, plot: Plot) -> List<Span> {
  proved require block.has(plot)
  claim every span in result { is_open(block, plot.outline, span) }
  claim every spot: Spot {
    if plot.outline.has(spot) and block.is_beyond(plot.outline, spot, none) {
      is_among(result, spot)
    }
  }

  var contacts = List<Span>(), spans = List<Span>()
  for _, other in block.plots {
    invariant every spot: Spot {
      is_among(contacts, spot) == any id, done in block.plots {
        not _rest.has(id) and plot.outline.looks_onto(spot, done.outline)
      }
    }

    contacts.push(plot.outline.contact(other.outline) else continue)
  }

  contacts.sort_by(contact => contact.from)
  prove every spot: Spot {
    is_among(contacts, spot) != block.is_beyond(plot.outline, spot, none)
  }

  for side in Side.all {
    spans.append(gaps(contacts, side, plot.outline.length(side)))
  }

  spans
}

// The parts of one side that lie between these contacts.
fn gaps(contacts: [Span], side: Side, length: Length) -> List<Span> {
  proved require every i in 0..contacts.size {
    every j in 0..i { contacts[j].from <= contacts[i].from }
  }

  proved require every contact in contacts { contact.side != side or contact.to <= length }
  claim every span in result { span.side == side and is_gap(contacts, span, length) }
  claim every meter in 0..length {
    is_among(contacts, Spot { side, meter }) or is_among(result, Spot { side, meter })
  }

  var spans = List<Span>(), from = 0
  for at, contact in contacts {
    invariant 0 <= from <= length
      and (from == 0 or is_among(contacts, Spot { side, meter: from - 1 }))
    invariant every i in 0..at { contacts[i].side != side or contacts[i].to <= from }

    if contact.side != side { continue }
    if from < contact.from { spans.push(Span { side, from, to: contact.from }) }
    from = max(from, contact.to)
  }

  if from < length { spans.push(Span { side, from, to: length }) }
  spans
}

spec fn is_among(spans: [Span], spot: Spot) -> Bool {
  any span in spans { span.has(spot) }
}

spec fn is_gap(contacts: [Span], span: Span, length: Length) -> Bool {
  side = span.side
  span.to <= length
    and (span.from == 0 or is_among(contacts, Spot { side, meter: span.from - 1 }))
    and (span.to == length or is_among(contacts, Spot { side, meter: span.to }))
    and every meter in span.from..span.to { not is_among(contacts, Spot { side, meter }) }
}

// Nothing is drawn beyond this span, and it ends only at a corner or at a plot that is.
spec fn is_open(block: Survey, outline: Outline, span: Span) -> Bool {
  (side, length) = (span.side, outline.length(span.side))
  span.to <= length
    and (span.from == 0 or not block.is_beyond(outline, Spot { side, meter: span.from - 1 }, none))
    and (span.to == length or not block.is_beyond(outline, Spot { side, meter: span.to }, none))
    and every meter in span.from..span.to { block.is_beyond(outline, Spot { side, meter }, none) }
}

// The face that a house turns to another plot.
pub spec fn face_toward(plot: Plot, other: Plot) -> Face {
  if plot.use is :house(built) and plot.outline.contact(other.outline) is some(span) {
    built.face(span)
  } else {
    :unvisited
  }
}

// The stretch is all that its house turns to what's beyond it, and has that house's records.
pub spec fn Stretch.is_true_to(self, block: Survey) -> Bool {
  block.plots.get(@owner) is some(plot)
    and plot.use is :house(built)
    and @height == built.height()
    and built.face(@span) returns _
    and identical(@face, built.face(@span))
    and @unseen_meters == built.unseen_meters(@span)
    and if @beyond is some(id) {
      block.plots.get(id) is some(other) and plot.outline.contact(other.outline) == @span
    } else {
      is_open(block, plot.outline, @span)
    }
}

// A wall is shown as shared just if it really is, and its faces are those that were recorded.
pub spec fn is_true_to(block: Survey, wall: Wall) -> Bool {
  is_shared = wall.front.beyond is some(id)
    and block.plots.get(wall.front.owner) is some(a)
    and block.plots.get(id) is some(b)
    and block.share_a_wall(a, b)
  wall.front.is_true_to(block)
    and is_shared == (wall.back is not none)
    and if wall.back is some(back) {
      back.is_true_to(block)
        and wall.front.owner < back.owner
        and wall.front.beyond == back.owner
        and back.beyond == wall.front.owner
    }
}

// Each meter round this house belongs to a wall whose id is here.
spec fn is_walled(block: Survey, plot: Plot, found: Map<WallId, Wall>) -> Bool {
  every spot: Spot {
    if plot.outline.has(spot) {
      any id, _ in found { names_wall_at(block, plot, spot, id) }
    }
  }
}

spec fn names_wall_at(block: Survey, plot: Plot, spot: Spot, id: WallId) -> Bool {
  match id {
    :own(owner, span) => owner == plot.id and span.has(spot)
    :shared(pair) => any _, other in block.plots {
      pair == Pair(plot.id, other.id) and plot.outline.looks_onto(spot, other.outline)
    }
  }
}

// Every meter round every house is in exactly one of these walls.
pub spec fn cover_once(block: Survey, found: Map<WallId, Wall>) -> Bool {
  every owner, plot in block.plots {
    every spot: Spot {
      if plot.is_house() and plot.outline.has(spot) {
        (any _, wall in found { wall.has(owner, spot) }) and every i, a in found {
          every j, b in found {
            if a.has(owner, spot) and b.has(owner, spot) { i == j }
          }
        }
      }
    }
  }
}

proof fn stretches_agree(block: Survey, a: Stretch, b: Stretch, spot: Spot) {
  require a.is_true_to(block),
    b.is_true_to(block),
    a.owner == b.owner,
    a.span.has(spot),
    b.span.has(spot)
  claim a.beyond == b.beyond
  claim a.span == b.span
}

pub proof fn walls_agree(block: Survey, a: Wall, b: Wall, owner: PlotId, spot: Spot) {
  require is_true_to(block, a), is_true_to(block, b), a.has(owner, spot), b.has(owner, spot)
  claim a.id() == b.id()

  if a.stretch_of(owner) is some(first) and b.stretch_of(owner) is some(second) {
    stretches_agree(block, first, second, spot)
  }
}

// Adds one house's walls. One that it shares takes the place of its neighbor's copy.
fn add_walls(edit found: Map<WallId, Wall>, block: Survey, plot: Plot) {
  proved require block.has(plot)
  proved require every id, wall in found { wall.id() == id and is_true_to(block, wall) }
  claim every id, wall in found { wall.id() == id and is_true_to(block, wall) }
  claim every id, _ in old found { found.has(id) }
  claim every _, other in block.plots {
    if block.share_a_wall(plot, other) { found.has(:shared(Pair(plot.id, other.id))) }
  }

  claim if plot.is_house() { is_walled(block, plot, found) }

  built = plot.house() else return
  for span in open_spans(block, plot) {
    found[:own(plot.id, span)] = Wall { front: Stretch(plot.id, built, span, none) }
  }

  for _, other in block.plots {
    invariant every spot: Spot {
      is_to_come = any id, next in block.plots {
        _rest.has(id) and plot.outline.looks_onto(spot, next.outline)
      }

      if plot.outline.has(spot) and not is_to_come {
        any id, _ in found { names_wall_at(block, plot, spot, id) }
      }
    }

    wall = wall_toward(block, plot, other) else continue

    // This wall accounts for every meter that faces the other plot.
    prove every spot: Spot {
      if plot.outline.looks_onto(spot, other.outline) {
        names_wall_at(block, plot, spot, wall.id())
      }
    }

    found[wall.id()] = wall
  }
}

pub fn find_walls(block: Survey) -> Map<WallId, Wall> {
  // Each wall is kept under its own id, so no shared wall is there twice, and none is left out.
  claim every id, wall in result { wall.id() == id and is_true_to(block, wall) }
  claim every _, a in block.plots {
    every _, b in block.plots {
      if block.share_a_wall(a, b) { result.has(:shared(Pair(a.id, b.id))) }
    }
  }

  claim cover_once(block, result)

  var found = Map<WallId, Wall>()
  for _, plot in block.plots { add_walls(edit found, block, plot) }

  prove every owner, _ in block.plots {
    every spot: Spot {
      every i, a in found {
        every j, b in found {
          if a.has(owner, spot) and b.has(owner, spot) { i == j }
        }
      }
    }
  } by {
    walls_agree(block, a, b, owner, spot)
  }

  found
}
