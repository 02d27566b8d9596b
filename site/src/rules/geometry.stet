// The block is laid out on a grid of whole meters. x grows to the east, and y to the south.

pub const max_reach = 200

pub type Coordinate = Int
  where -max_reach <= it <= max_reach, "Give a whole number from -200 to 200."

pub type Length = Int where 1 <= it <= max_reach, "Give a whole number from 1 to 200."

pub table Side | label: Str {
  north        | "North"
  east         | "East"
  south        | "South"
  west         | "West"
}

pub fn Side.opposite(self) -> Side {
  match self {
    :north => :south
    :east => :west
    :south => :north
    :west => :east
  }
}

pub fn Side.runs_east(self) -> Bool { self is :north | :south }

// The meters `from..to` of one side of a rectangle, counted from that side's north or west end.
pub data Span { side: Side, from: Int, to: Int } where 0 <= from < to <= max_reach

// One meter of a side.
pub data Spot { side: Side, meter: Int }

pub fn Span.length(self) -> Int { @to - @from }

pub fn Span.has(self, spot: Spot) -> Bool { spot.side == @side and @from <= spot.meter < @to }

// `meter` counts from the end of the side, and not from the start of the span.
pub fn Span.spot(self, meter: Int) -> Spot {
  claim result.side == @side and result.meter == meter

  Spot { side: @side, meter }
}

pub data Outline { x: Coordinate, y: Coordinate, width: Length, depth: Length }

pub fn Outline.right(self) -> Int { @x + @width }

pub fn Outline.bottom(self) -> Int { @y + @depth }

pub fn Outline.length(self, side: Side) -> Length {
  if side.runs_east() { @width } else { @depth }
}

pub fn Outline.has(self, spot: Spot) -> Bool { 0 <= spot.meter < @length(spot.side) }

// Where on the plan a side's meters are counted from.
pub fn Outline.start(self, side: Side) -> Int {
  if side.runs_east() { @x } else { @y }
}

// How much higher a side's meters are numbered once this outline has become the next.
pub fn Outline.shift_to(self, next: Outline, side: Side) -> Int {
  if @length(side) == next.length(side) { return 0 }
  @start(side) - next.start(side)
}

// Where a spot is once this outline has become the next. It's none unless it's on both.
pub fn Outline.carry(self, spot: Spot, next: Outline) -> Spot? {
  claim every after: Spot { (result == after) == is_same_meter(self, spot, next, after) }
  claim if result is some(after) { is_same_meter(self, spot, next, after) }

  if not @has(spot) { return none }
  carried = Spot { ..spot, meter: spot.meter + @shift_to(next, spot.side) }
  if next.has(carried) { carried } else { none }
}

// Whether the square meter whose north-west corner is at x and y lies inside.
pub fn Outline.covers(self, x: Int, y: Int) -> Bool { @x <= x < @right() and @y <= y < @bottom() }

pub fn Outline.overlaps(self, other: Outline) -> Bool {
  @x < other.right() and other.x < @right() and @y < other.bottom() and other.y < @bottom()
}

// Whether the other outline has the square of ground that's just outside this spot.
pub spec fn Outline.looks_onto(self, spot: Spot, other: Outline) -> Bool {
  (x, y) = match spot.side {
    :north => (@x + spot.meter, @y - 1)
    :south => (@x + spot.meter, @y + @depth)
    :west => (@x - 1, @y + spot.meter)
    :east => (@x + @width, @y + spot.meter)
  }

  @has(spot) and other.x <= x < other.x + other.width and other.y <= y < other.y + other.depth
}

// The part of this outline that runs along the other. Corners that only meet don't count.
pub fn Outline.contact(self, other: Outline) -> Span? {
  claim every spot: Spot {
    (result is some(span) and span.has(spot)) == (@looks_onto(spot, other) and not @overlaps(other))
  }

  (west, east) = (max(@x, other.x) - @x, min(@right(), other.right()) - @x)
  (north, south) = (max(@y, other.y) - @y, min(@bottom(), other.bottom()) - @y)
  if west < east {
    if other.bottom() == @y { return Span { side: :north, from: west, to: east } }
    if other.y == @bottom() { return Span { side: :south, from: west, to: east } }
  }

  if north < south {
    if other.right() == @x { return Span { side: :west, from: north, to: south } }
    if other.x == @right() { return Span { side: :east, from: north, to: south } }
  }

  none
}

// Whether each meter that's left along a neighbor is opposite the same part of it, once this
// outline has become the next.
pub fn Outline.stays_opposite(self, neighbor: Outline, next: Outline) -> Bool {
  side = (@contact(neighbor) else return false).side
  has_moved_along = @length(side) == next.length(side) and @start(side) != next.start(side)
  next.contact(neighbor)?.side == side and not has_moved_along
}

// Whether two spots are one meter of wall, before and after an outline changes. A side that keeps
// its length has moved with its house. Any other was corrected, and stays where it is on the plan.
pub spec fn is_same_meter(was: Outline, before: Spot, now: Outline, after: Spot) -> Bool {
  side = before.side
  if after.side != side or not was.has(before) or not now.has(after) { return false }
  if was.length(side) == now.length(side) { return before.meter == after.meter }
  if side.runs_east() { return was.x + before.meter == now.x + after.meter }
  was.y + before.meter == now.y + after.meter
}

// Two neighbors agree on whether they touch, on which sides, where and for how far.
pub proof fn contact_is_mutual(a: Outline, b: Outline) {
  claim (a.contact(b) is none) == (b.contact(a) is none)
  claim if a.contact(b) is some(ours) and b.contact(a) is some(theirs) {
    theirs.side == ours.side.opposite()
      and theirs.length() == ours.length()
      and a.start(ours.side) + ours.from == b.start(theirs.side) + theirs.from
  }
}

pub proof fn ground_in_common_is_an_overlap(a: Outline, b: Outline, x: Int, y: Int) {
  claim if a.covers(x, y) and b.covers(x, y) { a.overlaps(b) }
}

test "a contact is measured from each outline's own corner" {
  long = Outline { x: 0, y: 0, width: 4, depth: 9 }
  short = Outline { x: 4, y: 6, width: 3, depth: 5 }
  expect long.contact(short) == Span { side: :east, from: 6, to: 9 }
  expect short.contact(long) == Span { side: :west, from: 0, to: 3 }
  expect long.contact(Outline { ..short, y: 9 }) is none
  expect long.contact(Outline { ..short, x: 5 }) is none
}
