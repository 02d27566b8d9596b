import ./blocks {
  as_older_save, block_with, built_of, describe_side, graded, meter_of, shared_wall,
}
import ./condition { Grade }
import ./face { Findings, Material }
import ./geometry { Coordinate, Length, Span, Spot }
import ./queries { conflicts }

test "a confirmed wall is queried again when a face changes" {
  var block = block_with(graded(:sound), graded(:damaged))
  wall = shared_wall(block)
  block.confirm(wall)
  expect block.open_queries(shared_wall(block)) == []
  describe_side(edit block, 2, :west, graded(:failing))
  expect block.open_queries(shared_wall(block)) == [:grades_differ(:sound, :failing)]
}

test "a wall stays confirmed when a correction leaves both of its faces as they were" {
  cracks = [Crack { meter: 2 }]
  var block = block_with(graded(:worn, cracks: cracks), graded(:failing, cracks: cracks))
  wall = shared_wall(block)
  block.confirm(wall)
  (id, side, grade): (Int, Side, Grade) = each((1, :east, :worn), (2, :west, :failing))
  block.place(id, Outline { ..block.plots[id].outline, y: -2, depth: 6 })
  expect block.open_queries(shared_wall(block)) == []

  // The crack's old number is now another part of the wall.
  describe_side(edit block, id, side, graded(grade, cracks: cracks))
  expect block.open_queries(shared_wall(block)) == [:grades_differ(:worn, :failing)]
}

test "a move brings back a confirmed query only if a crack gapes in the wall" {
  (width, is_asked): (face.Width, Bool) = each((:hairline, false), (:gaping, true))
  var block = block_with(
    graded(:worn, cracks: [Crack { meter: 2 }]),
    graded(:failing, cracks: [Crack { meter: 1, width }]),
  )
  wall = shared_wall(block)
  block.confirm(wall)
  id = each(1, 2)
  block.place(id, Outline { ..block.plots[id].outline, y: each(-1, 1) })
  expect block.open_queries(shared_wall(block)).has(:grades_differ(:worn, :failing)) == is_asked
}

test "a confirmation doesn't follow a house round to its neighbor's other side" {
  var block = block_with(graded(:sound), graded(:damaged))
  describe_side(edit block, 1, :west, graded(:sound))
  describe_side(edit block, 2, :east, graded(:damaged))
  wall = shared_wall(block)
  block.confirm(wall)
  stops: List<Coordinate> = each([8], [20, 8])
  for x in stops { block.place(1, Outline { ..block.plots[1].outline, x }) }
  expect block.open_queries(shared_wall(block)) == [:grades_differ(:sound, :damaged)]
}

type HouseId = Int where 1 <= it <= 2
type Meter = Int where 0 <= it <= 3
type Shift = Int where -2 <= it <= 2

type Step =
  | confirm
  | move(HouseId, Shift)
  | correct_north_edge(HouseId, Shift)
  | mark(HouseId, Meter, face.Width)

// What's asked about a wall, without saying how far along it a crack is.
fn questions(block: Survey, wall: Wall) -> List<Query> {
  conflicts(block, wall).map(query => if query is :one_sided_crack(seen_by, _) {
    Query.one_sided_crack(seen_by, 0)
  } else {
    query
  })
}

test "whatever is moved, corrected or marked, only a query that was confirmed goes unasked" (
  steps: List<Step>,
) {
  gaping = [Crack { meter: 2, width: :gaping }]
  var block =
    block_with(graded(:worn, cracks: [Crack { meter: 2 }]), graded(:failing, cracks: gaping))
  var answered = List<Query>()
  for step in [Step.confirm] + steps {
    before = walls.find_walls(block).get(:shared(Pair(1, 2))) else return
    match step {
      :confirm => {
        block.confirm(before)
        answered = questions(block, before)
      }
      :move(id, shift) | :correct_north_edge(id, shift) => {
        was = copy block.plots[id].outline
        y = Coordinate.of(was.y + shift) else continue
        depth =
          Length.of(if step is :move(_, _) { was.depth } else { was.depth - shift }) else continue
        agreed = List.filled_by(was.depth, meter => Spot {
          side: if id == 1 { :east } else { :west },
          meter,
        })

        block.place(id, Outline { ..was, y, depth }, agreed: agreed) catch :cuts_off_records {
          continue
        }
      }
      :mark(id, meter, width) => if before.stretch_of(id) is some(stretch)
          and meter < stretch.span.length() {
        block.enter(id, stretch.span, :crack(Crack { meter: stretch.span.from + meter, width }))
      }
    }

    wall = walls.find_walls(block).get(:shared(Pair(1, 2))) else return
    expect block.open_queries(wall) == conflicts(block, wall) or questions(block, wall) == answered
  }
}

type Gauge = Int where 39 <= it <= 41

type DetailStep =
  | confirm
  | slide(HouseId, Shift)
  | build(HouseId, Meter, Material)
  | thicken(HouseId, Meter, Gauge)
  | thin(HouseId, Meter)

// Compares the two houses' records square by square of the plan, with none of the code's walls.
fn disagreements(block: Survey) -> Set<Text> {
  (west, east) = (block.plots[1], block.plots[2])
  var found = Set<Text>()
  for y in max(west.outline.y, east.outline.y)..min(west.outline.y, east.outline.y) + 4 {
    (a, b) = (findings_at(west, :east, y), findings_at(east, :west, y))
    if a.material is some(ours) and b.material is some(theirs) and ours != theirs {
      found.add("{ours.name} {theirs.name}")
    }

    if a.thickness is some(ours) and b.thickness is some(theirs) and (ours - theirs).abs() > 10 {
      found.add("{ours} {theirs}")
    }
  }

  found
}

fn findings_at(plot: Plot, side: Side, y: Int) -> Findings {
  record = plot.house()?.face_at(Spot { side, meter: y - plot.outline.y })
  if record is some(:seen(found)) { found } else { panic("every meter was graded") }
}

test "two meters that are opposite and disagree are queried, until that's been confirmed" (
  steps: List<DetailStep>,
) {
  var block = block_with(built_of(:round_brick, 30), built_of(:round_brick, 30))
  var answered = Set<Text>()
  for step in steps {
    match step {
      :confirm => {
        wall = shared_wall(block)
        block.confirm(wall)
        answered = disagreements(block)
      }
      :slide(id, shift) => block.place(id, Outline { ..block.plots[id].outline, y: shift / 2 })
      :build(id, meter, material) => block.enter(id, meter_of(id, meter), :material(material))
      :thicken(id, meter, gauge) => block.enter(id, meter_of(id, meter), :thickness(gauge))
      :thin(id, meter) => block.enter(id, meter_of(id, meter), :thickness(30))
    }

    is_asked = not block.open_queries(shared_wall(block)).is_empty()
    if disagreements(block).any(found => not answered.has(found)) { expect is_asked }
    if disagreements(block).is_empty() or step == :confirm { expect not is_asked }
  }
}

// A crack gapes in the last of the east side's 4 meters. Opposite, the first two are worn.
fn half_seen_wall() -> Survey {
  gaping = Crack { meter: 3, width: :gaping }
  var block = block_with(graded(:failing, cracks: [gaping]), graded(:worn))
  block.enter(2, Span { side: :west, from: 2, to: 4 }, :not_seen(:no_entry))
  block
}

fn confirm_shared(edit block: Survey) {
  wall = shared_wall(block)
  block.confirm(wall)
}

fn look_at(edit block: Survey, meter: Meter) { block.enter(2, meter_of(2, meter), :grade(:worn)) }

test "a confirmation outlasts seeing any meter but the one opposite its crack, and a correction" {
  var block = half_seen_wall()
  confirm_shared(edit block)
  for id in each(List<HouseId>(), [1], [1, 2]) {
    block.place(id, Outline { ..block.plots[id].outline, y: -1, depth: 5 })
  }

  offset = shared_wall(block).front.span.length() - 1
  last = block.plots[2].outline.depth - 1
  block.enter(2, Span { side: :west, from: last - 1, to: last }, :grade(:worn))
  expect block.open_queries(shared_wall(block)) == []
  block.enter(2, Span { side: :west, from: last, to: last + 1 }, :grade(:worn))
  expect block.open_queries(shared_wall(block))
    == [:grades_differ(:failing, :worn), :one_sided_crack(1, offset)]
}

test "seeing the meter opposite leaves a wall confirmed if a crack beside that one matches" {
  var block = half_seen_wall()
  look_at(edit block, 2)
  block.enter(2, meter_of(2, 2), :crack(Crack { meter: 2 }))
  confirm_shared(edit block)
  look_at(edit block, 3)
  expect block.open_queries(shared_wall(block)) == []
}

test "confirming one crack doesn't cover another, whose opposite is seen later" {
  var block = half_seen_wall()
  block.enter(1, meter_of(1, 0), :crack(Crack { meter: 0, width: :gaping }))
  confirm_shared(edit block)
  expect block.open_queries(shared_wall(block)) == []
  look_at(edit block, 3)
  expect block.open_queries(shared_wall(block)).has(:one_sided_crack(1, 3))
}

test "an older save's confirmation doesn't cover a crack whose opposite is seen later, by any way" {
  var block = half_seen_wall()
  look_at(edit block, 3)
  block.start_year(2026, 2027)
  block.see_as_it_was(1, Span { side: :east, from: 0, to: 4 })
  look_at(edit block, 0)
  confirm_shared(edit block)
  block = json.decode<Survey>(as_older_save(block))
  expect block.open_queries(shared_wall(block)) == []
  if each(true, false) { look_at(edit block, 3) } else { block.see_as_it_was(2, meter_of(2, 3)) }
  expect block.open_queries(shared_wall(block)).has(:one_sided_crack(1, 3))
}
