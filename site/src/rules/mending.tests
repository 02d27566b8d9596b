import ./blocks { Cell, describe_side, generated, graded, lone_house, terrace }
import ./face { Crack, Face }
import ./geometry { Span }
import ./survey { Pair }
import ./walls { WallId }

const between = WallId.shared(Pair(1, 2))

fn south(from: Int, to: Int) -> Span { Span { side: :south, from, to } }

fn mark(edit block: Survey, id: WallId) { expect mark_done(edit block, assess(block).walls[id]) }

test "each meter of a mended wall keeps its own material and thickness" {
  var block = lone_house(graded(:failing, cracks: [Crack { meter: 1, width: :gaping }]))
  var expected = lone_house(graded(:sound))
  for (span, entry) in [
    (south(0, 4), face.Entry.material(:round_brick)),
    (south(4, 6), face.Entry.material(:cement_block)),
    (south(3, 5), face.Entry.thickness(60)),
  ] {
    block.enter(1, span, entry)
    expected.enter(1, span, entry)
  }

  mark(edit block, :own(1, south(0, 6)))
  expect block == expected
}

test "a face that nobody saw isn't made sound by mending its wall from the other side" {
  var block = terrace(2)
  describe_side(edit block, 1, :east, graded(:failing))
  far = each(Face.unvisited, Face.not_seen(:no_entry))
  if far is :not_seen(_) { describe_side(edit block, 2, :west, far) }
  mark(edit block, between)
  found = assess(block)
  expect found.walls[between].stretches().map(stretch => stretch.face) == [graded(:sound), far]
  expect found.walls[between].condition() == :unknown and found.repairs.is_empty()
}

test "a wall that has changed since it was asked about isn't marked" {
  var block = terrace(2)
  describe_side(edit block, 1, :east, graded(:damaged))
  asked = assess(block).walls[between]
  match each("graded", "parted", "removed") {
    "graded" => describe_side(edit block, 2, :west, graded(:failing))
    "parted" => block.set_shared(Pair(1, 2), false)
    else => block.remove(2)
  }

  before = copy block
  expect not mark_done(edit block, asked)
  expect block == before
}

test "marking any wall takes away its repair, and leaves all the others as they were" (
  cells: List<Cell>,
  stands_apart: Bool,
  position: u8,
) {
  var block = generated(cells)
  block.set_shared(Pair(1, 2), not stands_apart)
  before = assess(block)
  ids = before.walls.keys().filter(id => before.walls[id].condition().needs_repair())
  if ids.is_empty() { return }
  id = ids[position % ids.size]

  mark(edit block, id)
  after = assess(block)
  expect after.repairs == before.repairs.filter(repair => repair.job != :wall(id))
  expect after.parties.all(party => party.repairs.all(repair => repair.job != :wall(id)))
  expect after.walls.keys() == before.walls.keys()
  expect after.walls.all((other, wall) => other == id or wall == before.walls[other])
  expect after.faults == before.faults and after.water == before.water
}
