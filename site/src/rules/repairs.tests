import ./blocks { Cell, add, describe_side, generated, graded, set_roof, terrace }
import ./face { Crack }
import ./height { Height }
import ./runoff { Runoff }
import ./survey { Pair, Survey }

fn repairs_in(block: Survey) -> List<Repair> {
  all_walls = walls.find_walls(block)
  list_repairs(
    all_walls,
    faults.find_faults(block, all_walls.values(), Runoff(block)),
    block.prices,
  )
}

test "a shared wall is priced once, by its worse face, and two back to back are priced apart" {
  var block = terrace(2)
  describe_side(edit block, 1, :east, graded(:worn))
  describe_side(edit block, 2, :west, graded(:damaged))
  expect repairs_in(block).map(repair => (repair.cost, repair.share_of(1))) == [(24_000, 12_000)]
  block.set_shared(Pair(1, 2), false)
  expect repairs_in(block).map(repair => (repair.cost, repair.share_of(1)))
    == [(6000, 6000), (24_000, 0)]
}

test "a shared wall takes 3 m for a missing height, and is then assumed whichever is taller" {
  (ours, theirs, cost): (Height?, Height?, Int) =
    each((none, none, 6000), (2.5, none, 6000), (none, 5.0, 10_000), (2.5, 2.0, 5000))
  var block = terrace(2)
  block.change_house(1, built => built.set_height(ours))
  block.change_house(2, built => built.set_height(theirs))
  describe_side(edit block, 1, :east, graded(:worn))
  expect repairs_in(block).map(repair => repair.cost) == [cost]
  expect walls.find_walls(block)[:shared(Pair(1, 2))].is_height_assumed()
    == (theirs is none or ours is none)
}

test "a damaged wall becomes urgent when a crack goes through it" {
  var block = terrace(2)
  describe_side(edit block, 1, :east, graded(:damaged, cracks: [Crack { meter: 1 }]))
  expect not repairs_in(block)[0].is_urgent
  describe_side(edit block, 2, :west, graded(:worn, cracks: [Crack { meter: 1 }]))
  expect repairs_in(block)[0].is_urgent
}

test "a soaked wall is urgent if it's damaged, and brings in the roofs above without charging them" {
  var block = terrace(2)
  _ = add(edit block, :street, 8, 0)
  set_roof(edit block, 1, :east)
  set_roof(edit block, 2, :east, spouts: [(:east, 2, :broken)])
  describe_side(edit block, 2, :east, graded(:worn))
  expect repairs_in(block).map(repair => repair.is_urgent) == [true, false]
  describe_side(edit block, 2, :east, graded(:damaged))
  expect repairs_in(block).map(repair => repair.work) == [:spout, :patch]
  for repair in repairs_in(block) {
    expect repair.is_urgent and repair.payers == [2] and repair.households == Set.of([1, 2])
  }
}

test "the households' shares of each repair add up to its cost" (cells: List<Cell>) {
  block = generated(cells)
  for repair in repairs_in(block) {
    expect block.houses().sum(plot => repair.share_of(plot.id)) == repair.cost
  }
}

test "no job is listed twice" (cells: List<Cell>) {
  jobs = repairs_in(generated(cells)).map(repair => repair.job)
  expect Set.of(jobs).size == jobs.size
}

// The cost and the payers of a fault at plot 2, which has the water of roofs 1 and 3.
fn bill_for(cause: Cause) -> (Int, List<PlotId>)? {
  repair =
    try drainage_repair(Fault { place: 2, cause, sources: [1, 3], soaks: [] }, Map(), Rates {})
  (repair.cost, repair.payers)
}

test bill_for {
  :slope_unrecorded  => none
  :unmapped_ground   => none
  :height_unrecorded => none
  :unmeasured_drop   => none
  :hollow            => some((25_000, [2]))
  :higher_roof       => some((25_000, [2]))
  :circling          => some((25_000, [1, 3]))
  :closed_courtyard  => some((15_000, [1, 3]))
  :no_spout          => some((3000, [2]))
  :blocked_spout     => some((3000, [2]))
  :broken_spout      => some((3000, [2]))
  :spout_at_a_wall   => some((3000, [2]))
  :spare_spout       => some((3000, [2]))
}
