import ./blocks { block_with, built_of, graded, meter_of, shared_wall }
import ./face { Crack }

fn queried(front: Face, back: Face) -> List<Query> {
  block = block_with(front, back)
  conflicts(block, shared_wall(block))
}

test "grades are queried once they're two steps apart" {
  expect queried(graded(:sound), graded(:worn)) == []
  expect queried(graded(:sound), graded(:damaged)) == [:grades_differ(:sound, :damaged)]
  expect queried(graded(:failing), graded(:worn)) == [:grades_differ(:failing, :worn)]
  expect queried(graded(:failing), :not_seen(:covered)) == []
}

test "material and thickness are queried only if both sides gave them" {
  ours = built_of(:round_brick, 40)
  expect queried(ours, built_of(none, none)) == []
  expect queried(ours, built_of(:round_brick, 50)) == []
  expect queried(ours, built_of(:cement_block, 51)) == [
    :details_differ(:materials(:round_brick, :cement_block)),
    :details_differ(:thicknesses(40, 51)),
  ]
}

test "a gaping crack is queried unless the other side has a crack there" {
  gaping = graded(:failing, cracks: [Crack { meter: 3, width: :gaping }])
  expect queried(graded(:damaged), gaping) == [:one_sided_crack(2, 3)]
  expect queried(graded(:damaged, cracks: [Crack { meter: 2 }]), gaping) == []
}

test "a gaping crack isn't queried opposite a meter that's unvisited, or is only remembered" {
  var block = block_with(graded(:worn), graded(:worn))
  block.start_year(2026, 2027)
  (near, far): (PlotId, PlotId) = each((1, 2), (2, 1))
  block.enter(far, meter_of(far, 2), :grade(:damaged))
  for entry in [face.Entry.grade(:failing), :crack(Crack { meter: 3, width: :gaping })] {
    block.enter(near, meter_of(near, 3), entry)
  }

  expect conflicts(block, shared_wall(block)) == []
  block.enter(far, meter_of(far, 3), :grade(:damaged))
  expect conflicts(block, shared_wall(block)) == [:one_sided_crack(near, 3)]
}
