import ./blocks { Cell, generated }
import ./example { example_block }

test "the example has three parties, whose costs were worked out by hand" {
  block = example_block()
  found = assess(block)
  expect block.names_of(found.trapped_roofs()) == ["Cissé", "Diarra"]
  expect found.parties.map(party => (party.households, party.cost())) == [
    (Set.of([1, 2]), 279_000),    // 6 m by 6.2 m to rebuild
    (Set.of([4, 6, 7]), 75_000),  // 12 m by 3 m to patch, and a spout
    (Set.of([3, 5, 8]), 49_000),  // 5 m by 3.4 m to patch, and a drain
  ]
}

test "each urgent repair is in just one party, and no other is in any" (cells: List<Cell>) {
  found = assess(generated(cells))
  arranged = found.parties.flat_map(party => party.repairs)
  for repair in found.repairs {
    expect arranged.count(other => other.job == repair.job) == if repair.is_urgent { 1 } else { 0 }
  }
}
