fn among(households: [PlotId], cost: Int, is_urgent: Bool = true) -> Repair {
  Repair {
    job: :drainage(households[0], :no_spout),
    work: :spout,
    is_urgent,
    cost,
    payers: households,
    households: Set.of(households),
  }
}

fn summary(listed: [Repair]) -> List<(Set<PlotId>, Int)> {
  form_parties(listed).map(party => (party.households, party.cost()))
}

test "a repair that links two parties makes them one" {
  listed = [among([1, 2], 1), among([5], 10), among([3, 4], 100), among([2, 3], 1000)]
  expect summary(listed) == [(Set.of([5]), 10), (Set.of([1, 2, 3, 4]), 1101)]
}

test "a repair that can wait ties nobody together" {
  listed = [among([1], 1), among([2], 10), among([1, 2], 100, is_urgent: false)]
  expect summary(listed) == [(Set.of([1]), 1), (Set.of([2]), 10)]
}
