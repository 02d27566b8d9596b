fn network_of(steps: [List<Step>]) -> Network {
  var network = Network()
  for roof, its_steps in steps { network[roof] = its_steps }
  network
}

test "water drains across several roofs, whatever their order" {
  network = network_of([[:onto(1)], [:onto(2)], [:outlet]])
  expect draining_roofs(network).keys() == [2, 1, 0]
  expect downstream(network, 0) == [0, 1, 2] and downstream(network, 2) == [2]
}

test "a roof doesn't drain if any part of its water is stuck" {
  network = network_of([[:outlet, :onto(1)], [:stuck], [], [:outlet]])
  expect draining_roofs(network).keys() == [3]
}

test "roofs that feed each other don't drain, and nor do those above them" {
  network = network_of([[:onto(1)], [:onto(2)], [:onto(1)]])
  expect draining_roofs(network).is_empty()
  expect downstream(network, 0) == [0, 1, 2]
}
