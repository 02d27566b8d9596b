// Lemmas about which roofs reach which.
part of flow

proof fn within_is_enough(network: Network, from: PlotId, to: PlotId, hops: Hops) {
  require reaches_within(network, from, to, hops.count)
  claim reaches(network, from, to)
}

pub proof fn reaches_itself(network: Network, roof: PlotId) { claim reaches(network, roof, roof) }

proof fn hops_add_up(network: Network, a: PlotId, b: PlotId, c: PlotId, first: Int, second: Int) {
  require reaches_within(network, a, b, first), reaches_within(network, b, c, second)
  decreases first
  claim reaches(network, a, c)

  if a != b {
    prove every next: PlotId {
      if pours_onto(network, a, next) and reaches_within(network, next, b, first - 1) {
        reaches(network, a, c)
      }
    } by {
      hops_add_up(network, next, b, c, first - 1, second)
      reaches_by_way_of(network, a, next, c)
    }
  }
}

proof fn reaches_by_way_of(network: Network, from: PlotId, next: PlotId, to: PlotId) {
  require pours_onto(network, from, next), reaches(network, next, to)
  claim reaches(network, from, to)

  prove every hops: Hops {
    if reaches_within(network, next, to, hops.count) { reaches(network, from, to) }
  } by {
    within_is_enough(network, from, to, Hops { count: max(hops.count, 0) + 1 })
  }
}

pub proof fn reaches_onward(network: Network, a: PlotId, b: PlotId, c: PlotId) {
  require reaches(network, a, b), reaches(network, b, c)
  claim reaches(network, a, c)

  prove every first: Hops {
    every second: Hops {
      if reaches_within(network, a, b, first.count)
          and reaches_within(network, b, c, second.count) {
        reaches(network, a, c)
      }
    }
  } by {
    hops_add_up(network, a, b, c, first.count, second.count)
  }
}

proof fn reaches_further(network: Network, from: PlotId, last: PlotId, next: PlotId) {
  require reaches(network, from, last), pours_onto(network, last, next)
  claim reaches(network, from, next)

  reaches_by_way_of(network, last, next, next)
  reaches_onward(network, from, last, next)
}

spec fn keep_their_water(network: Network, roofs: [PlotId]) -> Bool {
  every roof in roofs {
    every next: PlotId {
      if pours_onto(network, roof, next) { roofs.has(next) }
    }
  }
}

proof fn stays_within(network: Network, roofs: [PlotId], from: PlotId, to: PlotId, hops: Int) {
  require keep_their_water(network, roofs), roofs.has(from), reaches_within(network, from, to, hops)
  decreases hops
  claim roofs.has(to)

  prove every next: PlotId {
    if hops > 0
        and pours_onto(network, from, next)
        and reaches_within(network, next, to, hops - 1) {
      roofs.has(to)
    }
  } by {
    stays_within(network, roofs, next, to, hops - 1)
  }
}

proof fn stays_among(network: Network, roofs: [PlotId], from: PlotId, to: PlotId) {
  require keep_their_water(network, roofs), roofs.has(from), reaches(network, from, to)
  claim roofs.has(to)

  prove every hops: Hops {
    if reaches_within(network, from, to, hops.count) { roofs.has(to) }
  } by {
    stays_within(network, roofs, from, to, hops.count)
  }
}

// A roof that both feeds a loop and is fed by it is in that loop.
pub proof fn shares_the_loop(network: Network, roof: PlotId, other: PlotId) {
  require is_in_a_loop(network, roof), reaches(network, roof, other), reaches(network, other, roof)
  claim is_in_a_loop(network, other)

  if other != roof {
    prove every next: PlotId {
      if reaches(network, next, roof) { reaches(network, next, other) }
    } by {
      reaches_onward(network, next, roof, other)
    }
  }
}

// A roof that doesn't drain is a dead end, or pours onto another that doesn't drain. That one can't
// reach it again, so it has fewer roofs `ahead` of it, and following them has to stop.
pub proof fn trapped_water_ends(
  network: Network,
  ranks: Map<PlotId, Size>,
  roof: PlotId,
  ahead: [PlotId],
) {
  require has_no_false_alarm(network, ranks), network.has(roof), not ranks.has(roof)
  require every from: PlotId {
    every next: PlotId {
      if pours_onto(network, from, next) { network.has(next) }
    }
  }

  require every other: PlotId {
    if reaches(network, roof, other) and network.has(other) { ahead.has(other) }
  }

  decreases ahead.size
  claim any end: PlotId { reaches(network, roof, end) and is_dead_end(network, end) }

  reaches_itself(network, roof)
  if not is_dead_end(network, roof) {
    prove every next: PlotId {
      if pours_onto(network, roof, next) and not ranks.has(next) {
        any end: PlotId { reaches(network, roof, end) and is_dead_end(network, end) }
      }
    } by {
      prove every other: PlotId {
        if reaches(network, next, other) { reaches(network, roof, other) }
      } by {
        reaches_by_way_of(network, roof, next, other)
      }

      trapped_water_ends(network, ranks, next, ahead.filter(other => other != roof))
    }
  }
}
