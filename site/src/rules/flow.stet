// Follows water through a network of roofs. Nothing here knows about slopes or spouts.
import ./survey { PlotId }

part proofs/flow

// Where some of a roof's water goes next.
pub type Step = onto(roof: PlotId) | outlet | stuck

pub type Network = Map<PlotId, List<Step>>

// Whether all of a roof's water goes to outlets, or to roofs that are known to drain.
fn empties(steps: [Step], draining: Map<PlotId, Size>) -> Bool {
  not steps.is_empty()
    and steps.all(step => step == :outlet or (step is :onto(next) and draining.has(next)))
}

// Water always has somewhere to go from these roofs, and each step is to an outlet or to another of
// them with a lower rank. A rank can't fall forever, so every route ends at an outlet.
pub spec fn leads_out(network: Network, ranks: Map<PlotId, Size>) -> Bool {
  every roof, rank in ranks {
    network.get(roof) is some(steps) and not steps.is_empty() and every step in steps {
      step == :outlet or (step is :onto(next) and ranks.get(next) is some(lower) and lower < rank)
    }
  }
}

pub spec fn has_no_false_alarm(network: Network, ranks: Map<PlotId, Size>) -> Bool {
  every roof, steps in network {
    if empties(steps, ranks) { ranks.has(roof) }
  }
}

// Returns the roofs whose water all reaches an outlet, ranked from the outlets upward. A roof has
// to earn its place here, so any that's in doubt, or in a loop, is left out.
pub fn draining_roofs(network: Network) -> Map<PlotId, Size> {
  claim leads_out(network, result)
  claim has_no_false_alarm(network, result)

  var ranks = Map<PlotId, Size>()
  loop {
    invariant leads_out(network, ranks) and every _, rank in ranks { rank < ranks.size }

    roof = next_to_drain(network, ranks) else return ranks
    ranks[roof] = ranks.size
  }
}

fn next_to_drain(network: Network, ranks: Map<PlotId, Size>) -> PlotId? {
  claim if result is some(roof) {
    not ranks.has(roof) and network.get(roof) is some(steps) and empties(steps, ranks)
  } else {
    every roof, steps in network { ranks.has(roof) or not empties(steps, ranks) }
  }

  for roof, steps in network {
    if not ranks.has(roof) and empties(steps, ranks) { return roof }
  }

  none
}

pub spec fn pours_onto(network: Network, roof: PlotId, next: PlotId) -> Bool {
  network.get(roof) is some(steps) and steps.has(:onto(next))
}

spec data Hops { count: Int }

// Whether some of one roof's water crosses another. Every roof reaches itself.
pub spec fn reaches(network: Network, from: PlotId, to: PlotId) -> Bool {
  opaque

  any hops: Hops { reaches_within(network, from, to, hops.count) }
}

spec fn reaches_within(network: Network, from: PlotId, to: PlotId, hops: Int) -> Bool {
  decreases hops

  from == to
    or (hops > 0 and any next: PlotId {
      pours_onto(network, from, next) and reaches_within(network, next, to, hops - 1)
    })
}

pub spec fn is_in_a_loop(network: Network, roof: PlotId) -> Bool {
  any next: PlotId {
    pours_onto(network, roof, next) and reaches(network, next, roof)
  }
}

// Some water can't leave this roof, or lands where there's no outlet, or comes back to it.
pub spec fn is_dead_end(network: Network, roof: PlotId) -> Bool {
  network.get(roof) is some(steps)
    and (steps.is_empty() or steps.has(:stuck) or is_in_a_loop(network, roof))
}

// The roofs that water from this one crosses, nearest first and beginning with itself.
pub fn downstream(network: Network, start: PlotId) -> List<PlotId> {
  claim every roof: PlotId { result.has(roof) == reaches(network, start, roof) }

  var reached: List<PlotId> = [start], done = 0
  while done < reached.size {
    // Only roofs that the water reaches are listed.
    invariant reached.has(start) and every roof in reached { reaches(network, start, roof) }

    // Those that are done pour onto no others.
    invariant every i in 0..done {
      every next: PlotId {
        if pours_onto(network, reached[i], next) { reached.has(next) }
      }
    }

    from = reached[done]
    for at, step in network[from] {
      // A roof that's added is reached by way of this one.
      invariant every roof in reached { reaches(network, start, roof) }
      invariant every i in 0..at {
        if network[from][i] is :onto(next) { reached.has(next) }
      }

      if step is :onto(next) and not reached.has(next) {
        proof reaches_further(network, start, from, next)
        reached.push(next)
      }
    }

    done += 1
  }

  prove every roof: PlotId {
    if reaches(network, start, roof) { reached.has(roof) }
  } by {
    stays_among(network, reached, start, roof)
  }

  reached
}
