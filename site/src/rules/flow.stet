// Follows water through a network of roofs. Nothing here knows about slopes or spouts.
import ./survey { PlotId }

// Where some of a roof's water goes next.
pub type Step = onto(roof: PlotId) | outlet | stuck

pub type Network = Map<PlotId, List<Step>>

// Whether all of a roof's water goes to outlets, or to roofs that are known to drain.
fn empties(steps: [Step], draining: Map<PlotId, Size>) -> Bool {
  not steps.is_empty()
    and steps.all(step => step == :outlet or (step is :onto(next) and draining.has(next)))
}

// Water always has somewhere to go from these roofs, and each step is to an outlet or to another of
// them with a lower rank. A rank can't fall forever, so every route ends at an outlet.
pub spec fn leads_out(network: Network, ranks: Map<PlotId, Size>) -> Bool {
  every roof, rank in ranks {
    network.get(roof) is some(steps) and not steps.is_empty() and every step in steps {
      step == :outlet or (step is :onto(next) and ranks.get(next) is some(lower) and lower < rank)
    }
  }
}

// Returns the roofs whose water all reaches an outlet, ranked from the outlets upward. A roof has
// to earn its place here, so any that's in doubt, or in a loop, is left out.
pub fn draining_roofs(network: Network) -> Map<PlotId, Size> {
  claim leads_out(network, result)

  // There are no false alarms either.
  claim every roof, steps in network {
    if empties(steps, result) { result.has(roof) }
  }

  var ranks = Map<PlotId, Size>()
  loop {
    invariant leads_out(network, ranks) and every _, rank in ranks { rank < ranks.size }

    roof = next_to_drain(network, ranks) else return ranks
    ranks[roof] = ranks.size
  }
}

fn next_to_drain(network: Network, ranks: Map<PlotId, Size>) -> PlotId? {
  claim if result is some(roof) {
    not ranks.has(roof) and network.get(roof) is some(steps) and empties(steps, ranks)
  } else {
    every roof, steps in network { ranks.has(roof) or not empties(steps, ranks) }
  }

  for roof, steps in network {
    if not ranks.has(roof) and empties(steps, ranks) { return roof }
  }

  none
}

// The roofs that water from this one crosses, nearest first and beginning with itself.
pub fn downstream(network: Network, start: PlotId) -> List<PlotId> {
  var reached: List<PlotId> = [start], done = 0
  while done < reached.size {
    for step in network[reached[done]] {
      if step is :onto(next) and not reached.has(next) { reached.push(next) }
    }

    done += 1
  }

  reached
}
