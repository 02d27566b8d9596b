// Makes a change that may lose damaged or failing meters, once the surveyor has agreed to that.
import ./rules/geometry { Spot }
import ./rules/survey { NeedsAgreement }

// `change` is given the meters that have been agreed to, and `ask` those that have to be. It asks
// again if more would be lost by the time of the answer, as after an entry in another tab. Returns
// false if the answer is no.
pub fn change_if_agreed<E>(
  change: fn([Spot]) fails NeedsAgreement | E,
  ask: fn([Spot]) -> Bool,
) -> Bool fails E {
  var at_stake = attempt(change, [])
  while at_stake is some(meters) {
    if not await ask(meters) { return false }
    at_stake = attempt(change, meters)
  }

  true
}

// Makes the change, or else returns the meters that have to be agreed to first.
fn attempt<E>(change: fn([Spot]) fails NeedsAgreement | E, agreed: [Spot]) -> List<Spot>? fails E {
  change(agreed) catch NeedsAgreement(needed) { return needed.meters }
  none
}
