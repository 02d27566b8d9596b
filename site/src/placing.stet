// Moves or resizes a plot, from the form or by a drag, and asks before that cuts off any damage.
import widgets/dialog
import ./notebook
import ./rules/geometry { Outline, Spot }
import ./rules/survey { NeedsAgreement, PlotId }
import ./wording

// It asks again if more would be lost by the time of the answer, as after an entry in another tab.
pub fn place(id: PlotId, outline: Outline) {
  var at_stake = attempt(id, outline, [])
  while at_stake is some(meters) and await confirm_losing(id, meters) {
    at_stake = attempt(id, outline, meters)
  }
}

// Makes the change, or else returns the meters that have to be agreed to first.
fn attempt(id: PlotId, outline: Outline, agreed: [Spot]) -> List<Spot>? {
  notebook.place(id, outline, agreed) catch NeedsAgreement(needed) { return needed.meters }
  none
}

fn confirm_losing(house: PlotId, meters: [Spot]) -> Bool {
  await dialog.confirm(
    "Cut off meters that are damaged or failing?",
    detail: wording.losses(notebook.block, notebook.found, house, meters),
    accept: "Cut them off",
    is_destructive: true,
  )
}
