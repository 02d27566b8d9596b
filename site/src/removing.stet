// Removes a plot, and asks before that loses any damage.
import widgets/dialog
import widgets/toasts
import ./cursor
import ./notebook
import ./rules/geometry { Spot }
import ./rules/survey { NeedsAgreement, PlotId }
import ./wording

// It asks again if more would be lost by the time of the answer, as after an entry in another tab.
pub action remove(id: PlotId) {
  skip if running

  name = name_of(id) else return
  var at_stake = attempt(id, [])
  while at_stake is some(meters) {
    // Another tab may have removed this house meanwhile, or opened a block that reuses its id.
    if not await confirm_removing(id, meters) or name_of(id) != name { return }
    at_stake = attempt(id, meters)
  }

  toasts.show("{name} was removed. Undo brings it back.")
  cursor.show_block()
}

fn name_of(id: PlotId) -> Text? { notebook.block.plots.get(id)?.name }

// Removes the plot, or else returns the meters that have to be agreed to first.
fn attempt(id: PlotId, agreed: [Spot]) -> List<Spot>? {
  notebook.remove(id, agreed) catch NeedsAgreement(needed) { return needed.meters }
  none
}

fn confirm_removing(house: PlotId, meters: [Spot]) -> Bool {
  await dialog.confirm(
    "Remove {notebook.block.name_of(house)}, with meters that are damaged or failing?",
    detail: wording.losses(notebook.block, notebook.found, house, meters),
    accept: "Remove",
    is_destructive: true,
  )
}
