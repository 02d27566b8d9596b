// Moves or resizes a plot, whether by the form or by a drag, and asks before it cuts off any damage.
import widgets/dialog
import ./notebook
import ./rules/geometry { Outline, Spot }
import ./rules/survey { NeedsAgreement, PlotId }
import ./wording

// It asks again if more would be lost by the time of the answer, as after an entry in another tab.
pub fn place(id: PlotId, outline: Outline) {
  var agreed = List<Spot>()
  loop {
    notebook.place(id, outline, agreed) catch NeedsAgreement(needed) {
      if not await confirm_losing(id, needed.meters) { return }
      agreed = needed.meters
      continue
    }

    return
  }
}

fn confirm_losing(house: PlotId, meters: [Spot]) -> Bool {
  await dialog.confirm(
    "Cut off meters that are damaged or failing?",
    detail: wording.losses(notebook.block, notebook.found, house, meters),
    accept: "Cut them off",
    is_destructive: true,
  )
}
