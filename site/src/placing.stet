// Moves or resizes a plot, from the form or by a drag, and asks before that cuts off any damage.
import widgets/dialog
import ./agreement { change_if_agreed }
import ./notebook
import ./rules/geometry { Outline, Spot }
import ./rules/survey { PlotId }
import ./wording

pub fn place(id: PlotId, outline: Outline) {
  _ = await change_if_agreed(
    agreed => notebook.place(id, outline, agreed),
    meters => confirm_losing(id, meters),
  )
}

fn confirm_losing(house: PlotId, meters: [Spot]) -> Bool {
  await dialog.confirm(
    "Cut off meters that are damaged or failing?",
    detail: wording.losses(notebook.block, notebook.found, house, meters),
    accept: "Cut them off",
    is_destructive: true,
  )
}
