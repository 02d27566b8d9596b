// Removes a plot, and asks before that loses any damage.
import widgets/dialog
import widgets/toasts
import ./agreement { change_if_agreed }
import ./cursor
import ./notebook
import ./rules/geometry { Spot }
import ./rules/survey { PlotId }
import ./wording

pub action remove(id: PlotId) {
  skip if running

  name = name_of(id) else return
  is_removed = await change_if_agreed(
    agreed => notebook.remove(id, agreed),

    // Another tab may have removed this house meanwhile, or opened a block that reuses its id.
    // Only a removal checks for that, and a change of size doesn't.
    meters => await confirm_removing(id, meters) and name_of(id) == name,
  )

  if not is_removed { return }
  toasts.show("{name} was removed. Undo brings it back.")
  cursor.show_block()
}

fn name_of(id: PlotId) -> Text? { notebook.block.plots.get(id)?.name }

fn confirm_removing(house: PlotId, meters: [Spot]) -> Bool {
  await dialog.confirm(
    "Remove {notebook.block.name_of(house)}, with meters that are damaged or failing?",
    detail: wording.losses(notebook.block, notebook.found, house, meters),
    accept: "Remove",
    is_destructive: true,
  )
}
