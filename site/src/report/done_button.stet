// The button that marks a wall's repair as done, after asking.
import widgets/dialog
import ../notebook
import ../rules/walls { Wall, WallId }
import ../wording

pub view DoneButton(id: WallId, ...button) {
  wall = notebook.found.walls.get(id) else return

  <button
    class="small"
    aria-label="Mark as done: {wording.wall_name(notebook.block, wall)}"
    on.click={ask_and_mark(id)}
    ...
  >
    "Mark as done"
  </button>
}

// It asks again if the wall has changed by the time of the answer, as by an entry in another tab.
action ask_and_mark(id: WallId) {
  skip if running

  loop {
    wall = copy (notebook.found.walls.get(id) else return)
    if not wall.condition().needs_repair() or not await confirm_done(wall) { return }
    if notebook.mark_done(wall) { return }
  }
}

fn confirm_done(wall: Wall) -> Bool {
  await dialog.confirm(
    "Has this wall been mended?",
    detail: wording.mending(notebook.block, wall),
    accept: "Yes, it's done",
  )
}
