import ../badges { ConditionBadge }
import ../cursor
import ../notebook
import ../rules/survey { Plot }
import ../wording

pub view WallList(plot: Plot) {
  <ul class="rows walls">
    for (id, stretch) in notebook.found.faces_of(plot.id) key id {
      wall = notebook.found.walls[id]
      <li>
        <button class="plain" on.click={cursor.show_face(plot.id, id)}>
          <span>
            <strong>"{stretch.span.side.label} wall"</strong>
            <small>
              "{stretch.span.length()} m, {wording.outlook(notebook.block, wall, stretch)}"
            </small>
          </span>
          if stretch.face == :unvisited { <span class="badge">"To visit"</span> }
          if notebook.found.queried.has(id) { <span class="badge warning">"Queried"</span> }
          if notebook.found.is_soaked(id) { <span class="badge wet">"Soaked"</span> }
          <ConditionBadge state={wall.condition()}/>
        </button>
      </li>
    }
  </ul>
}
