// The form's first page, which lists the block's plots and what each still needs.
import ../cursor
import ../notebook
import ../rules/survey { Plot }

pub view Overview() {
  live faces = notebook.found.stretches().map(stretch => stretch.face)
  live visited = @faces.count(face => face != :unvisited)
  live ground = notebook.block.plots.values().filter(plot => not plot.is_house())

  <header>
    <h2 id="form-title" tabindex="-1">{notebook.block.name}</h2>
    <p class="muted">"Choose a house to describe its walls and follow its roof water."</p>
  </header>
  <label>
    "{@visited} of {@faces.size} wall faces visited"
    <progress value={@visited} max={@faces.size}></progress>
  </label>
  <ul class="rows houses">
    for plot in notebook.block.houses() { <HouseRow plot={plot}/> }
  </ul>
  if not @ground.is_empty() {
    <section>
      <h3>"Courtyards and streets"</h3>
      <div class="row">
        for plot in @ground {
          <button class="small" aria-label="Open {plot.name}" on.click={cursor.show_plot(plot.id)}>
            {plot.name}
          </button>
        }
      </div>
    </section>
  }
}

view HouseRow(plot: Plot) {
  found = notebook.found
  faces = found.faces_of(plot.id)
  unknown = faces.count(((_, stretch)) => stretch.face.condition() == :unknown)

  <li>
    <button class="plain" aria-label="Open {plot.name}" on.click={cursor.show_plot(plot.id)}>
      <strong>{plot.name}</strong>
      if unknown > 0 { <span class="badge">"{unknown} unseen"</span> }
      if faces.any(((id, _)) => found.queried.has(id)) {
        <span class="badge warning">"Queried"</span>
      }
      if found.water.is_trapped(plot.id) { <span class="badge wet">"Water trapped"</span> }
      if found.urgent().any(repair => repair.payers.has(plot.id)) {
        <span class="badge danger">"Urgent"</span>
      }
    </button>
  </li>
}
