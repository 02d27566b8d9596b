// The form's first page, which lists the block's plots and what each still needs.
import ../block_menu
import ../cursor
import ../notebook
import ../rules/example { example_name }
import ../rules/survey { Plot }

pub view Overview() {
  live faces = notebook.found.stretches().map(stretch => stretch.face)
  live visited = @faces.count(face => face != :unvisited)
  live ground = notebook.block.plots.values().filter(plot => not plot.is_house())

  <header>
    <h2 id="form-title" tabindex="-1">{notebook.block.title()}</h2>
    <Advice/>
  </header>
  if notebook.block.plots.is_empty() {
    <FirstSteps/>
    return
  }
  <label>
    "{@visited} of {@faces.size} wall faces visited"
    <progress value={@visited} max={@faces.size}></progress>
  </label>
  <ul class="rows houses">
    for plot in notebook.block.houses() { <HouseRow plot={plot}/> }
  </ul>
  if not @ground.is_empty() {
    <section>
      <h3>"Courtyards and streets"</h3>
      <div class="row">
        for plot in @ground {
          <button class="small" aria-label="Open {plot.name}" on.click={cursor.show_plot(plot.id)}>
            {plot.name}
          </button>
        }
      </div>
    </section>
  }
}

view Advice() {
  if notebook.block.houses().is_empty() { return }
  <p class="muted">
    "Choose a house to describe its walls and follow its roof water. "
    if notebook.block.name == example_name {
      "These mud-brick houses are made up. "
      <button class="link" on.click={block_menu.ask_to_start()}>"Start your own block"</button>
    }
  </p>
}

view FirstSteps() {
  <ol>
    <li>"Draw each house on the plan. Houses that touch share a wall."</li>
    <li>"Draw the streets and courtyards, so that the water has somewhere to go."</li>
    <li>"Open each house, and describe its walls and its roof."</li>
    <li>"Read the report for what's urgent, and who has to arrange it."</li>
  </ol>
}

view HouseRow(plot: Plot) {
  found = notebook.found
  faces = found.faces_of(plot.id)
  unseen = faces.count(((_, stretch)) => stretch.unseen_meters > 0)

  <li>
    <button class="plain" aria-label="Open {plot.name}" on.click={cursor.show_plot(plot.id)}>
      <strong>{plot.name}</strong>
      if unseen > 0 { <span class="badge">"{unseen} unseen"</span> }
      if faces.any(((id, _)) => found.queried.has(id)) {
        <span class="badge warning">"Queried"</span>
      }
      if plot.is_unchecked { <span class="badge">"Roof unchecked"</span> }
      if found.water.is_trapped(plot.id) { <span class="badge wet">"Water trapped"</span> }
      if found.urgent().any(repair => repair.payers.has(plot.id)) {
        <span class="badge danger">"Urgent"</span>
      }
    </button>
  </li>
}
