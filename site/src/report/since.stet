// The walls that have changed since they were last seen, or that were bad and haven't been seen.
import ../badges { ConditionBadge, EarlierBadge }
import ../cursor
import ../notebook
import ../rules/trends { Trend }
import ../rules/walls { WallId }
import ../wording

pub view SinceLastSurvey() {
  if notebook.block.follows() is none { return }

  <section class="since">
    <h3>"Since the last survey"</h3>
    if notebook.found.compared.is_empty() {
      <p class="muted">"No wall is known to be better, worse or still damaged."</p>
    }
    for trend in Trend.all {
      ids = notebook.found.walls_under(trend)
      if ids.is_empty() { continue }
      <h4>{trend.label}</h4>
      <ul class="rows" data-trend={trend}>
        for id in ids key id { <ComparedWall id={id}/> }
      </ul>
    }
  </section>
}

view ComparedWall(id: WallId) {
  wall = notebook.found.walls.get(id) else return
  said = notebook.found.compared.get(id) else return

  // This leads to the face that has to be seen again, if there is one.
  owner = wall.stretches().first_where(it => trends.has_unseen_damage(notebook.block, it))?.owner
    else wall.front.owner

  <li>
    <button class="plain" on.click={cursor.show_face(owner, id)}>
      <span>
        {wording.wall_name(notebook.block, wall)}
        <small>
          "Was "
          <EarlierBadge then={said.then}/>
          ", now "
          <ConditionBadge state={wall.condition()}/>
        </small>
      </span>
    </button>
  </li>
}
