// The urgent repairs, under the households that have to arrange them together.
import icons { Icon }
import ../notebook
import ../rules/parties { Party }
import ../rules/repairs { Repair }
import ../wording
import ./done_button { DoneButton }

pub view UrgentRepairs() {
  <section class="parties" tabindex="-1">
    <h3>"Urgent, before the replastering"</h3>
    <NotSeenAgain/>
    if notebook.found.parties.is_empty() {
      <p class="muted">"Nothing that's been recorded is urgent."</p>
    }
    for index, party in notebook.found.parties key index { <PartyCard party={party}/> }
  </section>
}

view NotSeenAgain() {
  count = notebook.found.walls_under(:not_seen_again).size

  if count == 0 { return }

  <p class="callout queries">
    if count == 1 {
      "1 wall was damaged or failing, and hasn't been seen again. "
    } else {
      "{count} walls were damaged or failing, and haven't been seen again. "
    }
    "See “Since the last survey”."
  </p>
}

view PartyCard(party: Party) {
  count = party.households.size

  <article class="party">
    <header>
      <h4>{wording.names(notebook.block, party.households.keys())}</h4>
      <strong class="cost">{wording.francs(party.cost())}</strong>
      <small>
        if count == 1 {
          "This household can go ahead alone"
        } else {
          "{count} households to arrange together"
        }
      </small>
    </header>
    <ol>
      // The water has to be stopped before the walls are mended.
      for repair in party.repairs.sorted_by(it => it.job is :wall(_)) { <Task repair={repair}/> }
    </ol>
  </article>
}

view Task(repair: Repair) {
  (block, found) = (notebook.block, notebook.found)
  is_wall = repair.job is :wall(_)

  <li class.masonry={is_wall}>
    <Icon class="kind" name={if is_wall { icons.brick_wall } else { icons.droplets }}/>
    <div>
      <strong>{wording.task(repair)}</strong>
      <p>{wording.site(block, found, repair)}</p>
      <small>{wording.reason(block, found, repair)}</small>
    </div>
    <span class="cost">{wording.francs(repair.cost)}</span>
    if repair.job is :wall(id) { <DoneButton class="done" id={id}/> }
  </li>
}
