// The block's report, which is laid out for paper too.
import icons { Icon }
import ../notebook
import ../plan/plan { Legend, Plan }
import ../wording
import ./costs { Prices, RepairTable, ShareTable }
import ./loose_ends { LooseEnds }
import ./since { SinceLastSurvey }
import ./urgent { UrgentRepairs }

pub view Report() {
  if notebook.block.houses().is_empty() {
    <p class="empty">"There's nothing to report until the survey has a house."</p>
    return
  }
  <div class="report">
    <header>
      <div>
        <p class="muted">
          "Repair report for {notebook.block.houses().size.with_noun("household", "households")}"
        </p>
        <h2>{notebook.block.title()}</h2>
      </div>
      <button class="primary" on.click={Window.print()}><Icon name={icons.printer}/>"Print"</button>
    </header>
    <Figures/>
    <div class="halves">
      <UrgentRepairs/>
      <figure>
        <Plan role="img" aria-label="Plan of the block"/>
        <Legend/>
      </figure>
    </div>
    <SinceLastSurvey/>
    <LooseEnds/>
    <RepairTable/>
    <ShareTable/>
    <Prices/>
  </div>
}

view Figures() {
  found = notebook.found
  (urgent, trapped) = (found.urgent(), found.trapped_roofs())
  shared = found.walls.count((_, wall) => wall.is_shared())
  to_repair = found.repairs.count(repair => repair.job is :wall(_))

  <dl class="figures">
    <Figure label="Urgent repairs" figure="{urgent.size}">
      {wording.francs(urgent.sum(repair => repair.cost))}
    </Figure>
    <Figure label="Walls to repair" figure="{to_repair} of {found.walls.size}">
      "{shared.with_noun("shared wall", "shared walls")}, counted once"
    </Figure>
    <Figure label="Roofs with trapped water" figure="{trapped.size}">
      if trapped.is_empty() {
        "All reach an outlet"
      } else {
        {wording.names(notebook.block, trapped)}
      }
    </Figure>
    <Figure label="Estimate for all repairs" figure={wording.francs(found.total_cost())}>
      if found.is_complete() { "The survey is complete" } else { "The survey isn't complete" }
    </Figure>
  </dl>
}

view Figure(label: Str, figure: Str, children: view()) {
  <div><dt>{label}</dt><dd class="figure">{figure}</dd><dd class="muted">children()</dd></div>
}
