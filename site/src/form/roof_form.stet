// A roof's slope and spouts, and where they send its water.
import icons { Icon }
import widgets/toasts
import ../notebook
import ../rules/faults
import ../rules/geometry { Side, Spot }
import ../rules/height { read_height }
import ../rules/house { House, Slope, Spout }
import ../rules/runoff
import ../rules/survey { Plot }
import ../wording
import ./cascade { Cascade }
import ./check_note { CheckNote }
import ./fault_note { FaultNotes }

fn change_roof(plot: Plot, make_change: pure fn(edit House)) {
  notebook.change(block => block.change_house(plot.id, make_change))
}

// An emptied field takes the height back.
fn enter_height(plot: Plot, typed: Str) {
  height = read_height(typed)
  if height is none and not typed.is_blank() {
    return toasts.show("A height is from 1.5 to 15 m, with one decimal at most.", kind: :warning)
  }

  change_roof(plot, it => it.set_height(height))
}

fn beneath(plot: Plot, spot: Spot) -> Text {
  wording.landing(notebook.block, runoff.plot_beyond(notebook.block, plot, spot))
}

pub view RoofForm(plot: Plot, built: House) {
  at_walls = faults.spouts_at_walls(notebook.block, notebook.found.water, plot, built)

  if plot.is_unchecked { <CheckNote plot={plot}/> }
  <fieldset class="choices">
    <legend>"The roof slopes down to the"</legend>
    for slope in Slope.all {
      <label>
        <input
          type="radio"
          name="slope"
          checked={built.slope == slope}
          on.change={change_roof(plot, it => it.slope = slope)}
        />
        {slope.label}
      </label>
    }
  </fieldset>
  <label>
    "Height of the roof in meters"
    <input
      inputmode="decimal"
      value={built.height()?.text() else ""}
      on.change={enter_height(plot, value)}
    />
  </label>
  <section>
    <h3>"Spouts"</h3>
    if built.spouts.is_empty() { <p class="muted">"None is recorded yet."</p> }
    <ul class="entries spouts" tabindex="-1">
      for spot, spout in built.spouts key spot {
        <SpoutRow plot={plot} spot={spot} spout={spout} is_at_a_wall={at_walls.has(spot)}/>
      }
    </ul>
    <NewSpout key={built.slope} plot={plot} built={built}/>
  </section>
  <Journey plot={plot}/>
}

view SpoutRow(plot: Plot, spot: Spot, spout: Spout, is_at_a_wall: Bool) {
  name = "the {spot.side.name} spout in meter {spot.meter + 1}"
  is_running = notebook.found.water.outfalls[plot.id].any(fall => fall.spot == spot)

  <li>
    <span>
      "{spot.side.label} edge, meter {spot.meter + 1}, over {beneath(plot, spot)}"
      if not is_running and not plot.is_unchecked {
        <small class="muted idle">
          if is_at_a_wall { "It pours against a taller house." } else { "No water leaves here." }
        </small>
      }
    </span>
    <select
      aria-label="State of {name}"
      value={spout}
      on.change={change_roof(plot, it => it.spouts[spot] = value)}
    >
      for choice in Spout.all { <option value={choice.name}>{choice.label}</option> }
    </select>
    <button
      class="ghost icon"
      aria-label="Remove {name}"
      on.click={change_roof(plot, it => { _ = it.spouts.swap_remove(spot) })}
    >
      <Icon name={icons.x}/>
    </button>
  </li>
}

view NewSpout(plot: Plot, built: House) {
  var side = built.slope.low_side else Side.north
  var meter: Int = plot.outline.length(@side) / 2
  live spot = Spot { side: @side, meter: @meter }

  fn add(at: Spot) { change_roof(plot, it => it.spouts[at] = :clear) }

  <div class="new-spout">
    <select
      aria-label="Edge for a new spout"
      value={edit @side}
      on.change={@meter = plot.outline.length(@side) / 2}
    >
      for choice in Side.all { <option value={choice.name}>{choice.label}</option> }
    </select>
    <select aria-label="Place for a new spout" value={edit @meter}>
      for choice in 0..plot.outline.length(@side) {
        <option value={choice}>
          "Meter {choice + 1}, over {beneath(plot, Spot { side: @side, meter: choice })}"
        </option>
      }
    </select>
    <button disabled={built.spouts.has(@spot) or not plot.outline.has(@spot)} on.click={add(@spot)}>
      "Add spout"
    </button>
  </div>
}

view Journey(plot: Plot) {
  (block, water) = (notebook.block, notebook.found.water)

  <section class="journey">
    <h3>
      if water.is_trapped(plot.id) { "Its water is trapped" } else { "Its water reaches an outlet" }
    </h3>
    <Cascade roof={plot.id}/>
    <p class="route">{wording.journey(block, water, plot.id)}</p>
    <FaultNotes faults={notebook.found.faults.filter(fault => fault.sources.has(plot.id))}/>
  </section>
}
