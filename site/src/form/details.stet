// What every plot has: a name, remarks and a place on the plan.
import icons { Icon }
import ../notebook
import ../placing
import ../removing
import ../rules/geometry { Outline }
import ../rules/survey { Plot, PlotId }
import ../wording

pub view Details(plot: Plot) {
  <label>
    if plot.is_house() { "Household" } else { "Name" }
    <input value={plot.name} on.change={notebook.change(block => block.rename(plot.id, value))}/>
  </label>
  <label>
    "Remarks"
    <textarea
      value={plot.remarks}
      on.change={notebook.change(block => block.set_remarks(plot.id, value))}
    ></textarea>
  </label>
  <Measurements key={plot.outline} id={plot.id} outline={plot.outline}/>
  <button class="ghost danger" on.click={removing.remove(plot.id)}>
    <Icon name={icons.trash_2}/>"Remove from the block"
  </button>
}

// The four numbers are applied together, since a plot might overlap another halfway through.
view Measurements(id: PlotId, outline: Outline) {
  var draft = outline
  var problem: Text? = none

  fn apply(moving: PlotId, wanted: Outline) {
    @problem = none
    await placing.place(moving, wanted) catch refusal { @problem = wording.why_refused(refusal) }
  }

  <form on.submit={await apply(id, @draft)}>
    <div class="pair">
      <label>"West to east, in m" <input inputmode="numeric" value={edit @draft.width}/></label>
      <label>"North to south, in m" <input inputmode="numeric" value={edit @draft.depth}/></label>
      <label>"West edge at" <input value={edit @draft.x}/></label>
      <label>"North edge at" <input value={edit @draft.y}/></label>
    </div>
    if @problem is some(message) { <p class="danger" role="alert">{message}</p> }
    <button>"Apply measurements"</button>
  </form>
}
