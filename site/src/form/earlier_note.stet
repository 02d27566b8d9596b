// What a face's meters remember, which is kept apart from this year's fields.
import ../badges { EarlierBadge }
import ../notebook
import ../rules/earlier
import ../rules/walls { Stretch }

// As in "Molded mud brick, 45 cm thick", or just the part of that which is remembered.
fn build_of(stretch: Stretch) -> Text? {
  var parts = List<Text>()
  if earlier.material(notebook.block, stretch) is some(material) { parts.push(material.label) }
  if earlier.thickness(notebook.block, stretch) is some(cm) { parts.push("{cm} cm thick") }
  if parts.is_empty() { none } else { parts.join(", ") }
}

pub view EarlierNote(stretch: Stretch) {
  if notebook.block.follows() is none { return }

  memories = earlier.memories(notebook.block, stretch)
  forgotten = stretch.span.length() - memories.size

  <section class="earlier">
    <div class="row">
      <h3>"In earlier years"</h3>
      <EarlierBadge then={earlier.of_face(notebook.block, stretch)}/>
    </div>
    if build_of(stretch) is some(build) { <p>"{build}."</p> }
    for crack in memories.flat_map(memory => memory.findings.cracks) {
      <p>"Meter {stretch.offset_of(crack) + 1}: {crack.width.name} crack, {crack.course.name}."</p>
    }
    if memories.is_empty() {
      <p class="muted">"Nothing is remembered of this face."</p>
    } else if forgotten > 0 {
      <p class="muted">"Nothing is remembered of {forgotten} m of it."</p>
    }
    if notebook.block.plots.get(stretch.owner) is some(plot)
        and plot.use is :house(built)
        and built.may_be_as_it_was(stretch.span) {
      <button class="small" on.click={notebook.see_as_it_was(stretch)}>
        "I looked, and it's as it was"
      </button>
    }
  </section>
}
