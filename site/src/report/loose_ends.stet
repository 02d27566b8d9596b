// What the survey hasn't settled, each with a link to where it can be.
import ../cursor
import ../notebook
import ../rules/queries
import ../wording

pub view LooseEnds() {
  (block, found) = (notebook.block, notebook.found)

  <section>
    <h3>"Still to find out"</h3>
    if found.is_complete() {
      <p class="muted">"Every face has been seen, every roof traced and every query answered."</p>
    }
    <ul class="rows loose-ends">
      for id in found.queried key id {
        wall = found.walls[id]
        <LooseEnd
          place={wording.wall_name(block, wall)}
          why={
            queries.conflicts(block, wall)
              .map(query => wording.question(block, wall, query))
              .join(" ")
          }
          on.open={cursor.show_face(wall.front.owner, id)}
        />
      }
      for fault in found.survey_gaps() key (fault.place, fault.cause) {
        plot = block.plots[fault.place]
        <LooseEnd
          place={if plot.is_house() { "{plot.name}: roof" } else { plot.name }}
          why={wording.gap(block, found.water, fault)}
          on.open={
            if plot.is_house() { cursor.show_roof(plot.id) } else { cursor.show_plot(plot.id) }
          }
        />
      }
      <UnseenFaces/>
    </ul>
  </section>
}

view UnseenFaces() {
  for id, wall in notebook.found.walls key id {
    for stretch in wall.stretches() key stretch.owner {
      if stretch.unseen_meters == 0 { continue }
      <LooseEnd
        place={wording.face_name(notebook.block, wall, stretch)}
        why={wording.unseen(stretch)}
        on.open={cursor.show_face(stretch.owner, id)}
      />
    }
  }
}

view LooseEnd(place: Str, why: Str, on.open) {
  <li>
    <button class="plain" on.click={on.open()}><span>{place}<small>{why}</small></span></button>
  </li>
}
