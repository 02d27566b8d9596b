// The plan as something to work on.
import extra/zoomable { Zoomable }
import ../cursor
import ../notebook
import ./drawing { Patch }
import ./plan { Legend, Plan }
import ./shapes

pub view Workbench() {
  live frame = shapes.frame_of(notebook.block)

  <section
    class="workbench"
    aria-label="Plan"
    style.--shape={F64(@frame.width) / F64(@frame.depth)}
  >
    <Zoomable label="Plan of the block" class="sheet">
      <Plan aria-hidden="true">
        <Highlight/>
        <Targets/>
      </Plan>
    </Zoomable>
    <Legend/>
  </section>
}

view Highlight() {
  plot = cursor.plot else return

  <Patch class="chosen" outline={plot.outline}/>
  if cursor.wall?.stretch_of(plot.id) is some(stretch) {
    <path class="chosen-face" d={shapes.along(plot.outline, stretch.span, 0.7)}/>
  }
}

// Unseen shapes that take the clicks. The form has a button for each of them too.
view Targets() {
  for id, plot in notebook.block.plots {
    <Patch
      class="target"
      data-plot={plot.name}
      outline={plot.outline}
      on.click={cursor.show_plot(id)}
    />
    for (wall, stretch) in notebook.found.faces_of(id) key wall {
      <path
        role="presentation"
        class="target"
        d={shapes.along(plot.outline, stretch.span, 0.4)}
        on.click={cursor.show_face(id, wall)}
      />
    }
  }
}
