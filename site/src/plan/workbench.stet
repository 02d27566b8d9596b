// The plan as something to work on.
import icons { Icon }
import extra/zoomable { Zoomable }
import ../cursor
import ../notebook
import ./drawing { Patch }
import ./gesture { Tool }
import ./pencil
import ./plan { Legend, Plan }
import ./shapes

pub view Workbench() {
  live frame = shapes.frame_of(notebook.block)

  <section
    class="workbench"
    aria-label="Plan"
    style.--shape={F64(@frame.width) / F64(@frame.depth)}
  >
    <Toolbar/>
    <Zoomable label="Plan of the block" class="sheet">
      // A finger's short drag would also be a click, which could answer the question that it opens.
      <Plan
        aria-hidden="true"
        data-tool={pencil.tool}
        on.pointerdown={pencil.press(event)}
        on.pointermove={pencil.follow(event)}
        on.pointerup={pencil.release(event)}
        on.touchend={if pencil.tool == :arrange { event.prevent_default() }}
        on.pointercancel={pencil.cancel()}
      >
        <Highlight/>
        <Targets/>
        <Sketch/>
      </Plan>
    </Zoomable>
    <Legend/>
  </section>
}

view Toolbar() {
  <div class="toolbar">
    <div class="segmented" role="group" aria-label="Tools">
      for tool in Tool.all {
        <button aria-pressed={pencil.tool == tool} on.click={pencil.pick(tool)}>
          <Icon class="wide-only" name={icon_of(tool)}/>{tool.label}
        </button>
      }
    </div>
    <p class="hint muted">
      if pencil.drag?.outline() is some(outline) {
        "{outline.width} by {outline.depth} m"
      } else {
        "{pencil.tool.hint} "
        if pencil.tool.draws() is not none {
          <button class="link" on.click={pencil.add_anywhere()}>
            "Or add one and type its size"
          </button>
        }
      }
    </p>
  </div>
}

table icon_of(tool: Tool) -> icons.Drawing {
  :inspect   => icons.mouse_pointer_2
  :arrange   => icons.move
  :house     => icons.house_plus
  :courtyard => icons.trees
  :street    => icons.footprints
}

// Where the plot that's being dragged would end up.
view Sketch() {
  drag = pencil.drag else return
  outline = drag.outline() else return
  is_refused = notebook.block.plot_in_the_way(outline, moving: drag.held()) is not none

  <Patch class="sketch" class.refused={is_refused} outline={outline}/>
}

view Highlight() {
  plot = cursor.plot else return

  <Patch class="chosen" outline={plot.outline}/>
  if cursor.wall?.stretch_of(plot.id) is some(stretch) {
    <path class="chosen-face" d={shapes.along(plot.outline, stretch.span, 0.7)}/>
  }
}

// Invisible shapes that take the clicks. The form has a button for each of them too.
view Targets() {
  for id, plot in notebook.block.plots {
    <Patch
      class="target"
      data-plot={plot.name}
      outline={plot.outline}
      on.click={cursor.show_plot(id)}
    />
    if pencil.tool == :arrange {
      <circle
        class="handle"
        cx={F64(plot.outline.right()) - 0.6}
        cy={F64(plot.outline.bottom()) - 0.6}
        r="0.3"
      />
    }
    for (wall, stretch) in notebook.found.faces_of(id) key wall {
      <path
        role="presentation"
        class="target"
        d={shapes.along(plot.outline, stretch.span, 0.4)}
        on.click={cursor.show_face(id, wall)}
      />
    }
  }
}
