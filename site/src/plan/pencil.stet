// The tool that's in hand, and the drag that's under way.
import widgets/toasts
import ../cursor
import ../notebook
import ../placing
import ../rules/geometry { Outline }
import ../rules/survey { PlotId }
import ../typing
import ../wording
import ./gesture { Gesture, Square, Tool }
import ./shapes

pub var tool = Tool.inspect
pub var drag: Gesture? = none

// Only the pointer that began a drag can go on with it.
var pointer = 0

pub fn pick(next: Tool) { (@tool, @drag) = (next, none) }

pub fn cancel() { @drag = none }

pub fn press(event: PointerEvent) {
  if event.button != 0 or @tool == :inspect { return }

  // A finger, unlike a mouse, leaves the focus in a field that this press may take away.
  typing.finish()

  // A second finger means that the first wasn't drawing.
  if @drag is not none { return cancel() }
  (@drag, @pointer) = (gesture.begin(notebook.block, @tool, square_under(event)), event.id)

  // Otherwise the frame round the plan would take this as a pan.
  if @drag is not none { event.stop_propagation() }
}

pub fn follow(event: PointerEvent) {
  if event.id == @pointer and edit @drag is some(current) { current.to = square_under(event) }
}

pub fn release(event: PointerEvent) {
  if event.id != @pointer { return }
  finished = @drag.take() else return
  if finished.from == finished.to { return open_plot_at(finished.to) }
  outline = finished.outline() else return warn("That's beyond the edge of the plan.")
  if finished.held() is some(id) { place(id, outline) } else { add(outline) }
}

fn open_plot_at(square: Square) {
  if gesture.plot_at(notebook.block, square) is some(plot) { cursor.show_plot(plot.id) }
}

pub fn add_anywhere() {
  add(gesture.free_ground(notebook.block) else return warn("The plan is full."))
}

fn add(outline: Outline) {
  drawing = @tool
  if drawing.draws() is none { return }
  name = gesture.unused_name(notebook.block, drawing)

  // The plot is made inside the closure, where it can be proved to start unvisited.
  id = notebook.change(
    block => block.add(name, outline, drawing.draws() else panic("this tool draws nothing"))
  ) catch refusal {
    return warn(wording.why_refused(refusal))
  }

  cursor.show_new_plot(id)
}

action place(id: PlotId, outline: Outline) {
  skip if running

  await placing.place(id, outline) catch refusal { warn(wording.why_refused(refusal)) }
}

fn warn(message: Str) { toasts.show(message, kind: :warning) }

fn square_under(event: PointerEvent) -> Square {
  frame = shapes.frame_of(notebook.block)
  meters_per_pixel = F64(frame.width) / event.width

  // A drag may go a little past the frame, which then grows to fit.
  Square {
    x: frame.x + (event.x * meters_per_pixel).floor().to_int_clamped(-20, frame.width + 20),
    y: frame.y + (event.y * meters_per_pixel).floor().to_int_clamped(-20, frame.depth + 20),
  }
}
