// What the surveyor is looking at.
import ./notebook
import ./rules/survey { PlotId }
import ./rules/walls { WallId }

pub table Screen | label: Str {
  survey         | "Survey"
  report         | "Report"
}

pub table Topic | label: Str {
  walls         | "Walls"
  roof          | "Roof"
  details       | "Details"
}

pub var screen = Screen.survey

// This stays as it is from house to house, for someone who's walking the roofs.
pub var topic = Topic.walls

var plot_id: PlotId? = none
var wall_id: WallId? = none

// Each of these is none once the thing that was chosen has gone from the survey.
pub live plot = if @plot_id is some(id) { copy notebook.block.plots.get(id) } else { none }
pub live wall = if @wall_id is some(id) { copy notebook.found.walls.get(id) } else { none }

pub fn show_screen(next: Screen) { @screen = next }

pub fn show_block() { go_to(none, none) }

pub fn show_plot(id: PlotId) { go_to(id, none) }

// This leaves the focus alone, so that the plan stays in view for drawing the next one.
pub fn show_new_plot(id: PlotId) { (@plot_id, @wall_id, @topic) = (id, none, :details) }

pub fn show_topic(next: Topic) { @topic = next }

pub fn show_roof(house: PlotId) {
  @topic = :roof
  go_to(house, none)
}

pub fn show_face(house: PlotId, id: WallId) {
  @topic = :walls
  go_to(house, id)
}

// A wall's id changes when it's split in two or joined, and this keeps its page open.
pub fn follow_wall(id: WallId) { @wall_id = id }

fn go_to(next_plot: PlotId?, next_wall: WallId?) {
  (@screen, @plot_id, @wall_id) = (:survey, next_plot, next_wall)

  // This also brings the form into view on a phone, where it's below the plan.
  Window.focus("form-title")
}
