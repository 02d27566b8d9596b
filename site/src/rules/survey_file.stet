// Reads a survey from a file, which may have come from anywhere.
import json
import ./survey { Plot, Survey }

// Nearly every field has a default, so a lenient reader would take any file with a name for an
// empty survey, and a misspelled field for a blank one.
pub fn read(text: Str) -> Survey? {
  block = json.decode_strict<Survey>(text) catch _ { return none }
  has_plots = json.parse(text).root().at("plots").has_value() catch _ { return none }
  if has_plots and block.plots.all((_, plot) => holds_its_records(plot)) { block } else { none }
}

// Whether each crack and spout is on one of the plot's walls.
fn holds_its_records(plot: Plot) -> Bool {
  plot.house()?.fits(plot.outline, plot.outline) else true
}
