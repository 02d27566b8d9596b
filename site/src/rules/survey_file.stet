// Reads a survey from a file, which may have come from anywhere.
import json
import ./survey { Plot, Survey }
import ./years { Year }

// Nearly every field has a default, so a lenient reader would take any file with a name for an
// empty survey, and a misspelled field for a blank one.
pub fn read(text: Str) -> Survey? {
  block = decode(text) catch _ { return none }
  if block.plots.all((_, plot) => holds_its_records(plot, block.follows())) { block } else { none }
}

// This fails if the file has no list of plots. A height that it leaves out isn't given a default.
fn decode(text: Str) -> Survey {
  var block = json.decode_strict<Survey>(text)
  file = json.parse(text)
  for entry in file.at("plots").items() {
    has_height = entry.item(1).at("use").at("house").at("height").has_value()
    if not has_height {
      block.change_house(entry.item(0).int(), built => built.set_height(none))
    }
  }

  block
}

// Whether each crack and spout is on one of the plot's walls, and each memory from a closed year.
fn holds_its_records(plot: Plot, closed: Year?) -> Bool {
  built = plot.house() else return true
  built.fits(plot.outline, plot.outline) and built.could_remember(plot.outline, closed)
}
