// The phrases that the form and the report both use.
import ./rules/survey { Plot, PlotId, Survey }
import ./rules/walls { Stretch, Wall }

pub fn listed(names: [Text]) -> Text {
  last = names.last() else return ""
  if names.size == 1 { last } else { "{names[..names.size - 1].join(", ")} and {last}" }
}

// Names are given in the order that their plots were drawn.
pub fn names(block: Survey, ids: [PlotId]) -> Text { listed(block.names_of(ids.sorted())) }

pub fn kind_of(plot: Plot) -> Str {
  match plot.use {
    :house(_) => "House"
    :courtyard(_) => "Courtyard"
    :street => "Street"
  }
}

// What a wall is to the house that has this side of it, as in "shared with Touré".
pub fn outlook(block: Survey, wall: Wall, stretch: Stretch) -> Text {
  other = block.plots[stretch.beyond else return "facing undrawn ground"]
  if wall.is_shared() { return "shared with {other.name}" }
  if other.is_house() { "back to back with {other.name}" } else { "on {other.name}" }
}

expect listed(["A"]) == "A" and listed(["A", "B"]) == "A and B"
expect listed(["A", "B", "C"]) == "A, B and C"
