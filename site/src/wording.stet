// The phrases that the page builds from a survey, for its form, plan, questions and report.
import ./rules/assessment { Assessment }
import ./rules/faults { Fault }
import ./rules/geometry { Spot }
import ./rules/queries { Query }
import ./rules/repairs { Repair }
import ./rules/runoff { Runoff }
import ./rules/survey { Plot, PlotId, Refusal, Survey }
import ./rules/walls { Stretch, Wall }

pub fn listed(names: [Text]) -> Text {
  last = names.last() else return ""
  if names.size == 1 { last } else { "{names[..names.size - 1].join(", ")} and {last}" }
}

// Names are given in the order that their plots were drawn.
pub fn names(block: Survey, ids: [PlotId]) -> Text { listed(block.names_of(ids.sorted())) }

pub fn kind_of(plot: Plot) -> Str {
  match plot.use {
    :house(_) => "House"
    :courtyard(_) => "Courtyard"
    :street => "Street"
  }
}

// What a wall is to the house that has this side of it, as in "shared with Touré".
pub fn outlook(block: Survey, wall: Wall, stretch: Stretch) -> Text {
  other = block.plots[stretch.beyond else return "facing undrawn ground"]
  if wall.is_shared() { return "shared with {other.name}" }
  if other.is_house() { "back to back with {other.name}" } else { "on {other.name}" }
}

pub fn wall_name(block: Survey, wall: Wall) -> Text {
  if wall.is_shared() { return "The wall between {names(block, wall.owners())}" }
  face_name(block, wall, wall.front)
}

pub fn face_name(block: Survey, wall: Wall, stretch: Stretch) -> Text {
  "{block.name_of(stretch.owner)}: {stretch.span.side.name} wall, {outlook(block, wall, stretch)}"
}

// What nobody has seen of a face. It has counts unless that's all of it, for one cause.
pub fn unseen(stretch: Stretch) -> Text {
  var sentences = List<Text>()
  if stretch.obstacle is some(obstacle) {
    sentences.push(
      if stretch.is_mixed() { "{stretch.not_seen_meters()} m not seen." } else { "Not seen." }
    )
    sentences.push("{obstacle.label}.")
  }

  if stretch.unvisited_meters > 0 {
    sentences.push(
      if stretch.is_mixed() {
        "{stretch.unvisited_meters} m not visited yet."
      } else {
        "Not visited yet."
      }
    )
  }

  sentences.join(" ")
}

pub fn landing(block: Survey, onto: PlotId?) -> Text {
  if onto is some(id) { block.name_of(id) } else { "undrawn ground" }
}

// A sentence for each roof that this one's water crosses.
pub fn journey(block: Survey, water: Runoff, start: PlotId) -> Text {
  var sentences = List<Text>()
  for roof in water.downstream(start) {
    var below = List<Text>()
    for onto in Set.of(water.outfalls[roof].map(fall => fall.onto)) {
      below.push(match onto {
        :plot(id) => landing(block, id)
        :unmeasured(id) => "{landing(block, id)} (if it's no higher)"
        :undrawn => landing(block, none)
      })
    }

    name = block.name_of(roof)
    sentences.push(
      if below.is_empty() {
        "It gets no further than {name}."
      } else {
        "{name} drains onto {listed(below)}."
      }
    )
  }

  sentences.join(" ")
}

// What the survey lacks at a roof or a courtyard, and what follows from that.
pub fn gap(block: Survey, water: Runoff, fault: Fault) -> Text {
  if not fault.cause.traps or fault.sources.is_empty() { return "{fault.cause.label}." }
  said = "{fault.cause.label}, so water from {names(block, fault.sources)} counts as trapped."
  if fault.cause != :unmeasured_drop { return said }
  needed = water.heights_needed(block, fault.place)
  "{said} It needs the {if needed.size == 1 { "height" } else { "heights" }} of {names(block, needed)}."
}

pub fn why_refused(refusal: Refusal) -> Text {
  match refusal {
    :overlaps(name) => "That would overlap {name}."
    :cuts_off_records => "That would cut off a crack or a spout. Remove it first."
  }
}

// A sentence for each of the house's walls that has any of these meters.
pub fn losses(block: Survey, found: Assessment, house: PlotId, meters: [Spot]) -> Text {
  var sentences = List<Text>()
  for (id, stretch) in found.faces_of(house) {
    lost = meters.count(spot => stretch.span.has(spot))
    if lost > 0 {
      sentences.push("{face_name(block, found.walls[id], stretch)}, would lose {lost} m of them.")
    }
  }

  if meters.any(spot => block.face_at(house, spot) is not :seen(_)) {
    sentences.push("That counts meters which were found so before, and haven't been seen again.")
  }

  sentences.join(" ")
}

// What marking this wall as done would do.
pub fn mending(block: Survey, wall: Wall) -> Text {
  sides = if wall.is_shared() { ", on both sides" } else { "" }
  outcome = if wall.stretches().all(stretch => stretch.unseen_meters == 0) {
    "Its cracks go, and it becomes Sound{sides}."
  } else {
    "Its cracks go, and what was seen of it becomes Sound. The rest is still to be seen."
  }

  "{wall_name(block, wall)}. {outcome}"
}

pub fn question(block: Survey, wall: Wall, query: Query) -> Text {
  (front, back): (Text, Text) = match query {
    :grades_differ(a, b) => (a.label, b.label)
    :details_differ(mismatch) | :details_differ_in_part(mismatch) => match mismatch {
      :materials(a, b) => (a.label, b.label)
      :thicknesses(a, b) => ("{a} cm thick", "{b} cm")
    }
    :one_sided_crack(seen_by, offset) => {
      place = "meter {offset + 1} on the {block.name_of(seen_by)} side"
      return "A crack gapes in {place}, but none shows there on the other."
    }
  }

  sides = block.names_of(wall.owners())
  subject = if query is :details_differ_in_part(_) { "Part of it is" } else { "It's" }
  "{subject} {front.lower_ascii()} on the {sides[0]} side, but {back.lower_ascii()} on the {sides[1]} side."
}

pub fn francs(amount: Int) -> Text { "{amount.with_commas()} F" }

pub fn task(repair: Repair) -> Text {
  if repair.job is :drainage(_, cause) and cause.remedy is some(remedy) {
    remedy
  } else {
    repair.work.label
  }
}

pub fn site(block: Survey, found: Assessment, repair: Repair) -> Text {
  match repair.job {
    :wall(id) => wall_name(block, found.walls[id])
    :drainage(place, :closed_courtyard) => block.name_of(place)
    :drainage(place, _) => "{block.name_of(place)}: roof"
  }
}

pub fn reason(block: Survey, found: Assessment, repair: Repair) -> Text {
  sources = names(block, repair.sources)
  match repair.job {
    :drainage(_, cause) if cause == :spare_spout => "{cause.label}."
    :drainage(_, cause) => "{cause.label}. The water is from {sources}."
    :wall(id) => {
      wall = found.walls[id]
      var parts: List<Text> = ["{wall.area()} m²", wall.condition().name]
      if wall.is_cracked_through() { parts.push("cracked right through") }
      if not repair.sources.is_empty() { parts.push("soaked by water from {sources}") }
      "{parts.join(", ")}.{if wall.is_height_assumed() { " Its height is assumed." } else { "" }}"
    }
  }
}

expect listed(["A"]) == "A" and listed(["A", "B"]) == "A and B"
expect listed(["A", "B", "C"]) == "A, B and C"
