import json
import test_tabs { BrowserTab, css, open_tab }
import ./rules/blocks { add, add_sound_house, beside_two_houses, graded, lone_house, set_roof }
import ./rules/condition { Grade }
import ./rules/face { Crack }
import ./rules/geometry { Span }
import ./steps { measure, open_face, open_wall, open_with, question, repairs, start_year, title }

with test_tabs

test "measurements are refused, with the reason, if they overlap a plot or cut off a record" {
  tab = open_tab("/")
  tab.click("Open Tapo")
  tab.click("Details")
  for (width, shown) in [
    ("12", "That would overlap River Lane."),
    ("8", "That would cut off a crack or a spout. Remove it first."),
    ("9", "Tapo: north wall, on Goat yard, would lose 2 m of them."),
  ] {
    tab.type("West to east, in m", width)
    tab.click("Apply measurements")
    expect tab.is_visible(shown)
  }

  tab.click("Cut them off")
  expect tab.is_visible("House, 9 by 7 m")
}

// The conditions of the present house's walls, from the north side round to the west.
fn conditions(tab: BrowserTab) -> List<Text> {
  tab.click("Walls")
  tab.texts(css(".walls .condition"))
}

fn spouts(tab: BrowserTab) -> List<Text> {
  tab.click("Roof")
  tab.texts(css(".spouts li > span"))
}

// Opens a wall, and returns the meters that have cracks.
fn cracks(tab: BrowserTab, toward: Str) -> List<Text> {
  open_wall(tab, toward)
  tab.texts(css(".meter[aria-pressed=true]"))
}

test "a wall that wasn't seen is still unknown when the house's other end is corrected" {
  tab = open_with(beside_two_houses(graded(:sound), :not_seen(:no_entry)))
  tab.click("Open A")
  measure(tab, west: 2, width: 6)
  tab.click("Walls")
  expect tab.texts(css(".walls li"))[..2]
    == ["North wall 4 m, shared with B Sound", "North wall 2 m, shared with C Unknown"]
  tab.click("Report")
  expect tab.texts(css(".loose-ends li", showing: "wall"))
    == ["A: north wall, shared with C Not seen. Nobody let us in."]
}

test "a correction doesn't spread a failing face to the wall beside it" {
  tab = open_with(beside_two_houses(graded(:failing), graded(:sound)))
  tab.click("Open A")
  measure(tab, west: 1, width: 7)
  tab.click("Cut them off")
  expect conditions(tab) == ["Failing", "Sound", "Sound", "Sound", "Sound"]
  tab.click("Report")
  expect tab.texts(css(".party li"))
    == ["Rebuild The wall between A and B 15.0 m², failing. 112,500 F Mark as done"]
  expect tab.texts(css(".figure")).last() == "112,500 F"
}

test "a crack and a spout stay where they are when the west edge is corrected" {
  tab = open_tab("/")
  tab.click("Open Tapo")
  measure(tab, west: 22, width: 10)
  expect spouts(tab) == ["South edge, meter 7, over Market Street"]
  expect cracks(tab, "Goat yard") == ["3"]
}

test "a corrected north edge takes its own wall along, and leaves the cracks beside it in place" {
  tab = open_tab("/")
  tab.click("Open Touré")
  measure(tab, north: 1, depth: 5)
  tab.click("Cut them off")
  expect conditions(tab)[0] == "Sound"
  expect spouts(tab)
    == ["North edge, meter 3, over undrawn ground", "North edge, meter 9, over undrawn ground"]
  expect cracks(tab, "Maïga") == ["1", "4"]
  expect tab.value("Width of the crack in meter 1") == "hairline"
  expect tab.value("Width of the crack in meter 4") == "gaping"
}

test "the west edge can be corrected as far as a spout, and no further" {
  tab = open_tab("/")
  tab.click("Open Traoré")
  measure(tab, west: 4, width: 8)
  expect tab.is_visible("That would cut off a crack or a spout. Remove it first.")
  expect tab.is_visible("House, 12 by 8 m") and tab.is_disabled("Undo")
  measure(tab, west: 3, width: 9)
  tab.click("Cut them off")
  expect spouts(tab) == ["South edge, meter 1, over Market Street"]
  expect cracks(tab, "Market Street") == ["2"]
}

test "a crack moves with its house, but stays put when the house grows westward" {
  tab = open_with(lone_house(graded(:worn, cracks: [Crack { meter: 1 }])))
  tab.click("Open Sow")
  measure(tab, west: 5)
  expect cracks(tab, "South") == ["2"]
  tab.click("Back to Sow")
  measure(tab, west: 2, width: 9)
  expect cracks(tab, "South") == ["5"]
  expect tab.has_text(css(".callout"), "3 m not visited yet.")
}

test "meters that are cut off and added again are unvisited, until both steps are undone" {
  tab = open_with(lone_house(graded(:sound)))
  tab.click("Open Sow")
  measure(tab, width: 4)
  measure(tab, width: 6)
  expect conditions(tab) == ["Unknown", "Sound", "Unknown", "Sound"]
  for _ in 0..2 { tab.click("Undo") }
  expect tab.is_visible("House, 6 by 6 m")
  expect conditions(tab) == ["Sound", "Sound", "Sound", "Sound"]
}

// Sow's roof slopes east to a street.
fn open_sow(south: Grade) -> BrowserTab {
  var block = lone_house(graded(south))
  _ = add(edit block, :street, 6, 0, depth: 6)
  set_roof(edit block, 1, :east, spouts: [(:east, 1, :clear)])
  tab = open_with(block)
  tab.click("Open Sow")
  tab
}

test "a change of size that would cut off a failing wall asks first" {
  rebuild: Text = "Sow: south wall, facing undrawn ground 18.0 m², failing. Rebuild Urgent 135,000"
  tab = open_sow(:failing)
  measure(tab, west: -20, width: 7)
  expect question(tab) == ["Sow: south wall, facing undrawn ground, would lose 6 m of them."]
  tab.click("Cancel")
  expect tab.is_visible("House, 6 by 6 m") and tab.is_disabled("Undo")
  expect repairs(tab) == [rebuild]

  tab.click("Survey")
  measure(tab, west: -20, width: 7)
  tab.click("Cut them off")
  expect tab.is_visible("House, 7 by 6 m")
  expect repairs(tab) == []
  tab.click("Undo")
  expect repairs(tab) == [rebuild] and tab.is_disabled("Undo")
}

test "a remembered crack refuses no correction, but remembered damage is asked about" {
  tab = open_with(lone_house(graded(:failing, cracks: [Crack { meter: 1, width: :gaping }])))
  start_year(tab)
  tab.click("Open Sow")
  measure(tab, west: 2, width: 4)
  expect question(tab) == [
    "Sow: south wall, facing undrawn ground, would lose 2 m of them. That counts meters which were found so before, and haven't been seen again.",
  ]
  tab.click("Cut them off")
  expect tab.is_visible("House, 4 by 6 m")
}

test "nothing is asked about a move alone, or about a wall that's only worn" {
  (south, width): (Grade, Int) = each((:failing, 6), (:worn, 7), (:worn, 5))
  tab = open_sow(south)
  measure(tab, west: -20, width: width)
  expect question(tab) == [] and tab.is_enabled("Undo")
}

test "each wall that would lose damaged meters is named, with just those meters" {
  tab = open_with(beside_two_houses(graded(:damaged), graded(:failing)))
  tab.click("Open A")
  measure(tab, width: 5)
  expect question(tab) == [
    "A: north wall, shared with B, would lose 1 m of them. A: north wall, shared with C, would lose 2 m of them.",
  ]
}

test "only the damaged meters of a face are counted, and a neighbor's are left alone" {
  var block = lone_house(graded(:worn))
  block.enter(1, Span { side: :south, from: 3, to: 5 }, :grade(:damaged))
  add_sound_house(edit block, "B", Outline { x: 0, y: -4, width: 6, depth: 4 })
  block.enter(2, Span { side: :south, from: 0, to: 6 }, :grade(:failing))
  tab = open_with(block)
  tab.click("Open Sow")
  measure(tab, width: 2)
  expect question(tab) == ["Sow: south wall, facing undrawn ground, would lose 2 m of them."]
}

test "a change that's refused isn't asked about" {
  tab = open_sow(:failing)
  measure(tab, west: 2, width: 5)
  expect tab.is_visible("That would overlap Plot 2.") and question(tab) == []
  measure(tab, west: 1, north: 1, width: 5, depth: 5)
  expect tab.is_visible("That would cut off a crack or a spout. Remove it first.")
  expect question(tab) == []
}

test "a yes doesn't cover damage that another tab recorded while the question was open" {
  tab = open_sow(:failing)
  measure(tab, width: 5)
  other = open_tab("/")
  open_face(other, "Sow", "North")
  other.click("Damaged")
  tab.click("Cut them off")
  expect question(tab) == [
    "Sow: north wall, facing undrawn ground, would lose 1 m of them. Sow: south wall, facing undrawn ground, would lose 1 m of them.",
  ]
  tab.click("Cut them off")
  expect tab.is_visible("House, 5 by 6 m")
}

// In this older save, the house is 1 m wide, but has a record of a second meter.
const older_narrowed = `{"name":"Old","prices":{"chosen":[]},"plots":[[1,{"id":1,"name":"Sow",`
  + `"outline":{"x":0,"y":0,"width":1,"depth":1},`
  + `"use":{"house":{"height":3.0,"slope":"unrecorded","spouts":[],"meters":[`
  + `[{"side":"north","meter":0},{"seen":{"grade":"sound","cracks":[]}}],`
  + `[{"side":"north","meter":1},{"seen":{"grade":"sound","cracks":[]}}]]}},`
  + `"remarks":""}]],"back_to_back":[],"confirmed":[],"next_id":2}`

test "a meter that was cut off in an older save doesn't come back as seen" {
  tab = open_tab("/")
  tab.store(:unsent, "survey", older_narrowed)
  tab.click("Open Sow")
  expect conditions(tab)[0] == "Sound"
  measure(tab, width: 2)
  expect conditions(tab)[0] == "Unknown"
}

// README.md gives this as a limit. Only a removal checks that it's still the same house.
test "a yes to cutting off meters passes to a block that another tab has opened" {
  tab = open_with(lone_house(graded(:failing)))
  tab.click("Open Sow")
  measure(tab, width: 5)
  var other = lone_house(graded(:sound))
  other.rename(1, "Bah")
  tab.store(:unsent, "survey", json.encode(other))
  tab.click("Cut them off")
  expect title(tab) == "Bah" and tab.is_visible("House, 5 by 6 m")
}
