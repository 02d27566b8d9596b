import json
import test_tabs { BrowserTab, css, open_tab }
import ../rules/blocks { add, add_sound_house, describe, graded, half_seen_block, lay_roof }
import ../rules/blocks { lone_house }
import ../rules/condition { Grade }
import ../rules/face { Crack, Face }
import ../rules/geometry { Span }
import ../rules/survey { Survey }
import ../steps { figures, measure, open_face, open_wall, open_with, press_remove, question }
import ../steps { repairs, start_year, title, trapped }

with test_tabs

test "a courtyard's drain frees the roofs that pour into it" {
  tab = open_tab("/")
  tab.click("Open Goat yard")
  expect trapped(tab) == ["Cissé", "Diarra"] and tab.count(css(".fault li")) == 3
  tab.click("It has a working drain to the street")
  expect trapped(tab) == [] and tab.count(css(".fault li")) == 0
}

test "a household can be renamed, but not to nothing" {
  tab = open_tab("/")
  tab.click("Open Tapo")
  tab.click("Details")
  for name in [" Sanogo ", "  "] {
    tab.type("Household", name)
    tab.press("enter")
    expect title(tab) == "Sanogo" and tab.value("Household") == "Sanogo"
  }
}

test "remarks that are still being typed outlast a reload" {
  tab = open_tab("/")
  for button in ["Open Tapo", "Details"] { tab.click(button) }
  tab.type("Remarks", "The north beam has termites.")
  tab.reload()
  for button in ["Open Tapo", "Details"] { tab.click(button) }
  expect tab.value("Remarks") == "The north beam has termites."
}

test "measurements are refused, with the reason, if they overlap a plot or cut off a record" {
  tab = open_tab("/")
  tab.click("Open Tapo")
  tab.click("Details")
  for (width, shown) in [
    ("12", "That would overlap River Lane."),
    ("8", "That would cut off a crack or a spout. Remove it first."),
    ("9", "Tapo: north wall, on Goat yard, would lose 2 m of them."),
  ] {
    tab.type("West to east, in m", width)
    tab.click("Apply measurements")
    expect tab.is_visible(shown)
  }

  tab.click("Cut them off")
  expect tab.is_visible("House, 9 by 7 m")
}

test "removing a house leaves the roofs above it with nowhere to drain, until that's undone" {
  tab = open_tab("/")
  expect tab.is_disabled("Undo")
  press_remove(tab, "Traoré", answer: "Remove")
  expect trapped(tab) == ["Cissé", "Nientao", "Diarra", "Kontao"]
  tab.click("Undo")
  expect trapped(tab) == ["Cissé", "Diarra"] and tab.is_disabled("Undo")
  tab.press("ctrl+shift+z")
  expect tab.count(css(".houses li")) == 7
}

test "two tabs keep each other's work, which Undo can't erase" {
  (first, second) = (open_tab("/"), open_tab("/"))
  first.click("Open Goat yard")
  second.click("Open Well court")
  first.click("It has a working drain to the street")
  second.click("It has a working drain to the street")
  expect trapped(first) == ["Maïga"] and trapped(second) == ["Maïga"]
  expect first.is_disabled("Undo") and second.is_enabled("Undo")
}

// A's north side runs for 6 m along B, and then for 2 m along C.
fn open_three_houses(toward_b: Face, toward_c: Face) -> BrowserTab {
  var block = Survey("Test")
  add_sound_house(edit block, "A", Outline { x: 0, y: 0, width: 8, depth: 6 })
  add_sound_house(edit block, "B", Outline { x: 0, y: -4, width: 6, depth: 4 })
  add_sound_house(edit block, "C", Outline { x: 6, y: -4, width: 6, depth: 4 })
  block.change_house(1, built => {
    describe(edit built, Span { side: :north, from: 0, to: 6 }, toward_b)
    describe(edit built, Span { side: :north, from: 6, to: 8 }, toward_c)
  })

  tab = open_with(block)
  tab.click("Open A")
  tab
}

// The conditions of the present house's walls, from the north side round to the west.
fn conditions(tab: BrowserTab) -> List<Text> {
  tab.click("Walls")
  tab.texts(css(".walls .condition"))
}

fn spouts(tab: BrowserTab) -> List<Text> {
  tab.click("Roof")
  tab.texts(css(".spouts li > span"))
}

// Opens a wall, and returns the meters that have cracks.
fn cracks(tab: BrowserTab, toward: Str) -> List<Text> {
  open_wall(tab, toward)
  tab.texts(css(".meter[aria-pressed=true]"))
}

test "a wall that wasn't seen is still unknown when the house's other end is corrected" {
  tab = open_three_houses(graded(:sound), :not_seen(:no_entry))
  measure(tab, west: 2, width: 6)
  tab.click("Walls")
  expect tab.texts(css(".walls li"))[..2]
    == ["North wall 4 m, shared with B Sound", "North wall 2 m, shared with C Unknown"]
  tab.click("Report")
  expect tab.texts(css(".loose-ends li", showing: "wall"))
    == ["A: north wall, shared with C Not seen. Nobody let us in."]
}

test "a correction doesn't spread a failing face to the wall beside it" {
  tab = open_three_houses(graded(:failing), graded(:sound))
  measure(tab, west: 1, width: 7)
  tab.click("Cut them off")
  expect conditions(tab) == ["Failing", "Sound", "Sound", "Sound", "Sound"]
  tab.click("Report")
  expect tab.texts(css(".party li"))
    == ["Rebuild The wall between A and B 15.0 m², failing. 112,500 F Mark as done"]
  expect tab.texts(css(".figure")).last() == "112,500 F"
}

test "a crack and a spout stay where they are when the west edge is corrected" {
  tab = open_tab("/")
  tab.click("Open Tapo")
  measure(tab, west: 22, width: 10)
  expect spouts(tab) == ["South edge, meter 7, over Market Street"]
  expect cracks(tab, "Goat yard") == ["3"]
}

test "a corrected north edge takes its own wall along, and leaves the cracks beside it in place" {
  tab = open_tab("/")
  tab.click("Open Touré")
  measure(tab, north: 1, depth: 5)
  tab.click("Cut them off")
  expect conditions(tab)[0] == "Sound"
  expect spouts(tab)
    == ["North edge, meter 3, over undrawn ground", "North edge, meter 9, over undrawn ground"]
  expect cracks(tab, "Maïga") == ["1", "4"]
  expect tab.value("Width of the crack in meter 1") == "hairline"
  expect tab.value("Width of the crack in meter 4") == "gaping"
}

test "the west edge can be corrected as far as a spout, and no further" {
  tab = open_tab("/")
  tab.click("Open Traoré")
  measure(tab, west: 4, width: 8)
  expect tab.is_visible("That would cut off a crack or a spout. Remove it first.")
  expect tab.is_visible("House, 12 by 8 m") and tab.is_disabled("Undo")
  measure(tab, west: 3, width: 9)
  tab.click("Cut them off")
  expect spouts(tab) == ["South edge, meter 1, over Market Street"]
  expect cracks(tab, "Market Street") == ["2"]
}

test "a crack moves with its house, but stays put when the house grows westward" {
  tab = open_with(lone_house(graded(:worn, cracks: [Crack { meter: 1 }])))
  tab.click("Open Sow")
  measure(tab, west: 5)
  expect cracks(tab, "South") == ["2"]
  tab.click("Back to Sow")
  measure(tab, west: 2, width: 9)
  expect cracks(tab, "South") == ["5"]
  expect tab.has_text(css(".callout"), "3 m not visited yet.")
}

test "meters that are cut off and added again are unvisited, until both steps are undone" {
  tab = open_with(lone_house(graded(:sound)))
  tab.click("Open Sow")
  measure(tab, width: 4)
  measure(tab, width: 6)
  expect conditions(tab) == ["Unknown", "Sound", "Unknown", "Sound"]
  for _ in 0..2 { tab.click("Undo") }
  expect tab.is_visible("House, 6 by 6 m")
  expect conditions(tab) == ["Sound", "Sound", "Sound", "Sound"]
}

// Sow's roof slopes east to a street.
fn open_sow(south: Grade) -> BrowserTab {
  var block = lone_house(graded(south))
  _ = add(edit block, :street, 6, 0, depth: 6)
  lay_roof(edit block, 1, :east, [(:east, 1, :clear)])
  tab = open_with(block)
  tab.click("Open Sow")
  tab
}

test "a change of size that would cut off a failing wall asks first" {
  rebuild: Text = "Sow: south wall, facing undrawn ground 18.0 m², failing. Rebuild Urgent 135,000"
  tab = open_sow(:failing)
  measure(tab, west: -20, width: 7)
  expect question(tab) == ["Sow: south wall, facing undrawn ground, would lose 6 m of them."]
  tab.click("Cancel")
  expect tab.is_visible("House, 6 by 6 m") and tab.is_disabled("Undo")
  expect repairs(tab) == [rebuild]

  tab.click("Survey")
  measure(tab, west: -20, width: 7)
  tab.click("Cut them off")
  expect tab.is_visible("House, 7 by 6 m")
  expect repairs(tab) == []
  tab.click("Undo")
  expect repairs(tab) == [rebuild] and tab.is_disabled("Undo")
}

test "a remembered crack refuses no correction, but remembered damage is asked about" {
  tab = open_with(lone_house(graded(:failing, cracks: [Crack { meter: 1, width: :gaping }])))
  start_year(tab)
  tab.click("Open Sow")
  measure(tab, west: 2, width: 4)
  expect question(tab) == [
    "Sow: south wall, facing undrawn ground, would lose 2 m of them. That counts meters which were found so before, and haven't been seen again.",
  ]
  tab.click("Cut them off")
  expect tab.is_visible("House, 4 by 6 m")
}

test "nothing is asked about a move alone, or about a wall that's only worn" {
  (south, width): (Grade, Int) = each((:failing, 6), (:worn, 7), (:worn, 5))
  tab = open_sow(south)
  measure(tab, west: -20, width: width)
  expect question(tab) == [] and tab.is_enabled("Undo")
}

test "each wall that would lose damaged meters is named, with just those meters" {
  tab = open_three_houses(graded(:damaged), graded(:failing))
  measure(tab, width: 5)
  expect question(tab) == [
    "A: north wall, shared with B, would lose 1 m of them. A: north wall, shared with C, would lose 2 m of them.",
  ]
}

test "only the damaged meters of a face are counted, and a neighbor's are left alone" {
  var block = lone_house(graded(:worn))
  block.enter(1, Span { side: :south, from: 3, to: 5 }, :grade(:damaged))
  add_sound_house(edit block, "B", Outline { x: 0, y: -4, width: 6, depth: 4 })
  block.enter(2, Span { side: :south, from: 0, to: 6 }, :grade(:failing))
  tab = open_with(block)
  tab.click("Open Sow")
  measure(tab, width: 2)
  expect question(tab) == ["Sow: south wall, facing undrawn ground, would lose 2 m of them."]
}

test "a change that's refused isn't asked about" {
  tab = open_sow(:failing)
  measure(tab, west: 2, width: 5)
  expect tab.is_visible("That would overlap Plot 2.") and question(tab) == []
  measure(tab, west: 1, north: 1, width: 5, depth: 5)
  expect tab.is_visible("That would cut off a crack or a spout. Remove it first.")
  expect question(tab) == []
}

test "a yes doesn't cover damage that another tab recorded while the question was open" {
  tab = open_sow(:failing)
  measure(tab, width: 5)
  other = open_tab("/")
  open_face(other, "Sow", "North")
  other.click("Damaged")
  tab.click("Cut them off")
  expect question(tab) == [
    "Sow: north wall, facing undrawn ground, would lose 1 m of them. Sow: south wall, facing undrawn ground, would lose 1 m of them.",
  ]
  tab.click("Cut them off")
  expect tab.is_visible("House, 5 by 6 m")
}

// An earlier version saved this. The house is 1 m wide, but has a record of a second meter.
const narrowed_earlier = `{"name":"Old","prices":{"chosen":[]},"plots":[[1,{"id":1,"name":"Sow",`
  + `"outline":{"x":0,"y":0,"width":1,"depth":1},`
  + `"use":{"house":{"height":3.0,"slope":"unrecorded","spouts":[],"meters":[`
  + `[{"side":"north","meter":0},{"seen":{"grade":"sound","cracks":[]}}],`
  + `[{"side":"north","meter":1},{"seen":{"grade":"sound","cracks":[]}}]]}},`
  + `"remarks":""}]],"back_to_back":[],"confirmed":[],"next_id":2}`

test "a meter that was cut off in an older save doesn't come back as seen" {
  tab = open_tab("/")
  tab.store(:unsent, "survey", narrowed_earlier)
  tab.click("Open Sow")
  expect conditions(tab)[0] == "Sound"
  measure(tab, width: 2)
  expect conditions(tab)[0] == "Unknown"
}

const toure_would_lose = "Touré: west wall, shared with Maïga, would lose 6 m of them."

test "removing a house that has a failing wall asks first, and is one step of Undo" {
  set_time_limit(120s)
  tab = open_tab("/")
  press_remove(tab, "Touré")
  expect question(tab) == [toure_would_lose] and tab.has_text(css("dialog"), "Remove Touré")
  if each(false, true) { tab.press("escape") } else { tab.click("Cancel") }
  expect title(tab) == "Touré" and figures(tab).last() == "443,900 F" and tab.is_disabled("Undo")

  for button in ["Survey", "Remove from the block", "Remove"] { tab.click(button) }
  expect title(tab) == "Example block"
  expect figures(tab) == ["4", "6 of 29", "2", "183,500 F"] and tab.is_visible("124,000 F")
  tab.click("Undo")
  expect figures(tab).last() == "443,900 F" and tab.is_disabled("Undo")
}

test "any other plot is removed without a question, even beside a neighbor's damage" {
  tab = open_tab("/")
  name = each("Kontao", "Maïga", "Goat yard", "Market Street")
  press_remove(tab, name)
  expect question(tab) == [] and title(tab) == "Example block" and not tab.is_visible("Open {name}")
}

test "removing a house asks about remembered damage, until that's been seen again" {
  tab = open_tab("/")
  start_year(tab)
  press_remove(tab, "Touré")
  expect question(tab) == [
    "{toure_would_lose} That counts meters which were found so before, and haven't been seen again.",
  ]
  tab.click("Cancel")
  open_wall(tab, "Maïga")
  tab.click("Sound")
  press_remove(tab, "Touré")
  expect question(tab) == [] and tab.count(css(".houses li")) == 7
}

test "the question about removing a house counts each wall's damaged meters, and no others" {
  tab = open_three_houses(graded(:damaged), graded(:failing))
  press_remove(tab, "A")
  expect question(tab) == [
    "A: north wall, shared with B, would lose 6 m of them. A: north wall, shared with C, would lose 2 m of them.",
  ]

  tab.click("Cancel")
  tab.store(:unsent, "survey", json.encode(half_seen_block()))
  press_remove(tab, "B")
  expect question(tab) == ["B: north wall, shared with A, would lose 4 m of them."]
}

test "a yes to removing a house doesn't cover damage that another tab recorded meanwhile" {
  tab = open_tab("/")
  press_remove(tab, "Touré")
  other = open_tab("/")
  open_face(other, "Touré", "Mosque Street")
  other.click("Damaged")
  tab.click("Remove")
  expect question(tab)
    == ["Touré: north wall, on Mosque Street, would lose 11 m of them. {toure_would_lose}"]
  tab.click("Remove")
  expect other.count(css(".houses li")) == 7
}

test "a yes to removing a house doesn't pass to a block that another tab has opened" {
  tab = open_tab("/")
  press_remove(tab, "Touré")
  block = each(Survey("Empty"), half_seen_block(grade: :worn))
  tab.store(:unsent, "survey", json.encode(block))
  tab.click("Remove")
  expect question(tab) == [] and tab.is_disabled("Undo")
  expect tab.stored(:unsent, "survey") == json.encode(block)
}

// README.md gives this as a limit. Only a removal checks that it's still the same house.
test "a yes to cutting off meters passes to a block that another tab has opened" {
  tab = open_with(lone_house(graded(:failing)))
  tab.click("Open Sow")
  measure(tab, width: 5)
  var other = lone_house(graded(:sound))
  other.rename(1, "Bah")
  tab.store(:unsent, "survey", json.encode(other))
  tab.click("Cut them off")
  expect title(tab) == "Bah" and tab.is_visible("House, 5 by 6 m")
}
