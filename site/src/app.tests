import json
import test_tabs { BrowserTab, css, open_tab, role }
import ./rules/blocks { add, describe_side, graded, half_seen_block, set_roof }
import ./rules/example { example_block }
import ./rules/geometry { Side }
import ./rules/house { House }
import ./rules/survey { Survey }
import ./steps { choose, figures, measure, open_face, open_phone, open_roof, open_wall, open_with }
import ./steps { repairs, start_year, trapped }

with test_tabs

test "one house is surveyed from start to finish" {
  var block = Survey("Corner")
  _ = add(edit block, :house(House()), 0, 0)
  _ = add(edit block, :street, 4, 0)
  tab = open_with(block)
  expect trapped(tab) == ["Plot 1"]
  open_face(tab, "Plot 1", "North")
  for button in ["Sound", "Next wall", "Worn", "Next wall", "Sound", "Next wall", "Sound", "Done"] {
    tab.click(button)
  }

  tab.click("Roof")
  tab.click(role(:radio, "East"))
  tab.click("Add spout")
  tab.type("Height of the roof in meters", "3")
  tab.click("Report")
  expect tab.texts(css(".figure")) == ["0", "1 of 4", "0", "6,000 F"]
  expect tab.is_visible("The survey is complete") and tab.count(css(".loose-ends li")) == 0
}

test "README.md's example works as it's shown" {
  set_time_limit(120s)
  add_one = "Or add one and type its size"
  tab = open_tab("/")
  choose(tab, "Start a new block")
  tab.type("Name of the block", "Corner")
  tab.click("Start")

  for name in ["Sow", "Bah"] {
    for button in ["House", add_one] { tab.click(button) }
    tab.type("Household", name)
    expect tab.is_visible("House, 6 by 6 m")
  }

  for button in ["Street", add_one] { tab.click(button) }
  for (field, meters) in [
    ("West to east, in m", "12"), ("West edge at", "0"), ("North edge at", "6"),
  ] {
    tab.type(field, meters)
  }

  tab.click("Apply measurements")

  for (house, side, grade) in [("Sow", Side.east, "Worn"), ("Bah", Side.south, "Damaged")] {
    open_face(tab, house, "North")
    for next in Side.all {
      tab.click(if next == side { grade } else { "Sound" })
      tab.click(if next == :west { "Done" } else { "Next wall" })
    }
  }

  for (house, slope, height) in [("Sow", "East", "4"), ("Bah", "South", "3")] {
    open_roof(tab, house)
    tab.click(role(:radio, slope))
    tab.type("Height of the roof in meters", height)
    tab.click("Add spout")
  }

  tab.type(css(".spouts select"), "Broken")

  expect figures(tab) == ["2", "2 of 7", "0", "51,000 F"]
    and tab.is_visible("The survey is complete")
  expect tab.texts(css(".party h4")) == ["Sow and Bah"]
  expect repairs(tab) == [
    "Bah: south wall, on Street 1 18.0 m², damaged, soaked by water from Sow and Bah. Patch and replaster Urgent 36,000",
    "Bah: roof A broken spout pours down the wall. The water is from Sow and Bah. Replace the spout Urgent 3,000",
    "The wall between Sow and Bah 24.0 m², worn. Replaster At replastering 12,000",
  ]

  for button in [css(".party button")[..], "Yes, it's done"] { tab.click(button) }
  expect figures(tab).last() == "15,000 F"
}

// Draws a house as a surveyor would, with a spout on its low south edge, but gives it no height.
fn survey_house(tab: BrowserTab, name: Str, north_edge: Int, north_wall: Str) {
  for button in ["House", "Or add one and type its size"] { tab.click(button) }
  tab.type("Household", name)
  measure(tab, west: 0, north: north_edge)
  open_wall(tab, "North")
  tab.click(north_wall)
  for _ in 0..3 {
    for button in ["Next wall", "Sound"] { tab.click(button) }
  }

  for button in ["Done", "Roof", role(:radio, "South")[..]] { tab.click(button) }
  tab.type("Place for a new spout", "0")
  for button in ["Add spout", "Back to Block"] { tab.click(button) }
}

fn set_height(tab: BrowserTab, house: Str, height: Str) {
  open_roof(tab, house)
  tab.type("Height of the roof in meters", height)
  tab.click("Back to Block")
}

fn expect_only_b_to_measure(tab: BrowserTab) {
  expect repairs(tab)
    == ["A: north wall, facing undrawn ground 15.0 m², worn. Replaster At replastering 7,500"]
  expect trapped(tab) == ["A"] and tab.is_visible("The survey isn't complete")
  expect tab.texts(css(".loose-ends li")) == [
    "A: roof A spout pours toward a roof that may be higher, so water from A counts as trapped. It needs the height of B.",
    "B: roof The roof's height isn't recorded.",
  ]
}

test "no water is followed, and no new slope is ordered, on a height that nobody entered" {
  set_time_limit(120s)
  var block = Survey("Test")
  _ = add(edit block, :street, 0, 12, width: 6, depth: 2)
  tab = open_with(block)
  survey_house(tab, "A", 0, "Worn")
  survey_house(tab, "B", 6, "Sound")
  expect figures(tab) == ["0", "1 of 7", "1", "9,000 F"]
  expect trapped(tab) == ["A"] and tab.is_visible("The survey isn't complete")
  expect repairs(tab) == [
    "A: north wall, facing undrawn ground 18.0 m², worn. Its height is assumed. Replaster At replastering 9,000",
  ]
  expect tab.texts(css(".loose-ends li")) == [
    "A: roof A spout pours toward a roof that may be higher, so water from A counts as trapped. It needs the heights of A and B.",
    "A: roof The roof's height isn't recorded.",
    "B: roof The roof's height isn't recorded.",
  ]

  set_height(tab, "A", "2.5")
  expect_only_b_to_measure(tab)

  set_height(tab, "B", "2.5")
  expect figures(tab) == ["0", "1 of 7", "0", "7,500 F"]
  expect tab.is_visible("The survey is complete")

  set_height(tab, "B", "5")
  expect figures(tab) == ["1", "1 of 7", "1", "32,500 F"]
  expect tab.texts(css(".party li")) == [
    "Lay the roof to a new slope A: roof The roof slopes into a taller house. The water is from A. 25,000 F",
  ]

  set_height(tab, "B", "")
  expect_only_b_to_measure(tab)
  tab.reload()
  expect_only_b_to_measure(tab)
}

test "a block of sixty houses is reported in full" {
  set_time_limit(120s)
  var block = Survey("Large")
  _ = add(edit block, :street, 80, 0, depth: 48)
  for index in 0..60 {
    id = add(edit block, :house(House()), index % 10 * 8, index / 10 * 8, width: 8, depth: 8)
    set_roof(edit block, id, :east)
    for side in Side.all { describe_side(edit block, id, side, graded(:worn)) }
  }

  // There are 11 × 6 + 10 × 7 walls, each of 24 m² at 500 F.
  tab = open_with(block)
  tab.click("Report")
  expect tab.texts(css(".figure")) == ["0", "136 of 136", "0", "1,632,000 F"]
  tab.set_printing(true)
  expect tab.count(css(".all-repairs .site")) == 136

  tab.set_printing(false)
  start_year(tab)
  expect figures(tab) == ["0", "0 of 136", "60", "0 F"]
  expect tab.count(css(".loose-ends li")) == 60 + 60 * 4
}

// The narrowest phone, the usual ones, and the widths at which the layout changes.
const widths = [320, 360, 390, 449, 641, 896]

fn expect_fit(tab: BrowserTab, width: Int) {
  expect not tab.overflows_horizontally(
    css("html, dialog, [role=menu], .panel, .face, .callout, .party")
  )

  // A dialog or a menu is fixed, so it could be cut off without making the page scroll.
  for box in tab.bounding_boxes(css("main, dialog, [role=menu]")) {
    expect box.x >= 0.0 and box.x + box.width <= F64(width)
  }
}

fn expect_each_to_fit(tab: BrowserTab, width: Int, presses: [Text]) {
  for target in presses {
    tab.click(target)
    expect_fit(tab, width)
  }
}

test "every screen fits from 320 pixels up, with a touch screen or without" {
  set_time_limit(10m)
  width = widths[each(0..widths.size)]
  tab = open_phone(width, each(true, false))
  for is_later in [false, true] {
    if is_later { start_year(tab) }
    expect_each_to_fit(tab, width, ["House", "Open Touré", "Roof", "Details", "Walls"])
    expect_each_to_fit(tab, width, [css(".walls button", showing: "Maïga"), "Report", "Survey"])
    expect_each_to_fit(tab, width, ["Back to Touré", "Back to Block", "Open Goat yard"])
    expect_each_to_fit(tab, width, ["Back to Block"])
  }
}

test "every menu, dialog and note fits the narrowest phone" {
  set_time_limit(5m)
  tab = open_phone(320, each(true, false))
  for item in ["Start a new block", "Set the year", "Start a new year", "Open a file"] {
    expect_each_to_fit(tab, 320, ["Block menu", item, "Cancel"])
  }

  tab.store(:unsent, "survey", json.encode(half_seen_block()))
  expect_each_to_fit(tab, 320, ["Open B", css(".walls button", showing: "shared with A")])
  expect_each_to_fit(tab, 320, ["Report", "Mark as done: The wall between A and B"])
}

test "long names don't widen the narrowest phone's screens" {
  set_time_limit(5m)
  long = each("and the sons of Abdoulaye Boubacar the elder", "w".repeat(40))
  var block = example_block()
  for id in block.plots.keys() { block.rename(id, "{block.name_of(id)} {long}") }
  tab = open_phone(320, true)
  tab.store(:unsent, "survey", json.encode(block))
  for is_later in [false, true] {
    if is_later { start_year(tab) }
    expect_each_to_fit(tab, 320, ["Open Touré {long}", "Roof", "Details", "Walls"])
    expect_each_to_fit(tab, 320, [css(".walls button", showing: "Maïga"), "Report", "Survey"])
    expect_each_to_fit(tab, 320, ["Back to Touré {long}", "Back to Block"])
    expect_each_to_fit(tab, 320, ["Open Goat yard {long}", "Back to Block"])
  }

  expect_each_to_fit(tab, 320, ["Open Touré {long}", "Details", "Remove from the block"])
}

test "the tinted page reaches the bottom of a tall window" {
  tab = open_tab("/")
  tab.resize(1300, 1600)
  tinted = tab.bounding_box(css("body"))
  expect (tinted.y, tinted.height) == (0.0, 1600.0)
}

test "nothing that's done at random makes the page panic" {
  set_time_limit(120s)
  tab = open_tab("/")
  tab.click(each("Open Touré", "Open Nientao", "House"))
  tab.run_random_steps(60)
}

test "nothing that's done at random in a later year makes the page panic" {
  set_time_limit(120s)
  tab = open_tab("/")
  start_year(tab)
  open_face(tab, "Touré", "Maïga")
  tab.run_random_steps(60)
}
