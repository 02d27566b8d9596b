import test_tabs { BrowserTab, css, in_row, open_tab }
import ../rules/blocks { add, add_sound_house, describe, describe_side, graded, lone_house }
import ../rules/blocks { set_roof, terrace }
import ../rules/face { Crack }
import ../rules/geometry { Outline, Span }
import ../rules/survey { Survey }
import ../steps { as_it_was, both_are_right, figures, is_queried, open_face, open_with, question }
import ../steps { repairs, since, start_year }

with test_tabs

const urgent = ".parties"
const every_repair = ".all-repairs"
const maiga_toure = "The wall between Maïga and Touré"
const buttons = `button[aria-label^="Mark as done"]`
const yes = "Yes, it's done"

// Turns to the report, and presses a wall's button in one of its lists.
fn ask(tab: BrowserTab, list: Str, wall: Str) {
  tab.click("Report")
  tab.click(css("{list} button[aria-label=\"Mark as done: {wall}\"]"))
}

fn mark(tab: BrowserTab, list: Str, wall: Str) {
  ask(tab, list, wall)
  tab.click(yes)
}

fn parties(tab: BrowserTab) -> List<Text> { tab.texts(css(".party h4, .party header .cost")) }

fn shares(tab: BrowserTab) -> List<Text> { tab.texts(css(".shares tbody tr:has(td + td)")) }

test "only a wall's repair has the button, which asks first and changes nothing on a no" {
  set_time_limit(120s)
  tab = open_tab("/")
  tab.click("Report")
  expect tab.texts(css(".party li:has(button) p"))
    == [maiga_toure, "Traoré: south wall, on Market Street", "Tapo: north wall, on Goat yard"]
  expect tab.texts(css(".party li:not(:has(button)) p")) == ["Traoré: roof", "Goat yard"]
  expect tab.count(css(".all-repairs td button", text: "Mark as done")) == 6
  expect tab.texts(css(".all-repairs tr:has(.site):not(:has(button)) td:nth-child(2)"))
    == ["Open a drain to the street", "Replace the spout"]

  ask(tab, each(urgent, every_repair), maiga_toure)
  expect question(tab) == ["{maiga_toure}. Its cracks go, and it becomes Sound, on both sides."]
  if each(false, true) { tab.press("escape") } else { tab.click("Cancel") }
  expect figures(tab) == ["5", "6 of 30", "2", "443,900 F"] and tab.is_disabled("Undo")
}

test "a yes clears both faces of a shared wall, and is one step of Undo" {
  set_time_limit(120s)
  tab = open_tab("/")
  mark(tab, urgent, maiga_toure)
  expect figures(tab) == ["4", "5 of 30", "2", "164,900 F"] and tab.is_visible("124,000 F")
  expect parties(tab)
    == ["Nientao, Traoré and Kontao", "75,000 F", "Cissé, Diarra and Tapo", "49,000 F"]
  expect not is_queried(tab, maiga_toure)

  open_face(tab, "Touré", "Maïga")
  for next_door in ["Maïga", "Touré"] {
    expect tab.is_checked("Sound") and tab.count(css(".crack")) == 0
    expect tab.value("Built of") == "round_brick" and tab.value("Thickness in cm") == "45"
    tab.click("Go to {next_door}")
  }

  tab.click("Undo")
  expect tab.count(css(".crack")) == 3 and tab.is_disabled("Undo")
  expect figures(tab).last() == "443,900 F" and is_queried(tab, maiga_toure)
}

test "a mended wall that's still soaked keeps its household in the drain's work party" {
  tab = open_tab("/")
  ask(tab, urgent, "Tapo: north wall, on Goat yard")
  expect question(tab) == ["Tapo: north wall, on Goat yard. Its cracks go, and it becomes Sound."]
  tab.click(yes)
  expect figures(tab) == ["4", "5 of 30", "2", "409,900 F"] and shares(tab).has("Tapo 0 0")
  expect parties(tab)[4..] == ["Cissé, Diarra and Tapo", "15,000 F"]
  expect tab.is_visible("Cissé and Diarra")
}

test "a confirmed query is open again once its wall is marked" {
  tab = open_tab("/")
  wall = "The wall between Traoré and Kontao"
  open_face(tab, "Traoré", "Kontao")
  for button in [both_are_right, "Report"] { tab.click(button) }
  expect not is_queried(tab, wall)
  mark(tab, every_repair, wall)
  expect figures(tab) == ["5", "5 of 30", "2", "427,900 F"] and tab.is_visible("403,000 F")
  expect is_queried(tab, wall)
}

test "once every wall is marked, only the drainage is left, after a reload too" {
  set_time_limit(120s)
  tab = open_tab("/")
  for wall in [
    "Diarra: east wall, on Goat yard",
    maiga_toure,
    "Tapo: north wall, on Goat yard",
    "The wall between Traoré and Kontao",
    "Cissé: east wall, on River Lane",
    "Traoré: south wall, on Market Street",
  ] {
    mark(tab, every_repair, wall)
  }

  tab.reload()
  expect figures(tab) == ["2", "0 of 30", "2", "18,000 F"]
  expect tab.texts(css(".figures dd"))[1] == "18,000 F" and tab.count(css(buttons)) == 0
  expect shares(tab).filter(row => not row.ends_with(" 0 0"))
    == ["Cissé 7,500 7,500", "Diarra 7,500 7,500", "Traoré 3,000 3,000"]
}

test "a row's button marks that row's wall, however the table is sorted" {
  tab = open_tab("/")
  for button in ["Report", "Where"] { tab.click(button) }
  tab.click(in_row("Cissé: east wall, on River Lane", css(buttons)))
  tab.click(yes)
  expect figures(tab).last() == "429,500 F"
  expect repairs(tab)[0].starts_with("Diarra: east wall")
}

test "paper has neither the buttons nor their column" {
  tab = open_tab("/")
  tab.click("Report")
  column = css(".all-repairs tr > :nth-child(5)")
  expect tab.is_visible(css(buttons)) and tab.is_visible(column)
  tab.set_printing(true)
  expect not tab.is_visible(css(buttons)) and not tab.is_visible(column)
  (whole, costs) =
    (tab.bounding_box(css(every_repair)), tab.bounding_box(css(".all-repairs th:nth-child(4)")))
  expect costs.x + costs.width == whole.x + whole.width
}

test "on a phone, a wall is marked from either list, which keeps the focus and its width" {
  tab = open_tab("/")
  tab.resize(390, 800)
  list = each(urgent, every_repair)
  ask(tab, list, maiga_toure)
  expect not tab.overflows_horizontally(css("html"))
  expect not tab.overflows_horizontally(css(".all-repairs div:has(> table)"))
  tab.click(yes)
  expect tab.is_visible(css("{list}:focus-within")) and not tab.overflows_horizontally(css("html"))
  expect figures(tab).last() == "164,900 F"
}

// A stands north of both B and C.
fn three_houses() -> Survey {
  var block = Survey("Test")
  add_sound_house(edit block, "A", Outline { x: 0, y: 0, width: 12, depth: 6 })
  add_sound_house(edit block, "B", Outline { x: 0, y: 6, width: 6, depth: 6 })
  add_sound_house(edit block, "C", Outline { x: 6, y: 6, width: 6, depth: 6 })
  for y in [-4, 12] { _ = add(edit block, :street, 0, y, width: 12) }
  set_roof(edit block, 1, :north, spouts: [(:north, 1, :clear)])
  for (id, from) in [(2, 0), (3, 6)] {
    failing = graded(:failing, cracks: [Crack { meter: from + 1, width: :gaping }])
    span = Span { side: :south, from, to: from + 6 }
    block.change_house(1, built => describe(edit built, span, failing))
    describe_side(edit block, id, :north, graded(:damaged))
    set_roof(edit block, id, :south, spouts: [(:south, 1, :clear)])
  }

  block
}

test "marking a wall leaves the next one along the same side" {
  tab = open_with(three_houses())
  expect figures(tab).last() == "270,000 F"
  mark(tab, urgent, "The wall between A and B")
  expect figures(tab).last() == "135,000 F" and parties(tab) == ["A and C", "135,000 F"]
  open_face(tab, "A", "shared with C")
  expect tab.is_checked("Failing") and tab.value("Width of the crack in meter 2") == "gaping"
}

test "marking a wall leaves the one that stands back to back with it" {
  tab = open_with(three_houses())
  mark(tab, urgent, "The wall between A and B")
  tab.click("Undo")
  open_face(tab, "A", "shared with B")
  tab.click("One wall, shared with B")
  expect figures(tab).last() == "306,000 F"
  mark(tab, urgent, "A: south wall, back to back with B")
  expect figures(tab).last() == "171,000 F" and shares(tab).has("B 0 36,000")
  open_face(tab, "B", "back to back with A")
  expect tab.is_checked("Damaged")
}

test "a marked wall is better than it remembers, and is remembered as sound a year later" {
  set_time_limit(120s)
  tab = open_tab("/")
  start_year(tab)
  open_face(tab, "Maïga", "Touré")
  for button in [as_it_was, "Go to Touré", as_it_was] { tab.click(button) }
  expect since(tab)[3..] == ["No better", "{maiga_toure} Was Failing in 2026, now Failing"]
  expect figures(tab).last() == "279,000 F"

  mark(tab, urgent, maiga_toure)
  expect since(tab)[3..] == ["Better", "{maiga_toure} Was Failing in 2026, now Sound"]
  expect figures(tab).last() == "0 F"
  tab.click("Survey")
  expect tab.texts(css(".earlier .then, .earlier p")) == [
    "Failing in 2026",
    "Round mud brick, 45 cm thick.",
    "Meter 2: hairline crack, vertical.",
    "Meter 5: gaping crack, diagonal.",
  ]

  start_year(tab, year: 2028)
  open_face(tab, "Touré", "Maïga")
  expect tab.texts(css(".earlier .then, .earlier p"))
    == ["Sound in 2027", "Round mud brick, 45 cm thick."]
}

test "a face that nobody saw is still to find out once its wall is marked" {
  var block = terrace(2)
  describe_side(edit block, 1, :east, graded(:failing))
  describe_side(edit block, 2, :west, :not_seen(:no_entry))
  tab = open_with(block)
  wall = "The wall between Plot 1 and Plot 2"
  ask(tab, urgent, wall)
  expect question(tab) == [
    "{wall}. Its cracks go, and what was seen of it becomes Sound. The rest is still to be seen.",
  ]
  tab.click(yes)
  expect figures(tab) == ["0", "0 of 7", "2", "0 F"]
  expect tab.texts(css(".loose-ends li"))
    .has("Plot 2: west wall, shared with Plot 1 Not seen. Nobody let us in.")
  open_face(tab, "Plot 1", "Plot 2")
  expect tab.is_checked("Sound") and tab.texts(css(".verdict .condition")) == ["Unknown"]
}

test "meters that were added to a wall stay unvisited when it's marked" {
  var block = lone_house(graded(:failing))
  block.place(1, Outline { x: 0, y: 0, width: 9, depth: 6 })
  tab = open_with(block)
  mark(tab, urgent, "Sow: south wall, facing undrawn ground")
  expect figures(tab).last() == "0 F"
  expect tab.texts(css(".loose-ends li"))
    .has("Sow: south wall, facing undrawn ground 3 m not visited yet.")
}

test "a yes doesn't cover a crack that another tab recorded while the question was open" {
  tab = open_tab("/")
  ask(tab, urgent, maiga_toure)
  other = open_tab("/")
  open_face(other, "Maïga", "Touré")
  other.click("Crack in meter 6")
  tab.click(yes)
  expect other.count(css(".crack")) == 4
  tab.click(yes)
  expect other.count(css(".crack")) == 0 and figures(tab).last() == "164,900 F"
}

test "a yes doesn't pass to the next wall if another tab has marked this one" {
  tab = open_tab("/")
  ask(tab, urgent, maiga_toure)
  mark(open_tab("/"), urgent, maiga_toure)
  tab.click(yes)
  expect question(tab) == [] and figures(tab).last() == "164,900 F" and tab.is_disabled("Undo")
}
