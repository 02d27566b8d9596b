import test_tabs { BrowserTab, css, open_tab }
import ../rules/blocks { graded, lone_house }
import ../rules/face { Crack, Entry }
import ../rules/geometry { Span }
import ../steps { as_it_was, measure, open_face, open_wall, open_with, repairs, start_year }

with test_tabs

fn remembered(tab: BrowserTab) -> List<Text> { tab.texts(css(".earlier .then, .earlier p")) }

test "a face shows what it remembers apart from this year's findings, which don't change it" {
  tab = open_tab("/")
  open_face(tab, "Touré", "Maïga")
  expect remembered(tab) == []

  start_year(tab)
  open_face(tab, "Touré", "Maïga")
  before: List<Text> = [
    "Failing in 2026",
    "Round mud brick, 45 cm thick.",
    "Meter 2: hairline crack, vertical.",
    "Meter 5: gaping crack, diagonal.",
  ]
  expect remembered(tab) == before
  expect not tab.is_checked("Failing") and tab.count(css(".crack")) == 0

  tab.click("Sound")
  expect remembered(tab) == before
  expect tab.value("Thickness in cm") == "" and tab.value("Built of") == ""
}

test "a face that nobody has ever seen remembers nothing" {
  tab = open_tab("/")
  start_year(tab)
  open_face(tab, "Nientao", "Cissé")
  expect remembered(tab) == ["Unknown", "Nothing is remembered of this face."]
  expect not tab.is_visible(as_it_was)
}

// Sow's south wall had a gaping crack in meter 2, and has since grown 3 m to the west.
fn open_widened() -> BrowserTab {
  tab = open_with(lone_house(graded(:failing, cracks: [Crack { meter: 1, width: :gaping }])))
  start_year(tab)
  tab.click("Open Sow")
  measure(tab, west: -3, width: 9)
  open_wall(tab, "South")
  tab
}

test "a remembered crack keeps its place when its house is corrected" {
  tab = open_widened()
  expect remembered(tab) == [
    "Failing in 2026",
    "Meter 5: gaping crack, vertical.",
    "Nothing is remembered of 3 m of it.",
  ]
}

test "saying that a face is as it was leaves the meters that remember nothing unvisited" {
  tab = open_widened()
  tab.click(as_it_was)
  expect tab.is_checked("Failing") and tab.value("Width of the crack in meter 5") == "gaping"
  expect tab.is_visible("3 m not visited yet.") and not tab.is_visible(as_it_was)

  open_face(tab, "Sow", "North")
  tab.click(as_it_was)
  tab.click("Back to Sow")
  expect tab.texts(css(".walls .condition")) == ["Unknown", "Unknown", "Failing", "Unknown"]
  expect repairs(tab)
    == ["Sow: south wall, facing undrawn ground 27.0 m², failing. Rebuild Urgent 202,500"]
}

test "a face can be as it was until any of it is seen, and then has its material and thickness" {
  tab = open_tab("/")
  start_year(tab)
  open_face(tab, "Kontao", "Traoré")
  tab.click("Sound")
  expect not tab.is_visible(as_it_was)
  for button in ["Not seen", as_it_was] { tab.click(button) }
  expect tab.is_checked("Worn")
  expect tab.value("Built of") == "molded_brick" and tab.value("Thickness in cm") == "45"
}

test "a face shows its earlier material and thickness, and doesn't fill in this year's with them" {
  tab = open_tab("/")
  start_year(tab)
  open_face(tab, "Maïga", "Potters' Lane")
  expect remembered(tab) == ["Unknown", "Nothing is remembered of this face."]

  open_face(tab, "Kontao", "Traoré")
  before: List<Text> = ["Worn in 2026", "Molded mud brick, 45 cm thick."]
  expect remembered(tab) == before
  tab.click("Sound")
  expect remembered(tab) == before
  expect tab.value("Built of") == "" and tab.value("Thickness in cm") == ""
}

test "a face that remembers just a material, or just a thickness, shows that" {
  (entry, shown) =
    each((Entry.material(:cement_block), "Cement block."), (Entry.thickness(30), "30 cm thick."))
  var block = lone_house(graded(:worn))
  block.enter(1, Span { side: :south, from: 2, to: 3 }, entry)
  tab = open_with(block)
  start_year(tab)
  open_face(tab, "Sow", "South")
  expect remembered(tab) == ["Worn in 2026", shown]
}

test "a face that's seen with its material and thickness left blank forgets the earlier ones" {
  tab = open_tab("/")
  start_year(tab)
  open_face(tab, "Kontao", "Traoré")
  tab.click("Sound")
  start_year(tab, year: 2028)
  open_face(tab, "Kontao", "Traoré")
  expect remembered(tab) == ["Sound in 2027"]
}
