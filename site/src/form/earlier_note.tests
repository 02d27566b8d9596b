import test_tabs { BrowserTab, css, open_tab }
import ../rules/blocks { graded, lone_house }
import ../rules/face { Crack }
import ../steps { measure, open_wall, open_with, start_year }

with test_tabs

fn remembered(tab: BrowserTab) -> List<Text> { tab.texts(css(".earlier .then, .earlier p")) }

test "a face shows what it remembers apart from this year's findings, which don't change it" {
  tab = open_tab("/")
  tab.click("Open Touré")
  open_wall(tab, "Maïga")
  expect remembered(tab) == []

  start_year(tab)
  tab.click("Open Touré")
  open_wall(tab, "Maïga")
  before: List<Text> = [
    "Failing in 2026",
    "Meter 2: hairline crack, vertical.",
    "Meter 5: gaping crack, diagonal.",
  ]
  expect remembered(tab) == before
  expect not tab.is_checked("Failing") and tab.count(css(".crack")) == 0

  tab.click("Sound")
  expect remembered(tab) == before
  expect tab.value("Thickness in cm") == "" and tab.value("Built of") == ""
}

test "a face that nobody has ever seen remembers nothing" {
  tab = open_tab("/")
  start_year(tab)
  tab.click("Open Nientao")
  open_wall(tab, "Cissé")
  expect remembered(tab) == ["Unknown", "Nothing is remembered of this face."]
}

// Sow's south wall had a gaping crack in meter 2, and has since grown 3 m to the west.
fn open_widened() -> BrowserTab {
  tab = open_with(lone_house(graded(:failing, cracks: [Crack { meter: 1, width: :gaping }])))
  start_year(tab)
  tab.click("Open Sow")
  measure(tab, west: -3, width: 9)
  tab.click("Walls")
  tab
}

test "a remembered crack keeps its place when its house is corrected" {
  tab = open_widened()
  open_wall(tab, "South")
  expect remembered(tab) == [
    "Failing in 2026",
    "Meter 5: gaping crack, vertical.",
    "Nothing is remembered of 3 m of it.",
  ]
}
