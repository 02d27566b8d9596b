import test_tabs { BrowserTab, css, open_tab }
import ../rules/blocks { add, add_sound_house, describe_side, graded, lone_house, set_roof }
import ../rules/face { Crack }
import ../rules/geometry { Outline }
import ../rules/survey { Survey }
import ../steps { as_it_was, both_are_right, check, figures, measure, open_face, open_plot }
import ../steps { open_with, repairs, since, start_year, title }

with test_tabs

fn warnings(tab: BrowserTab) -> List<Text> { tab.texts(css(".parties .callout")) }

test "the example's three bad walls are not seen again, on paper too" {
  tab = open_tab("/")
  expect since(tab) == [] and warnings(tab) == [] and not tab.is_visible("Since the last survey")
  start_year(tab)
  tab.click("Report")
  tab.set_printing(each(false, true))
  expect tab.is_visible("Since the last survey")
  expect tab.texts(css(".since h4, .since li")) == [
    "Not seen again",
    "The wall between Maïga and Touré Was Failing in 2026, now Unknown",
    "Traoré: south wall, on Market Street Was Damaged in 2026, now Unknown",
    "Tapo: north wall, on Goat yard Was Damaged in 2026, now Unknown",
  ]
  expect warnings(tab) == [
    "3 walls were damaged or failing, and haven't been seen again. See “Since the last survey”.",
  ]
  expect tab.count(css(".party")) == 0
}

// Returns how many of the house's faces offered the button.
fn see_all_as_it_was(tab: BrowserTab, house: Str) -> Int {
  open_plot(tab, house)
  for button in ["Walls", css(".walls li:first-child button")] { tab.click(button) }
  var count = 0
  loop {
    if tab.is_visible(as_it_was) {
      tab.click(as_it_was)
      count += 1
    }

    if tab.is_visible("Done") { break }
    tab.click("Next wall")
  }

  for button in ["Done", "Roof", "I checked this", "Back to Block"] { tab.click(button) }
  count
}

test "a block that's all as it was has the same repairs, and its queries are open again" {
  set_time_limit(5m)
  tab = open_tab("/")
  open_face(tab, "Traoré", "Kontao")
  tab.click(both_are_right)
  start_year(tab)

  houses = ["Maïga", "Touré", "Cissé", "Nientao", "Diarra", "Traoré", "Kontao", "Tapo"]
  expect houses.map(house => see_all_as_it_was(tab, house)) == [4, 4, 6, 5, 5, 5, 5, 5]
  for yard in ["Well court", "Goat yard"] { check(tab, yard) }
  expect figures(tab) == ["5", "6 of 30", "2", "443,900 F"] and tab.is_visible("403,000 F")

  ends = tab.texts(css(".loose-ends li"))
  expect ends[0].starts_with("The wall between Maïga and Touré It's worn")
  expect ends[1].starts_with("The wall between Traoré and Kontao It's round mud brick")
  expect ends[2..] == [
    "Maïga: west wall, on Potters' Lane Not visited yet.",
    "Nientao: east wall, shared with Cissé Not visited yet.",
    "Nientao: east wall, shared with Diarra Not visited yet.",
  ]
  expect warnings(tab) == []
    and since(tab) == [
      "No better",
      "The wall between Maïga and Touré Was Failing in 2026, now Failing",
      "Traoré: south wall, on Market Street Was Damaged in 2026, now Damaged",
      "Tapo: north wall, on Goat yard Was Damaged in 2026, now Damaged",
    ]
}

// Opens a block in 2027, after turning its roofs to a street on their east.
fn open_a_year_on(take block: Survey) -> BrowserTab {
  for plot in block.houses() {
    set_roof(edit block, plot.id, :east, spouts: [(:east, 1, :clear)])
  }

  _ = add(edit block, :street, 6, 0, depth: 12)
  tab = open_with(block)
  start_year(tab)
  tab
}

test "a failing face behind a locked door stays in the report, year after year" {
  set_time_limit(120s)
  var block = Survey("Test")
  add_sound_house(edit block, "A", Outline { x: 0, y: 0, width: 6, depth: 6 })
  add_sound_house(edit block, "B", Outline { x: 0, y: 6, width: 6, depth: 6 })
  describe_side(edit block, 1, :south, graded(:worn))
  describe_side(edit block, 2, :north, graded(:failing))
  was = "The wall between A and B Was Failing in 2026"
  lost_sight: List<Text> = ["Not seen again", "{was}, now Unknown"]

  tab = open_a_year_on(block)
  open_face(tab, "A", "South")
  tab.click("Sound")
  open_face(tab, "B", "North")
  tab.click("Not seen")
  expect since(tab) == lost_sight and repairs(tab) == []
  expect warnings(tab)
    == ["1 wall was damaged or failing, and hasn't been seen again. See “Since the last survey”."]

  start_year(tab, year: 2028)
  expect since(tab) == lost_sight
  tab.click(css(".since button"))
  expect title(tab) == "North wall" and tab.texts(css(".then")) == ["Failing in 2026"]
  tab.click("Go to A")
  expect tab.texts(css(".then")) == ["Sound in 2027"]

  open_face(tab, "A", "South")
  tab.click("Failing")
  open_face(tab, "B", "North")
  tab.click("Failing")
  expect since(tab) == ["No better", "{was}, now Failing"]
  expect repairs(tab) == ["The wall between A and B 18.0 m², failing. Rebuild Urgent 135,000"]

  open_face(tab, "A", "South")
  tab.click("Sound")
  open_face(tab, "B", "North")
  tab.click("Sound")
  expect since(tab) == ["Better", "{was}, now Sound"]
  open_face(tab, "B", "North")
  tab.click("Not seen")
  expect since(tab) == lost_sight
}

test "walls are worse or better, but not if they were unknown or have a face that's unvisited" {
  set_time_limit(120s)
  var block = lone_house(graded(:damaged))
  describe_side(edit block, 1, :east, graded(:worn))
  describe_side(edit block, 1, :west, :not_seen(:no_entry))
  tab = open_a_year_on(block)
  open_face(tab, "Sow", "West")
  tab.click("Failing")
  for wall in ["North", "East", "South"] {
    open_face(tab, "Sow", wall)
    tab.click("Worn")
  }

  worse: List<Text> = [
    "Worse",
    "Sow: north wall, facing undrawn ground Was Sound in 2026, now Worn",
  ]
  expect since(tab)
    == worse + ["Better", "Sow: south wall, facing undrawn ground Was Damaged in 2026, now Worn"]
  expect figures(tab).last() == "162,000 F"

  for button in ["Survey", "House", "Or add one and type its size"] { tab.click(button) }
  measure(tab, west: 0, north: 6, width: 6, depth: 6)
  open_face(tab, "Sow", "6 m, shared with House")
  expect tab.texts(css(".verdict .condition, .then")) == ["Damaged in 2026", "Worn"]
  expect since(tab) == worse
}

test "a corrected wall is still compared with what it remembers" {
  tab = open_a_year_on(lone_house(graded(:failing, cracks: [Crack { meter: 1, width: :gaping }])))
  was = "Sow: south wall, facing undrawn ground Was Failing in 2026"
  tab.click("Open Sow")
  measure(tab, west: -3, width: 9)
  open_face(tab, "Sow", "South")
  tab.click(as_it_was)
  expect since(tab) == ["No better", "{was}, now Failing"]

  for _ in 0..2 { tab.click("Undo") }
  open_plot(tab, "Sow")
  measure(tab, west: 2, width: 4)
  tab.click("Cut them off")
  expect tab.is_visible("House, 4 by 6 m")
  expect since(tab) == ["Not seen again", "{was}, now Unknown"]
}

test "a later year with nothing to compare says so" {
  tab = open_a_year_on(lone_house(graded(:worn)))
  expect since(tab) == [] and warnings(tab) == []
  expect tab.is_visible("No wall is known to be better, worse or still damaged.")
}
