import test_tabs { BrowserTab, css, open_tab }
import ../rules/blocks { graded, half_seen_block, lone_house }
import ../rules/condition { Grade }
import ../rules/face { Crack }
import ../rules/geometry { Outline, Span }
import ../steps { figures, measure, open_face, open_wall, open_with, press_remove, repairs }
import ../steps { same_all_along, title }

with test_tabs

// Maïga's wall on this lane is 9 meters long, and hasn't been visited.
const lane = "Potters' Lane"

test "a face starts with nothing chosen, and what's entered outlasts a reload" {
  tab = open_tab("/")
  open_face(tab, "Maïga", lane)
  expect not tab.is_checked("Sound") and not tab.is_checked("Not seen")
  tab.click("Worn")
  tab.type("Built of", "Cement block")
  tab.type("Thickness in cm", "35")
  tab.press("enter")
  tab.reload()
  expect tab.is_visible("42 of 42 wall faces visited")
  open_face(tab, "Maïga", lane)
  expect tab.is_checked("Worn") and tab.value("Thickness in cm") == "35"
  expect tab.value("Built of") == "cement_block"
}

test "a crack is drawn in its meter, and rules out the grades that it contradicts" {
  tab = open_tab("/")
  open_face(tab, "Maïga", lane)
  tab.click("Sound")
  tab.click("Crack in meter 5")
  expect tab.attribute(css(".crack"), "transform") == "translate(200 52)"
  expect tab.is_checked("Worn") and tab.is_disabled("Sound") and tab.is_disabled("Not seen")
  tab.type("Width of the crack in meter 5", "Gaping")
  expect tab.is_checked("Failing") and tab.is_disabled("Damaged")
  tab.click("Crack in meter 5")
  expect tab.count(css(".crack")) == 0 and tab.is_enabled("Sound")
}

test "a face that turns out not to have been seen stops being sound" {
  tab = open_tab("/")
  open_face(tab, "Maïga", lane)
  tab.click("Sound")
  tab.click("Not seen")
  tab.type("Why not?", "It's covered up")
  tab.click("Back to Maïga")
  expect tab.texts(css(".walls li")).last() == "West wall 9 m, on Potters' Lane Unknown"
}

test "a thickness that's still being typed stays with its own wall" {
  tab = open_tab("/")
  open_face(tab, "Tapo", "River Lane")
  tab.type("Thickness in cm", "60")
  tab.click("Next wall")
  expect title(tab) == "South wall" and tab.value("Thickness in cm") == "45"
  open_face(tab, "Tapo", "River Lane")
  expect tab.value("Thickness in cm") == "60"
}

test "when a wall grows, the part that nobody saw is neither sound nor forgotten" {
  tab = open_tab("/")
  open_face(tab, "Nientao", "Cissé")
  grade = each("Sound", "Worn")
  tab.click(grade)
  for name in ["Cissé", "Diarra"] { press_remove(tab, name) }
  open_face(tab, "Nientao", "undrawn ground")
  expect tab.is_checked(grade) and tab.is_visible("6 m not seen. Nobody let us in.")
  expect tab.texts(css(".elevation text")).has("Only partly seen") == (grade == "Sound")
  tab.click(same_all_along)
  expect tab.count(css(".callout")) == 0
}

test "a crack is placed from the end of its wall, which may not be the corner of its house" {
  tab = open_tab("/")
  open_face(tab, "Tapo", "Goat yard")
  expect tab.attribute("Crack in meter 3", "aria-pressed") == "true" and tab.is_visible("Meter 3")
  expect tab.attribute(css(".crack"), "transform") == "translate(200 52)"
}

// This wall was 6 m long when it was graded, and has since grown eastward to 9.
fn open_grown_wall(grade: Grade = :worn, cracks: [Crack] = []) -> BrowserTab {
  tab = open_with(lone_house(graded(grade, cracks: cracks)))
  tab.click("Open Sow")
  measure(tab, width: 9)
  open_wall(tab, "South")
  tab
}

fn expect_unvisited(tab: BrowserTab, meters: Int) {
  expect_told(tab, "south", "{meters} m not visited yet.")
}

test "unseen meters stay unseen until one has a crack, or the surveyor has looked" {
  tab = open_grown_wall()
  tab.type("Thickness in cm", "40")
  tab.press("enter")
  tab.type("Built of", "Cement block")
  tab.click("Crack in meter 2")
  tab.type("Width of the crack in meter 2", "Open")
  expect tab.is_checked("Damaged")
  expect_unvisited(tab, 3)
  expect tab.value("Thickness in cm") == "40" and tab.value("Built of") == "cement_block"

  tab.click("Crack in meter 8")
  expect_unvisited(tab, 2)

  tab.click(same_all_along)
  expect tab.is_checked("Damaged") and tab.count(css(".callout")) == 0
  tab.click("Report")
  expect tab.count(css(".loose-ends li", showing: "south wall")) == 0
}

test "changing or removing a crack leaves meters unseen, but choosing a grade covers them" {
  tab = open_grown_wall(cracks: [Crack { meter: 1 }])
  tab.type("Course of the crack in meter 2", "Diagonal")
  expect_unvisited(tab, 3)
  tab.click(each("Remove the crack in meter 2", "Crack in meter 2"))
  expect tab.count(css(".crack")) == 0
  expect_unvisited(tab, 3)
  tab.click("Damaged")
  expect tab.is_checked("Damaged") and tab.count(css(".callout")) == 0
}

test "a sound wall that has grown keeps its details when it's graded again" {
  var south = graded(:sound)
  south.set_thickness(45)
  south.set_material(:round_brick)
  tab = open_with(lone_house(south))
  tab.click("Open Sow")
  measure(tab, west: each(0, -1), width: 7)
  open_wall(tab, "South")
  tab.click(each("Sound", "Worn"))
  expect tab.value("Thickness in cm") == "45" and tab.value("Built of") == "round_brick"
}

test "giving another obstacle for a wall's not-seen end leaves the rest of it sound" {
  var block = lone_house(graded(:sound))
  block.enter(1, Span { side: :south, from: 4, to: 6 }, :not_seen(:no_entry))
  tab = open_with(block)
  open_face(tab, "Sow", "South")
  tab.type("Why not?", "It's covered up")
  expect tab.value("Why not?") == "covered"
  tab.click("Back to Sow")
  measure(tab, width: 4)
  open_wall(tab, "South")
  expect tab.is_checked("Sound")
}

// The form, which is open at this wall of Sow's, and the report both say this of it.
fn expect_told(tab: BrowserTab, side: Str, told: Str) {
  expect tab.texts(css(".face .callout p")) == [told]
  tab.click("Report")
  expect tab.texts(css(".loose-ends li", showing: "{side} wall"))
    == ["Sow: {side} wall, facing undrawn ground {told}"]
  tab.click("Survey")
}

test "not seeing the rest of a wall leaves the part that was seen, with its crack and its repair" {
  cracks: List<Crack> = each([], [Crack { meter: 1, width: :gaping }])
  tab = open_grown_wall(grade: :failing, cracks: cracks)
  tab.click("Not seen")
  for obstacle in ["Nobody let us in", "It's covered up"] {
    if obstacle != "Nobody let us in" { tab.type("Why not?", obstacle) }
    expect tab.is_checked("Failing") and not tab.is_checked("Not seen")
    expect tab.count(css(".crack")) == cracks.size
    expect_told(tab, "south", "3 m not seen. {obstacle}.")
    expect repairs(tab)
      == ["Sow: south wall, facing undrawn ground 27.0 m², failing. Rebuild Urgent 202,500"]
    tab.click("Survey")
  }
}

test "a wall that wasn't seen is to be visited again, whichever end of it grows" {
  tab = open_with(lone_house(:not_seen(:no_entry)))
  tab.click("Open Sow")
  measure(tab, west: each(-3, 0), width: 9)
  tab.click("Walls")
  expect tab.texts(css(".walls li"))[0] == "North wall 9 m, facing undrawn ground To visit Unknown"
  open_wall(tab, "South")
  expect_told(tab, "south", "6 m not seen. Nobody let us in. 3 m not visited yet.")
  open_face(tab, "Sow", "North")
  expect_told(tab, "north", "3 m not visited yet.")
  expect tab.texts(css(".elevation text")) == ["Only partly visited"]
}

test "a sound length is still sound when the rest couldn't be seen, and the obstacle outlasts more growth" {
  tab = open_grown_wall(grade: :sound)
  tab.click("Not seen")
  tab.type("Why not?", "It's covered up")
  expect tab.is_checked("Sound") and tab.texts(css(".elevation text")) == ["Only partly seen"]
  expect_told(tab, "south", "3 m not seen. It's covered up.")
  resize_and_return(tab, 11)
  expect_told(tab, "south", "3 m not seen. It's covered up. 2 m not visited yet.")
  tab.click("Not seen")
  expect_told(tab, "south", "5 m not seen. It's covered up.")
  resize_and_return(tab, 6)
  expect tab.is_checked("Sound") and tab.count(css(".face .callout")) == 0
}

fn resize_and_return(tab: BrowserTab, width: Int) {
  tab.click("Back to Sow")
  measure(tab, width: width)
  open_wall(tab, "South")
}

test "correcting the grade of a half-seen face leaves the rest unseen, until the surveyor has looked" {
  set_time_limit(120s)
  tab = open_with(half_seen_block())
  expect figures(tab).last() == "48,000 F"
  open_face(tab, "B", "shared with A")
  for (grade, wall, total) in [("Worn", "Worn", "12,000 F"), ("Sound", "Unknown", "0 F")] {
    tab.click(grade)
    expect tab.texts(css(".face .callout p")) == ["4 m not seen. Nobody let us in."]
    expect tab.is_checked(grade) and tab.texts(css(".verdict .condition")) == [wall]
    expect figures(tab).last() == total and tab.is_visible("The survey isn't complete")
    expect tab.texts(css(".loose-ends li"))
      == ["B: north wall, shared with A 4 m not seen. Nobody let us in."]
    tab.click("Survey")
  }

  tab.reload()
  open_face(tab, "B", "shared with A")
  expect tab.is_checked("Sound") and not tab.is_checked("Not seen")
  tab.click(same_all_along)
  expect tab.texts(css(".verdict .condition")) == ["Sound"]
  expect figures(tab).last() == "0 F" and tab.is_visible("The survey is complete")
}

test "the rest of a half-seen face can be seen after its wall is marked as done" {
  tab = open_with(half_seen_block())
  for button in ["Report", "Mark as done: The wall between A and B", "Yes, it's done"] {
    tab.click(button)
  }

  open_face(tab, "B", "shared with A")
  expect tab.is_checked("Sound")
  for button in [same_all_along, "Report"] { tab.click(button) }
  expect tab.is_visible("The survey is complete")
}

// Of this wall's 9 meters, 4 have the grade, 2 weren't seen and 3 are unvisited.
fn open_wall_in_three_parts(grade: Grade) -> BrowserTab {
  var block = lone_house(graded(grade))
  block.enter(1, Span { side: :south, from: 4, to: 6 }, :not_seen(:covered))
  block.place(1, Outline { x: 0, y: 0, width: 9, depth: 6 })
  tab = open_with(block)
  open_face(tab, "Sow", "South")
  expect_told(tab, "south", "2 m not seen. It's covered up. 3 m not visited yet.")
  tab
}

test "a grade covers a half-seen face's unvisited meters, but not those that weren't seen" {
  tab = open_wall_in_three_parts(:damaged)
  tab.click("Worn")
  expect_told(tab, "south", "2 m not seen. It's covered up.")
  expect figures(tab).last() == "13,500 F"
}

test "a grade covers all of a face that wasn't seen at all" {
  tab = open_tab("/")
  loose_end = css(".loose-ends button", showing: "Nientao: east wall, shared with Cissé")
  for button in ["Report", loose_end[..]] { tab.click(button) }
  tab.click("Sound")
  expect tab.is_checked("Sound") and tab.count(css(".face .callout")) == 0
  tab.click("Report")
  expect tab.count(loose_end) == 0
}

test "the grade that a half-seen face already shows can be given to its unvisited meters" {
  grade: Grade = each(:sound, :damaged)
  tab = open_wall_in_three_parts(grade)
  expect tab.is_checked(grade.label) and tab.is_visible(same_all_along)
  tab.click(grade.label)
  expect tab.is_checked(grade.label)
  expect_told(tab, "south", "2 m not seen. It's covered up.")
}

test "the sound part of a half-seen face takes details and cracks, which leave the rest unseen" {
  tab = open_with(half_seen_block(grade: :sound))
  open_face(tab, "B", "shared with A")
  tab.type("Built of", "Cement block")
  tab.click("Not seen")
  expect tab.is_checked("Sound") and tab.value("Built of") == "cement_block"
  tab.click("Crack in meter 2")
  expect tab.is_checked("Worn") and tab.is_visible("4 m not seen. Nobody let us in.")
}

test "removing a crack leaves the grade that it forced" {
  tab = open_tab("/")
  open_face(tab, "Maïga", "Mosque Street")
  tab.click("Crack in meter 3")
  tab.type("Width of the crack in meter 3", "Gaping")
  tab.click("Remove the crack in meter 3")
  expect tab.is_checked("Failing") and tab.count(css(".crack")) == 0
  expect figures(tab).last() == "908,900 F"
}
