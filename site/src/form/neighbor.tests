import test_tabs { BrowserTab, css, open_tab }
import ../rules/blocks { add, add_sound_house, describe_side, graded, half_seen_block }
import ../rules/blocks { as_older_save, set_roof }
import ../rules/condition { Grade }
import ../rules/face { Crack, Material, Thickness }
import ../rules/geometry { Outline, Side, Span }
import ../rules/survey { Survey }
import ../steps { both_are_right, figures, is_queried, measure, open_face, open_with, press_remove }
import ../steps { repairs, same_all_along, title }

with test_tabs

fn verdict(tab: BrowserTab) -> List<Text> { tab.texts(css(".verdict .condition")) }

test "both sides of a shared wall show the same verdict and the same queries" {
  tab = open_tab("/")
  open_face(tab, "Maïga", "Touré")
  asked: List<Text> = [
    "It's worn on the Maïga side, but failing on the Touré side.",
    "A crack gapes in meter 5 on the Touré side, but none shows there on the other.",
  ]
  expect tab.is_checked("Worn") and verdict(tab) == ["Failing"]
  expect tab.texts(css(".queries li")) == asked
  expect tab.count(css(".face .crack")) == 1 and tab.count(css(".neighbor .crack")) == 2

  tab.click("Go to Touré")
  expect title(tab) == "West wall" and tab.is_checked("Failing") and verdict(tab) == ["Failing"]
  expect tab.texts(css(".far-face .condition")) == ["Worn"]
  expect tab.texts(css(".queries li")) == asked
}

test "a wall that's sound on one side and unseen on the other is unknown" {
  tab = open_tab("/")
  open_face(tab, "Diarra", "Nientao")
  expect tab.is_checked("Sound") and verdict(tab) == ["Unknown"]
  tab.click("Go to Nientao")
  tab.click("Sound")
  expect verdict(tab) == ["Sound"]
}

test "a query goes when it's confirmed or corrected, and comes back if a confirmed face changes" {
  tab = open_tab("/")
  open_face(tab, "Kontao", "Traoré")
  expect tab.texts(css(".queries li"))
    == ["It's round mud brick on the Traoré side, but molded mud brick on the Kontao side."]
  tab.click(both_are_right)
  expect tab.count(css(".queries li")) == 0
  tab.type("Built of", "Cement block")
  expect tab.count(css(".queries li")) == 1
  tab.type("Built of", "Round mud brick")
  expect tab.count(css(".queries li")) == 0
}

test "a wall can be split in two and joined again, and loses nothing" {
  tab = open_tab("/")
  open_face(tab, "Maïga", "Touré")
  tab.click("One wall, shared with Touré")
  expect tab.is_visible("6 m, back to back with Touré") and verdict(tab) == []
  expect tab.is_focused("One wall, shared with Touré")
  tab.click("One wall, shared with Touré")
  expect verdict(tab) == ["Failing"] and tab.count(css(".crack")) == 3
}

// A's south side runs along B's north side, and a crack gapes right through the wall. The faces
// differ in thickness, which has been confirmed, and nothing else is left to find out.
fn open_confirmed() -> BrowserTab {
  var block = Survey("Test")
  add_sound_house(edit block, "A", Outline { x: 0, y: 0, width: 8, depth: 4 })
  add_sound_house(edit block, "B", Outline { x: 0, y: 4, width: 12, depth: 4 })
  _ = add(edit block, :street, 0, 8, width: 12)
  sides: List<(Int, Side, Thickness)> = [(1, :south, 40), (2, :north, 60)]
  for (id, side, thickness) in sides {
    var described = graded(:failing, cracks: [Crack { meter: 4, width: :gaping }])
    described.set_thickness(thickness)
    describe_side(edit block, id, side, described)
    set_roof(edit block, id, :south)
  }

  tab = open_with(block)
  open_face(tab, "A", "shared with B")
  for button in [both_are_right, "Back to A"] { tab.click(button) }
  tab
}

test "a move that leaves a crack gaping on one side is queried, though the wall was confirmed" {
  tab = open_confirmed()
  measure(tab, west: 3)
  tab.click("Report")
  expect tab.is_visible("The survey isn't complete")
  expect tab.has_text(css(".loose-ends"), "A crack gapes in meter 5 on the A side")
  expect tab.has_text(css(".loose-ends"), "A crack gapes in meter 2 on the B side")
  tab.click("Undo")
  expect tab.is_visible("The survey is complete")
}

test "a correction that leaves the cracks opposite each other keeps the wall confirmed" {
  tab = open_confirmed()
  measure(tab, west: 1, width: 7)
  tab.click("Cut them off")
  expect tab.is_visible("House, 7 by 4 m")
  tab.click("Report")
  expect tab.is_visible("The survey is complete")
}

test "faces that conflict along part of a wall are queried, whichever part that is" {
  // A's south side was described as two walls, before B was drawn along both of them.
  var block = Survey("Test")
  add_sound_house(edit block, "A", Outline { x: 0, y: 0, width: 8, depth: 4 })
  (west, east): (Material, Material) =
    each((:cement_block, :round_brick), (:round_brick, :cement_block))
  block.enter(1, Span { side: :south, from: 0, to: 4 }, :material(west))
  block.enter(1, Span { side: :south, from: 4, to: 8 }, :material(east))
  add_sound_house(edit block, "B", Outline { x: 0, y: 4, width: 8, depth: 4 })

  tab = open_with(block)
  open_face(tab, "B", "shared with A")
  tab.type("Built of", "Round mud brick")
  subject = if west == :cement_block { "It's" } else { "Part of it is" }
  expect tab.texts(css(".queries li"))
    == ["{subject} cement block on the A side, but round mud brick on the B side."]
  tab.click(both_are_right)
  tab.reload()
  tab.click("Report")
  expect tab.count(css(".loose-ends li", showing: "between A and B")) == 0
}

// Gives A's side of the half-seen wall a gaping crack, in a meter that counts from 1.
fn cracked_block(meter: Int, far_grade: Grade) -> Survey {
  var block = half_seen_block(grade: far_grade)
  crack = Crack { meter: meter - 1, width: :gaping }
  describe_side(edit block, 1, :south, graded(:failing, cracks: [crack]))
  block
}

// The form, which is open at the wall between A and B, and the report both ask just this about it.
fn expect_asked(tab: BrowserTab, asked: List<Text>) {
  expect tab.texts(css(".queries li")) == asked
  tab.click("Report")
  expect tab.texts(css(".loose-ends li", showing: "between A and B")).join("")
    == if asked.is_empty() { "" } else { "The wall between A and B {asked.join(" ")}" }
  tab.click("Survey")
}

const grades_differ: Text = "It's failing on the A side, but worn on the B side."

fn gapes_in(meter: Int) -> Text {
  "A crack gapes in meter {meter} on the A side, but none shows there on the other."
}

test "a gaping crack is queried only if the meter directly opposite it was seen" {
  meter = each(7, 5, 4)
  tab = open_with(cracked_block(meter, :damaged))
  open_face(tab, "B", "shared with A")
  expect_asked(tab, if meter == 4 { [gapes_in(4)] } else { [] })
  expect repairs(tab) == ["The wall between A and B 24.0 m², failing. Rebuild Urgent 180,000"]
}

test "a crack is queried once the meter opposite is seen, though its wall was confirmed meanwhile" {
  set_time_limit(120s)
  tab = open_with(cracked_block(7, :worn))
  open_face(tab, "B", "shared with A")
  expect_asked(tab, [grades_differ])
  tab.click(both_are_right)
  expect_asked(tab, [])
  tab.reload()
  open_face(tab, "B", "shared with A")
  tab.click(same_all_along)
  expect_asked(tab, [grades_differ, gapes_in(7)])
  tab.click(both_are_right)
  expect_asked(tab, [])
}

// The wall was confirmed by a version that queried every gaping crack, and kept no list of them.
fn open_older_confirmed(meter: Int) -> BrowserTab {
  var block = cracked_block(meter, :worn)
  wall = walls.find_walls(block)[:shared(Pair(1, 2))]
  block.confirm(wall)
  saved = as_older_save(block)

  tab = open_tab("/")
  tab.store(:unsent, "survey", saved)
  open_face(tab, "B", "shared with A")
  tab
}

test "an older save's confirmation covers just the cracks that had a seen meter opposite" {
  meter = each(4, 7)
  tab = open_older_confirmed(meter)
  expect_asked(tab, [])
  tab.click(same_all_along)
  expect_asked(tab, if meter == 4 { [] } else { [grades_differ, gapes_in(7)] })
}

const traore_kontao = "The wall between Traoré and Kontao"

test "a confirmation outlasts standing back to back, and a removal that's undone" {
  set_time_limit(120s)
  tab = open_tab("/")
  open_face(tab, "Kontao", "Traoré")
  expect is_queried(tab, traore_kontao)
  for button in ["Survey", both_are_right, "One wall, shared with Traoré"] { tab.click(button) }
  expect figures(tab)[1] == "6 of 31"
  for button in ["Survey", "One wall, shared with Traoré"] { tab.click(button) }
  expect figures(tab)[1] == "6 of 30" and not is_queried(tab, traore_kontao)

  press_remove(tab, "Kontao")
  expect tab.count(css(".houses li")) == 7
  tab.click("Undo")
  expect figures(tab)[1] == "6 of 30" and not is_queried(tab, traore_kontao)
}

test "a confirmation holds again once both faces read as they did" {
  set_time_limit(120s)
  tab = open_tab("/")
  open_face(tab, "Kontao", "Traoré")
  for button in ["Sound", both_are_right, "Failing"] { tab.click(button) }
  expect tab.texts(css(".queries li")) == [
    "It's sound on the Traoré side, but failing on the Kontao side.",
    "It's round mud brick on the Traoré side, but molded mud brick on the Kontao side.",
  ]
  expect figures(tab).last() == "667,900 F" and is_queried(tab, traore_kontao)

  tab.click(css(".parties button[aria-label=\"Mark as done: {traore_kontao}\"]"))
  tab.click("Yes, it's done")
  expect figures(tab).last() == "427,900 F" and not is_queried(tab, traore_kontao)
}

test "two houses still stand back to back when one is moved to another side" {
  var block = Survey("Test")
  add_sound_house(edit block, "A", Outline { x: 0, y: 0, width: 6, depth: 6 })
  add_sound_house(edit block, "B", Outline { x: 6, y: 0, width: 6, depth: 6 })
  describe_side(edit block, 1, :south, graded(:worn))
  describe_side(edit block, 2, :north, graded(:worn))
  block.set_shared(Pair(1, 2), false)
  tab = open_with(block)
  tab.click("Open B")
  measure(tab, west: 0, north: 6)
  expect repairs(tab) == [
    "A: south wall, back to back with B 18.0 m², worn. Replaster At replastering 9,000",
    "B: north wall, back to back with A 18.0 m², worn. Replaster At replastering 9,000",
  ]
}
