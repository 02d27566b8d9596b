import json
import test_tabs { BrowserTab, css, open_blank_tab, open_tab, wait }
import ../rules/blocks { graded, lone_house }
import ../rules/geometry { Outline }
import ../steps { open_phone, open_with, press_remove, question, title }

with test_tabs

// Points at the middle of a square meter.
fn point(tab: BrowserTab, square: (Int, Int)) {
  tab.point_at(css(".plan"), F64(square.0) + 0.5, F64(square.1) + 0.5)
}

fn hold(tab: BrowserTab, from: (Int, Int), to: (Int, Int)) {
  point(tab, from)
  tab.pointer_down()
  point(tab, to)
}

fn stroke(tab: BrowserTab, from: (Int, Int), to: (Int, Int)) {
  hold(tab, from, to)
  tab.pointer_up()
}

fn outline_of(tab: BrowserTab, name: Str) -> Text {
  ["x", "y", "width", "height"]
    .filter_map(part => tab.attribute(css("[data-plot='{name}']"), part))
    .join(" ")
}

// Several of these tests remove Tapo, which clears the ground from (21, 15) to (31, 21).
test "a house that's drawn against another shares its wall, and can be moved and resized" {
  tab = open_tab("/")
  press_remove(tab, "Tapo", answer: "Remove")
  tab.click("House")
  stroke(tab, (26, 18), (22, 15))
  expect title(tab) == "House 1" and outline_of(tab, "House 1") == "22 15 5 4"
  tab.click("Walls")
  expect tab.texts(css(".walls li"))[0] == "North wall 5 m, shared with Diarra To visit Unknown"

  tab.click("Move")
  stroke(tab, (23, 16), (25, 17))
  expect outline_of(tab, "House 1") == "24 16 5 4"
  stroke(tab, (28, 19), (30, 18))
  expect outline_of(tab, "House 1") == "24 16 7 3"
}

test "dragging a dot over a failing meter asks first" {
  tab = open_with(lone_house(graded(:failing)))
  tab.click("Move")
  for (answer, outline) in [("Cancel", "0 0 6 6"), ("Cut them off", "0 0 5 6")] {
    expect tab.is_disabled("Undo")
    stroke(tab, (5, 5), (4, 5))
    expect question(tab) == ["Sow: south wall, facing undrawn ground, would lose 1 m of them."]
    tab.click(answer)
    expect outline_of(tab, "Sow") == outline
  }
}

// A short drag is also a tap, which the browser sends to whatever is there once the finger is up.
test "the finger that ends a drag doesn't answer the question that opens under it" {
  tab = open_blank_tab()
  tab.add_touch_screen()
  tab.resize(390, 740)
  tab.visit("/")
  var block = lone_house(graded(:failing))
  block.place(1, Outline { x: 24, y: 9, width: 6, depth: 6 })
  tab.store(:unsent, "survey", json.encode(block))
  tab.click("Move")
  tab.finger_down(css(".plan"), 29.2, 14.5)
  tab.finger_move(css(".plan"), 28.7, 14.5)
  tab.finger_up()
  wait(1s)
  expect outline_of(tab, "Sow") == "24 9 6 6"

  (dot, yes) = (tab.bounding_box(css(".handle")), tab.bounding_box("Cut them off"))
  expect yes.x < dot.x < yes.x + yes.width and yes.y < dot.y < yes.y + yes.height
}

test "nothing is drawn by a drag that overlaps, by one that's escaped, or by a click" {
  tab = open_tab("/")
  press_remove(tab, "Tapo", answer: "Remove")
  tab.click("House")
  stroke(tab, (24, 18), (22, 14))
  expect tab.is_visible("That would overlap Diarra.")
  hold(tab, (22, 16), (25, 18))
  expect tab.texts(css(".hint")) == ["4 by 3 m"]
  tab.press("escape")
  tab.pointer_up()
  stroke(tab, (22, 16), (22, 16))
  expect tab.count(css(".plan .roof")) == 7
}

test "a finger draws too, unless its touch is interrupted" {
  tab = open_blank_tab()
  tab.add_touch_screen()
  tab.visit("/")
  press_remove(tab, "Tapo", answer: "Remove")
  tab.click("Courtyard")
  for is_interrupted in [true, false] {
    expect tab.count(css(".plan .courtyard")) == 2
    tab.finger_down(css(".plan"), 22.5, 16.5)
    tab.finger_move(css(".plan"), 25.5, 18.5)
    if is_interrupted { tab.cancel_touch() } else { tab.finger_up() }
  }

  expect outline_of(tab, "Courtyard 1") == "22 16 4 3"
}

test "a name that's just been typed is kept when a finger draws the next house" {
  tab = open_tab("/")
  press_remove(tab, "Tapo", answer: "Remove")
  tab.click("House")
  stroke(tab, (22, 16), (24, 18))
  tab.type("Household", "Sanogo")
  tab.finger_down(css(".plan"), 26.5, 16.5)
  tab.finger_move(css(".plan"), 28.5, 18.5)
  tab.finger_up()
  expect tab.texts(css(".of-house text:first-child"))[7..] == ["Sanogo", "House 1"]
}

test "a plan that's zoomed in is drawn on at the right place" {
  tab = open_tab("/")
  press_remove(tab, "Tapo", answer: "Remove")
  tab.click("Zoom in")
  wait(1s)
  tab.click("House")
  stroke(tab, (21, 15), (23, 16))
  expect outline_of(tab, "House 1") == "21 15 3 2"
}

test "a press just inside a wall opens that house's face of it" {
  tab = open_tab("/")
  stroke(tab, (10, 1), (10, 1))
  expect title(tab) == "West wall" and tab.is_visible("6 m, shared with Maïga")
}

test "a plot can be added without dragging, and the plan grows to show it" {
  tab = open_tab("/")
  tab.click("House")
  tab.click("Or add one and type its size")
  tab.click("Or add one and type its size")
  expect title(tab) == "House 2" and outline_of(tab, "House 2") == "6 26 6 6"
  expect tab.attribute(css(".plan"), "viewBox") == "-4 -5 40 38"
}

test "a press that doesn't drag opens the plot, whichever tool is in hand" {
  tab = open_tab("/")
  tab.click(each("House", "Move"))
  stroke(tab, (4, 4), (4, 4))
  expect title(tab) == "Maïga" and tab.is_disabled("Undo")
}

test "a second finger calls off a drag" {
  tab = open_tab("/")
  tab.click("Move")
  tab.finger_down(css(".plan"), 34.5, 21.5)
  tab.finger_move(css(".plan"), 34.5, 10.5)
  expect tab.texts(css(".hint")) == ["3 by 11 m"]
  tab.finger_down(css(".plan"), 4.5, 4.5, finger: 2)
  tab.finger_up()
  tab.finger_up(finger: 2)
  expect outline_of(tab, "River Lane") == "32 0 3 22"
}

test "on a phone, each tool shows in full and is no smaller, and a street can be drawn" {
  set_time_limit(120s)
  (width, has_touch) = each((320, true), (360, true), (390, true), (320, false))
  tools = css(".segmented button")
  tab = open_phone(600, has_touch)
  roomy = tab.bounding_boxes(tools)
  tab.resize(width, 740)
  expect tab.texts(tools) == ["Inspect", "Move", "House", "Courtyard", "Street"]
  for index, box in tab.bounding_boxes(tools) {
    expect box.x >= 0.0 and box.x + box.width <= F64(width)
    expect box.width >= roomy[index].width and box.height >= if has_touch { 38.0 } else { 26.0 }
  }

  expect not tab.overflows_horizontally(css("html, .segmented, .segmented button"))
  tab.click("Street")
  if has_touch {
    tab.finger_down(css(".plan"), 2.5, 26.5)
    tab.finger_move(css(".plan"), 9.5, 26.5)
    tab.finger_up()
  } else {
    stroke(tab, (2, 26), (9, 26))
  }

  expect outline_of(tab, "Street 1") == "2 26 8 1"
}
