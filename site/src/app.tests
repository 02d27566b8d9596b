import test_tabs { css, open_tab, role }
import ./rules/blocks { add, describe_side, graded, set_roof }
import ./rules/geometry { Side }
import ./rules/house { House }
import ./rules/survey { Survey }
import ./steps { open_wall, open_with, trapped }

with test_tabs

test "one house is surveyed from start to finish" {
  var block = Survey("Corner")
  _ = add(edit block, :house(House()), 0, 0)
  _ = add(edit block, :street, 4, 0)
  tab = open_with(block)
  expect trapped(tab) == ["Plot 1"]
  tab.click("Open Plot 1")
  open_wall(tab, "North")
  for button in ["Sound", "Next wall", "Worn", "Next wall", "Sound", "Next wall", "Sound", "Done"] {
    tab.click(button)
  }

  tab.click("Roof")
  tab.click(role(:radio, "East"))
  tab.click("Add spout")
  tab.click("Report")
  expect tab.texts(css(".figure")) == ["0", "1 of 4", "0", "6,000 F"]
  expect tab.is_visible("The survey is complete") and tab.count(css(".loose-ends li")) == 0
}

test "a block of sixty houses is reported in full" {
  set_time_limit(120s)
  var block = Survey("Large")
  _ = add(edit block, :street, 80, 0, depth: 48)
  for index in 0..60 {
    id = add(edit block, :house(House()), index % 10 * 8, index / 10 * 8, width: 8, depth: 8)
    set_roof(edit block, id, :east)
    for side in Side.all { describe_side(edit block, id, side, graded(:worn)) }
  }

  // There are 11 × 6 + 10 × 7 walls, each of 24 m² at 500 F.
  tab = open_with(block)
  tab.click("Report")
  expect tab.texts(css(".figure")) == ["0", "136 of 136", "0", "1,632,000 F"]
  tab.set_printing(true)
  expect tab.count(css(".all-repairs .site")) == 136
}

test "every screen fits a phone" {
  tab = open_tab("/")
  tab.resize(360, 740)
  wall = css(".walls button", showing: "Maïga")
  for target in ["House", "Open Touré", "Roof", "Details", "Walls", wall[..], "Report"] {
    tab.click(target)
    expect not tab.overflows_horizontally(css("html"))
  }
}

test "the tinted page reaches the bottom of a tall window" {
  tab = open_tab("/")
  tab.resize(1300, 1600)
  tinted = tab.bounding_box(css("body"))
  expect (tinted.y, tinted.height) == (0.0, 1600.0)
}

test "nothing that's done at random makes the page panic" {
  set_time_limit(120s)
  tab = open_tab("/")
  tab.click(each("Open Touré", "Open Nientao", "House"))
  tab.run_random_steps(60)
}
