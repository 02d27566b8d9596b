import test_tabs { css, open_tab }

with test_tabs

test "a shared wall is drawn once, on the boundary, in the condition of its worse face" {
  tab = open_tab("/")
  expect tab.count(css(".plan .wall.shared")) == 12
  expect tab.attribute(css(".wall[data-condition=failing] .masonry"), "d")
    == "M10.00 0.00 L10.00 6.00"
}

test "the plan marks trapped water, the walls that are soaked and those that are urgent" {
  tab = open_tab("/")
  expect tab.texts(css(".name:has(.flag) text:first-child")) == ["Cissé", "Diarra"]
  expect tab.attribute(css(".pond"), "cx") == "29.5"
  expect tab.count(css(".plan .soaked")) == 4
  expect tab.count(css(".urgent-mark")) == 3
}
