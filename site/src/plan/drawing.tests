import test_tabs { css, open_tab }

with test_tabs

test "a shared wall is drawn once, on the boundary, in the condition of its worse face" {
  tab = open_tab("/")
  expect tab.count(css(".plan .wall.shared")) == 12
  expect tab.attribute(css(".wall[data-condition=failing] .masonry"), "d")
    == "M10.00 0.00 L10.00 6.00"
}

test "the plan marks trapped water, the walls that are soaked and those that are urgent" {
  tab = open_tab("/")
  expect tab.texts(css(".name:has(.flag) text:first-child")) == ["Cissé", "Diarra"]
  expect tab.attribute(css(".pond"), "cx") == "29.5"
  expect tab.count(css(".plan .soaked")) == 4
  expect tab.count(css(".urgent-mark")) == 3
}

test "a stream runs from where water lands on a roof to that roof's spout" {
  tab = open_tab("/")
  expect tab.count(css(".stream[d*=C]")) == 2 and tab.count(css(".splash")) == 10
  expect tab.count(css(".stream[d^='M18.50 15.20'][d$='12.60 19.50']")) == 1  // Across Kontao
  expect tab.count(css(".stream[d^='M10.80 19.50'][d$='3.50 21.40']")) == 1   // Across Traoré
}
