import test_tabs { css, open_tab }
import ../steps { title, trapped }

with test_tabs

test "a courtyard's drain frees the roofs that pour into it" {
  tab = open_tab("/")
  tab.click("Open Goat yard")
  expect trapped(tab) == ["Cissé", "Diarra"] and tab.count(css(".fault li")) == 3
  tab.click("It has a working drain to the street")
  expect trapped(tab) == [] and tab.count(css(".fault li")) == 0
}

test "a household can be renamed, but not to nothing" {
  tab = open_tab("/")
  tab.click("Open Tapo")
  tab.click("Details")
  for name in [" Sanogo ", "  "] {
    tab.type("Household", name)
    tab.press("enter")
    expect title(tab) == "Sanogo" and tab.value("Household") == "Sanogo"
  }
}

test "measurements are refused, with the reason, if they overlap a plot or cut off a record" {
  tab = open_tab("/")
  tab.click("Open Tapo")
  tab.click("Details")
  for (width, shown) in [
    ("12", "That would overlap River Lane."),
    ("8", "That would cut off a crack or a spout. Remove it first."),
    ("9", "House, 9 by 7 m"),
  ] {
    tab.type("West to east, in m", width)
    tab.click("Apply measurements")
    expect tab.is_visible(shown)
  }
}

test "removing a house leaves the roofs above it with nowhere to drain, until that's undone" {
  tab = open_tab("/")
  expect tab.is_disabled("Undo")
  tab.click("Open Traoré")
  tab.click("Details")
  tab.click("Remove from the block")
  expect trapped(tab) == ["Cissé", "Nientao", "Diarra", "Kontao"]
  tab.click("Undo")
  expect trapped(tab) == ["Cissé", "Diarra"] and tab.is_disabled("Undo")
  tab.press("ctrl+shift+z")
  expect tab.count(css(".houses li")) == 7
}

test "two tabs keep each other's work, which Undo can't erase" {
  (first, second) = (open_tab("/"), open_tab("/"))
  first.click("Open Goat yard")
  second.click("Open Well court")
  first.click("It has a working drain to the street")
  second.click("It has a working drain to the street")
  expect trapped(first) == ["Maïga"] and trapped(second) == ["Maïga"]
  expect first.is_disabled("Undo") and second.is_enabled("Undo")
}
