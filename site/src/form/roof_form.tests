import test_tabs { css, open_tab }
import ../steps { open_face, open_roof, trapped }

with test_tabs

test "water is followed across three roofs, to the street and the wall that it harms" {
  tab = open_tab("/")
  open_roof(tab, "Nientao")
  expect tab.is_visible("Its water reaches an outlet") and tab.count(css(".pool")) == 0
  expect tab.texts(css(".cascade text")) == ["Nientao", "Kontao", "Traoré", "Market Street"]

  // The tallest roof, of 5.6 m, is drawn 80 high, and those of 4 and 3 m are to scale.
  expect tab.attribute(css(".cascade .house:nth-of-type(2)"), "height") == "57"
  expect tab.attribute(css(".cascade .house:nth-of-type(3)"), "height") == "42"
  expect tab.texts(css(".route"))
    == ["Nientao drains onto Kontao. Kontao drains onto Traoré. Traoré drains onto Market Street."]
  expect tab.is_visible("Water from Nientao, Traoré and Kontao soaks:")
  expect tab.texts(css(".fault li")) == ["Traoré: south wall, on Market Street"]
}

test "blocking a spout traps the roofs above it, and a second spout frees them" {
  tab = open_tab("/")
  open_roof(tab, "Kontao")
  tab.type("State of the west spout in meter 6", "Blocked")
  expect trapped(tab) == ["Cissé", "Nientao", "Diarra", "Kontao"]
  expect tab.is_visible("Its water is trapped") and tab.count(css(".pool")) == 1
  expect tab.texts(css(".fault li")) == ["The wall between Traoré and Kontao"]
  tab.click("Add spout")
  expect trapped(tab) == ["Cissé", "Diarra"] and tab.is_disabled("Add spout")
  tab.click("Remove the west spout in meter 5")
  expect trapped(tab).size == 4
}

test "a roof is turned away from a closed courtyard" {
  tab = open_tab("/")
  open_roof(tab, "Cissé")
  tab.click("West")
  tab.type("Place for a new spout", "Meter 8, over Nientao")
  tab.click("Add spout")
  expect tab.is_visible("Cissé: The low edge has no spout that can run.")
  expect tab.texts(css(".idle")) == ["No water leaves here.", "No water leaves here."]
  tab.type("Place for a new spout", "Meter 2, over Touré")
  tab.click("Add spout")
  expect tab.texts(css(".cascade text")) == ["Cissé", "Touré", "Mosque Street"]
  expect trapped(tab) == ["Diarra"]
  expect tab.texts(css(".spouts li > span")) == [
    "South edge, meter 10, over Goat yard No water leaves here.",
    "West edge, meter 8, over Nientao It pours against a taller house.",
    "West edge, meter 2, over Touré",
  ]
}

test "raising a roof dams its neighbor, and a height that makes no sense isn't saved" {
  tab = open_tab("/")
  open_roof(tab, "Traoré")
  for (height, count) in [("45", 2), ("4.5", 4), ("3", 2), ("", 4)] {
    tab.type("Height of the roof in meters", height)
    tab.press("enter")
    expect trapped(tab).size == count
  }
}

test "a height may have a comma, and one that's refused is told what's allowed" {
  (field, allowed) =
    ("Height of the roof in meters", "A height is from 1.5 to 15 m, with one decimal at most.")
  tab = open_tab("/")
  open_roof(tab, "Tapo")
  tab.type(field, "2,5")
  tab.press("enter")
  expect tab.value(field) == "2.5" and not tab.is_visible(allowed)
  tab.type(field, each("2.75", "20", "tall"))
  tab.press("enter")
  expect tab.value(field) == "2.5" and tab.is_visible(allowed)
  tab.click("Undo")
  expect tab.value(field) == "3.4" and tab.is_disabled("Undo")
}

test "a roof's page says where its water is left, when the next has no height" {
  tab = open_tab("/")
  open_roof(tab, "Traoré")
  tab.type("Height of the roof in meters", "")
  open_roof(tab, "Nientao")
  expect tab.texts(css(".cascade text")) == ["Nientao", "Kontao"]
  expect tab.texts(css(".route"))
    == ["Nientao drains onto Kontao. Kontao drains onto Traoré (if it's no higher)."]
  expect tab.texts(css(".fault")) == ["Kontao: A spout pours toward a roof that may be higher."]
}

test "a wall's page says whose water soaks it" {
  tab = open_tab("/")
  open_face(tab, "Tapo", "Goat yard")
  expect tab.is_visible("Water from Cissé and Diarra soaks:")
}
