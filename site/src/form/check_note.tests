import test_tabs { css, open_tab, role }
import ../steps { as_it_was, check, figures, open_face, open_roof, repairs, start_year, title }
import ../steps { trapped }

with test_tabs

test "a new year leaves every roof and courtyard to find out, and prices nothing" {
  tab = open_tab("/")
  start_year(tab)
  expect tab.texts(css(".houses li"))[0] == "Maïga 5 unseen Roof unchecked Water trapped"
  expect tab.texts(css(".plan .note")) == ["unchecked", "unchecked"]
  expect figures(tab) == ["0", "0 of 30", "8", "0 F"]
  expect tab.is_visible("The survey isn't complete") and tab.count(css(".plan .soaked")) == 0

  ends = tab.texts(css(".loose-ends li"))
  expect ends.size == 52 and ends.count(end => end.ends_with("Not visited yet.")) == 42
  expect ends.count(end => end.contains("The roof hasn't been checked this year")) == 8
  expect ends[7..10] == [
    "Tapo: roof The roof hasn't been checked this year, so water from Tapo counts as trapped.",
    "Well court The courtyard hasn't been checked this year.",
    "Goat yard The courtyard hasn't been checked this year.",
  ]
  tab.click(ends[9])
  expect title(tab) == "Goat yard" and tab.is_visible("I checked this")
}

test "water is followed just as far as has been checked" {
  set_time_limit(120s)
  tab = open_tab("/")
  start_year(tab)
  for roof in ["Nientao", "Kontao"] { check(tab, roof) }
  expect trapped(tab).size == 8 and repairs(tab) == []

  check(tab, "Traoré")
  spout: Text = "Traoré: roof A broken spout pours down the wall. "
    + "The water is from Nientao, Traoré and Kontao. Replace the spout Urgent 3,000"
  expect trapped(tab).size == 5 and repairs(tab) == [spout]
  expect tab.texts(css(".party h4")) == ["Nientao, Traoré and Kontao"]

  check(tab, "Maïga")
  expect trapped(tab).size == 5
  check(tab, "Well court")
  expect trapped(tab) == ["Touré", "Cissé", "Diarra", "Tapo"]

  check(tab, "Cissé")
  expect repairs(tab) == [spout]
  check(tab, "Goat yard")
  expect repairs(tab) == [
    "Goat yard The courtyard has no working drain. The water is from Cissé. Open a drain to the street Urgent 15,000",
    spout,
  ]
  expect tab.texts(css(".shares tbody tr:has(td + td)"))[..2]
    == ["Cissé 15,000 15,000", "Diarra 0 0"]
}

test "editing a roof or a courtyard doesn't check it" {
  tab = open_tab("/")
  start_year(tab)
  open_roof(tab, "Touré")
  for slope in ["South", "North"] { tab.click(role(:radio, slope)) }
  expect tab.is_visible("I checked this") and trapped(tab).has("Touré")
  expect tab.count(css(".idle")) == 0
  tab.click("I checked this")
  expect not tab.is_visible("I checked this") and not trapped(tab).has("Touré")

  for button in ["Back to Block", "Open Goat yard", "It has a working drain to the street"] {
    tab.click(button)
  }

  expect tab.is_visible("I checked this")
}

test "a plot that's drawn in the new year needs no check" {
  tab = open_tab("/")
  start_year(tab)
  kind = each("House", "Courtyard")
  for button in [kind, "Or add one and type its size"] { tab.click(button) }
  if kind == "House" { tab.click("Roof") }
  expect title(tab) == "{kind} 1" and not tab.is_visible("I checked this")
}

test "a roof's water makes a damaged wall urgent only once that roof is checked" {
  set_time_limit(120s)
  tab = open_tab("/")
  start_year(tab)
  open_face(tab, "Traoré", "Market Street")
  tab.click(as_it_was)
  wall = "Traoré: south wall, on Market Street 36.0 m², damaged"
  expect repairs(tab) == ["{wall}. Patch and replaster At replastering 72,000"]
  expect figures(tab)[0] == "0"

  check(tab, "Traoré")
  expect repairs(tab)[0] == "{wall}, soaked by water from Traoré. Patch and replaster Urgent 72,000"
  expect tab.texts(css(".figures dd"))[..2] == ["2", "75,000 F"]
  expect tab.texts(css(".party h4")) == ["Traoré"]
}
