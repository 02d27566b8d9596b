import json
import test_tabs { css, open_tab }
import ./rules/blocks { beside_two_houses, graded, half_seen_block }
import ./rules/survey { Survey }
import ./steps { figures, open_face, open_wall, open_with, press_remove, question, start_year }
import ./steps { title, trapped }

with test_tabs

test "removing a house leaves the roofs above it with nowhere to drain, until that's undone" {
  tab = open_tab("/")
  expect tab.is_disabled("Undo")
  press_remove(tab, "Traoré", answer: "Remove")
  expect trapped(tab) == ["Cissé", "Nientao", "Diarra", "Kontao"]
  tab.click("Undo")
  expect trapped(tab) == ["Cissé", "Diarra"] and tab.is_disabled("Undo")
  tab.press("ctrl+shift+z")
  expect tab.count(css(".houses li")) == 7
}

const toure_would_lose = "Touré: west wall, shared with Maïga, would lose 6 m of them."

test "removing a house that has a failing wall asks first, and is one step of Undo" {
  set_time_limit(120s)
  tab = open_tab("/")
  press_remove(tab, "Touré")
  expect question(tab) == [toure_would_lose] and tab.has_text(css("dialog"), "Remove Touré")
  if each(false, true) { tab.press("escape") } else { tab.click("Cancel") }
  expect title(tab) == "Touré" and figures(tab).last() == "443,900 F" and tab.is_disabled("Undo")

  for button in ["Survey", "Remove from the block", "Remove"] { tab.click(button) }
  expect title(tab) == "Example block"
  expect figures(tab) == ["4", "6 of 29", "2", "183,500 F"] and tab.is_visible("124,000 F")
  tab.click("Undo")
  expect figures(tab).last() == "443,900 F" and tab.is_disabled("Undo")
}

test "any other plot is removed without a question, even beside a neighbor's damage" {
  tab = open_tab("/")
  name = each("Kontao", "Maïga", "Goat yard", "Market Street")
  press_remove(tab, name)
  expect question(tab) == [] and title(tab) == "Example block" and not tab.is_visible("Open {name}")
}

test "removing a house asks about remembered damage, until that's been seen again" {
  tab = open_tab("/")
  start_year(tab)
  press_remove(tab, "Touré")
  expect question(tab) == [
    "{toure_would_lose} That counts meters which were found so before, and haven't been seen again.",
  ]
  tab.click("Cancel")
  open_wall(tab, "Maïga")
  tab.click("Sound")
  press_remove(tab, "Touré")
  expect question(tab) == [] and tab.count(css(".houses li")) == 7
}

test "the question about removing a house counts each wall's damaged meters, and no others" {
  tab = open_with(beside_two_houses(graded(:damaged), graded(:failing)))
  press_remove(tab, "A")
  expect question(tab) == [
    "A: north wall, shared with B, would lose 6 m of them. A: north wall, shared with C, would lose 2 m of them.",
  ]

  tab.click("Cancel")
  tab.store(:unsent, "survey", json.encode(half_seen_block()))
  press_remove(tab, "B")
  expect question(tab) == ["B: north wall, shared with A, would lose 4 m of them."]
}

test "a yes to removing a house doesn't cover damage that another tab recorded meanwhile" {
  tab = open_tab("/")
  press_remove(tab, "Touré")
  other = open_tab("/")
  open_face(other, "Touré", "Mosque Street")
  other.click("Damaged")
  tab.click("Remove")
  expect question(tab)
    == ["Touré: north wall, on Mosque Street, would lose 11 m of them. {toure_would_lose}"]
  tab.click("Remove")
  expect other.count(css(".houses li")) == 7
}

test "a yes to removing a house doesn't pass to a block that another tab has opened" {
  tab = open_tab("/")
  press_remove(tab, "Touré")
  block = each(Survey("Empty"), half_seen_block(grade: :worn))
  tab.store(:unsent, "survey", json.encode(block))
  tab.click("Remove")
  expect question(tab) == [] and tab.is_disabled("Undo")
  expect tab.stored(:unsent, "survey") == json.encode(block)
}
