import test_tabs { BrowserTab, css, open_tab }
import ./rules/example { example_block }
import ./rules/survey_file
import ./steps { choose, figures, heading, start_year, title }

with test_tabs

fn set_year(tab: BrowserTab, year: Str) {
  choose(tab, "Set the year")
  tab.type("Year of this survey", year)
  tab.click("Set")
}

test "a survey has no year until it's given one, which its report and its file then show" {
  tab = open_tab("/")
  expect heading(tab) == "Example block"
  set_year(tab, "2026")
  expect heading(tab) == "Example block 2026"
  choose(tab, "Save to a file")
  expect tab.downloads()[0].name == "Example block 2026.json"
  tab.reload()
  expect title(tab) == "Example block 2026"
}

test "a year has four digits" {
  tab = open_tab("/")
  set_year(tab, each("", "27", "999", "10000", "next"))
  expect tab.count(css("dialog input:invalid")) == 1
  tab.click("Cancel")
  expect tab.is_disabled("Undo")
}

test "a new year has to be later than the closing one" {
  tab = open_tab("/")
  start_year(tab, year: each(2026, 2025))
  expect tab.is_visible("The year has to be later than 2026.")
  tab.click("Cancel")
  expect title(tab) == "Example block" and tab.is_disabled("Undo")
}

test "a new year starts with no face visited, and is one step of Undo" {
  tab = open_tab("/")
  start_year(tab)
  expect title(tab) == "Example block 2027" and tab.is_visible("0 of 42 wall faces visited")
  expect figures(tab)[1] == "0 of 30" and tab.is_visible("The survey isn't complete")
  tab.click("Undo")
  expect figures(tab) == ["5", "6 of 30", "2", "443,900 F"]
  expect heading(tab) == "Example block" and tab.is_disabled("Undo")
}

test "the closing survey is saved under its year, without changing the one that's open" {
  tab = open_tab("/")
  choose(tab, "Start a new year")
  expect tab.is_disabled("Save the closing survey to a file")
  tab.type("Closing year", "2026")
  for button in ["Save the closing survey to a file", "Cancel"] { tab.click(button) }
  var closed = example_block()
  closed.set_year(2026)
  expect tab.downloads().map(file => (file.name, survey_file.read(file.text())))
    == [("Example block 2026.json", closed)]
  expect tab.is_disabled("Undo")
}

test "a survey that has a year isn't asked for it again" {
  tab = open_tab("/")
  set_year(tab, "2030")
  choose(tab, "Start a new year")
  expect tab.is_visible("This closes the survey of 2030.") and not tab.is_visible("Closing year")
  tab.click("Save the closing survey to a file")
  expect tab.downloads()[0].name == "Example block 2030.json"
}

test "a year can be corrected, but only to one that's later than the year it follows" {
  tab = open_tab("/")
  start_year(tab)
  set_year(tab, "2026")
  expect tab.is_visible("The year has to be later than 2026.")
  tab.click("Cancel")
  for year in ["2028", "2027"] {
    set_year(tab, year)
    expect title(tab) == "Example block {year}"
  }
}

test "two tabs can't both start the same year" {
  (first, second) = (open_tab("/"), open_tab("/"))
  choose(first, "Start a new year")
  first.type("Closing year", "2026")
  first.type("New year", "2027")
  start_year(second)
  first.click("Start")
  expect first.is_visible("The year has to be later than 2027.")
}
