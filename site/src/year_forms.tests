import test_tabs { BrowserTab, css, open_tab }
import ./steps { choose, heading, title }

with test_tabs

fn set_year(tab: BrowserTab, year: Str) {
  choose(tab, "Set the year")
  tab.type("Year of this survey", year)
  tab.click("Set")
}

test "a survey has no year until it's given one, which its report and its file then show" {
  tab = open_tab("/")
  expect heading(tab) == "Example block"
  set_year(tab, "2026")
  expect heading(tab) == "Example block 2026"
  choose(tab, "Save to a file")
  expect tab.downloads()[0].name == "Example block 2026.json"
  tab.reload()
  expect title(tab) == "Example block 2026"
}

test "a year has four digits" {
  tab = open_tab("/")
  set_year(tab, each("", "27", "999", "10000", "next"))
  expect tab.count(css("dialog input:invalid")) == 1
  tab.click("Cancel")
  expect tab.is_disabled("Undo")
}
