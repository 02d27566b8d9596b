// Steps that the page tests share.
import json
import test_tabs { BrowserTab, css, open_blank_tab, open_tab }
import ./rules/survey { Survey }

pub const as_it_was = "I looked, and it's as it was"
pub const same_all_along = "I looked, and it's the same all along"
pub const both_are_right = "I looked again, and both are right"

pub fn open_with(block: Survey) -> BrowserTab {
  tab = open_tab("/")
  tab.store(:unsent, "survey", json.encode(block))
  tab
}

pub fn open_phone(width: Int, has_touch: Bool) -> BrowserTab {
  tab = open_blank_tab()
  if has_touch { tab.add_touch_screen() }
  tab.resize(width, 740)
  tab.visit("/")
  tab
}

pub fn title(tab: BrowserTab) -> Text { tab.texts(css("#form-title"))[0] }

pub fn choose(tab: BrowserTab, item: Str) {
  tab.click("Block menu")
  tab.click(item)
}

// Closes 2026, if the survey has no year of its own.
pub fn start_year(tab: BrowserTab, year: Int = 2027) {
  choose(tab, "Start a new year")
  if tab.is_visible("Closing year") { tab.type("Closing year", "2026") }
  tab.type("New year", "{year}")
  tab.click("Start")
}

// Opens a plot's page of the form, from any screen or page.
pub fn open_plot(tab: BrowserTab, plot: Str) {
  back = css(`button[aria-label^="Back to"]`)
  if not tab.is_visible(css(".panel")) { tab.click("Survey") }
  while tab.is_visible(back) { tab.click(back) }
  tab.click("Open {plot}")
}

// Opens one of the present house's walls, by its side or the name of what's beyond it.
pub fn open_wall(tab: BrowserTab, toward: Str) {
  if not tab.is_visible(css(".walls")) { tab.click("Walls") }
  tab.click(css(".walls button", showing: toward))
}

pub fn open_face(tab: BrowserTab, house: Str, toward: Str) {
  open_plot(tab, house)
  open_wall(tab, toward)
}

pub fn open_roof(tab: BrowserTab, house: Str) {
  open_plot(tab, house)
  tab.click("Roof")
}

// Presses "I checked this" for a roof or a courtyard.
pub fn check(tab: BrowserTab, plot: Str) {
  open_plot(tab, plot)
  if tab.is_visible("Roof") { tab.click("Roof") }
  for button in ["I checked this", "Back to Block"] { tab.click(button) }
}

// Changes some of the present house's measurements, all at once.
pub fn measure(
  tab: BrowserTab,
  west: Int? = none,
  north: Int? = none,
  width: Int? = none,
  depth: Int? = none,
) {
  tab.click("Details")
  if west is some(meters) { tab.type("West edge at", "{meters}") }
  if north is some(meters) { tab.type("North edge at", "{meters}") }
  if width is some(meters) { tab.type("West to east, in m", "{meters}") }
  if depth is some(meters) { tab.type("North to south, in m", "{meters}") }
  tab.click("Apply measurements")
}

// Presses a plot's button for removing it, and gives this answer to the question, if there's one.
pub fn press_remove(tab: BrowserTab, plot: Str, answer: Str? = none) {
  open_plot(tab, plot)
  if tab.is_visible("Details") { tab.click("Details") }
  tab.click("Remove from the block")
  if answer is some(button) { tab.click(button) }
}

// The houses that the plan flags.
pub fn trapped(tab: BrowserTab) -> List<Text> {
  tab.texts(css(".name:has(.flag) text:first-child"))
}

// Turns to the report, and reads its heading.
pub fn heading(tab: BrowserTab) -> Text {
  tab.click("Report")
  tab.texts(css(".report h2"))[0]
}

// Turns to the report, and reads the figures at its top.
pub fn figures(tab: BrowserTab) -> List<Text> {
  tab.click("Report")
  tab.texts(css(".figure"))
}

// Turns to the report, and reads each row of its table of repairs, up to the column of buttons.
pub fn repairs(tab: BrowserTab) -> List<Text> {
  tab.click("Report")
  cells = tab.texts(css(".all-repairs tr:has(.site) td:not(:nth-child(5))"))
  cells.chunks(4).map(row => row.join(" "))
}

// Turns to the report, and reads each heading and wall under "Since the last survey".
pub fn since(tab: BrowserTab) -> List<Text> {
  tab.click("Report")
  tab.texts(css(".since h4, .since li"))
}

// Turns to the report, and looks for a query about this wall's grades or details.
pub fn is_queried(tab: BrowserTab, wall: Str) -> Bool {
  tab.click("Report")
  tab.texts(css(".loose-ends li")).any(line => line.starts_with("{wall} It's"))
}

// What the page is asking about, if it's waiting for a yes or a no.
pub fn question(tab: BrowserTab) -> List<Text> { tab.texts(css("dialog p")) }
