import test_tabs { BrowserTab, css, open_tab }
import ./steps { check, choose, figures, heading, start_year, title, trapped }

with test_tabs

fn open_file(tab: BrowserTab, contents: [u8]) {
  choose(tab, "Open a file")
  tab.add_file("block.json", "application/json", contents)
  tab.drop_files(css(".drop-zone"), ["block.json"])
}

test "a new block needs a name, and starts empty with the house tool in hand" {
  tab = open_tab("/")
  tab.click("Start your own block")
  expect tab.is_disabled("Start")
  tab.type("Name of the block", "Sankoré 4")
  tab.click("Start")
  expect title(tab) == "Sankoré 4" and tab.count(css(".roof")) == 0
  expect tab.attribute("House", "aria-pressed") == "true"
  tab.click("Report")
  expect tab.is_visible("There's nothing to report until the survey has a house.")
}

test "work is replaced only after a yes, and Undo still brings it back" {
  tab = open_tab("/")
  choose(tab, "Rename this block")
  tab.type("Name of the block", "Ours")
  tab.click("Rename")
  for (answer, name) in [("Cancel", "Ours"), ("Replace", "Example block")] {
    choose(tab, "Show the example")
    tab.click(answer)
    expect title(tab) == name
  }

  tab.click("Undo")
  expect title(tab) == "Ours"
}

test "a saved file opens on another device" {
  tab = open_tab("/")
  tab.click("Open Well court")
  tab.click("It has a working drain to the street")
  choose(tab, "Save to a file")
  saved = tab.downloads()[0]
  expect saved.name == "Example block.json"

  phone = open_tab("/", browser: "phone")
  phone.click("Open Goat yard")
  phone.click("It has a working drain to the street")
  open_file(phone, saved.body)
  phone.click("Replace")
  expect trapped(phone) == ["Maïga", "Cissé", "Diarra"]
}

fn whole_report(tab: BrowserTab) -> List<Text> {
  tab.click("Report")
  tab.texts(css(".report"))
}

test "a later year's memories and checks outlast a reload, and open on another device" {
  set_time_limit(120s)
  tab = open_tab("/")
  start_year(tab)
  for plot in ["Nientao", "Kontao", "Traoré", "Maïga", "Well court", "Cissé", "Goat yard"] {
    check(tab, plot)
  }

  report = whole_report(tab)
  stored = tab.stored(:unsent, "survey")
  expect figures(tab) == ["2", "0 of 30", "4", "18,000 F"] and tab.is_visible("Not seen again")
  tab.reload()
  expect whole_report(tab) == report and heading(tab) == "Example block 2027"

  choose(tab, "Save to a file")
  saved = tab.downloads()[0]
  expect saved.name == "Example block 2027.json"
  phone = open_tab("/", browser: "phone")
  open_file(phone, saved.body)
  expect whole_report(phone) == report and phone.stored(:unsent, "survey") == stored
}

// The last version that had no years saved this.
const before_years = `{"name":"Old","prices":{"chosen":[]},"plots":[[1,{"id":1,"name":"Sow",`
  + `"outline":{"x":0,"y":0,"width":1,"depth":1},"use":{"house":{"height":2.5,"has_height":true,`
  + `"slope":"east","spouts":[[{"side":"east","meter":0},"clear"]],`
  + `"meters":[[{"side":"south","meter":0},{"seen":{"grade":"failing","cracks":[]}}]]}},`
  + `"remarks":""}],[2,{"id":2,"name":"Yard","outline":{"x":1,"y":0,"width":1,"depth":1},`
  + `"use":{"courtyard":true},"remarks":""}]],"back_to_back":[],"confirmed":[],`
  + `"confirmed_in_part":[],"next_id":3}`

test "a survey or a file from before there were years has none, and nothing to check" {
  tab = open_tab("/")
  if each(true, false) {
    open_file(tab, before_years.bytes)
  } else {
    tab.store(:unsent, "survey", before_years)
  }

  expect heading(tab) == "Old" and figures(tab) == ["1", "1 of 4", "0", "18,750 F"]
  expect tab.texts(css(".loose-ends small")) == List.filled(3, "Not visited yet.")
  expect not tab.is_visible("Since the last survey")
}

// The page saved this when every house had a height. It's the example, with its queries confirmed.
const older_save: Str = embed "older_save.json"

test "an older save, in the browser or a file, keeps its heights and its confirmations" {
  tab = open_tab("/")
  if each(true, false) {
    open_file(tab, older_save.bytes)
  } else {
    tab.store(:unsent, "survey", older_save)
  }

  tab.click("Report")
  expect tab.texts(css(".figures dd")) == [
    "5", "403,000 F",
    "6 of 30", "12 shared walls, counted once",
    "2", "Cissé and Diarra",
    "443,900 F", "The survey isn't complete",
  ]
  expect tab.texts(css(".loose-ends small"))
    == ["Not visited yet.", "Not seen. Nobody let us in.", "Not seen. Nobody let us in."]
}

test "a file that's damaged, or breaks a rule, is turned away" {
  (good, bad) = each((`"plots":[`, ""), (`"failing"`, `"sound"`), (`"sound"`, `"unknown"`))
  tab = open_tab("/")
  open_file(tab, json.encode(example_block()).replace(good, bad).bytes)
  expect tab.is_visible("That file isn't a survey, or it's damaged.")
  tab.click("Cancel")
  expect tab.is_disabled("Undo")
}

test "some other program's file doesn't replace the block with an empty one" {
  tab = open_tab("/")
  open_file(tab, `{"name":"Sankoré 4","type":"FeatureCollection","features":[]}`.bytes)
  expect tab.is_visible("That file isn't a survey, or it's damaged.")
}

test "a file is turned away if a spout is off its wall" {
  tab = open_tab("/")
  broken_spout = `"meter":3},"broken"`
  off_the_wall = broken_spout.replace("3", each("12", "{Int.max_value()}"))
  open_file(tab, json.encode(example_block()).replace(broken_spout, off_the_wall).bytes)
  expect tab.is_visible("That file isn't a survey, or it's damaged.")
}

test "the page says so if what the browser kept can't be read" {
  tab = open_tab("/")
  tab.store(:unsent, "survey", "nonsense")
  tab.reload()
  expect tab.has_text(css(".alert"), "couldn't be read")
}

const broken_survey = `{"name":"Sanfil","plots":[[1,`

// Saves each unreadable survey that the menu offers, and returns what those files hold.
fn rescued(tab: BrowserTab) -> List<Text> {
  before = tab.downloads().size
  tab.click("Block menu")
  offers = tab.texts(css("[role=menuitem]", showing: "unreadable"))
  tab.press("escape")
  for offer in offers { choose(tab, offer) }
  tab.downloads()[before..].map(file => file.body.utf8() else panic("this isn't text"))
}

fn start_a_block(tab: BrowserTab) {
  choose(tab, "Start a new block")
  tab.type("Name of the block", "Sankoré 4")
  for button in ["Start", "Or add one and type its size"] { tab.click(button) }
}

test "a survey that can't be read can be saved as it is, even after other work and a reload" {
  tab = open_tab("/")
  tab.store(:unsent, "survey", broken_survey)
  tab.reload()
  tab.click("Save its text to a file")
  expect tab.downloads().map(file => file.body.utf8()) == [broken_survey]
  start_a_block(tab)
  expect rescued(tab) == [broken_survey] and tab.count(css(".alert")) == 0
  tab.reload()
  expect rescued(tab) == [broken_survey] and tab.is_visible("Open House 1")
}

test "a browser that never had an unreadable survey offers none" {
  tab = open_tab("/")
  expect rescued(tab) == []
  start_a_block(tab)
  tab.reload()
  expect rescued(tab) == [] and not tab.is_visible("Save its text to a file")
}

test "each unreadable text that the browser keeps is offered, however it's damaged" {
  set_time_limit(2m)
  breaks_a_rule = json.encode(example_block()).replace(`"failing"`, `"sound"`)
  damaged: Text = each("", " Maïga\r\n\t\"\\ ", breaks_a_rule)
  tab = open_tab("/")
  tab.store(:unsent, "survey", broken_survey)
  start_a_block(tab)
  tab.store(:unsent, "survey", damaged)
  tab.reload()
  expect rescued(tab) == [damaged, broken_survey]
  start_a_block(tab)
  expect rescued(tab) == [damaged, broken_survey]
}

test "a tab that's already open offers the unreadable survey too, whichever tab sets it aside" {
  (first, second) = (open_tab("/"), open_tab("/"))
  first.store(:unsent, "survey", broken_survey)
  expect rescued(first) == [broken_survey]
  first.store(:unsent, "survey", "nonsense")
  expect rescued(first) == ["nonsense"]
  start_a_block(second)
  expect rescued(first) == ["nonsense"] and rescued(second) == ["nonsense"]
}

test "a new block starts with the placeholder prices" {
  tab = open_tab("/")
  tab.click("Report")
  tab.type("Rebuild, per m²", "9000")
  tab.press("enter")
  choose(tab, "Start a new block")
  tab.type("Name of the block", "Sankoré 4")
  for button in ["Start", "Replace", "Or add one and type its size", "Report"] { tab.click(button) }
  expect tab.value("Rebuild, per m²") == "7500"
}
