import test_tabs { BrowserTab, css, open_tab }
import ../rules/assessment { assess }
import ../rules/blocks { add, graded, lone_house, set_roof }
import ../rules/example { example_block }
import ../rules/rates { Francs, Work }
import ../steps { open_with, repairs }

with test_tabs

test "every repair is listed, with the urgent ones first" {
  tab = open_tab("/")
  tab.click("Report")
  expect tab.texts(css(".all-repairs td:nth-child(4)"))
    == ["279,000", "72,000", "34,000", "15,000", "3,000", "16,000", "14,400", "10,500"]
  expect tab.count(css(".all-repairs td", text: "Urgent")) == 5
}

test "the households' shares are those worked out by hand" {
  tab = open_tab("/")
  tab.click("Report")
  expect tab.texts(css(".shares tbody tr:has(td + td)")) == [
    "Cissé 7,500 21,900",
    "Diarra 7,500 18,000",
    "Kontao 0 8,000",
    "Maïga 139,500 139,500",
    "Nientao The east rooms are locked until market day. 0 0",
    "Tapo 34,000 34,000",
    "Touré 139,500 139,500",
    "Traoré 75,000 83,000",
  ]
}

test "a new price changes the estimate, and an odd franc isn't lost" {
  tab = open_tab("/")
  tab.click("Report")
  tab.type("Rebuild, per m²", "1002")
  tab.press("enter")

  // 37.2 m² now come to 37,274.4 F, which is rounded up.
  expect tab.texts(css(".figure")).last() == "202,175 F"
  expect tab.texts(css(".shares tr", showing: "18,63"))
    == ["Maïga 18,638 18,638", "Touré 18,637 18,637"]
}

test "the tables' sorting numbers and arrows are on the screen, but not on paper" {
  tab = open_tab("/")
  tab.click("Report")
  (headings, arrows) = (css(".all-repairs th"), css("th svg"))
  expect tab.texts(headings) == ["Where", "Work", "When 1", "Francs 2", "Done"]
    and tab.is_visible(arrows)
  tab.set_printing(true)
  expect tab.texts(headings) == ["Where", "Work", "When", "Francs"] and not tab.is_visible(arrows)
}

test "a spare spout is a job of its own, though the low edge is blocked" {
  var block = lone_house(graded(:sound))
  _ = add(edit block, :street, 0, 6, width: 6)
  set_roof(edit block, 1, :south, spouts: [(:south, 1, :blocked), (:north, 1, :broken)])
  tab = open_with(block)
  expect repairs(tab) == [
    "Sow: roof A spout on the low edge is blocked. The water is from Sow. Clear the spout Urgent 3,000",
    "Sow: roof A spare spout is blocked or broken. Mend the spare spout At replastering 3,000",
  ]
  expect tab.texts(css(".figure")).last() == "6,000 F"
  expect tab.value("Spout work, per job") == "3000"
}

fn field_of(work: Work) -> Text { "{work.label}, {work.unit}" }

// What the paper shows as this price. It has no field, which could show another.
fn printed_price(tab: BrowserTab, work: Work) -> Text {
  expect not tab.is_visible(css("input"))
  line = tab.texts(css(".prices > *"))[Int(work)]
  (line.strip_prefix(field_of(work)) else panic("that's another price")).trim()
}

// Starts to print, and reads the price of rebuilding and the total.
fn print_rebuilding(tab: BrowserTab) -> (Text, Text) {
  tab.set_printing(true)
  (printed_price(tab, :rebuild), tab.texts(css(".figure"))[3])
}

fn type_price(work: Work, typed: Str) -> BrowserTab {
  tab = open_tab("/")
  tab.click("Report")
  tab.type(field_of(work), typed)
  tab
}

test "printing from the browser in the middle of a price gives a sheet that adds up" {
  expect print_rebuilding(type_price(:rebuild, "12000")) is ("12000", "611,300 F")
    | ("7500", "443,900 F")
}

test "text that isn't a price is never printed as one" {
  expect print_rebuilding(type_price(:rebuild, "abc")) == ("7500", "443,900 F")
}

test "the page's Print button takes the price that's being typed" {
  tab = type_price(:rebuild, "12000")
  tab.click("Print")
  expect print_rebuilding(tab) == ("12000", "611,300 F")
}

test "whatever is being typed in any price, the paper's figures follow from the paper's prices" {
  set_time_limit(5m)
  tab = type_price(Work.all[each(0..Work.all.size)], each("1234", "", "99999999"))
  tab.set_printing(true)
  var block = example_block()
  for work in Work.all {
    printed = Francs.of(printed_price(tab, work).to_int() else -1)
    block.prices.chosen[work] = printed else panic("the paper shows something that isn't a price")
  }

  expect tab.texts(css(".figure"))[3] == wording.francs(assess(block).total_cost())
}

test "a price that was being typed isn't lost by printing" {
  tab = type_price(:rebuild, "12000")
  for is_printing in [true, false] { tab.set_printing(is_printing) }
  tab.press_in(field_of(:rebuild), "enter")
  expect tab.value(field_of(:rebuild)) == "12000" and tab.texts(css(".figure"))[3] == "611,300 F"
  expect not tab.is_visible(css(".printed"))
}
