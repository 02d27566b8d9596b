import test_tabs { BrowserTab, css, open_tab }
import ../steps { open_wall, title }

with test_tabs

fn open_between(house: Str, next_door: Str) -> BrowserTab {
  tab = open_tab("/")
  tab.click("Open {house}")
  open_wall(tab, next_door)
  tab
}

fn verdict(tab: BrowserTab) -> List<Text> { tab.texts(css(".verdict .condition")) }

test "both sides of a shared wall show the same verdict and the same queries" {
  tab = open_between("Maïga", "Touré")
  asked: List<Text> = [
    "It's worn on the Maïga side, but failing on the Touré side.",
    "A crack gapes in meter 5 on the Touré side, but none shows there on the other.",
  ]
  expect tab.is_checked("Worn") and verdict(tab) == ["Failing"]
  expect tab.texts(css(".queries li")) == asked
  expect tab.count(css(".face .crack")) == 1 and tab.count(css(".neighbor .crack")) == 2

  tab.click("Go to Touré")
  expect title(tab) == "West wall" and tab.is_checked("Failing") and verdict(tab) == ["Failing"]
  expect tab.texts(css(".far-face .condition")) == ["Worn"]
  expect tab.texts(css(".queries li")) == asked
}

test "a wall that's sound on one side and unseen on the other is unknown" {
  tab = open_between("Diarra", "Nientao")
  expect tab.is_checked("Sound") and verdict(tab) == ["Unknown"]
  tab.click("Go to Nientao")
  tab.click("Sound")
  expect verdict(tab) == ["Sound"]
}

test "a query goes when it's confirmed or corrected, and comes back if a confirmed face changes" {
  tab = open_between("Kontao", "Traoré")
  expect tab.texts(css(".queries li"))
    == ["It's round mud brick on the Traoré side, but molded mud brick on the Kontao side."]
  tab.click("I looked again, and both are right")
  expect tab.count(css(".queries li")) == 0
  tab.type("Built of", "Cement block")
  expect tab.count(css(".queries li")) == 1
  tab.type("Built of", "Round mud brick")
  expect tab.count(css(".queries li")) == 0
}

test "a wall can be split in two and joined again, and loses nothing" {
  tab = open_between("Maïga", "Touré")
  tab.click("One wall, shared with Touré")
  expect tab.is_visible("6 m, back to back with Touré") and verdict(tab) == []
  expect tab.is_focused("One wall, shared with Touré")
  tab.click("One wall, shared with Touré")
  expect verdict(tab) == ["Failing"] and tab.count(css(".crack")) == 3
}
