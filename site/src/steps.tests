// Steps that the page tests share.
import test_tabs { BrowserTab, css }

pub fn title(tab: BrowserTab) -> Text { tab.texts(css("#form-title"))[0] }

// Opens one of the present house's walls, by the name of what's beyond it.
pub fn open_wall(tab: BrowserTab, toward: Str) { tab.click(css(".walls button", showing: toward)) }

pub fn open_roof(tab: BrowserTab, house: Str) {
  tab.click("Open {house}")
  tab.click("Roof")
}

// The houses that the plan flags.
pub fn trapped(tab: BrowserTab) -> List<Text> {
  tab.texts(css(".name:has(.flag) text:first-child"))
}
